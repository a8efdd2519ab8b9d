// What a step can find, and what that has to be when one word has stuck bits.

import ./memory { Memory, Span, is_steady, stuck_at }
import ./signature { Sums, sums_of }
import ./transparent { TransparentTest, flipped_reads }
import ./words { Words }

pub type Verdict =
  | passed
  // The signatures point to this word. It read back wrong and the others didn't, unless by rare
  // chance the wrong reads of several words have passed for its own. It may then be healthy.
  | suspect(Size)
  // These words need narrowing: several read back wrong or, by rare chance, one that the signatures
  // can't place.
  | mismatch

// The verdict on two sets of words together.
internal fn Verdict.along_with(self, other: Verdict) -> Verdict {
  if self is :passed { other } else if other is :passed { self } else { :mismatch }
}

// Whether a memory's only faults are stuck bits, and none of these words but `bad` has any.
pub spec fn has_one_bad_word<M: Memory>(memory: M, words: Span, bad: Size) -> Bool {
  is_steady(memory)
    and every address in words.start..words.end { address == bad or stuck_at(memory, address) == 0 }
}

// How far one flipped read of a word moves a signature.
pub spec fn stuck_error<M: Memory>(memory: M, address: Size) -> Sums {
  word = memory.word_at(address)
  sums_of(address, word).error_in(sums_of(address, word ^ stuck_at(memory, address)))
}

// If only `bad` may have stuck bits, it never passes, and it's named at once unless its error fits
// another word of its range too. No other word is blamed.
pub spec fn is_right_about<M: Memory>(
  verdict: Verdict,
  words: Words,
  march: TransparentTest,
  memory: M,
  bad: Size,
) -> Bool {
  if not has_one_bad_word(memory, words.first, bad) { return true }
  if not has_one_bad_word(memory, words.rest(), bad) { return true }
  if not words.has(bad) or stuck_at(memory, bad) == 0 { return verdict is :passed }

  range = if words.first.has(bad) { words.first } else { words.rest() }
  error = Sums {}.plus(flipped_reads(march.sweeps), stuck_error(memory, bad))
  match verdict {
    :passed => false
    :suspect(address) => address == bad
    :mismatch => not error.fits_only(bad, range.start, range.end)
  }
}
