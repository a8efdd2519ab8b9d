// Runs a transparent test over one slice of memory. Nothing else in the package touches memory.

import ./memory { Memory, Span, is_flipped, is_preserved }
import ./signature { Signature }
import ./transparent { Access, RelativeSweep, TransparentTest, is_consistent, is_flipped_after }

pub type Verdict =
  | passed
  // This word read back wrong, and the others didn't.
  | suspect(Size)
  // More than one word read back wrong, so these need narrowing.
  | mismatch

// Tests all of a slice, and judges the words in `watched`, which is all of it or a part.
pub fn test_slice(
  transparent: TransparentTest,
  slice: Span,
  watched: Span,
  edit memory: any Memory,
) -> Verdict {
  claim is_preserved(old memory, memory)
  claim memory.access_count()
    <= (old memory).access_count() + slice.size() * transparent.accesses_per_word

  predicted = predict(slice, watched, edit memory).repeated(transparent.reads_per_word)

  // A fault never stops the sweeps early, since that would leave the healthy words flipped.
  var actual = Signature.empty()
  for at, sweep in transparent.sweeps {
    spec done = transparent.sweeps[..at]

    invariant is_flipped(old memory, memory, slice.start, slice.end, is_flipped_after(done))
    invariant memory.access_count()
      <= (old memory).access_count() + slice.size() * (1 + done.sum(sweep => sweep.accesses.size))

    run_sweep(sweep, slice, watched, edit actual, edit memory)
  }

  if actual == predicted { return :passed }
  if actual.lone_suspect(predicted, watched) is some(address) {
    :suspect(address)
  } else {
    :mismatch
  }
}

// The read-only pass. It reads the words that aren't watched too, so that a slice makes the same
// accesses, and sets off the same faults, whichever part of it is watched.
fn predict(slice: Span, watched: Span, edit memory: any Memory) -> Signature {
  claim is_preserved(old memory, memory)
  claim memory.access_count() <= (old memory).access_count() + slice.size()

  var signature = Signature.empty()
  for address in slice.start..slice.end {
    invariant is_preserved(old memory, memory)
    invariant memory.access_count() <= (old memory).access_count() + address - slice.start

    word = memory.read(address)
    if watched.has(address) { signature.add(address, word) }
  }

  signature
}

fn run_sweep(
  sweep: RelativeSweep,
  slice: Span,
  watched: Span,
  edit signature: Signature,
  edit memory: any Memory,
) {
  claim is_flipped(old memory, memory, slice.start, slice.end, net_flips(sweep.accesses))
  claim memory.access_count() <= (old memory).access_count() + slice.size() * sweep.accesses.size

  // Most sweeps are a read, or a read and a write. Each gets a loop with no inner loop.
  accesses = sweep.accesses
  if accesses.size == 1 {
    visit_all([accesses[0]], sweep.is_descending, slice, watched, edit signature, edit memory)
  } else if accesses.size == 2 and accesses[1].is_write {
    write = Access { is_write: true, is_flipped: accesses[1].is_flipped }
    visit_all(
      [accesses[0], write],
      sweep.is_descending,
      slice,
      watched,
      edit signature,
      edit memory,
    )
  } else {
    visit_all(accesses, sweep.is_descending, slice, watched, edit signature, edit memory)
  }
}

inline fn visit_all(
  accesses: [Access],
  is_descending: Bool,
  slice: Span,
  watched: Span,
  edit signature: Signature,
  edit memory: any Memory,
) {
  require accesses.size >= 1
  proved require is_consistent(accesses)
  claim is_flipped(old memory, memory, slice.start, slice.end, net_flips(accesses))
  claim memory.access_count() <= (old memory).access_count() + slice.size() * accesses.size

  if is_descending {
    for address in reverse slice.start..slice.end {
      invariant is_flipped(old memory, memory, address, slice.end, net_flips(accesses))
      invariant memory.access_count()
        <= (old memory).access_count() + (slice.end - address) * accesses.size

      visit(accesses, address, watched.has(address), edit signature, edit memory)
    }
  } else {
    for address in slice.start..slice.end {
      invariant is_flipped(old memory, memory, slice.start, address, net_flips(accesses))
      invariant memory.access_count()
        <= (old memory).access_count() + (address - slice.start) * accesses.size

      visit(accesses, address, watched.has(address), edit signature, edit memory)
    }
  }
}

// Makes one sweep's accesses to one word. Each read is flipped back before it's signed, so healthy
// memory only ever signs its original values.
inline fn visit(
  accesses: [Access],
  address: Size,
  is_watched: Bool,
  edit signature: Signature,
  edit memory: any Memory,
) {
  require accesses.size >= 1
  proved require is_consistent(accesses)
  claim is_flipped(old memory, memory, address, address + 1, net_flips(accesses))
  claim memory.access_count() <= (old memory).access_count() + accesses.size

  original = flip_for(accesses[0], memory.read(address))
  if is_watched { signature.add(address, original) }
  for at, access in accesses[1..] {
    invariant is_flipped(old memory, memory, address, address + 1, net_flips(accesses[..at + 1]))
    invariant memory.access_count() <= (old memory).access_count() + 1 + at

    if access.is_write {
      memory.write(address, flip_for(access, original))
    } else {
      word = flip_for(access, memory.read(address))
      if is_watched { signature.add(address, word) }
    }
  }
}

fn flip_for(access: Access, word: u32) -> u32 {
  if access.is_flipped { ~word } else { word }
}

// Whether these accesses leave a healthy word the other way up.
spec fn net_flips(accesses: [Access]) -> Bool {
  require accesses.size >= 1

  accesses[0].is_flipped != accesses[accesses.size - 1].is_flipped
}
