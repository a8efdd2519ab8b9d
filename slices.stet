// Runs a transparent test over one slice of memory. Nothing else in the package touches memory.

part slices_proofs

import ./memory {
  Memory, Span, accesses_between, address_end, after_write, flipped_word, has_logged, is_flipped,
  is_preserved, is_steady, keeps_faults, stuck_at,
}
import ./signature { Signature, Sums, sums_of, wrong_bits_show }
import ./touches { prediction_touches, slice_touches, sweep_touches, word_touches }
import ./transparent {
  Access, RelativeSweep, TransparentTest, flipped_read_count, flipped_reads, is_consistent,
  is_flipped_after, read_count,
}
import ./verdicts { Verdict, has_one_bad_word, is_right_about, stuck_error }
import ./words { Words }

// Tests all of a slice, and judges the words in `watched`, which is all of it or a part. A slice
// with a gap is swept in address order, as if it had none.
pub fn test_slice(
  transparent: TransparentTest,
  slice: Words,
  watched: Words,
  edit memory: any Memory,
) -> Verdict {
  proved require slice.has_part(watched)
  claim is_preserved(old memory, memory)
  claim if (old memory).is_healthy() { result is :passed }
  claim accesses_between(old memory, memory) <= slice.size() * transparent.accesses_per_word
  claim has_logged(old memory, memory, slice_touches(transparent.sweeps, slice))
  claim every bad: Size {
    is_right_about(result, watched, transparent, old memory, bad)
  }

  claim if result is :suspect(address) { watched.has(address) }

  // Whatever the memory answers, one word gets a verdict. That's why narrowing ends.
  claim if watched.size() == 1 { result is not :mismatch }

  var lower = RangeTest.begin(transparent, slice.first, watched, edit memory)

  // A fault never stops the sweeps early, since that would leave the healthy words flipped. Most
  // slices are one range, and they're a few percent faster in a loop of their own.
  second = slice.second else {
    for at, sweep in transparent.sweeps {
      spec done = transparent.sweeps[..at]

      invariant has_swept(old memory, memory, slice, done)
      invariant has_signed(lower, old memory, done)
      invariant is_predicted(lower, old memory, transparent, slice.first, watched)

      proof range_ignores_flips(lower, old memory, memory, is_flipped_after(done))
      lower.run(sweep, edit memory)
    }

    proof error_shows_stuck_bits(lower, old memory, transparent)
    return lower.verdict()
  }

  spec between = memory
  var upper = RangeTest.begin(transparent, second, watched, edit memory)
  proof range_ignores_flips(upper, old memory, between, false)
  for at, sweep in transparent.sweeps {
    spec done = transparent.sweeps[..at]

    invariant has_swept(old memory, memory, slice, done)
    invariant has_signed(lower, old memory, done) and has_signed(upper, old memory, done)
    invariant is_predicted(lower, old memory, transparent, slice.first, watched)
    invariant is_predicted(upper, old memory, transparent, second, watched)

    if sweep.is_descending {
      proof range_ignores_flips(upper, old memory, memory, is_flipped_after(done))
      upper.run(sweep, edit memory)
    }

    proof range_ignores_flips(lower, old memory, memory, is_flipped_after(done))
    lower.run(sweep, edit memory)
    if not sweep.is_descending {
      proof range_ignores_flips(upper, old memory, memory, is_flipped_after(done))
      upper.run(sweep, edit memory)
    }
  }

  proof error_shows_stuck_bits(lower, old memory, transparent)
  proof error_shows_stuck_bits(upper, old memory, transparent)
  lower.verdict().along_with(upper.verdict())
}

// The test of one range of a slice. Each range has its own signatures, since a shared one is weak
// at telling words apart whose addresses differ only in their high bits.
type RangeTest { range: Span, watched: Span, predicted: Signature, actual: Signature }
  claim @range.start <= @watched.start and @watched.end <= @range.end
  claim is_placed(@predicted, @watched) and is_placed(@actual, @watched)

fn RangeTest.begin(
  transparent: TransparentTest,
  range: Span,
  words: Words,
  edit memory: any Memory,
) -> RangeTest {
  watched = words.part_of(range)
  predicted = predict(range, watched, edit memory).repeated(transparent.reads_per_word)
  RangeTest { range, watched, predicted, actual: Signature.empty() }
}

fn RangeTest.run(edit self, sweep: RelativeSweep, edit memory: any Memory) {
  run_sweep(sweep, @range, @watched, edit @actual, edit memory)
}

fn RangeTest.verdict(self) -> Verdict {
  if @actual.matches(@predicted) { return :passed }
  proof one_word_fits(@predicted, @actual, @watched)
  if @actual.lone_suspect(@predicted, @watched) is some(address) {
    :suspect(address)
  } else {
    :mismatch
  }
}

// The read-only pass. It reads the words that aren't watched too, so that a slice makes the same
// accesses, and sets off the same faults, whichever part of it is watched.
fn predict(slice: Span, watched: Span, edit memory: any Memory) -> Signature {
  claim is_preserved(old memory, memory)
  claim accesses_between(old memory, memory) <= slice.size()
  claim if is_steady(old memory) {
    result.exact == pass_sums(old memory, plain_read(false), watched, slice.start, slice.end)
  }

  claim is_placed(result, watched)
  claim has_logged(old memory, memory, prediction_touches(slice.start, slice.end))

  var signature = Signature.empty()
  for address in slice.start..slice.end {
    word = memory.read(address)
    if watched.has(address) { signature.add(address, word) }
  }

  signature
}

fn run_sweep(
  sweep: RelativeSweep,
  slice: Span,
  watched: Span,
  edit signature: Signature,
  edit memory: any Memory,
) {
  claim is_flipped(old memory, memory, slice.start, slice.end, net_flips(sweep.accesses))
  claim accesses_between(old memory, memory) <= slice.size() * sweep.accesses.size
  claim is_signed(
    old signature,
    signature,
    old memory,
    sweep.accesses,
    watched,
    slice.start,
    slice.end,
  )
  claim if is_placed(old signature, watched) { is_placed(signature, watched) }
  claim has_logged(
    old memory,
    memory,
    sweep_touches(sweep.accesses, sweep.is_descending, slice.start, slice.end),
  )

  // Most sweeps are a read, or a read and a write. Each gets a loop with no inner loop.
  accesses = sweep.accesses
  if accesses.size == 1 {
    visit_all([accesses[0]], sweep.is_descending, slice, watched, edit signature, edit memory)
  } else if accesses.size == 2 and accesses[1].is_write {
    write = Access { is_write: true, is_flipped: accesses[1].is_flipped }
    visit_all(
      [accesses[0], write],
      sweep.is_descending,
      slice,
      watched,
      edit signature,
      edit memory,
    )
  } else {
    visit_all(accesses, sweep.is_descending, slice, watched, edit signature, edit memory)
  }
}

inline fn visit_all(
  accesses: [Access],
  is_descending: Bool,
  slice: Span,
  watched: Span,
  edit signature: Signature,
  edit memory: any Memory,
) {
  require accesses.size >= 1
  proved require is_consistent(accesses)
  claim is_flipped(old memory, memory, slice.start, slice.end, net_flips(accesses))
  claim accesses_between(old memory, memory) <= slice.size() * accesses.size
  claim is_signed(old signature, signature, old memory, accesses, watched, slice.start, slice.end)
  claim if is_placed(old signature, watched) { is_placed(signature, watched) }
  claim has_logged(
    old memory,
    memory,
    sweep_touches(accesses, is_descending, slice.start, slice.end),
  )

  if is_descending {
    for address in reverse slice.start..slice.end {
      invariant is_flipped(old memory, memory, address, slice.end, net_flips(accesses))
      invariant accesses_between(old memory, memory) <= (slice.end - address) * accesses.size
      invariant is_signed(
        old signature,
        signature,
        old memory,
        accesses,
        watched,
        address,
        slice.end,
      )
      invariant has_logged(old memory, memory, sweep_touches(accesses, true, address, slice.end))

      proof sums_from_front(
        old memory,
        plain_read(accesses[0].is_flipped),
        watched,
        address,
        slice.end,
      )
      proof sums_from_front(
        old memory,
        flipped_read(accesses[0].is_flipped),
        watched,
        address,
        slice.end,
      )
      visit(accesses, address, watched, edit signature, edit memory)
    }
  } else {
    for address in slice.start..slice.end {
      invariant is_flipped(old memory, memory, slice.start, address, net_flips(accesses))
      invariant accesses_between(old memory, memory) <= (address - slice.start) * accesses.size
      invariant is_signed(
        old signature,
        signature,
        old memory,
        accesses,
        watched,
        slice.start,
        address,
      )
      invariant has_logged(old memory, memory, sweep_touches(accesses, false, slice.start, address))

      proof pass_grows(old signature.exact, old memory, accesses, watched, slice.start, address)
      visit(accesses, address, watched, edit signature, edit memory)
    }
  }
}

// Makes one sweep's accesses to one word. Each read is flipped back before it's signed, so healthy
// memory only ever signs its original values.
inline fn visit(
  accesses: [Access],
  address: Size,
  watched: Span,
  edit signature: Signature,
  edit memory: any Memory,
) {
  require accesses.size >= 1
  proved require is_consistent(accesses)
  claim is_flipped(old memory, memory, address, address + 1, net_flips(accesses))
  claim accesses_between(old memory, memory) <= accesses.size
  claim if is_steady(old memory) {
    signature.exact == signed_word(old signature.exact, old memory, accesses, watched, address)
  }

  claim if is_placed(old signature, watched) { is_placed(signature, watched) }
  claim has_logged(old memory, memory, word_touches(accesses, address))

  proof writes_toggle(memory.word_at(address), stuck_at(memory, address))
  is_watched = watched.has(address)
  original = flip_for(accesses[0], memory.read(address))
  if is_watched { signature.add(address, original) }
  for at, access in accesses[1..] {
    spec done = accesses[..at + 1]

    // A steady word always holds what the latest access read or wrote, and no other has changed.
    invariant is_flipped(old memory, memory, address, address + 1, net_flips(done))
    invariant has_logged(old memory, memory, word_touches(done, address))
    invariant if is_steady(old memory) {
      signature.exact == signed_word(old signature.exact, old memory, done, watched, address)
    }

    if access.is_write {
      memory.write(address, flip_for(access, original))
    } else {
      word = flip_for(access, memory.read(address))
      if is_watched { signature.add(address, word) }
    }
  }
}

fn flip_for(access: Access, word: u32) -> u32 {
  if access.is_flipped { ~word } else { word }
}
