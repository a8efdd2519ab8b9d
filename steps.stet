// Runs a converted test over one step's words. Nothing else in the package touches memory.

part steps_proofs

import ./memory {
  Memory, Span, accesses_between, address_end, after_write, flipped_word, has_logged, is_flipped,
  is_preserved, is_steady, keeps_faults, stuck_at,
}
import ./signature { Signature, Sums, sums_of, wrong_bits_show }
import ./touches { prediction_touches, step_touches, sweep_touches, word_touches }
import ./transparent {
  Access, RelativeSweep, TransparentTest, flipped_read_count, flipped_reads, is_consistent,
  is_flipped_after, read_count,
}
import ./verdicts { Verdict, has_one_bad_word, is_right_about, stuck_error }
import ./words { Words }

// Tests all of the words in `swept`, and gives a verdict on those in `judged`, which may be just a
// part. Two ranges are swept in address order, as if there were no gap between them.
pub fn test_words(
  march: TransparentTest,
  swept: Words,
  judged: Words,
  edit memory: any Memory,
) -> Verdict {
  proved require swept.has_part(judged)
  claim is_preserved(old memory, memory)
  claim if (old memory).is_healthy() { result is :passed }
  claim accesses_between(old memory, memory) <= swept.size() * march.accesses_per_word
  claim has_logged(old memory, memory, step_touches(march.sweeps, swept))
  claim every bad: Size { is_right_about(result, judged, march, old memory, bad) }

  claim if result is :suspect(address) { judged.has(address) }

  // Whatever the memory answers, one word gets a verdict. That's why narrowing ends.
  claim if judged.size() == 1 { result is not :mismatch }

  var lower = RangeTest.begin(march, swept.first, judged, edit memory)

  // A fault never stops the sweeps early, since that would leave the healthy words flipped. Most
  // steps have one range, and they're a few percent faster in a loop of their own.
  second = swept.second else {
    for at, sweep in march.sweeps {
      spec done = march.sweeps[..at]

      invariant has_swept(old memory, memory, swept, done)
      invariant has_signed(lower, old memory, done)
      invariant is_predicted(lower, old memory, march, swept.first, judged)

      proof range_ignores_flips(lower, old memory, memory, is_flipped_after(done))
      lower.run(sweep, edit memory)
    }

    proof error_shows_stuck_bits(lower, old memory, march)
    return lower.verdict()
  }

  spec between = memory
  var upper = RangeTest.begin(march, second, judged, edit memory)
  proof range_ignores_flips(upper, old memory, between, false)
  for at, sweep in march.sweeps {
    spec done = march.sweeps[..at]

    invariant has_swept(old memory, memory, swept, done)
    invariant has_signed(lower, old memory, done) and has_signed(upper, old memory, done)
    invariant is_predicted(lower, old memory, march, swept.first, judged)
    invariant is_predicted(upper, old memory, march, second, judged)

    if sweep.is_descending {
      proof range_ignores_flips(upper, old memory, memory, is_flipped_after(done))
      upper.run(sweep, edit memory)
    }

    proof range_ignores_flips(lower, old memory, memory, is_flipped_after(done))
    lower.run(sweep, edit memory)
    if not sweep.is_descending {
      proof range_ignores_flips(upper, old memory, memory, is_flipped_after(done))
      upper.run(sweep, edit memory)
    }
  }

  proof error_shows_stuck_bits(lower, old memory, march)
  proof error_shows_stuck_bits(upper, old memory, march)
  lower.verdict().along_with(upper.verdict())
}

// The test of one range of a step. Each range has its own signatures, since a shared one is weak
// at telling words apart whose addresses differ only in their high bits.
type RangeTest { range: Span, judged: Span, predicted: Signature, actual: Signature }
  claim @range.start <= @judged.start and @judged.end <= @range.end
  claim is_placed(@predicted, @judged) and is_placed(@actual, @judged)

fn RangeTest.begin(
  march: TransparentTest,
  range: Span,
  words: Words,
  edit memory: any Memory,
) -> RangeTest {
  judged = words.part_of(range)
  predicted = predict(range, judged, edit memory).repeated(march.reads_per_word)
  RangeTest { range, judged, predicted, actual: Signature.empty() }
}

fn RangeTest.run(edit self, sweep: RelativeSweep, edit memory: any Memory) {
  run_sweep(sweep, @range, @judged, edit @actual, edit memory)
}

fn RangeTest.verdict(self) -> Verdict {
  if @actual.matches(@predicted) { return :passed }
  proof one_word_fits(@predicted, @actual, @judged)
  if @actual.lone_suspect(@predicted, @judged) is some(address) {
    :suspect(address)
  } else {
    :mismatch
  }
}

// The read-only pass. It reads the words that aren't judged too, so that a step makes the same
// accesses, and sets off the same faults, whichever part of it is judged.
fn predict(range: Span, judged: Span, edit memory: any Memory) -> Signature {
  claim is_preserved(old memory, memory)
  claim accesses_between(old memory, memory) <= range.size()
  claim if is_steady(old memory) {
    result.exact == pass_sums(old memory, plain_read(false), judged, range.start, range.end)
  }

  claim is_placed(result, judged)
  claim has_logged(old memory, memory, prediction_touches(range.start, range.end))

  var signature = Signature.empty()
  for address in range.start..range.end {
    word = memory.read(address)
    if judged.has(address) { signature.add(address, word) }
  }

  signature
}

fn run_sweep(
  sweep: RelativeSweep,
  range: Span,
  judged: Span,
  edit signature: Signature,
  edit memory: any Memory,
) {
  claim is_flipped(old memory, memory, range.start, range.end, net_flips(sweep.accesses))
  claim accesses_between(old memory, memory) <= range.size() * sweep.accesses.size
  claim is_signed(
    old signature,
    signature,
    old memory,
    sweep.accesses,
    judged,
    range.start,
    range.end,
  )
  claim if is_placed(old signature, judged) { is_placed(signature, judged) }
  claim has_logged(
    old memory,
    memory,
    sweep_touches(sweep.accesses, sweep.is_descending, range.start, range.end),
  )

  // Most sweeps are a read, or a read and a write. Each gets a loop with no inner loop.
  accesses = sweep.accesses
  if accesses.size == 1 {
    visit_all([accesses[0]], sweep.is_descending, range, judged, edit signature, edit memory)
  } else if accesses.size == 2 and accesses[1].is_write {
    write = Access { is_write: true, is_flipped: accesses[1].is_flipped }
    visit_all([accesses[0], write], sweep.is_descending, range, judged, edit signature, edit memory)
  } else {
    visit_all(accesses, sweep.is_descending, range, judged, edit signature, edit memory)
  }
}

inline fn visit_all(
  accesses: [Access],
  is_descending: Bool,
  range: Span,
  judged: Span,
  edit signature: Signature,
  edit memory: any Memory,
) {
  require accesses.size >= 1
  proved require is_consistent(accesses)
  claim is_flipped(old memory, memory, range.start, range.end, net_flips(accesses))
  claim accesses_between(old memory, memory) <= range.size() * accesses.size
  claim is_signed(old signature, signature, old memory, accesses, judged, range.start, range.end)
  claim if is_placed(old signature, judged) { is_placed(signature, judged) }
  claim has_logged(
    old memory,
    memory,
    sweep_touches(accesses, is_descending, range.start, range.end),
  )

  if is_descending {
    for address in reverse range.start..range.end {
      invariant is_flipped(old memory, memory, address, range.end, net_flips(accesses))
      invariant accesses_between(old memory, memory) <= (range.end - address) * accesses.size
      invariant is_signed(
        old signature,
        signature,
        old memory,
        accesses,
        judged,
        address,
        range.end,
      )
      invariant has_logged(old memory, memory, sweep_touches(accesses, true, address, range.end))

      proof sums_from_front(
        old memory,
        plain_read(accesses[0].is_flipped),
        judged,
        address,
        range.end,
      )
      proof sums_from_front(
        old memory,
        flipped_read(accesses[0].is_flipped),
        judged,
        address,
        range.end,
      )
      visit(accesses, address, judged, edit signature, edit memory)
    }
  } else {
    for address in range.start..range.end {
      invariant is_flipped(old memory, memory, range.start, address, net_flips(accesses))
      invariant accesses_between(old memory, memory) <= (address - range.start) * accesses.size
      invariant is_signed(
        old signature,
        signature,
        old memory,
        accesses,
        judged,
        range.start,
        address,
      )
      invariant has_logged(old memory, memory, sweep_touches(accesses, false, range.start, address))

      proof pass_grows(old signature.exact, old memory, accesses, judged, range.start, address)
      visit(accesses, address, judged, edit signature, edit memory)
    }
  }
}

// Makes one sweep's accesses to one word. Each read is flipped back before it's signed, so healthy
// memory only ever signs its original values.
inline fn visit(
  accesses: [Access],
  address: Size,
  judged: Span,
  edit signature: Signature,
  edit memory: any Memory,
) {
  require accesses.size >= 1
  proved require is_consistent(accesses)
  claim is_flipped(old memory, memory, address, address + 1, net_flips(accesses))
  claim accesses_between(old memory, memory) <= accesses.size
  claim if is_steady(old memory) {
    signature.exact == signed_word(old signature.exact, old memory, accesses, judged, address)
  }

  claim if is_placed(old signature, judged) { is_placed(signature, judged) }
  claim has_logged(old memory, memory, word_touches(accesses, address))

  proof writes_toggle(memory.word_at(address), stuck_at(memory, address))
  is_judged = judged.has(address)
  original = flip_for(accesses[0], memory.read(address))
  if is_judged { signature.add(address, original) }
  for at, access in accesses[1..] {
    spec done = accesses[..at + 1]

    // A steady word always holds what the latest access read or wrote, and no other has changed.
    invariant is_flipped(old memory, memory, address, address + 1, net_flips(done))
    invariant has_logged(old memory, memory, word_touches(done, address))
    invariant if is_steady(old memory) {
      signature.exact == signed_word(old signature.exact, old memory, done, judged, address)
    }

    if access.is_write {
      memory.write(address, flip_for(access, original))
    } else {
      word = flip_for(access, memory.read(address))
      if is_judged { signature.add(address, word) }
    }
  }
}

fn flip_for(access: Access, word: u32) -> u32 {
  if access.is_flipped { ~word } else { word }
}
