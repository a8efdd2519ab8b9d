// The definitions and lemmas that the claims in steps.stet use. None of this is compiled.

part of steps

// Whether these accesses leave a healthy word the other way up.
spec fn net_flips(accesses: [Access]) -> Bool {
  require accesses.size >= 1

  accesses[0].is_flipped != accesses[accesses.size - 1].is_flipped
}

// Which way up a steady memory is now, and which way up it will be when it's read.
spec data View { is_flipped: Bool, reads_flipped: Bool }

// What one read of a word adds to a signature. A stuck bit is wrong when it should have flipped.
spec fn word_sums<M: Memory>(memory: M, view: View, judged: Span, address: Size) -> Sums {
  word = word_if(view.is_flipped, memory, address)
  if judged.has(address) {
    sums_of(address, if view.reads_flipped { word ^ stuck_at(memory, address) } else { word })
  } else {
    Sums {}
  }
}

// What one read of each word from `start` up to `end` adds.
spec fn pass_sums<M: Memory>(memory: M, view: View, judged: Span, start: Size, end: Size) -> Sums {
  decreases end

  if end <= start { return Sums {} }
  pass_sums(memory, view, judged, start, end - 1).plus(1, word_sums(memory, view, judged, end - 1))
}

spec fn plain_read(is_flipped: Bool) -> View { View { is_flipped, reads_flipped: false } }
spec fn flipped_read(is_flipped: Bool) -> View { View { is_flipped, reads_flipped: true } }

// The sums after some more reads, of which `flips` are of flipped data.
spec fn after_reads(before: Sums, reads: Int, flips: Int, plain: Sums, flipped: Sums) -> Sums {
  before.plus(reads, plain).plus(flips, plain.error_in(flipped))
}

// The sums after a sweep has made its accesses to one word of a steady memory.
spec fn signed_word<M: Memory>(
  before: Sums,
  memory: M,
  accesses: [Access],
  judged: Span,
  address: Size,
) -> Sums {
  require accesses.size >= 1

  after_reads(
    before,
    read_count(accesses),
    flipped_read_count(accesses),
    word_sums(memory, plain_read(accesses[0].is_flipped), judged, address),
    word_sums(memory, flipped_read(accesses[0].is_flipped), judged, address),
  )
}

// The same for each word from `start` up to `end`.
spec fn signed_pass<M: Memory>(
  before: Sums,
  memory: M,
  accesses: [Access],
  judged: Span,
  start: Size,
  end: Size,
) -> Sums {
  require accesses.size >= 1

  after_reads(
    before,
    read_count(accesses),
    flipped_read_count(accesses),
    pass_sums(memory, plain_read(accesses[0].is_flipped), judged, start, end),
    pass_sums(memory, flipped_read(accesses[0].is_flipped), judged, start, end),
  )
}

// Whether a signature has gained one pass over steady memory for each read among the accesses.
spec fn is_signed<M: Memory>(
  before: Signature,
  after: Signature,
  memory: M,
  accesses: [Access],
  judged: Span,
  start: Size,
  end: Size,
) -> Bool {
  require accesses.size >= 1

  not is_steady(memory)
    or after.exact == signed_pass(before.exact, memory, accesses, judged, start, end)
}

// Whether these words have had their read-only pass and these sweeps, and no other accesses.
spec fn has_swept<M: Memory>(before: M, after: M, swept: Words, done: [RelativeSweep]) -> Bool {
  accesses_between(before, after) <= swept.size() * (1 + done.sum(sweep => sweep.accesses.size))
    and has_logged(before, after, step_touches(done, swept))
    and if is_steady(before) {
      keeps_faults(before, after) and every address: Size {
        after.word_at(address)
          == word_if(is_flipped_after(done) and swept.has(address), before, address)
      }
    } else {
      true
    }
}

spec fn word_if<M: Memory>(is_flipped: Bool, memory: M, address: Size) -> u32 {
  if is_flipped { flipped_word(memory, address) } else { memory.word_at(address) }
}

spec fn range_sums<M: Memory>(test: RangeTest, memory: M, view: View) -> Sums {
  pass_sums(memory, view, test.judged, test.range.start, test.range.end)
}

spec fn has_prediction<M: Memory>(test: RangeTest, memory: M, march: TransparentTest) -> Bool {
  not is_steady(memory)
    or test.predicted.exact
      == Sums {}.plus(march.reads_per_word, range_sums(test, memory, plain_read(false)))
}

// Whether this is the test of that range, and its prediction is for what the memory first held.
spec fn is_predicted<M: Memory>(
  test: RangeTest,
  memory: M,
  march: TransparentTest,
  range: Span,
  words: Words,
) -> Bool {
  test.range == range
    and test.judged == words.part_of(range)
    and has_prediction(test, memory, march)
}

// Whether a range has signed these sweeps' reads of what the memory first held.
spec fn has_signed<M: Memory>(test: RangeTest, memory: M, done: [RelativeSweep]) -> Bool {
  not is_steady(memory)
    or test.actual.exact == after_reads(
      Sums {},
      done.sum(sweep => read_count(sweep.accesses)),
      flipped_reads(done),
      range_sums(test, memory, plain_read(false)),
      range_sums(test, memory, flipped_read(false)),
    )
}

// If no word is judged, whether a signature is empty. If one is, whether it points at that one.
spec fn is_placed(signature: Signature, judged: Span) -> Bool {
  if judged.end == judged.start { return signature.exact == Sums {} }
  judged.end != judged.start + 1 or signature.exact.is_all_at(judged.start)
}

// A descending sweep adds up to what an ascending one does.
proof fn sums_from_front<M: Memory>(memory: M, view: View, judged: Span, start: Size, end: Size) {
  require start < end
  decreases end
  claim pass_sums(memory, view, judged, start, end)
    == pass_sums(memory, view, judged, start + 1, end)
      .plus(1, word_sums(memory, view, judged, start))

  if start + 1 < end { sums_from_front(memory, view, judged, start, end - 1) }
}

// Whether a steady memory's words in this range have been flipped or kept, whatever the rest hold.
spec fn is_flipped_in<M: Memory>(before: M, after: M, range: Span, flips: Bool) -> Bool {
  not is_steady(before)
    or (keeps_faults(before, after) and every address: Size {
      not range.has(address) or after.word_at(address) == word_if(flips, before, address)
    })
}

// A sweep over flipped memory signs what one over the original did.
proof fn range_ignores_flips<M: Memory>(test: RangeTest, before: M, after: M, flips: Bool) {
  require is_flipped_in(before, after, test.range, flips)
  claim if is_steady(before) {
    range_sums(test, after, plain_read(flips)) == range_sums(test, before, plain_read(false))
      and range_sums(test, after, flipped_read(flips))
        == range_sums(test, before, flipped_read(false))
  }

  sums_ignore_flips(before, after, plain_read(flips), test.judged, test.range, test.range.end)
  sums_ignore_flips(before, after, flipped_read(flips), test.judged, test.range, test.range.end)
}

proof fn sums_ignore_flips<M: Memory>(
  before: M,
  after: M,
  view: View,
  judged: Span,
  range: Span,
  end: Size,
) {
  require end <= range.end, is_flipped_in(before, after, range, view.is_flipped)
  decreases end
  claim if is_steady(before) {
    pass_sums(after, view, judged, range.start, end)
      == pass_sums(before, View { ..view, is_flipped: false }, judged, range.start, end)
  }

  if range.start < end {
    sums_ignore_flips(before, after, view, judged, range, end - 1)
  }
}

// Flipping healthy memory changes nothing that's signed.
proof fn healthy_sums_agree<M: Memory>(memory: M, judged: Span, start: Size, end: Size) {
  decreases end
  claim if memory.is_healthy() {
    pass_sums(memory, plain_read(false), judged, start, end)
      == pass_sums(memory, flipped_read(false), judged, start, end)
  }

  if start < end { healthy_sums_agree(memory, judged, start, end - 1) }
}

spec fn judged_error<M: Memory>(memory: M, judged: Span, bad: Size) -> Sums {
  if judged.has(bad) { stuck_error(memory, bad) } else { Sums {} }
}

// Only a word with stuck bits makes a flipped pass differ from a plain one.
proof fn error_of_pass<M: Memory>(memory: M, judged: Span, bad: Size, start: Size, end: Size) {
  decreases end
  claim if has_one_bad_word(memory, judged, bad) {
    pass_sums(memory, plain_read(false), judged, start, end)
        .error_in(pass_sums(memory, flipped_read(false), judged, start, end))
      == if start <= bad < end { judged_error(memory, judged, bad) } else { Sums {} }
  }

  if start < end { error_of_pass(memory, judged, bad, start, end - 1) }
}

// After all the sweeps, a range's signatures differ by just what a lone bad word's stuck bits add.
proof fn error_shows_stuck_bits<M: Memory>(test: RangeTest, memory: M, march: TransparentTest) {
  require has_prediction(test, memory, march), has_signed(test, memory, march.sweeps)

  spec error = test.predicted.exact.error_in(test.actual.exact)
  spec flips = flipped_reads(march.sweeps)

  claim if memory.is_healthy() { error == Sums {} }
  claim every bad: Size { shows_stuck_bits(error, flips, memory, test.judged, bad) }

  healthy_sums_agree(memory, test.judged, test.range.start, test.range.end)
  prove every bad: Size { shows_stuck_bits(error, flips, memory, test.judged, bad) } by {
    error_of_pass(memory, test.judged, bad, test.range.start, test.range.end)
    flipped_reads_are_few(march.sweeps)
    word_error_shows(error, flips, memory, test.judged, bad)
  }
}

spec fn shows_stuck_bits<M: Memory>(
  error: Sums,
  flips: Int,
  memory: M,
  judged: Span,
  bad: Size,
) -> Bool {
  if not has_one_bad_word(memory, judged, bad) { return true }
  if not judged.has(bad) or stuck_at(memory, bad) == 0 { return error == Sums {} }
  error == Sums {}.plus(flips, stuck_error(memory, bad))
    and error.fits(bad)
    and not error.is_hidden()
}

proof fn word_error_shows<M: Memory>(error: Sums, flips: Size, memory: M, judged: Span, bad: Size) {
  require flips >= 1
  require not has_one_bad_word(memory, judged, bad)
    or error == Sums {}.plus(flips, judged_error(memory, judged, bad))
  claim shows_stuck_bits(error, flips, memory, judged, bad)

  wrong_bits_show(bad, memory.word_at(bad), stuck_at(memory, bad), flips)
  prove stuck_error(memory, bad).is_all_at(bad)
  prove Sums {}.plus(flips, stuck_error(memory, bad)).is_all_at(bad)
  prove if stuck_at(memory, bad) == 0 { stuck_error(memory, bad) == Sums {} }
}

// A test reads flipped data too few times for one word's error to wrap.
proof fn flipped_reads_are_few(sweeps: [RelativeSweep]) {
  decreases sweeps.size
  claim flipped_reads(sweeps) <= sweeps.sum(sweep => sweep.accesses.size)

  if not sweeps.is_empty() { flipped_reads_are_few(sweeps[..sweeps.size - 1]) }
}

// One more word's reads make a pass one word longer.
proof fn pass_grows<M: Memory>(
  before: Sums,
  memory: M,
  accesses: [Access],
  judged: Span,
  start: Size,
  address: Size,
) {
  require accesses.size >= 1, start <= address < address_end
  claim signed_word(
    signed_pass(before, memory, accesses, judged, start, address),
    memory,
    accesses,
    judged,
    address,
  ) == signed_pass(before, memory, accesses, judged, start, address + 1)
}

// Writing a word or its complement only ever leaves one of two values.
proof fn writes_toggle(word: u32, stuck: u32) {
  spec other = word ^ ~stuck

  claim after_write(word, word, stuck) == word and after_write(other, word, stuck) == word
  claim after_write(word, ~word, stuck) == other and after_write(other, ~word, stuck) == other
  claim ~other == (word ^ stuck) and (other ^ stuck) == ~word
}

proof fn one_word_fits(predicted: Signature, actual: Signature, judged: Span) {
  require is_placed(predicted, judged), is_placed(actual, judged)
  claim if judged.end == judged.start + 1 {
    predicted.exact.error_in(actual.exact).fits_only(judged.start, judged.start, judged.end)
  }
}
