// The definitions and lemmas that the claims in slices.stet use. None of this is compiled.

part of slices

// Whether these accesses leave a healthy word the other way up.
spec fn net_flips(accesses: [Access]) -> Bool {
  require accesses.size >= 1

  accesses[0].is_flipped != accesses[accesses.size - 1].is_flipped
}

// What one read of a word adds to a signature, while the memory is flipped or isn't.
spec fn word_sums<M: Memory>(memory: M, flipped: Bool, watched: Span, address: Size) -> Sums {
  word = memory.word_at(address)
  if watched.has(address) {
    sums_of(address, if flipped { ~word } else { word })
  } else {
    Sums {}
  }
}

// What one read of each word from `start` up to `end` adds.
spec fn pass_sums<M: Memory>(
  memory: M,
  flipped: Bool,
  watched: Span,
  start: Size,
  end: Size,
) -> Sums {
  decreases end

  if end <= start { return Sums {} }
  pass_sums(memory, flipped, watched, start, end - 1)
    .plus(1, word_sums(memory, flipped, watched, end - 1))
}

// Whether a signature has gained one pass over healthy memory for each read among the accesses.
spec fn is_signed<M: Memory>(
  before: Signature,
  after: Signature,
  memory: M,
  accesses: [Access],
  watched: Span,
  start: Size,
  end: Size,
) -> Bool {
  require accesses.size >= 1

  one_pass = pass_sums(memory, accesses[0].is_flipped, watched, start, end)
  not memory.is_healthy() or after.exact == before.exact.plus(read_count(accesses), one_pass)
}

// If only one word is watched, whether a signature points at it.
spec fn is_placed(signature: Signature, watched: Span) -> Bool {
  watched.end != watched.start + 1 or signature.exact.is_all_at(watched.start)
}

// A descending sweep adds up to what an ascending one does.
proof fn sums_from_front<M: Memory>(
  memory: M,
  flipped: Bool,
  watched: Span,
  start: Size,
  end: Size,
) {
  require start < end
  decreases end
  claim pass_sums(memory, flipped, watched, start, end)
    == pass_sums(memory, flipped, watched, start + 1, end)
      .plus(1, word_sums(memory, flipped, watched, start))

  if start + 1 < end { sums_from_front(memory, flipped, watched, start, end - 1) }
}

// A sweep over flipped memory signs what one over the original did.
proof fn sums_ignore_flips<M: Memory>(
  before: M,
  after: M,
  flipped: Bool,
  watched: Span,
  slice: Span,
  end: Size,
) {
  require end <= slice.end, is_flipped(before, after, slice.start, slice.end, flipped)
  decreases end
  claim if before.is_healthy() {
    pass_sums(after, flipped, watched, slice.start, end)
      == pass_sums(before, false, watched, slice.start, end)
  }

  if slice.start < end {
    sums_ignore_flips(before, after, flipped, watched, slice, end - 1)
  }
}

proof fn one_word_fits(predicted: Signature, actual: Signature, watched: Span) {
  require is_placed(predicted, watched), is_placed(actual, watched)
  claim if watched.end == watched.start + 1 {
    predicted.exact.error_in(actual.exact).fits_only(watched.start, watched.start, watched.end)
  }
}
