// The terms in which the tester's claims are stated. None of this is compiled.

part of march

// Whether the report passes this word or names it.
pub spec fn Report.settles(self, address: Int) -> Bool {
  @words.has(address) and @verdict is not :mismatch
}

// The words that the next step sweeps, even if it's a far step. Everywhere else, "slice" leaves
// those out, but callers' claims may use this name.
pub spec fn Tester.next_slice(self) -> Words {
  claim every address: Size {
    not result.has(address) or is_free(@settings.region, @settings.reserved, address)
  }

  @round.words()
}

spec fn Tester.judges_all(self) -> Bool { @judged_positions.size() == @round.words().size() }

// Whether this word is free, and this round hasn't got past it yet.
pub spec fn Tester.is_due(self, address: Int) -> Bool {
  is_free(@settings.region, @settings.reserved, address)
    and @round.far_step is none
    and address >= @round.slices.slice.start + @judged_positions.start
}

// Whether this round is past where a step of this kind that starts at this word would be.
pub spec fn Tester.is_past(self, kind: StepKind, address: Size) -> Bool {
  step = @round.far_step else return kind is :slice and address < @round.slices.slice.start
  kind is :slice or not step.is_up_to(kind, address)
}

// Whether these two words are at most the overlap apart, and they and those between them are free.
pub spec fn Settings.are_near(self, low: Size, high: Size) -> Bool {
  low <= high <= low + @overlap and every address: Size {
    address < low or address > high or is_free(@region, @reserved, address)
  }
}

// Whether two words are near, and a step that judges both is still to come in this round.
pub spec fn Tester.are_due_together(self, low: Size, high: Size) -> Bool {
  @settings.are_near(low, high)
    and @round.far_step is none
    and low >= @round.slices.slice.start
    and (high >= @round.slices.slice.end or @judges_all())
}

// The free words, in order.
pub spec fn Tester.free_runs(self) -> [Span] { @round.slices.runs }

// Whether two free words are this listed distance apart, or are the pair of this checked line.
pub spec fn Tester.pairs(self, kind: StepKind, low: Size, high: Size) -> Bool {
  are_paired(@round.slices.runs, @settings.checks_lines, @settings.distances, kind, low, high)
}

// Whether two words are free, and this round still has a far step of this kind that judges both.
pub spec fn Tester.are_due_as_pair(self, kind: StepKind, low: Size, high: Size) -> Bool {
  has_partner(@round.slices.runs, low, high - low)
    and (@round.has_later(kind, low, high)
      or (@round.far_step is some(step) and @judges_all() and step.has_pair(kind, low, high)))
}

// Whether every free word is due, and the next step judges all of its slice.
pub spec fn Tester.is_starting_round(self) -> Bool {
  @round.far_step is none and @judges_all() and every address: Size {
    @is_due(address) == is_free(@settings.region, @settings.reserved, address)
  }
}

// A number that each step of a round makes smaller. Narrowing starts afresh at each slice or far
// step, so moving on to one has to count for as much as narrowing ever can.
pub spec fn Tester.work_left(self) -> Int {
  claim result > 0

  @later_work() * @most_narrowing() + @narrowing_left()
}

// A number that's smaller for each slice and far step of a round than for the one before.
spec fn Tester.later_work(self) -> Int {
  claim result >= 0

  later_slices = @settings.region.end - @round.slices.slice.start - 1
  @round.far_work_left() + if @round.far_step is none { later_slices } else { 0 }
}

// A number that each step of narrowing makes smaller. A mismatch shrinks the part that's judged.
// Any other verdict settles that part, and the next may be twice as large. So a word without a
// verdict counts twice, to outweigh that growth.
spec fn Tester.narrowing_left(self) -> Int {
  claim 0 < result <= @most_narrowing()

  without_verdict = @round.words().size() - @judged_positions.start
  2 * without_verdict + @judged_positions.size()
}

// That's largest at the start of a full slice, where no word has a verdict and all are judged.
spec fn Tester.most_narrowing(self) -> Int { 2 * @round.slices.width + @round.slices.width }
