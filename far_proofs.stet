// The definitions that the proofs in far.stet and round.stet use. None of this is compiled.

part of far

spec fn are_runs(runs: [Span]) -> Bool {
  is_ascending(runs) and every run in runs { run.start < run.end }
}

// Whether its words are free, there are few enough of them, and a distance's are that far apart.
pub spec fn FarStep.fits(self, runs: [Span], half_width: Size) -> Bool {
  @lows.size() <= half_width
    and (@kind is not :distance(listed) or listed == @distance)
    and every address: Size {
      not @lows.has(address) or has_partner(runs, address, @distance)
    }
}

pub spec fn are_in_order(steps: [FarStep]) -> Bool {
  every later in 0..steps.size {
    every earlier in 0..later { steps[earlier].kind.rank() < steps[later].kind.rank() }
  }
}

// Whether this step is of that kind and has these two free words, or a later one of its distance
// will.
pub spec fn FarStep.leads_to(self, kind: StepKind, low: Size, high: Size) -> Bool {
  @kind == kind
    and high == low + @distance
    and low >= @lows.start
    and (low < @lows.end or @kind is :distance(_))
}

pub spec fn any_leads_to(
  steps: [FarStep],
  from: Size,
  kind: StepKind,
  low: Size,
  high: Size,
) -> Bool {
  any at in from..steps.size { steps[at].leads_to(kind, low, high) }
}

// Whether an address is in this run or above it.
spec fn is_from_run(runs: [Span], at: Int, address: Int) -> Bool {
  0 <= at < runs.size and address >= runs[at].start
}
