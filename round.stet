// Decides which step comes next: a round takes its slices, and then its far steps.

import ./far {
  FarStep, StepKind, any_leads_to, are_in_order, are_paired, distance_step, has_partner,
  opening_steps,
}
import ./memory { address_end }
import ./schedule { Schedule }
import ./words { Words }

// Where a round has got to. When it ends, it's at the start of the next.
pub type Round {
  // Far steps take their free words and their width from here too.
  pub readonly slices: Schedule,
  // The first step of each line and distance. A distance may take any number of steps, so each of
  // the rest is worked out from the one before.
  openings: List<FarStep>,
  // How many of those this round has got to.
  opened: Size = 0,
  // This is none while the round is on its slices.
  pub readonly far_step: FarStep? = none,
}
  claim @opened <= @openings.size and (@far_step is none) == (@opened == 0)
  claim every opening in @openings { opening.fits(@slices.runs, @slices.width / 2) }
  claim are_in_order(@openings)
  claim if @far_step is some(step) {
    step.fits(@slices.runs, @slices.width / 2) and step.kind == @openings[@opened - 1].kind
  }

  // The slices wait at their start while the far steps run.
  claim @far_step is none or @slices.skips(0, @slices.slice.start)

pub fn Round.new(take slices: Schedule, checks_lines: Bool, distances: [Size]) -> Round {
  require slices.width >= 2 or (not checks_lines and distances.is_empty())
  claim identical(result.slices, slices) and result.far_step is none
  claim every kind: StepKind, low: Size, high: Size {
    if are_paired(slices.runs, checks_lines, distances, kind, low, high) {
      result.plans(kind, low, high)
    }
  }

  Round { openings: opening_steps(slices.runs, slices.width / 2, checks_lines, distances), slices }
}

pub fn Round.kind(self) -> StepKind { @far_step?.kind else :slice }

// The words that the current step sweeps.
pub fn Round.words(self) -> Words {
  if @far_step is some(step) { step.words() } else { Words { first: @slices.slice } }
}

// Moves on to the next step. Returns true if there's none, which ends the round.
pub fn Round.advance(edit self) -> Bool {
  slices_are_done = @far_step is not none or @slices.advance()
  slices_are_done and @advance_far_step()
}

// Moves a new round to where another had got to, before some words were reserved. Returns true if
// no step is left, which ends the round.
pub fn Round.resume(edit self, earlier: Round) -> Bool {
  proved require @far_step is none and @slices.skips(0, @slices.slice.start)

  if earlier.far_step is some(pending) { return @resume_far_step(pending) }
  @slices.resume(earlier.slices.slice.start) and @advance_far_step()
}

// Moves on to the next far step, or the first. Returns true if there's none.
fn Round.advance_far_step(edit self) -> Bool {
  proved require @slices.skips(0, @slices.slice.start)
  claim identical(@slices, old @slices) and @openings == old @openings
  claim result == (@far_step is none)
  claim result or @far_work_left() < (old self).far_work_left()

  // It passes over no pair.
  claim every kind: StepKind, low: Size, high: Size {
    if (old self).has_later(kind, low, high) and has_partner(@slices.runs, low, high - low) {
      @far_step is some(step) and (@has_later(kind, low, high) or step.has_pair(kind, low, high))
    }
  }

  if @far_step is some(done) and done.kind is :distance(_) {
    @far_step = distance_step(@slices.runs, @slices.width / 2, done.distance, done.lows.end)
    if @far_step is not none { return false }
  }

  @far_step = @openings.get(@opened)
  @opened = if @far_step is none { 0 } else { @opened + 1 }
  @far_step is none
}

// Moves to the far step that takes this one's place. A line is tested on the pair that it has now,
// and a distance goes on from the same word or above. Returns true if no far step is left.
fn Round.resume_far_step(edit self, pending: FarStep) -> Bool {
  proved require @far_step is none and @slices.skips(0, @slices.slice.start)
  claim identical(@slices, old @slices) and @openings == old @openings
  claim result == (@far_step is none)

  // It doesn't go back, and passes over no pair.
  claim if @far_step is some(step) { pending.is_up_to(step.kind, step.lows.start) }
  claim every kind: StepKind, low: Size, high: Size {
    if @plans(kind, low, high)
        and has_partner(@slices.runs, low, high - low)
        and pending.is_up_to(kind, low) {
      @far_step is some(step) and (@has_later(kind, low, high) or step.has_pair(kind, low, high))
    }
  }

  for at, opening in @openings {
    if opening.kind.rank() < pending.kind.rank() { continue }
    @far_step = if opening.kind == pending.kind and opening.kind is :distance(_) {
      distance_step(@slices.runs, @slices.width / 2, opening.distance, pending.lows.start)
        else continue
    } else {
      opening
    }

    @opened = at + 1
    return false
  }

  true
}

// The claims are written in terms of these definitions, which are never compiled.

// Whether one of each round's far steps of this kind has both of these words, if they're free.
pub spec fn Round.plans(self, kind: StepKind, low: Size, high: Size) -> Bool {
  any_leads_to(@openings, 0, kind, low, high)
}

// The same, of this round's steps after the current one.
pub spec fn Round.has_later(self, kind: StepKind, low: Size, high: Size) -> Bool {
  any_leads_to(@openings, @opened, kind, low, high)
    or (@far_step is some(step) and step.leads_to(kind, low, high) and low >= step.lows.end)
}

// A number that each far step of a round makes smaller. A line or distance that's still to come
// counts for every address, which is more than the current one can have left above its start.
pub spec fn Round.far_work_left(self) -> Int {
  claim result >= 0

  addresses_left = if @far_step is some(step) { address_end - 1 - step.lows.start } else { 0 }
  (@openings.size - @opened) * address_end + addresses_left
}
