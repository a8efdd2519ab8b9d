// Tests live memory without erasing it, and without a copy of it.
//
// Convert a march test with `TransparentTest.convert`, make a `Tester` of it, and call `step`
// whenever there's time for one.

pub module

part march_terms, settings

import ./far { are_paired, has_partner }
import ./memory
import ./ranges { are_apart, is_apart, is_free, is_in_any, list_with }
import ./round { Round }
import ./schedule { Schedule }
import ./steps { test_words }
import ./sweeps
import ./touches { step_touches }
import ./transparent { is_flipped_after }
import ./verdicts { is_right_about }
import ./words

pub trait Memory = memory.Memory
pub type Line = memory.Line
pub type Span = memory.Span
pub type Words = words.Words
pub type Op = sweeps.Op
pub type Sweep = sweeps.Sweep
pub type TransparentTest = transparent.TransparentTest
pub type RelativeSweep = transparent.RelativeSweep
pub type Access = transparent.Access
pub type IfUnrestored = transparent.IfUnrestored
pub type BadTest = transparent.BadTest
pub type StepKind = far.StepKind
pub type Verdict = verdicts.Verdict

// What one step found.
pub data Report {
  kind: StepKind = :slice,
  // The words that the verdict is about: all that the step swept, or a part while it's narrowed.
  words: Words,
  verdict: Verdict,
  // Whether every slice and far step has now had its turn, so that the next step starts again.
  ends_round: Bool,
}

// Works through a region one step at a time, for as long as it's stepped.
pub type Tester {
  pub readonly march: TransparentTest,
  pub readonly settings: Settings,
  round: Round,
  // Which of its words the next step judges, counting from 0. Those before have had their verdicts.
  judged_positions: Span,
}
  // Slices are as wide as the budget allows.
  claim 0
    <= @settings.budget - @round.slices.width * @march.accesses_per_word
    < @march.accesses_per_word
  claim @round.slices.overlap == @settings.overlap
  claim every address: Size {
    @round.slices.covers(address) == is_free(@settings.region, @settings.reserved, address)
  }
  claim @round.slices.width >= 2 or not @settings.has_far_steps()
  claim every kind: StepKind, low: Size, high: Size {
    if are_paired(
      @round.slices.runs, @settings.checks_lines, @settings.distances, kind, low, high,
    ) {
      @round.plans(kind, low, high)
    }
  }
  claim @judged_positions.start < @judged_positions.end <= @round.words().size()

pub fn Tester.new(take march: TransparentTest, take settings: Settings) -> Tester
    fails BadSettings {
  claim never panics
  claim terminates
  claim if succeeds {
    result.settings == settings and identical(result.march, march) and result.is_starting_round()
  }

  // Settings are only rejected for these reasons, in this order, so no budget is too large.
  claim if settings.budget < (settings.overlap + 1) * march.accesses_per_word {
    fails :budget_too_small(cost) and cost == march.accesses_per_word
  } else if not any address: Size { is_free(settings.region, settings.reserved, address) } {
    fails :nothing_to_test
  } else if settings.distances.has(0) {
    fails :zero_distance
  } else if (settings.checks_lines or settings.distances.size > 0)
      and settings.budget < 2 * march.accesses_per_word {
    fails :budget_under_two_words(cost) and cost == march.accesses_per_word
  } else if settings.checks_lines and not any sweep in march.sweeps { is_flipped_after([sweep]) } {
    fails :no_sweep_ends_flipped
  } else {
    succeeds
  }

  width = settings.budget / march.accesses_per_word
  if width <= settings.overlap { fail :budget_too_small(march.accesses_per_word) }
  slices = Schedule.of(settings.region, settings.reserved, width, settings.overlap)
    else fail :nothing_to_test
  if settings.distances.has(0) { fail :zero_distance }
  if settings.has_far_steps() and width < 2 {
    fail :budget_under_two_words(march.accesses_per_word)
  }

  if settings.checks_lines and not march.sweeps.any(sweep => sweep.ends_flipped()) {
    fail :no_sweep_ends_flipped
  }

  round = Round(slices, settings.checks_lines, settings.distances)
  Tester { judged_positions: Span { start: 0, end: round.words().size() }, round, march, settings }
}

// Takes one step, which is a slice or a far step. Nothing else may use its words until it returns,
// so firmware masks its interrupts around the call. Between calls, the memory is the caller's to
// change.
//
// A step *sweeps* all of its words, and *judges* those in its report. After a `:mismatch`, the next
// steps sweep the same words and judge smaller parts of them, until each has passed or been named.
// They sweep them all so that a word which disturbs another goes on doing so.
pub fn Tester.step(edit self, edit ram: any Memory) -> Report {
  spec swept = (old self).next_slice()

  claim memory.is_preserved(old ram, ram)
  claim if (old ram).is_healthy() { result.verdict is :passed }
  claim memory.accesses_between(old ram, ram) <= old @settings.budget
  claim @settings == old @settings and identical(@march, old @march)

  // It runs the whole test on its words, and judges some of them.
  claim memory.has_logged(old ram, ram, step_touches(@march.sweeps, swept))
  claim swept.has_part(result.words)
  claim if (old self).judges_all() { result.words == swept }
  claim every bad: Size {
    is_right_about(result.verdict, result.words, @march, old ram, bad)
  }

  claim if result.verdict is :suspect(address) { result.words.has(address) }

  // A round ends, and a word stays due until it has been passed or named.
  claim if result.ends_round { @is_starting_round() } else { @work_left() < (old self).work_left() }
  claim every address: Size {
    if (old self).is_due(address) and not result.settles(address) {
      @is_due(address) and not result.ends_round
    }
  }

  // Near words stay due until one step has judged both.
  claim every low: Size, high: Size {
    if (old self).are_due_together(low, high)
        and not (result.words.has(low) and result.words.has(high)) {
      @are_due_together(low, high) and not result.ends_round
    }
  }

  // So do a line's pair, and words that are a listed distance apart.
  claim every kind: StepKind, low: Size, high: Size {
    if (old self).are_due_as_pair(kind, low, high)
        and not (result.words.has(low) and result.words.has(high)) {
      @are_due_as_pair(kind, low, high) and not result.ends_round
    }
  }

  kind = @round.kind()
  words = @round.words()
  judged = words.at(@judged_positions)
  verdict = test_words(@march, words, judged, edit ram)
  Report { kind, words: judged, verdict, ends_round: @move_on(verdict) }
}

// Chooses what the next step judges. Returns true if the round has ended.
fn Tester.move_on(edit self, verdict: Verdict) -> Bool {
  proved require verdict is not :mismatch or @judged_positions.size() > 1
  claim if result { @is_starting_round() } else { @work_left() < (old self).work_left() }

  Span { start, end } = @judged_positions
  if verdict is :mismatch {
    @judged_positions = Span { start, end: start + (end - start).ceil_div(2) }
    return false
  }

  // Doubling crosses a healthy stretch in a few steps, with no stack of the halves that are left.
  size = @round.words().size()
  if end < size {
    @judged_positions = Span { start: end, end: min(end + 2 * (end - start), size) }
    return false
  }

  prove @round.slices.covers(@round.slices.slice.start)
    and @round.slices.slice.start < @settings.region.end

  ends_round = @round.advance()
  @judged_positions = Span { start: 0, end: @round.words().size() }
  prove ends_round or @later_work() < (old self).later_work()
  ends_round
}

// Reserves one more range for good, and lets the round carry on with the words that are still free.
// Returns true if that leaves the round nothing to test, so that the next step starts a new one.
// Fails with `:nothing_to_test`, and changes nothing, if no word would be free. In the settings'
// list, the range is joined with each one that it overlaps or adjoins.
//
// It doesn't touch the memory under test. But it allocates, and may take as long as making a
// tester.
pub fn Tester.reserve(edit self, range: Span) -> Bool fails BadSettings {
  spec before = old @settings

  claim never panics
  claim terminates
  claim if every address: Size {
    range.has(address) or not is_free(before.region, before.reserved, address)
  } {
    fails :nothing_to_test and identical(self, old self)
  } else {
    succeeds
  }

  // The settings gain just the range's words.
  claim @settings == Settings { ..before, reserved: @settings.reserved }
  claim identical(@march, old @march)
  claim if succeeds {
    every address: Size {
      is_in_any(@settings.reserved, address)
        == (is_in_any(before.reserved, address) or range.has(address))
    }
  }

  // A block of words takes one range of the list, however many calls reserve it.
  claim if are_apart(before.reserved) { are_apart(@settings.reserved) }
  claim if any listed in before.reserved { not is_apart(listed, range) } {
    @settings.reserved.size <= before.reserved.size
  }

  // If none of its words was free, nothing else changes.
  claim if every address: Size {
    not range.has(address) or not is_free(before.region, before.reserved, address)
  } {
    succeeds and not result and identical(self, Tester { ..old self, settings: @settings })
  }

  // The round never goes back, and it doesn't end before it has begun.
  claim if succeeds and result { @is_starting_round() }
  claim if succeeds and (old self).is_starting_round() { @is_starting_round() and not result }
  claim if succeeds and not result {
    every kind: StepKind, address: Size {
      @is_past(kind, address) or not (old self).is_past(kind, address)
    }
  }

  // Words that were due, alone or together, still are if they're free.
  claim if succeeds {
    every address: Size {
      if (old self).is_due(address) and not range.has(address) { @is_due(address) and not result }
    }
  }

  claim if succeeds {
    every low: Size, high: Size {
      if (old self).are_due_together(low, high) and @settings.are_near(low, high) {
        @are_due_together(low, high) and not result
      }
    }
  }

  claim if succeeds {
    every kind: StepKind, low: Size, high: Size {
      if (old self).are_due_as_pair(kind, low, high) and @pairs(kind, low, high) {
        @are_due_as_pair(kind, low, high) and not result
      }
    }
  }

  // A pair only changes if it loses a word.
  claim every kind: StepKind, low: Size, high: Size {
    if (old self).pairs(kind, low, high) and not range.has(low) and not range.has(high) {
      @pairs(kind, low, high)
    }
  }

  reserved = list_with(@settings.reserved, range) else return false
  var ends_round = false
  if @round.slices.meets(range) {
    slices = Schedule.of(@settings.region, reserved, @round.slices.width, @settings.overlap)
      else fail :nothing_to_test
    var resumed = Round(slices, @settings.checks_lines, @settings.distances)
    ends_round = resumed.resume(@round)

    // Narrowing counts positions in one slice or far step, so it starts again if that has changed.
    if resumed.words() != @round.words() or resumed.far_step != @round.far_step {
      @judged_positions = Span { start: 0, end: resumed.words().size() }
    }

    @round = resumed
  }

  @settings.reserved = reserved
  ends_round
}
