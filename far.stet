// Decides which words each far step covers. Those steps come after a round's slices.

import ./memory { Line, Span }
import ./schedule { is_ascending, is_in_any }
import ./words { Words }

// What a step tests.
pub type StepKind = slice | line(Line) | distance(Size)

// Tests the words in `lows` together with their partners, which are `distance` above them.
pub data FarStep { kind: StepKind, lows: Span, distance: Size }
  where lows.start < lows.end <= (1 << 56) - distance

// Whether this word and the one that's `distance` above it are both free.
pub spec fn has_partner(runs: [Span], address: Int, distance: Int) -> Bool {
  is_in_any(runs, address) and is_in_any(runs, address + distance)
}

// Whether its words are free, and there are few enough of them.
spec fn FarStep.fits(self, runs: [Span], half_width: Size) -> Bool {
  @lows.size() <= half_width and every address: Size {
    not @lows.has(address) or has_partner(runs, address, @distance)
  }
}

spec fn are_runs(runs: [Span]) -> Bool {
  is_ascending(runs) and every run in runs { run.start < run.end }
}

pub fn FarStep.words(self) -> Words {
  partners = Span { start: @lows.start + @distance, end: @lows.end + @distance }
  if partners.start > @lows.end { return Words { first: @lows, second: partners } }
  Words { first: Span { start: @lows.start, end: partners.end } }
}

// Goes through the lines that have a pair, and then the distances that have partners. A distance
// may take any number of steps, so only its first is stored, and each of the rest is worked out
// from the one before.
pub type FarSchedule {
  pub readonly runs: List<Span>,
  pub readonly half_width: Size,
  // The first step of each line and distance.
  openings: List<FarStep>,
  // How many of those this round has got to.
  opened: Size = 0,
  // This is none while the round is on its slices.
  pub readonly step: FarStep? = none,
}
  claim are_runs(@runs)
  claim @opened <= @openings.size and (@step is none) == (@opened == 0)
  claim every opening in @openings { opening.fits(@runs, @half_width) }
  claim if @step is some(step) { step.fits(@runs, @half_width) }

// A number that each far step of a round makes smaller.
pub spec fn FarSchedule.work_left(self) -> Int {
  claim result >= 0

  within_distance = if @step is some(step) { (1 << 56) - 1 - step.lows.start } else { 0 }
  (@openings.size - @opened) * (1 << 56) + within_distance
}

// `runs` are the free words in order, and `width` is the most words that a step may take.
pub fn FarSchedule.new(
  runs: [Span],
  width: Size,
  checks_lines: Bool,
  distances: [Size],
) -> FarSchedule {
  require width >= 2 or (not checks_lines and distances.is_empty())
  proved require are_runs(runs)
  claim result.runs == runs and result.half_width == width / 2 and result.step is none

  half_width = width / 2
  var openings = if checks_lines { line_steps(runs) } else { [] }
  var ascending = distances.sorted()
  ascending.dedup()
  for distance in ascending {
    if distance_step(runs, half_width, distance, 0) is some(step) { openings.push(step) }
  }

  FarSchedule { runs, half_width, openings }
}

// Moves on to the next far step. Returns true if there's none, which ends the round.
pub fn FarSchedule.advance(edit self) -> Bool {
  claim @runs == old @runs and @half_width == old @half_width
  claim result == (@step is none)
  claim result or @work_left() < (old self).work_left()

  if @step is some(done) and done.kind is :distance(_) {
    @step = distance_step(@runs, @half_width, done.distance, done.lows.end)
    if @step is not none { return false }
  }

  @step = @openings.get(@opened)
  @opened = if @step is none { 0 } else { @opened + 1 }
  @step is none
}

fn line_steps(runs: [Span]) -> List<FarStep> {
  proved require are_runs(runs)
  claim every step in result { step.fits(runs, 1) }

  var steps = List<FarStep>()
  for line in 0..56 {
    low = lowest_pair(runs, line) else continue
    lows = Span { start: low, end: low + 1 }
    steps.push(FarStep { kind: :line(line), lows, distance: 1 << line })
  }

  steps
}

// The lowest free word that has this line's bit clear, and a free word with it set.
fn lowest_pair(runs: [Span], line: Line) -> Size? {
  proved require are_runs(runs)
  claim if result is some(low) { has_partner(runs, low, 1 << line) }

  distance = 1 << line
  var from = 0
  loop {
    low = (try partnered_words(runs, distance, from)).start
    if (low & distance) == 0 { return low }
    from = (low | (distance - 1)) + 1  // This is the next address that has the bit clear.
  }
}

// The first step of a distance that starts at or above `from`.
fn distance_step(runs: [Span], half_width: Size, distance: Size, from: Size) -> FarStep? {
  require half_width >= 1
  proved require are_runs(runs)
  claim if result is some(step) { step.fits(runs, half_width) and step.lows.start >= from }

  Span { start, end } = try partnered_words(runs, distance, from)
  lows = Span { start, end: min(end, start + half_width) }
  FarStep { kind: :distance(distance), lows, distance }
}

// The first consecutive words at or above `from` that are free, and have free partners. It looks at
// runs and not at words, so a large region costs no more than a small one.
fn partnered_words(runs: [Span], distance: Size, from: Size) -> Span? {
  proved require are_runs(runs)
  claim if result is some(lows) {
    from <= lows.start < lows.end <= (1 << 56) - distance and every address: Size {
      not lows.has(address) or has_partner(runs, address, distance)
    }
  }

  var low = runs.partition_point(run => run.end <= from)
  var high = runs.partition_point(run => run.end - distance <= from)
  while low < runs.size and high < runs.size {
    start = max(from, max(runs[low].start, runs[high].start - distance))
    end = min(runs[low].end, runs[high].end - distance)
    if start < end { return Span { start, end } }
    if end == runs[low].end { low += 1 } else { high += 1 }
  }

  none
}
