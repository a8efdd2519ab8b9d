// Decides which words each far step covers. Those steps come after a round's slices.

part far_proofs

import ./memory { Line, Span, address_end, line_count }
import ./ranges { is_ascending, is_in_any }
import ./words { Words }

// What a step tests.
pub type StepKind = slice | line(Line) | distance(Size)

// A round takes its kinds of step in the order of this number. The lines use up the numbers below
// `line_count`, so the distances count on from there.
internal fn StepKind.rank(self) -> Int {
  match self {
    :slice => -1
    :line(line) => line
    :distance(distance) => line_count + distance
  }
}

// Tests the words in `lows` together with their partners, which are `distance` above them.
pub data FarStep { kind: StepKind, lows: Span, distance: Size }
  where lows.start < lows.end <= address_end - distance

// Whether this word and the one that's `distance` above it are both free.
pub spec fn has_partner(runs: [Span], address: Int, distance: Int) -> Bool {
  is_in_any(runs, address) and is_in_any(runs, address + distance)
}

// Whether these are the lowest two free words whose addresses differ in this line's bit alone.
pub spec fn is_line_pair(runs: [Span], line: Line, low: Size, high: Size) -> Bool {
  high == low + (1 << line)
    and starts_pair(runs, line, low)
    and every lower in 0..low { not starts_pair(runs, line, lower) }
}

pub spec fn starts_pair(runs: [Span], line: Line, address: Size) -> Bool {
  (address & (1 << line)) == 0 and has_partner(runs, address, 1 << line)
}

// Whether two free words are this listed distance apart, or are the pair of this checked line.
pub spec fn are_paired(
  runs: [Span],
  checks_lines: Bool,
  distances: [Size],
  kind: StepKind,
  low: Size,
  high: Size,
) -> Bool {
  match kind {
    :slice => false
    :line(line) => checks_lines and is_line_pair(runs, line, low, high)
    :distance(distance) => {
      distances.has(distance) and high == low + distance and has_partner(runs, low, distance)
    }
  }
}

// Whether this step is of that kind, and has a word and its partner.
pub spec fn FarStep.has_pair(self, kind: StepKind, low: Size, high: Size) -> Bool {
  @kind == kind and @lows.has(low) and high == low + @distance
}

// Whether a round that's about to take this step hasn't got past that line, or past that word of a
// distance.
pub spec fn FarStep.is_up_to(self, kind: StepKind, low: Size) -> Bool {
  @kind.rank() < kind.rank() or (@kind == kind and (kind is not :distance(_) or low >= @lows.start))
}

pub fn FarStep.words(self) -> Words {
  partners = Span { start: @lows.start + @distance, end: @lows.end + @distance }
  if partners.start > @lows.end { return Words { first: @lows, second: partners } }
  Words { first: Span { start: @lows.start, end: partners.end } }
}

// The first step of each line that has a pair, and then of each distance that has partners. `runs`
// are the free words in order, and a step takes up to `half_width` of them with their partners.
pub fn opening_steps(
  runs: [Span],
  half_width: Size,
  checks_lines: Bool,
  distances: [Size],
) -> List<FarStep> {
  require half_width >= 1 or (not checks_lines and distances.is_empty())
  proved require are_runs(runs)
  claim are_in_order(result) and every opening in result { opening.fits(runs, half_width) }
  claim every kind: StepKind, low: Size, high: Size {
    if are_paired(runs, checks_lines, distances, kind, low, high) {
      any_leads_to(result, 0, kind, low, high)
    }
  }

  var openings = if checks_lines { line_steps(runs) } else { [] }
  var ascending = distances.sorted()
  ascending.dedup()
  for at, distance in ascending {
    invariant are_in_order(openings) and every opening in openings {
      every later in ascending[at..] { opening.kind.rank() < StepKind.distance(later).rank() }
    }

    invariant every kind: StepKind, low: Size, high: Size {
      if are_paired(runs, checks_lines, ascending[..at], kind, low, high) {
        any_leads_to(openings, 0, kind, low, high)
      }
    }

    if distance_step(runs, half_width, distance, 0) is some(step) { openings.push(step) }
  }

  openings
}

fn line_steps(runs: [Span]) -> List<FarStep> {
  proved require are_runs(runs)
  claim are_in_order(result)
    and every step in result { step.fits(runs, 1) and step.kind is :line(_) }
  claim every kind: StepKind, low: Size, high: Size {
    if kind is :line(line) and is_line_pair(runs, line, low, high) {
      any_leads_to(result, 0, kind, low, high)
    }
  }

  var steps = List<FarStep>()
  for line in 0..line_count {
    invariant are_in_order(steps)
      and every step in steps { step.kind is :line(done) and done < line }
    invariant every kind: StepKind, low: Size, high: Size {
      if kind is :line(done) and done < line and is_line_pair(runs, done, low, high) {
        any_leads_to(steps, 0, kind, low, high)
      }
    }

    start = lowest_pair(runs, line) else continue
    lows = Span { start, end: start + 1 }
    steps.push(FarStep { kind: :line(line), lows, distance: 1 << line })
  }

  steps
}

// The lowest free word that has this line's bit clear, and a free word with it set.
fn lowest_pair(runs: [Span], line: Line) -> Size? {
  proved require are_runs(runs)
  claim if result is some(low) { starts_pair(runs, line, low) }
  claim every address: Size {
    if starts_pair(runs, line, address) { result is some(low) and low <= address }
  }

  distance = 1 << line
  var from = 0
  loop {
    decreases address_end - from
    invariant 0 <= from <= address_end
      and every address: Size { address >= from or not starts_pair(runs, line, address) }

    low = (try partnered_words(runs, distance, from)).start
    if (low & distance) == 0 { return low }
    from = (low | (distance - 1)) + 1  // This is the next address that has the bit clear.
  }
}

// The first step of a distance that starts at or above `from`.
pub fn distance_step(runs: [Span], half_width: Size, distance: Size, from: Size) -> FarStep? {
  require half_width >= 1
  proved require are_runs(runs)
  claim if result is some(step) {
    step.fits(runs, half_width) and step.lows.start >= from and step.kind == :distance(distance)
  }

  claim every low: Size, high: Size {
    if low >= from and high == low + distance and has_partner(runs, low, distance) {
      result is some(step) and step.leads_to(:distance(distance), low, high)
    }
  }

  Span { start, end } = try partnered_words(runs, distance, from)
  lows = Span { start, end: min(end, start + half_width) }
  FarStep { kind: :distance(distance), lows, distance }
}

// The first consecutive words at or above `from` that are free, and have free partners. It looks at
// runs and not at words, so a large region costs no more than a small one.
fn partnered_words(runs: [Span], distance: Size, from: Size) -> Span? {
  proved require are_runs(runs)
  claim if result is some(lows) {
    from <= lows.start < lows.end <= address_end - distance and every address: Size {
      not lows.has(address) or has_partner(runs, address, distance)
    }
  }

  claim every address: Size {
    if address >= from and has_partner(runs, address, distance) {
      result is some(lows) and lows.start <= address
    }
  }

  var low = runs.partition_point(run => run.end <= from)
  var high = runs.partition_point(run => run.end - distance <= from)
  while low < runs.size and high < runs.size {
    // The runs that it has passed hold none of the words, and none of their partners.
    invariant every address: Size {
      if address >= from and has_partner(runs, address, distance) {
        is_from_run(runs, low, address) and is_from_run(runs, high, address + distance)
      }
    }

    start = max(from, max(runs[low].start, runs[high].start - distance))
    end = min(runs[low].end, runs[high].end - distance)
    if start < end { return Span { start, end } }
    if end == runs[low].end { low += 1 } else { high += 1 }
  }

  none
}
