import ./helpers { one_range, span, two_ranges }
import ./memory { Span }

// A round with no reserved words, which checks lines.
fn round_over(region: Span, width: Size, distances: [Size]) -> Round {
  slices = Schedule.of(region, [], width, overlap: 0) else panic("the region has words")
  Round(slices, checks_lines: true, distances: distances)
}

test "the largest region has a step for each of its 56 lines, and the longest distances fit" {
  top = 1 << 56
  var round = round_over(span(0, top), top, [top, top - 1, 1])
  var steps = List<Words>()
  while not round.advance() { steps.push((try round.far_step).words()) }
  expect steps.size == 59
  expect steps[55..] == [
    two_ranges(0, 1, top / 2, top / 2 + 1),
    one_range(0, top / 2 + 1),
    one_range(top / 2, top),
    two_ranges(0, 1, top - 1, top),
  ]
}

// The far steps that are left of a round over 2..8, with lines and two distances.
fn steps_from(kind: StepKind, start: Size, distance: Size) -> List<Text> {
  var round = round_over(span(2, 8), 4, [3, 5]), steps = List<Text>()
  var is_over = round.resume_far_step(FarStep { kind, lows: span(start, start + 1), distance })
  while not is_over {
    step = round.far_step else panic("the round isn't over")
    steps.push("{step.kind} from {step.lows}")
    is_over = round.advance()
  }

  steps
}

test "far steps resume at a line's new pair, or at a distance's next word with a partner" {
  distances: List<Text> = [
    "distance(3) from 2..4",
    "distance(3) from 4..5",
    "distance(5) from 2..3",
  ]
  expect steps_from(:line(2), 0, 4) == ["line(2) from 2..3"] + distances
  expect steps_from(:line(3), 0, 8) == distances
  expect steps_from(:distance(3), 0, 3) == distances
  expect steps_from(:distance(3), 3, 3) == ["distance(3) from 3..5", "distance(5) from 2..3"]
  expect steps_from(:distance(3), 5, 3) == ["distance(5) from 2..3"]
  expect steps_from(:distance(5), 3, 5).is_empty()
  expect steps_from(:distance(6), 0, 6).is_empty()
}
