import ./helpers { Below, Ends, is_free_word, span, span_between, usual }
import ./march { Settings }

fn Schedule.round(edit self) -> List<Span> {
  var slices = List<Span>()
  loop {
    slices.push(@slice)
    if @advance() { return slices }
  }
}

fn round_of(region: Span, reserved: [Span], width: Size, overlap: Size) -> Text {
  var schedule = Schedule.of(region, reserved, width, overlap) else return "nothing"
  schedule.round().map(slice => "{slice}").join(" ")
}

test "slices overlap, and the last may be short" {
  expect round_of(span(0, 10), [], 4, 1) == "0..4 3..7 6..10"
  expect round_of(span(2, 9), [], 4, 2) == "2..6 4..8 6..9"
  expect round_of(span(0, 5), [], 2, 0) == "0..2 2..4 4..5"
  expect round_of(span(0, 1), [], 4, 3) == "0..1"
}

test "reserved ranges may be unsorted, nested, empty or outside the region" {
  reserved = [span(40, 50), span(9, 10), span(8, 12), span(15, 15), span(0, 3)]
  expect round_of(span(2, 20), reserved, 100, 1) == "3..8 12..20"
}

test "there's no schedule without a free word" {
  expect round_of(span(5, 5), [], 4, 1) == "nothing"
  expect round_of(span(0, 8), [span(4, 8), span(0, 4)], 4, 1) == "nothing"
}

test "the highest addresses and widths don't overflow" {
  top = 1 << 56
  expect round_of(span(top - 3, top), [], top, top - 1) == "{top - 3}..{top}"
}

test "a schedule resumes at an address or the next free word, and its next round is whole" {
  (address, rest) = each(
    (0, "1..5 4..6 9..13 12..14"),
    (3, "3..6 9..13 12..14"),
    (6, "9..13 12..14"),
    (13, "13..14"),
    (14, ""),
  )

  var schedule = try Schedule.of(span(1, 14), [span(6, 9)], 4, 1)
  slices = if schedule.resume(address) { List<Span>() } else { schedule.round() }
  expect slices.map(slice => "{slice}").join(" ") == rest
  expect schedule.round() == [span(1, 5), span(4, 6), span(9, 13), span(12, 14)]
}

test "each round covers just the free words, and puts near ones in one slice" (
  ends: Ends,
  holes: List<Ends>,
  overlap: Below<7>,
  extra: Below<7>,
) {
  region = span_between(ends)
  reserved = holes.first_items(each(0, 1, 3)).map(hole => span_between(hole))
  is_free = List.filled_by(32, at => is_free_word(Settings { ..usual, region, reserved }, at))
  width = overlap + 1 + extra
  var schedule = Schedule.of(region, reserved, width, overlap) else {
    expect not is_free.has(true)
    return
  }

  slices = schedule.round()
  expect schedule.round() == slices
  expect slices.all(slice => 1 <= slice.size() <= width)
  for first in 0..=24 {
    for last in first..=first + overlap {
      shares_slice = slices.any(slice => slice.has(first) and slice.has(last))
      expect shares_slice == not is_free[first..=last].has(false)
    }
  }
}
