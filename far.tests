import ./classics
import ./helpers {
  Ends, MarchPlan, finish_round, march_from, memory_with, one_range, span, span_between, suspects,
  two_ranges,
}
import ./march { BadSettings, Report, Settings, Sweep, Tester, TransparentTest }
import ./simulated { Fault }

// With March C-, this gives 21 slices of up to 16 words.
const usual = Settings { region: span(0, 256), budget: 160, overlap: 4 }
const with_lines = Settings { ..usual, checks_lines: true }

fn tester_of(settings: Settings, march: [Sweep] = classics.march_c_minus) -> Tester {
  Tester(TransparentTest.convert(march), settings)
}

fn round_with(
  settings: Settings,
  faults: [Fault],
  march: [Sweep] = classics.march_c_minus,
) -> List<Report> {
  var tester = tester_of(settings, march), memory = memory_with([21; 256], faults)
  finish_round(edit tester, edit memory)
}

// The steps that didn't pass, counting from 1.
fn findings(reports: [Report]) -> List<Text> {
  var found = List<Text>()
  for at, report in reports {
    if report.verdict is :passed { continue }
    found.push("{at + 1}: {report.kind} on {report.words} is {report.verdict}")
  }

  found
}

test "a dead line passes every slice, and is found by its own step" {
  slices = round_with(usual, [:dead_line(5)])
  expect slices.size == 21 and findings(slices).is_empty()

  reports = round_with(with_lines, [:dead_line(5)])
  expect reports.size == 31
  expect reports.count(report => report.kind == :line(5)) == 3
  expect findings(reports) == [
    "27: line(5) on 0..1 and 32..33 is mismatch",
    "28: line(5) on 0..1 is suspect(0)",
    "29: line(5) on 32..33 is suspect(32)",
  ]
}

test "MATS+ names the higher word of a dead line's pair at once" {
  reports = round_with(Settings { ..with_lines, budget: 96 }, [:dead_line(5)], classics.mats_plus)
  expect reports.size == 29
  expect findings(reports) == ["27: line(5) on 0..1 and 32..33 is suspect(32)"]
}

test "a line's pair is the lowest that's free, and a line without one has no step" {
  reserved = [span(0, 3), span(32, 40), span(128, 256)]
  reports = round_with(Settings { ..with_lines, reserved }, [])
  expect findings(reports).is_empty()
  expect reports[..10].all(report => report.kind is :slice)
  expect reports[10..].map(report => (report.kind, report.words)) == [
    (:line(0), one_range(4, 6)),
    (:line(1), two_ranges(4, 5, 6, 7)),
    (:line(2), two_ranges(3, 4, 7, 8)),
    (:line(3), two_ranges(3, 4, 11, 12)),
    (:line(4), two_ranges(3, 4, 19, 20)),
    (:line(5), two_ranges(8, 9, 40, 41)),
    (:line(6), two_ranges(3, 4, 67, 68)),
  ]
}

const never_left_flipped: List<Sweep> = [:either([:w0]), :up([:r0, :w1, :r1, :w0])]

test "lines need a budget for two words, and a sweep that leaves the data flipped" {
  expect tester_of(Settings { ..usual, budget: 19, overlap: 0 }) succeeds
  expect tester_of(Settings {
    ..with_lines,
    budget: 19,
    overlap: 0,
  }) fails BadSettings.budget_under_two_words(10)

  expect tester_of(Settings { ..with_lines, budget: 20, overlap: 0 }) succeeds
  expect tester_of(usual, never_left_flipped) succeeds
  expect tester_of(with_lines, never_left_flipped) fails BadSettings.no_sweep_ends_flipped
}

fn is_free(settings: Settings, address: Int) -> Bool {
  settings.region.has(address) and not settings.reserved.any(range => range.has(address))
}

// The plain version tries every address.
fn plain_pair(settings: Settings, line: Line) -> (Size, Size)? {
  for low in 0..settings.region.end {
    high = low ^ (1 << line)
    if low < high and is_free(settings, low) and is_free(settings, high) { return (low, high) }
  }

  none
}

test "any test that's accepted names a word of a dead line's pair in every round" (
  plan: MarchPlan,
  from_ones: Bool,
  hole: Ends,
  words: [u32; 26],
) {
  march = TransparentTest.convert(march_from(plan, from_ones))
  settings = Settings {
    region: span(0, 26),
    budget: 3 * march.accesses_per_word,
    reserved: [span_between(hole)],
    checks_lines: true,
  }

  // A sweep that ends with the data flipped prints as "up(ra, w~a)".
  if not "{march}".contains("~a)") {
    expect Tester(march, settings) fails BadSettings.no_sweep_ends_flipped
    return
  }

  for line in 0..5 {
    (low, high) = plain_pair(settings, line) else continue
    var tester = Tester(march, settings), memory = memory_with(words, [:dead_line(line)])
    for _ in 0..2 {
      reports = finish_round(edit tester, edit memory).filter(report => report.kind == :line(line))
      expect suspects(reports).has(low) or suspects(reports).has(high)
    }
  }
}
