import ./classics
import ./helpers {
  Below, Ends, MarchPlan, Recorder, addresses_in, findings, finish_round, is_free_word, memory_with,
  never_left_flipped, one_range, rise_of, round_with, slices_only, span, span_between, stuck,
  stuck_words, suspects, sweeps_from, tester_of, two_ranges, usual, usual_memory,
}
import ./march { BadSettings, Report, Settings, Tester, TransparentTest, Verdict }
import ./simulated { Cell, Fault }

test "a dead line passes every slice, and is found by its own step" {
  slices = round_with(slices_only, [:dead_line(5)])
  expect slices.size == 21 and findings(slices).is_empty()

  reports = round_with(usual, [:dead_line(5)])
  expect reports.size == 31
  expect reports.count(report => report.kind == :line(5)) == 3
  expect findings(reports) == [
    "27: line(5) on 0..1 and 32..33 is mismatch",
    "28: line(5) on 0..1 is suspect(0)",
    "29: line(5) on 32..33 is suspect(32)",
  ]
}

test "MATS+ names the higher word of a dead line's pair at once" {
  reports = round_with(Settings { ..usual, budget: 96 }, [:dead_line(5)], classics.mats_plus)
  expect reports.size == 29
  expect findings(reports) == ["27: line(5) on 0..1 and 32..33 is suspect(32)"]
}

test "a line's pair is the lowest that's free, and a line without one has no step" {
  reserved = [span(0, 3), span(32, 40), span(128, 256)]
  reports = round_with(Settings { ..usual, reserved }, [])
  expect findings(reports).is_empty()
  expect reports[..10].all(report => report.kind is :slice)
  expect reports[10..].map(report => (report.kind, report.words)) == [
    (:line(0), one_range(4, 6)),
    (:line(1), two_ranges(4, 5, 6, 7)),
    (:line(2), two_ranges(3, 4, 7, 8)),
    (:line(3), two_ranges(3, 4, 11, 12)),
    (:line(4), two_ranges(3, 4, 19, 20)),
    (:line(5), two_ranges(8, 9, 40, 41)),
    (:line(6), two_ranges(3, 4, 67, 68)),
  ]
}

test "a round runs its slices, its lines and each distance once, and keeps the data" {
  var tester = tester_of(Settings { ..usual, distances: [64, 16, 64] })
  var memory = usual_memory(), reports = List<Report>()
  for step in 1..=84 {
    report = tester.step(edit memory)
    expect report.verdict == :passed and report.ends_round == (step == 83)
    expect memory.words == [21; 256]
    reports.push(report)
  }

  expect reports[..21]
    == round_with(slices_only, []).map(report => Report { ..report, ends_round: false })
  for line in 0..8 { expect reports[21 + line].kind == :line(line) }
  expect reports[21].words == one_range(0, 2) and reports[28].words == two_ranges(0, 1, 128, 129)
  expect reports[29..59].all(report => report.kind == :distance(16))
  expect reports[29].words == two_ranges(0, 8, 16, 24)
  expect reports[59..83].all(report => report.kind == :distance(64))
  expect reports[82].words == two_ranges(184, 192, 248, 256)
  expect reports[83].kind == :slice and reports[83].words == one_range(0, 16)
}

test "a distance finds a word that's disturbed from beyond a reserved range" {
  settings = Settings { ..slices_only, reserved: [span(32, 48)] }
  fault = Fault.forces(rise_of(10), Cell { address: 74, bit: 3 }, true)
  slices = round_with(settings, [fault])
  expect slices.size == 20 and findings(slices).is_empty()

  reports = round_with(Settings { ..settings, distances: [64] }, [fault])
  expect reports.size == 42
  expect findings(reports) == ["22: distance(64) on 8..16 and 72..80 is suspect(74)"]
}

// The addresses that each step of a round reads or writes, in order.
fn accesses_of(settings: Settings, faults: [Fault]) -> List<List<Size>> {
  var tester = tester_of(settings), recorder = Recorder { memory: usual_memory(faults) }
  var steps = List<List<Size>>()
  loop {
    recorder.events.clear()
    report = tester.step(edit recorder)
    steps.push(recorder.events.map(event => event.address()))
    if report.ends_round { return steps }
  }
}

test "a far step's mismatch is narrowed over its own words, and sweeps them all each time" {
  settings = Settings { ..slices_only, distances: [64] }
  faults = [8, 12].map(address => Fault.inverts(rise_of(address + 64), Cell { address, bit: 0 }))
  reports = round_with(settings, faults)
  expect reports.size == 49
  expect findings(reports) == [
    "23: distance(64) on 8..16 and 72..80 is mismatch",
    "24: distance(64) on 8..16 is mismatch",
    "25: distance(64) on 8..12 is suspect(8)",
    "26: distance(64) on 12..16 and 72..76 is suspect(12)",
  ]

  expect reports[26].words == one_range(76, 80)
  for step in accesses_of(settings, faults)[22..27] {
    expect step.size == 160 and Set.of(step).keys() == addresses_in(two_ranges(8, 16, 72, 80))
  }
}

test "a word that's also a partner is swept once, and a distance with no partners has no step" {
  settings = Settings {
    ..slices_only,
    region: span(0, 20),
    reserved: [span(10, 11)],
    distances: [3, 20],
  }

  expect round_with(settings, []).map(report => (report.kind, report.words, report.verdict)) == [
    (:slice, one_range(0, 10), :passed),
    (:slice, one_range(11, 20), :passed),
    (:distance(3), one_range(0, 10), :passed),
    (:distance(3), two_ranges(8, 10, 11, 13), :passed),
    (:distance(3), one_range(11, 20), :passed),
  ]

  steps = accesses_of(settings, [])
  expect steps.map(step => step.size) == [100, 90, 100, 40, 90]
  expect not steps.any(step => step.has(10))
}

test "far steps that can't work are rejected" {
  expect tester_of(Settings { ..slices_only, distances: [16, 0] }) fails BadSettings.zero_distance

  one_word = Settings { ..slices_only, budget: 19, overlap: 0 }
  expect tester_of(one_word) succeeds
  expect tester_of(Settings {
    ..one_word,
    checks_lines: true,
  }) fails BadSettings.budget_under_two_words(10)

  expect tester_of(Settings {
    ..one_word,
    distances: [64],
  }) fails BadSettings.budget_under_two_words(10)

  expect tester_of(Settings {
    ..one_word,
    budget: 20,
    checks_lines: true,
    distances: [64],
  }) succeeds

  expect tester_of(slices_only, never_left_flipped) succeeds
  expect tester_of(usual, never_left_flipped) fails BadSettings.no_sweep_ends_flipped
  expect tester_of(Settings { ..slices_only, distances: [64] }, never_left_flipped) succeeds
}

fn refusal_of(settings: Settings) -> Text {
  _ = tester_of(settings, never_left_flipped) catch reason { return "{reason}" }
  "none"
}

test "settings with several faults are rejected for the first, in its own words" {
  var settings = Settings { ..usual, budget: 11, reserved: [span(0, 256)], distances: [0] }
  expect refusal_of(settings).starts_with("the budget has to cover one more word than the overlap")
  settings.overlap = 0
  expect refusal_of(settings) == "the region has no words that aren't reserved"
  settings.reserved = []
  expect refusal_of(settings) == "a distance has to be at least one word"
  settings.distances = []
  expect refusal_of(settings)
    == "to test far words, the budget has to cover two words, at 6 accesses for each"
  settings.budget = 12
  expect refusal_of(settings)
    == "no sweep ends with the data flipped, so the test can't tell two addresses apart"
}

// The plain version tries every address.
fn plain_pair(settings: Settings, line: Line) -> (Size, Size)? {
  for low in 0..settings.region.end {
    high = low ^ (1 << line)
    if low < high and is_free_word(settings, low) and is_free_word(settings, high) {
      return (low, high)
    }
  }

  none
}

// The words of each far step of a round, worked out a word at a time.
fn plain_steps(settings: Settings, width: Size) -> List<(StepKind, List<Size>)> {
  var steps = List<(StepKind, List<Size>)>()
  for line in 0..8 {
    if settings.checks_lines and plain_pair(settings, line) is some((low, high)) {
      steps.push((:line(line), [low, high]))
    }
  }

  for distance in 1..=settings.region.end {
    if not settings.distances.has(distance) { continue }
    var lows = List<Size>()
    for address in 0..=settings.region.end {
      has_partner = is_free_word(settings, address) and is_free_word(settings, address + distance)
      if lows.size == width / 2 or (lows.size > 0 and not has_partner) {
        partners = lows.map(low => Size(low + distance))
        steps.push((:distance(distance), Set.of(lows + partners).keys().sorted()))
        lows.clear()
      }

      if has_partner { lows.push(address) }
    }
  }

  steps
}

type Distance = Int where 1 <= it <= 50
type Width = Int where 2 <= it <= 13

data Setup {
  start: Below<5>,
  holes: List<(Below<48>, Below<5>)>,
  width: Width,
  checks_lines: Bool,
  distances: List<Distance>,
}

// Word 47 is always free, and the region leaves out the last of 49.
fn Setup.settings(self, march: TransparentTest) -> Settings {
  Settings {
    region: span(@start, 48),
    budget: (@width + 1) * march.accesses_per_word - 1,
    reserved: @holes.map(((start, size)) => span(start, min(start + size, 47))),
    checks_lines: @checks_lines,
    distances: @distances.map(distance => Size(distance)),
  }
}

test "each round's far steps are those of a plain version, and keep the data" (
  setup: Setup,
  plan: MarchPlan,
  words: [u32; 49],
) {
  march = TransparentTest.convert(sweeps_from(plan))
  settings = setup.settings(march)
  var tester = Tester(march, settings), recorder = Recorder { memory: memory_with(words, []) }
  for _ in 0..2 {
    var far_steps = List<(StepKind, List<Size>)>()
    loop {
      recorder.events.clear()
      report = tester.step(edit recorder)
      judged = addresses_in(report.words)
      expect report.verdict == :passed and recorder.memory.words == words
      expect Set.of(recorder.events.map(event => event.address())).keys() == judged
      expect recorder.events.size == judged.size * march.accesses_per_word <= settings.budget
      if report.kind is :slice {
        expect far_steps.is_empty()
      } else {
        far_steps.push((report.kind, judged))
      }

      if report.ends_round { break }
    }

    expect far_steps == plain_steps(settings, setup.width)
  }
}

// What a round finds in one slice that has as many words as these, and is stuck in the same places.
fn findings_as_slice(addresses: [Size], broken: [Size]) -> List<(List<Size>, Verdict)> {
  faults = broken.filter_map(address => addresses.find(address)).map(at => stuck(at))
  round_with(Settings { ..slices_only, region: span(0, addresses.size) }, faults).map(
    report => (
      addresses_in(report.words).map(at => addresses[at]),
      if report.verdict is :suspect(at) { Verdict.suspect(addresses[at]) } else { report.verdict },
    )
  )
}

test "a far step is narrowed as a slice of that many words is" (
  setup: Setup,
  broken: List<Below<48>>,
) {
  settings = setup.settings(TransparentTest.convert(classics.march_c_minus))
  addresses = broken.map(address => Size(address))
  var expected = List<(StepKind, List<Size>, Verdict)>()
  for (kind, swept) in plain_steps(settings, setup.width) {
    for (judged, verdict) in findings_as_slice(swept, addresses) {
      expected.push((kind, judged, verdict))
    }
  }

  reports = round_with(settings, stuck_words(addresses))
  expect reports
      .filter(report => report.kind is not :slice)
      .map(report => (report.kind, addresses_in(report.words), report.verdict))
    == expected
}

test "any test that's accepted names a word of a dead line's pair in every round" (
  plan: MarchPlan,
  from_ones: Bool,
  hole: Ends,
  words: [u32; 26],
) {
  march = TransparentTest.convert(sweeps_from(plan, from_ones))
  settings = Settings {
    region: span(0, 26),
    budget: 3 * march.accesses_per_word,
    reserved: [span_between(hole)],
    checks_lines: true,
  }

  for line in 0..5 {
    (low, high) = plain_pair(settings, line) else continue
    var tester = Tester(march, settings), memory = memory_with(words, [:dead_line(line)])
    for _ in 0..2 {
      reports = finish_round(edit tester, edit memory).filter(report => report.kind == :line(line))
      expect suspects(reports).has(low) or suspects(reports).has(high)
    }
  }
}
