import ./helpers {
  Below, Ends, MarchPlan, Recorder, finish_round, is_free_word, memory_with, one_range, rise_of,
  span, span_between, stuck, suspects, sweeps_from, tester_of,
}
import ./simulated { Cell, SimulatedMemory }

test "a round takes the widest slices that the budget allows, and names a stuck word" {
  var memory = memory_with([5; 12], [stuck(4)])
  var tester = tester_of(Settings { region: span(0, 12), budget: 49, reserved: [span(7, 9)] })
  for _ in 0..2 {
    expect finish_round(edit tester, edit memory) == [
      Report { words: one_range(0, 4), verdict: :passed, ends_round: false },
      Report { words: one_range(3, 7), verdict: :suspect(4), ends_round: false },
      Report { words: one_range(9, 12), verdict: :passed, ends_round: true },
    ]
  }
}

test "settings that can't work are rejected" {
  region = span(0, 8)
  expect tester_of(Settings { region, budget: 20 }) succeeds
  expect tester_of(Settings { region, budget: 10, overlap: 0 }) succeeds
  expect tester_of(Settings { region, budget: 19 }) fails BadSettings.budget_too_small(10)
  expect tester_of(Settings { region, budget: 0 }) fails BadSettings.budget_too_small(10)
  expect tester_of(Settings {
    region,
    budget: 20,
    reserved: [region],
  }) fails BadSettings.nothing_to_test

  expect "{BadSettings.budget_too_small(10)}".ends_with("at 10 accesses for each")
  expect "{BadSettings.nothing_to_test}" == "the region has no words that aren't reserved"
}

data Setup { plan: MarchPlan, hole: Ends, other_hole: Ends, overlap: Below<5>, spare_accesses: u8 }

// Word 22 is always free, and the region leaves out the first and last of the 24.
fn Setup.settings(self, march: TransparentTest) -> Settings {
  Settings {
    region: span(1, 23),
    budget: (@overlap + 1) * march.accesses_per_word + @spare_accesses,
    overlap: @overlap,
    reserved: [@hole, @other_hole]
      .map(ends => span_between(ends))
      .filter(range => not range.has(22)),
  }
}

test "firmware that writes between steps keeps its data, and gets no alarm" (
  setup: Setup,
  words: [u32; 24],
  writes: List<(Below<24>, u32)>,
) {
  march = TransparentTest.convert(sweeps_from(setup.plan))
  var tester = Tester(march, setup.settings(march))
  var memory = SimulatedMemory(words), expected = words
  for (address, word) in writes {
    memory.write(address, word)
    expected[address] = word
    expect tester.step(edit memory).verdict == :passed
    expect memory.words == expected
  }
}

test "steps on faulty memory keep to the budget and to the free words" (
  setup: Setup,
  broken: List<Below<24>>,
) {
  march = TransparentTest.convert(sweeps_from(setup.plan))
  settings = setup.settings(march)
  var tester = Tester(march, settings)
  var recorder = Recorder { memory: memory_with([0; 24], broken.map(address => stuck(address))) }
  loop {
    recorder.events.clear()
    report = tester.step(edit recorder)
    expect recorder.events.size <= settings.budget
    expect recorder.events.all(event => is_free_word(settings, event.address()))
    if report.ends_round { break }
  }
}

test "a mismatch is reported at once, and then narrowed to its words" {
  var memory = memory_with([0; 8], [stuck(1), stuck(3)])
  var tester = tester_of(Settings { region: span(0, 8), budget: 80 })
  expect finish_round(edit tester, edit memory) == [
    Report { words: one_range(0, 8), verdict: :mismatch, ends_round: false },
    Report { words: one_range(0, 4), verdict: :mismatch, ends_round: false },
    Report { words: one_range(0, 2), verdict: :suspect(1), ends_round: false },
    Report { words: one_range(2, 6), verdict: :suspect(3), ends_round: false },
    Report { words: one_range(6, 8), verdict: :passed, ends_round: true },
  ]
}

test "a round names exactly the free words that are stuck" (
  setup: Setup,
  words: [u32; 24],
  broken: List<Below<24>>,
) {
  march = TransparentTest.convert(sweeps_from(setup.plan))
  settings = setup.settings(march)
  var tester = Tester(march, settings)
  var memory = memory_with(words, broken.map(address => stuck(address)))
  before = copy memory.words
  expect suspects(finish_round(edit tester, edit memory))
    == Set.of(broken).keys().filter(address => is_free_word(settings, address)).sorted()
  expect memory.words == before
}

test "narrowing finds words that a far one disturbs" {
  var memory = memory_with([0; 16], [])
  for address in [2, 3] {
    memory.inject(:inverts(rise_of(15), Cell { address, bit: 9 }))
  }

  var tester = tester_of(Settings { region: span(0, 16), budget: 160 })
  expect suspects(finish_round(edit tester, edit memory)) == [2, 3]
}

test "a slice that's all bad takes about two steps for each word" {
  var memory = memory_with([0; 100], List.filled_by(100, address => stuck(address)))
  var tester = tester_of(Settings { region: span(0, 100), budget: 1000 })
  reports = finish_round(edit tester, edit memory)
  expect suspects(reports).size == 100
  expect reports.size <= 2 * 100 + 7
}

test "a mismatch that doesn't come back is still reported, and accuses no word" {
  var tester = tester_of(Settings { region: span(0, 8), budget: 80 })
  var faulty = memory_with([0; 8], [stuck(1), stuck(6)]), recovered = memory_with([0; 8], [])
  expect tester.step(edit faulty).verdict == :mismatch
  expect finish_round(edit tester, edit recovered).all(report => report.verdict == :passed)
  expect tester.step(edit recovered).words == one_range(0, 8)
}

test "any set of stuck words in a slice is named once each, in about two steps a word" {
  for pattern in 0..1 << 10 {
    broken = List
      .filled_by(10, address => Size(address))
      .filter(address => ((pattern >> address) & 1) == 1)
    var memory = memory_with([0; 10], broken.map(address => stuck(address)))
    var tester = tester_of(Settings { region: span(0, 10), budget: 100 })
    reports = finish_round(edit tester, edit memory)
    expect suspects(reports) == broken
    expect reports.count(report => report.verdict is :suspect(_)) == broken.size
    expect reports.size <= 2 * 10 + 4
  }
}

test "a stuck word that two slices share is named by both" {
  var memory = memory_with([0; 7], [stuck(3)])
  var tester = tester_of(Settings { region: span(0, 7), budget: 40 })
  expect finish_round(edit tester, edit memory).map(report => report.verdict)
    == [:suspect(3), :suspect(3)]
}
