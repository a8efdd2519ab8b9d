import ./classics
import ./helpers {
  Ends, MarchPlan, Recorder, finish_round, march_from, memory_with, span, span_between, suspects,
}
import ./simulated { Cell, SimulatedMemory }

// March C- takes 10 accesses for each word.
fn c_minus(settings: Settings) -> Tester {
  Tester(TransparentTest.convert(classics.march_c_minus), settings)
}

fn stuck(address: Size) -> simulated.Fault { :stuck(Cell { address, bit: 7 }, true) }

test "a round takes the widest slices that the budget allows, and names a stuck word" {
  var memory = memory_with([5; 12], [stuck(4)])
  var tester = c_minus(Settings { region: span(0, 12), budget: 49, reserved: [span(7, 9)] })
  for _ in 0..2 {
    expect finish_round(edit tester, edit memory) == [
      Report { words: span(0, 4), verdict: :passed, ends_round: false },
      Report { words: span(3, 7), verdict: :suspect(4), ends_round: false },
      Report { words: span(9, 12), verdict: :passed, ends_round: true },
    ]
  }
}

test "settings that can't work are rejected" {
  region = span(0, 8)
  expect c_minus(Settings { region, budget: 20 }) succeeds
  expect c_minus(Settings { region, budget: 10, overlap: 0 }) succeeds
  expect c_minus(Settings { region, budget: 19 }) fails BadSettings.budget_too_small(10)
  expect c_minus(Settings { region, budget: 0 }) fails BadSettings.budget_too_small(10)
  expect c_minus(Settings {
    region,
    budget: 20,
    reserved: [region],
  }) fails BadSettings.nothing_to_test

  expect "{BadSettings.budget_too_small(10)}".ends_with("at 10 accesses for each")
  expect "{BadSettings.nothing_to_test}" == "the region has no words that aren't reserved"
}

type Address = Int where 0 <= it < 24
type Small = Int where 0 <= it <= 4
data Setup { plan: MarchPlan, hole: Ends, other_hole: Ends, overlap: Small, spare_accesses: u8 }

// Word 22 is always free, and the region leaves out the first and last of the 24.
fn Setup.settings(self, march: TransparentTest) -> Settings {
  Settings {
    region: span(1, 23),
    budget: (@overlap + 1) * march.accesses_per_word + @spare_accesses,
    overlap: @overlap,
    reserved: [@hole, @other_hole]
      .map(ends => span_between(ends))
      .filter(range => not range.has(22)),
  }
}

fn is_free(settings: Settings, address: Int) -> Bool {
  settings.region.has(address) and not settings.reserved.any(range => range.has(address))
}

test "firmware that writes between steps keeps its data, and gets no alarm" (
  setup: Setup,
  words: [u32; 24],
  writes: List<(Address, u32)>,
) {
  march = TransparentTest.convert(march_from(setup.plan))
  var tester = Tester(march, setup.settings(march))
  var memory = SimulatedMemory(words), expected = words
  for (address, word) in writes {
    memory.write(address, word)
    expected[address] = word
    expect tester.step(edit memory).verdict == :passed
    expect memory.words == expected
  }
}

test "steps on faulty memory keep to the budget and to the free words" (
  setup: Setup,
  broken: List<Address>,
) {
  march = TransparentTest.convert(march_from(setup.plan))
  settings = setup.settings(march)
  var tester = Tester(march, settings)
  var recorder = Recorder { memory: memory_with([0; 24], broken.map(address => stuck(address))) }
  loop {
    recorder.events.clear()
    report = tester.step(edit recorder)
    expect recorder.events.size <= settings.budget
    expect recorder.events.all(event => is_free(settings, event.address()))
    if report.ends_round { break }
  }
}
