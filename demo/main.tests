import system { FakeLog, FakeStdout }
import ../helpers {
  Below, Few, is_free_word, span, stuck, stuck_words, suspects, tester_of, usual, usual_memory,
}
import ../march { BadSettings, Line, Sweep }
import ../simulated { Fault }

test "the thermostat keeps its count, reserves the three words that fail, and finds a dead line" {
  var stdout = FakeStdout.new()
  code = with Console = edit stdout, Log = FakeLog.new() { main() }
  expect code == 0
  expect stdout.out.utf8_lossy().lines() == [
    "March C- becomes up(ra, w~a); up(r~a, wa); down(ra, w~a); down(r~a, wa); up(ra)",
    "Healthy memory:",
    "  every step passed",
    "  the round took 27 ticks, and the firmware counted 27",
    "Years later:",
    "  several words in 36..52 are wrong",
    "  word 41 is suspect",
    "  word 41 is now reserved",
    "  word 46 is suspect",
    "  word 46 is now reserved",
    "  word 203 is suspect",
    "  word 203 is now reserved",
    "  the round took 29 ticks",
    "The next round:",
    "  every step passed",
    "  the round took 28 ticks",
    "Another board, with a cracked solder joint:",
    "  line 6: several words in 0..1 and 64..65 are wrong",
    "  line 6: word 0 is suspect",
    "  line 6: word 64 is suspect",
    "  the round took 29 ticks",
  ]
}

// A round's reports, and the words that were reserved during it.
data Outcome { reports: List<Report>, reserved: List<Size> }

// Runs three rounds, and retires suspects after every step.
fn three_rounds(
  settings: Settings,
  faults: [Fault],
  sweeps: [Sweep] = classics.march_c_minus,
) -> List<Outcome> {
  var monitor = Monitor { tester: tester_of(settings, sweeps) }
  var ram = usual_memory(faults), rounds = List<Outcome>()
  for _ in 0..3 {
    free_before = free_words(monitor.tester.settings)
    var reports = List<Report>()
    loop {
      report = monitor.tester.step(edit ram)
      reports.push(report)
      call_ended_round = with Console = FakeStdout.new() { monitor.retire_suspect(report) }
      if report.ends_round or call_ended_round { break }
    }

    reserved = free_before.filter(word => not is_free_word(monitor.tester.settings, word))
    rounds.push(Outcome { reports, reserved })
  }

  rounds
}

fn free_words(settings: Settings) -> List<Size> {
  List.filled_by(256, word => Size(word)).filter(word => is_free_word(settings, word))
}

fn Outcome.named_by(self, line: Line) -> List<Size> {
  suspects(@reports.filter(report => report.kind == :line(line)))
}

test "a dead line that slices see costs eight words, and is reported in every round" {
  rounds = three_rounds(usual, [:dead_line(2)])
  expect rounds.map(round => round.reserved) == [[0, 1, 2, 3, 8, 9, 10, 11], [], []]
  expect rounds.all(round => round.named_by(2) == [16, 20])
}

test "a dead line that a distance sees costs eight words, and is reported in every round" {
  rounds = three_rounds(Settings { ..usual, distances: [64] }, [:dead_line(6)])
  expect rounds.map(round => round.reserved) == [[0, 1, 2, 3, 4, 5, 6, 7], [], []]
  expect rounds.map(round => round.named_by(6)) == [[0, 64], [8, 72], [8, 72]]
}

test "bad words after the eighth are only reported" {
  rounds = three_rounds(usual, List.filled_by(10, at => stuck(100 + at)))
  expect suspects(rounds[0].reports) == [100, 101, 102, 103, 104, 105, 106, 107, 108, 109]
  expect rounds[0].reserved == [100, 101, 102, 103, 104, 105, 106, 107]
  for later in rounds[1..] {
    expect suspects(later.reports) == [108, 109] and later.reserved.is_empty()
  }
}

test "a few bad words are all reserved, even one of a line's pair, and the next round is quiet" {
  rounds = three_rounds(usual, stuck_words([0, 41, 46]))
  expect rounds[0].reserved == [0, 41, 46]
  expect rounds[1].reports.all(report => report.verdict is :passed)
}

test "retiring the last free word fails, and reserves nothing" {
  settings = Settings { ..usual, region: span(41, 42) }
  var monitor = Monitor { tester: tester_of(settings) }, ram = usual_memory([stuck(41)])
  report = monitor.tester.step(edit ram)
  expect report.verdict == :suspect(41)
  with Console = FakeStdout.new() {
    expect monitor.retire_suspect(report) fails BadSettings.nothing_to_test
  }

  expect monitor.tester.settings == settings and monitor.words_to_spare == 8
}

// A board with a dead line, and perhaps stuck words. Its top 16 words are always free at first.
data Setup {
  line: Below<8>,
  broken: Few<Below<240>, 4>,
  reserved: Few<(Below<240>, Below<240>), 4>,
  overlap: Below<8>,
  extra_width: Below<8>,
  distance: Below<240>,
}

fn Setup.settings(self, sweeps: [Sweep]) -> Settings {
  Settings {
    ..usual,
    budget: (@overlap + 2 + @extra_width) * TransparentTest.convert(sweeps).accesses_per_word,
    overlap: @overlap,
    reserved: @reserved.map(((one, other)) => span(min(one, other), max(one, other))),
    distances: if @distance == 0 { [] } else { [@distance] },
  }
}

test "any dead line costs at most eight words, and is reported while it has a pair" (setup: Setup) {
  sweeps = each(classics.mats_plus, classics.march_c_minus, classics.march_ss)
  settings = setup.settings(sweeps)
  faults = setup.broken.map(address => stuck(address)) + [:dead_line(setup.line)]
  rounds = three_rounds(settings, faults, sweeps)
  expect rounds.sum(round => round.reserved.size) <= 8

  var free = Set.of(free_words(settings))
  for round in rounds {
    free.retain(word => not round.reserved.has(word))
    if free.any(word => free.has(word ^ (1 << setup.line))) {
      expect not round.named_by(setup.line).is_empty()
    }

    // Only a word that a slice or a distance named is reserved.
    named = suspects(round.reports.filter(report => report.kind is not :line(_)))
    expect round.reserved.all(word => named.has(word))
  }
}

const readme: [u8] = embed "../README.md"
const demo: [u8] = embed "main.stet"

// What follows this opening, up to the next blank line.
fn declaration(file: [u8], opening: Str) -> Text? {
  rest = try file.cut_bytes(opening).1
  rest.cut_bytes("\n\n").0.utf8_lossy()
}

test "README.md's example reserves by the very code that's tested here" {
  opening = each("data Monitor", "fn Monitor.retire_suspect")
  expect declaration(demo, opening) is not none
  expect declaration(readme, opening) == declaration(demo, opening)
}
