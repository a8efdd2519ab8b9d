import system { FakeLog, FakeStdout }
import ../helpers { memory_with, span, suspects }
import ../march { Line }
import ../simulated { Fault }

test "the thermostat keeps its count, reserves the three words that fail, and finds a dead line" {
  var stdout = FakeStdout.new()
  code = with Console = edit stdout, Log = FakeLog.new() { main() }
  expect code == 0
  expect stdout.out.utf8_lossy().lines() == [
    "March C- becomes up(ra, w~a); up(r~a, wa); down(ra, w~a); down(r~a, wa); up(ra)",
    "Healthy memory:",
    "  every step passed",
    "  the round took 27 ticks, and the firmware counted 27",
    "Years later:",
    "  several words in 36..52 are wrong",
    "  word 41 is suspect",
    "  word 41 is now reserved",
    "  word 46 is suspect",
    "  word 46 is now reserved",
    "  word 203 is suspect",
    "  word 203 is now reserved",
    "  the round took 29 ticks",
    "The next round:",
    "  every step passed",
    "  the round took 28 ticks",
    "Another board, with a cracked solder joint:",
    "  line 6: several words in 0..1 and 64..65 are wrong",
    "  line 6: word 0 is suspect",
    "  line 6: word 64 is suspect",
    "  the round took 29 ticks",
  ]
}

const usual = Settings { region: span(0, 256), budget: 160, overlap: 4, checks_lines: true }

// A round's reports, and the words that were reserved during it.
data Round { reports: List<Report> = [], reserved: List<Size> = [] }

// Runs three rounds, and retires suspects after every step.
fn three_rounds(settings: Settings, faults: [Fault]) -> List<Round> {
  var tester = Tester(TransparentTest.convert(classics.march_c_minus), settings)
  var ram = memory_with([21; 256], faults), rounds = List<Round>()
  for _ in 0..3 {
    before = copy tester.settings
    var reports = List<Report>()
    loop {
      report = tester.step(edit ram)
      reports.push(report)
      call_ended_round = with Console = FakeStdout.new() { retire_suspect(edit tester, report) }
      if report.ends_round or call_ended_round { break }
    }

    reserved = reserved_words(tester.settings).filter(word => not is_reserved(before, word))
    rounds.push(Round { reports, reserved })
  }

  rounds
}

fn is_reserved(settings: Settings, word: Size) -> Bool {
  settings.reserved.any(range => range.has(word))
}

fn reserved_words(settings: Settings) -> List<Size> {
  List.filled_by(256, word => Size(word)).filter(word => is_reserved(settings, word))
}

fn Round.named_by(self, line: Line) -> List<Size> {
  suspects(@reports.filter(report => report.kind == :line(line)))
}

test "a dead line that slices see costs eight words, and is reported in every round" {
  rounds = three_rounds(usual, [:dead_line(2)])
  expect rounds.map(round => round.reserved) == [[0, 1, 2, 3, 8, 9, 10, 11], [], []]
  expect rounds.all(round => round.named_by(2) == [16, 20])
}

test "a dead line that a distance sees costs eight words, and is reported in every round" {
  rounds = three_rounds(Settings { ..usual, distances: [64] }, [:dead_line(6)])
  expect rounds.map(round => round.reserved) == [[0, 1, 2, 3, 4, 5, 6, 7], [], []]
  expect rounds.map(round => round.named_by(6)) == [[0, 64], [8, 72], [8, 72]]
}

fn stuck_word(address: Size) -> Fault { :stuck(Cell { address, bit: 5 }, true) }

test "bad words after the eighth are only reported" {
  rounds = three_rounds(usual, List.filled_by(10, at => stuck_word(100 + at)))
  expect suspects(rounds[0].reports) == [100, 101, 102, 103, 104, 105, 106, 107, 108, 109]
  expect rounds[0].reserved == [100, 101, 102, 103, 104, 105, 106, 107]
  for later in rounds[1..] {
    expect suspects(later.reports) == [108, 109] and later.reserved.is_empty()
  }
}

test "a few bad words are all reserved, even one of a line's pair, and the next round is quiet" {
  rounds = three_rounds(usual, [stuck_word(0), stuck_word(41), stuck_word(46)])
  expect rounds[0].reserved == [0, 41, 46]
  expect rounds[1].reports.all(report => report.verdict is :passed)
}
