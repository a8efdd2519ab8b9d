import system { FakeLog, FakeStdout }

test "the thermostat keeps its count, reserves the three words that fail, and finds a dead line" {
  var stdout = FakeStdout.new()
  code = with Console = edit stdout, Log = FakeLog.new() { main() }
  expect code == 0
  expect stdout.out.utf8_lossy().lines() == [
    "March C- becomes up(ra, w~a); up(r~a, wa); down(ra, w~a); down(r~a, wa); up(ra)",
    "Healthy memory:",
    "  every step passed",
    "  the round took 27 ticks, and the firmware counted 27",
    "Years later:",
    "  several words in 36..52 are wrong",
    "  word 41 is suspect",
    "  word 41 is now reserved",
    "  word 46 is suspect",
    "  word 46 is now reserved",
    "  word 203 is suspect",
    "  word 203 is now reserved",
    "  the round took 29 ticks",
    "The next round:",
    "  every step passed",
    "  the round took 28 ticks",
    "Another board, with a cracked solder joint:",
    "  line 6: several words in 0..1 and 64..65 are wrong",
    "  line 6: word 0 is suspect",
    "  line 6: word 64 is suspect",
    "  the round took 29 ticks",
  ]
}
