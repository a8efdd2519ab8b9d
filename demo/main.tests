import system { FakeLog, FakeStdout }

test "the thermostat keeps its count, and names the three words that fail" {
  var stdout = FakeStdout.new()
  code = with Console = edit stdout, Log = FakeLog.new() { main() }
  expect code == 0
  expect stdout.out.utf8_lossy().lines() == [
    "March C- becomes up(ra, w~a); up(r~a, wa); down(ra, w~a); down(r~a, wa); up(ra)",
    "Healthy memory:",
    "  the round took 19 ticks, and the firmware counted 19",
    "Years later:",
    "  several words in 36..52 are wrong",
    "  word 41 is suspect",
    "  word 46 is suspect",
    "  word 203 is suspect",
    "  the round took 21 ticks",
  ]
}
