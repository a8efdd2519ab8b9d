import ./classics
import ./helpers { SweepPlan, sweeps_from }

fn converted(sweeps: List<Sweep>) -> Text { "{TransparentTest.convert(sweeps)}" }

test "March C- loses its opening write, and keeps the rest" {
  expect converted(classics.march_c_minus)
    == "up(ra, w~a); up(r~a, wa); down(ra, w~a); down(r~a, wa); up(ra)"
}

test "the classic tests cost what their comments say" {
  expect TransparentTest.convert(classics.mats_plus).accesses_per_word == 6
  expect TransparentTest.convert(classics.march_c_minus).accesses_per_word == 10
  expect TransparentTest.convert(classics.march_ss).accesses_per_word == 22
}

test "a test may start from ones, or leave its opening write out" {
  expected = "up(ra, w~a); down(r~a, wa); up(ra)"
  expect converted([:either([:w1]), :up([:r1, :w0]), :down([:r0, :w1])]) == expected
  expect converted([:up([:r0, :w1]), :down([:r1, :w0])]) == expected
  expect converted([:up([:w0, :r0, :w1]), :down([:r1, :w0])]) == expected
}

test "a sweep that begins with a write gets a read first" {
  expect converted([:up([:w0]), :down([:w1]), :up([:w0, :r0])])
    == "down(ra, w~a); up(r~a, wa, ra); up(ra)"
}

test "a test that leaves the data flipped gets a restoring sweep, or is rejected on request" {
  mats: List<Sweep> = [:either([:w0]), :either([:r0, :w1]), :either([:r1])]
  expect converted(mats) == "up(ra, w~a); up(r~a); up(r~a, wa); up(ra)"
  expect TransparentTest.convert(mats, :reject) fails :leaves_data_flipped
  expect TransparentTest.convert(classics.mats_plus, :reject) succeeds
}

test "a test that makes no sense is rejected" {
  expect converted([]) fails :no_sweeps
  expect converted([:up([])]) fails :empty_sweep(0)
  expect converted([:up([:w0]), :up([:r0, :w1]), :down([])]) fails :empty_sweep(2)
  expect converted([:up([:w0]), :up([:r1, :w0])]) fails :impossible_read(1)
  expect converted([:up([:w0, :w1, :r0])]) fails :impossible_read(0)
}

test "a test that couldn't find a stuck bit is rejected" {
  expect converted([:up([:w0])]) fails :never_reads_flipped_data
  expect converted([:up([:w0]), :up([:r0])]) fails :never_reads_flipped_data
  expect converted([:up([:w0]), :up([:r0, :w1, :w0])]) fails :never_reads_flipped_data
}

test "each rejection says what's wrong" {
  expect "{BadTest.no_sweeps}" == "the test has no sweeps"
  expect "{BadTest.empty_sweep(2)}" == "sweep 2 has no operations"
  expect "{BadTest.impossible_read(1)}" == "sweep 1 reads a value that the memory wouldn't hold"
  expect "{BadTest.leaves_data_flipped}" == "the test leaves the data flipped"
  expect "{BadTest.never_reads_flipped_data}".starts_with("the test never reads flipped data")
}

// The rules in NOTES.md, applied to the printed form. It returns a rejection's message.
fn plain_conversion(sweeps: [Sweep], if_unrestored: IfUnrestored) -> Text {
  if sweeps.is_empty() { return "{BadTest.no_sweeps}" }
  var lines = List<Text>(), original = "", held = "a"
  for at, sweep in sweeps {
    if sweep.ops().is_empty() { return "{BadTest.empty_sweep(at)}" }
    var words = List<Text>()
    for op in sweep.ops() {
      (kind, digit) = (op.name[..1], op.name[1..])
      if original == "" {
        original = digit
        if kind == "w" { continue }
      }

      value = if digit == original { "a" } else { "~a" }
      if kind == "r" and value != held { return "{BadTest.impossible_read(at)}" }
      if kind == "w" and words.is_empty() { words.push("r{held}") }
      words.push("{kind}{value}")
      held = value
    }

    order = if sweep is :down(_) { "down" } else { "up" }
    if not words.is_empty() { lines.push("{order}({words.join(", ")})") }
  }

  if held != "a" {
    if if_unrestored is :reject { return "{BadTest.leaves_data_flipped}" }
    lines.push("up(r~a, wa)")
  }

  if not lines.any(line => line.contains("r~a")) { return "{BadTest.never_reads_flipped_data}" }
  if lines[lines.size - 1].contains("wa") or lines[lines.size - 1].contains("w~a") {
    lines.push("up(ra)")
  }

  lines.join("; ")
}

fn conversion(sweeps: [Sweep], if_unrestored: IfUnrestored) -> Text {
  march = TransparentTest.convert(sweeps, if_unrestored) catch e { return "{e}" }
  "{march}"
}

test "every pair of short sweeps is converted or rejected as the rules say" {
  var choices: List<List<Op>> = [[]]
  for at in 0..1 + 4 + 16 {
    for op in Op.all { choices.push(choices[at] + [op]) }
  }

  if_unrestored = each(IfUnrestored.all)
  for first in choices {
    for second in choices {
      sweeps: List<Sweep> = [:either(first), :down(second)]
      expect conversion(sweeps, if_unrestored) == plain_conversion(sweeps, if_unrestored)
    }
  }
}

test "a long test keeps all of its sweeps, with their orders and operations" (
  plan: List<SweepPlan>,
  from_ones: Bool,
  extra: List<Sweep>,
) {
  sweeps = sweeps_from(plan, from_ones) + extra.first_items(each(0, 1))
  if_unrestored = each(IfUnrestored.all)
  expect conversion(sweeps, if_unrestored) == plain_conversion(sweeps, if_unrestored)
}

test "a test may have hundreds of sweeps, and a sweep hundreds of operations" {
  var sweeps = List<Sweep>(), ops = List<Op>()
  for _ in 0..300 {
    sweeps.extend([:up([:r0, :w1]), :down([:r1, :w0])])
    ops.extend([:r0, :w1, :r1, :w0])
  }

  sweeps.push(:down(ops))
  expect converted(sweeps) == plain_conversion(sweeps, :reject)
}
