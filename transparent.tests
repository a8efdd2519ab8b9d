import ./classics

fn converted(march: List<Sweep>) -> Text { "{TransparentTest.convert(march)}" }

test "March C- loses its opening write, and keeps the rest" {
  expect converted(classics.march_c_minus)
    == "up(ra, w~a); up(r~a, wa); down(ra, w~a); down(r~a, wa); up(ra)"
}

test "the classic tests cost what their comments say" {
  expect TransparentTest.convert(classics.mats_plus).accesses_per_word == 6
  expect TransparentTest.convert(classics.march_c_minus).accesses_per_word == 10
  expect TransparentTest.convert(classics.march_ss).accesses_per_word == 22
}

test "a test may start from ones, or leave its opening write out" {
  expected = "up(ra, w~a); down(r~a, wa); up(ra)"
  expect converted([:either([:w1]), :up([:r1, :w0]), :down([:r0, :w1])]) == expected
  expect converted([:up([:r0, :w1]), :down([:r1, :w0])]) == expected
  expect converted([:up([:w0, :r0, :w1]), :down([:r1, :w0])]) == expected
}

test "a sweep that begins with a write gets a read first" {
  expect converted([:up([:w0]), :down([:w1]), :up([:w0, :r0])])
    == "down(ra, w~a); up(r~a, wa, ra); up(ra)"
}

test "a test that leaves the data flipped gets a restoring sweep, or is rejected on request" {
  mats: List<Sweep> = [:either([:w0]), :either([:r0, :w1]), :either([:r1])]
  expect converted(mats) == "up(ra, w~a); up(r~a); up(r~a, wa); up(ra)"
  expect TransparentTest.convert(mats, :reject) fails :leaves_data_flipped
  expect TransparentTest.convert(classics.mats_plus, :reject) succeeds
}

test "a test that makes no sense is rejected" {
  expect converted([]) fails :no_sweeps
  expect converted([:up([])]) fails :empty_sweep(0)
  expect converted([:up([:w0]), :up([:r0, :w1]), :down([])]) fails :empty_sweep(2)
  expect converted([:up([:w0]), :up([:r1, :w0])]) fails :impossible_read(1)
  expect converted([:up([:w0, :w1, :r0])]) fails :impossible_read(0)
}

test "a test that couldn't find a stuck bit is rejected" {
  expect converted([:up([:w0])]) fails :never_reads_flipped_data
  expect converted([:up([:w0]), :up([:r0])]) fails :never_reads_flipped_data
  expect converted([:up([:w0]), :up([:r0, :w1, :w0])]) fails :never_reads_flipped_data
}

test "each rejection says what's wrong" {
  expect "{BadTest.no_sweeps}" == "the test has no sweeps"
  expect "{BadTest.empty_sweep(2)}" == "sweep 2 has no operations"
  expect "{BadTest.impossible_read(1)}" == "sweep 1 reads a value that the memory wouldn't hold"
  expect "{BadTest.leaves_data_flipped}" == "the test leaves the data flipped"
  expect "{BadTest.never_reads_flipped_data}".starts_with("the test never reads flipped data")
}
