// Times rounds of the classic tests over a plain list of words, which is also how a caller supplies
// a memory of its own. Then it times narrowing, making a tester, and calls of `reserve`.

import ../classics
import ../march { Memory, Settings, Span, Sweep, Tester, TransparentTest }

// Each case tests this many words in all, in as many rounds as that takes.
const words_to_test = 1 << 26

type Ram { words: List<u32> }

Ram is Memory {
  fn read(edit self, address: Size) -> u32 { @words[address] }
  fn write(edit self, address: Size, word: u32) { @words[address] = word }
}

fn contents(address: Int) -> u32 { u32.wrap(address * 0x9e37_79b9) }

fn time_rounds(
  name: Str,
  sweeps: [Sweep],
  size: Size,
  budget: Size,
  checks_lines: Bool = false,
  distances: [Size] = [],
) {
  var ram = Ram { words: List.filled_by(size, address => contents(address)) }
  var tester = Tester(TransparentTest.convert(sweeps), Settings {
    region: Span { start: 0, end: size },
    budget,
    checks_lines,
    distances,
  })

  start = Clock.monotonic()
  var rounds_left = words_to_test / size
  while rounds_left > 0 {
    report = tester.step(edit ram)
    if report.verdict is not :passed { panic("healthy memory failed") }
    if report.ends_round { rounds_left -= 1 }
  }

  nanoseconds = (Clock.monotonic() - start).float_seconds() * 1e9 / F64(words_to_test)
  for address, word in ram.words {
    if word != contents(address) { panic("healthy memory changed") }
  }

  Console.print("{name}, {size} words, budget {budget}: {nanoseconds.to_fixed(1)} ns a word")
}

// Bit 5 is stuck at 0 in every word, as with a broken data line.
type BrokenRam { words: List<u32> }

BrokenRam is Memory {
  fn read(edit self, address: Size) -> u32 { @words[address] }
  fn write(edit self, address: Size, word: u32) { @words[address] = word & ~u32(32) }
}

fn time_narrowing(size: Size, width: Size) {
  march = TransparentTest.convert(classics.march_c_minus)
  region = Span { start: 0, end: size }
  var tester = Tester(march, Settings { region, budget: width * march.accesses_per_word })
  var ram = BrokenRam { words: List.filled(size, u32(21)) }

  start = Clock.monotonic()
  while not tester.step(edit ram).ends_round {}
  seconds = (Clock.monotonic() - start).float_seconds()
  Console.print("narrowing, {size} bad words, slices of {width}: {seconds.to_fixed(3)} s a round")
}

// The ranges leave short runs of free words, far apart. No distance has partners, which takes the
// longest to find out.
fn time_calls(ranges: Size, distances: Size, calls: Size) {
  spacing = 1 << 32
  settings = Settings {
    region: Span { start: 0, end: ranges * spacing },
    budget: 640,
    reserved: List.filled_by(ranges, at => Span {
      start: at * spacing + 4096,
      end: (at + 1) * spacing,
    }),
    checks_lines: true,
    distances: List.filled_by(distances, at => Size(4096 + at)),
  }

  var start = Clock.monotonic()
  var tester = Tester(TransparentTest.convert(classics.march_c_minus), settings)
  making = (Clock.monotonic() - start).float_seconds() * 1e6
  Console.print("new, {ranges} ranges, {distances} distances: {making.to_fixed(1)} µs")

  start = Clock.monotonic()
  for word in 0..calls { _ = tester.reserve(Span { start: word, end: word + 1 }) }
  microseconds = (Clock.monotonic() - start).float_seconds() * 1e6 / F64(calls)
  Console.print(
    "reserve, {ranges} ranges, {distances} distances: {microseconds.to_fixed(1)} µs a call"
  )
}

fn main() {
  time_rounds("MATS+", classics.mats_plus, 1 << 14, 640)
  time_rounds("March C-", classics.march_c_minus, 1 << 14, 160)
  time_rounds("March C-", classics.march_c_minus, 1 << 14, 640)
  time_rounds("March SS", classics.march_ss, 1 << 14, 640)
  time_rounds("March C-", classics.march_c_minus, 1 << 26, 640)
  time_rounds("March C- with lines", classics.march_c_minus, 1 << 26, 640, checks_lines: true)
  time_rounds("March C- with a distance", classics.march_c_minus, 1 << 26, 640, distances: [1024])
  time_narrowing(1 << 16, width: 16)
  time_narrowing(1 << 14, width: 1 << 14)
  time_calls(10, 3, calls: 10)
  time_calls(1000, 3, calls: 10)
  time_calls(100_000, 0, calls: 10)
  time_calls(100_000, 1000, calls: 3)
}
