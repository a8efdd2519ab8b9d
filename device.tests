// Runs the tester at a device's scale: high addresses, thousands of words and wide slices.

import ./helpers {
  Event, Recorder, finish_round, memory_with, one_range, rise_of, span, stuck, suspects, tester_of,
  two_ranges,
}
import ./march { Memory, Report, Settings, Span, Tester, TransparentTest }
import ./simulated { Cell }

// A simulated memory whose first word is at `base`. Its faults and events count from that word.
data Mapped { base: Size, chip: Recorder }

Mapped is Memory {
  fn read(edit self, address: Size) -> u32 { @chip.read(address - @base) }
  fn write(edit self, address: Size, word: u32) { @chip.write(address - @base, word) }
}

const size = 6000

// The last two cross 2^32, where the hash drops the address's top bits, and reach the very top.
const bases: List<Size> = [0, 0x2000_0000, (1 << 32) - 3000, (1 << 56) - size]

fn contents(offset: Int) -> u32 { u32.wrap(offset * 0x9e37_79b9) }

fn mapped_at(base: Size, stuck_offsets: [Size]) -> Mapped {
  faults = stuck_offsets.map(address => stuck(address, bit: address % 32))
  Mapped { base, chip: Recorder { memory: memory_with(List.filled_by(size, contents), faults) } }
}

// March C- in slices of this many words.
fn tester_at(base: Size, width: Size) -> Tester {
  tester_of(Settings { region: span(base, base + size), budget: 10 * width })
}

// What March C- does to these words when they're healthy, written out by hand.
fn c_minus_events(offsets: Span) -> List<Event> {
  up = List.filled_by(offsets.size(), at => offsets.start + at)
  var reads = List<Event>(), sweeps = List<Event>()
  for at in up { reads.push(:read(at, contents(at))) }
  for order in [up, up.reversed()] {
    for at in order {
      sweeps.extend([:read(at, contents(at)), :wrote(at, ~contents(at))])
    }

    for at in order {
      sweeps.extend([:read(at, ~contents(at)), :wrote(at, contents(at))])
    }
  }

  reads + sweeps + reads
}

test "each step sweeps just the words that it reports on, and a round reports on them all" {
  base = each(bases)
  width = each(16, 2500, size)
  var tester = tester_at(base, width), memory = mapped_at(base, [])
  var start = 0
  loop {
    memory.chip.events.clear()
    end = min(start + width, size)
    expect tester.step(edit memory) == Report {
      words: one_range(base + start, base + end),
      verdict: :passed,
      ends_round: end == size,
    }

    expect memory.chip.events == c_minus_events(span(start, end))
    if end == size { break }
    start = end - 1
  }
}

test "a round names each stuck word among thousands, and keeps the data" {
  base = each(bases)
  broken: List<Size> = [0, 1023, 1024, 2999, 3000, 4500, size - 1]
  var tester = tester_at(base, each(16, 500)), memory = mapped_at(base, broken)
  before = copy memory.chip.memory.words
  expect suspects(finish_round(edit tester, edit memory)) == broken.map(offset => base + offset)
  expect memory.chip.memory.words == before
}

test "one step names a lone bad word anywhere in a wide slice" {
  base = each(bases)
  offset = each(0, 128, 3000, size - 1)
  var tester = tester_at(base, size), memory = mapped_at(base, [offset])
  expect tester.step(edit memory) == Report {
    words: one_range(base, base + size),
    verdict: :suspect(base + offset),
    ends_round: true,
  }
}

test "no budget is too large" {
  width = each(size + 1, 1 << 32, (1 << 56) / 10)
  var tester = tester_at(0x2000_0000, width), memory = mapped_at(0x2000_0000, [])
  expect tester.step(edit memory).words.size() == size
}

// A memory whose word at `address` holds one value, and has the stuck bits that make its flipped
// reads come back as another. It starts 20 words before that one.
fn misreading(address: Size, held: u32, misread: u32) -> Mapped {
  var memory = mapped_at(address - 20, [])
  memory.write(address, held)
  for bit in 0..32 {
    if (((held ^ misread) >> bit) & 1) == 0 { continue }
    memory.chip.memory.inject(stuck(20, bit, value: ((held >> bit) & 1) == 1))
  }

  memory
}

// A search found these two values, whose hashes at this address differ by 3 * 2^60. Read wrong
// twice, the word leaves the same signature as it would eight words away.
test "a bad word whose signature fits several addresses isn't blamed on a healthy one" {
  address = 0x9c5a_793f
  var memory = misreading(address, 0xa818_0a31, 0xbcc3_12a6)
  var tester = tester_at(memory.base, 32)
  expect suspects(finish_round(edit tester, edit memory)) == [address]
}

// These two hashes differ by a multiple of 2^62, and the textbook test PMOVI reads flipped data
// four times.
test "a bad word is named even if its errors add up to a multiple of 2^64" {
  pmovi = TransparentTest.convert([
    :down([:w0]),
    :up([:r0, :w1, :r1]),
    :up([:r1, :w0, :r0]),
    :down([:r0, :w1, :r1]),
    :down([:r1, :w0, :r0]),
  ])

  address = 0x1bc4_a3d6
  var memory = misreading(address, 0xbcc9_c6da, 0xf37f_42d3)
  var tester = Tester(pmovi, Settings { region: span(memory.base, memory.base + 40), budget: 200 })
  expect suspects(finish_round(edit tester, edit memory)) == [address]
}

test "two bad words in a wide slice are narrowed in a few dozen steps" {
  base = each(bases)
  var tester = tester_at(base, size), memory = mapped_at(base, [700, 701])
  reports = finish_round(edit tester, edit memory)
  expect suspects(reports) == [base + 700, base + 701]
  expect reports.size <= 3 * 13  // It takes 13 halvings to get from 6000 words to one.
}

test "a word is named if one that disturbs it is a whole overlap away, at a slice's edge" {
  base = each(bases)
  lower = each(199, 200)  // The slices are 0..300, 200..500 and so on.
  (source, victim) = each((lower, lower + 100), (lower + 100, lower))
  var memory = mapped_at(base, [])
  memory.chip.memory.inject(:inverts(rise_of(source), Cell { address: victim, bit: 9 }))

  settings = Settings { region: span(base, base + size), budget: 3000, overlap: 100 }
  var tester = tester_of(settings)
  expect suspects(finish_round(edit tester, edit memory)) == [base + victim]
}

// A memory with room for any address, in which every word holds 21 until it's written.
data Sparse { written: Map<Size, u32> = Map(), dead_lines: Size = 0 }

Sparse is Memory {
  fn read(edit self, address: Size) -> u32 { @written.get(address & ~@dead_lines) else 21 }
  fn write(edit self, address: Size, word: u32) { @written[address & ~@dead_lines] = word }
}

test "eight words in two halves of a huge region are tested together" {
  line = each(39, 32, 55)
  half = 1 << line
  var tester = tester_of(Settings {
    region: span(0, 2 * half),
    budget: 160,
    overlap: 4,
    reserved: [span(4, half), span(half + 4, 2 * half)],
    checks_lines: true,
    distances: [half],
  })

  var healthy = Sparse {}, faulty = Sparse { dead_lines: half }
  reports = finish_round(edit tester, edit healthy)
  expect reports.map(report => (report.kind, report.words, report.verdict)) == [
    (:slice, one_range(0, 4), :passed),
    (:slice, one_range(half, half + 4), :passed),
    (:line(0), one_range(0, 2), :passed),
    (:line(1), two_ranges(0, 1, 2, 3), :passed),
    (:line(line), two_ranges(0, 1, half, half + 1), :passed),
    (:distance(half), two_ranges(0, 4, half, half + 4), :passed),
  ]

  expect suspects(finish_round(edit tester, edit faulty))
    == [0, 1, 2, 3, half, half + 1, half + 2, half + 3]
}

test "the largest region is planned at once, with thousands of reserved ranges" {
  top = 1 << 56
  var tester = tester_of(Settings {
    region: span(0, top),
    budget: 160,
    reserved: List.filled_by(5000, at => span(at << 43, (at << 43) + 1)),
    checks_lines: true,
    distances: [1, 1024, top - 2, top - 1, top],
  })

  var memory = Sparse {}
  expect tester.step(edit memory).words == one_range(1, 17)
}

test "a round of the largest region carries on at its top, and ends when that's reserved too" {
  top = 1 << 56
  var tester = tester_of(Settings {
    region: span(0, top),
    budget: 160,
    reserved: List.filled_by(5000, at => span(at << 43, (at << 43) + 1)),
    checks_lines: true,
    distances: [1, top - 2, top],
  })

  var memory = Sparse {}
  expect tester.step(edit memory).words == one_range(1, 17)
  expect not tester.reserve(span(2, top - 1))
  expect tester.step(edit memory).words == one_range(top - 1, top)

  var unchanged = copy tester
  expect finish_round(edit unchanged, edit memory).map(report => (report.kind, report.words))
    == [(:distance(top - 2), two_ranges(1, 2, top - 1, top))]

  expect tester.reserve(span(top - 1, top))
  expect tester.step(edit memory)
    == Report { words: one_range(1, 2), verdict: :passed, ends_round: true }
  expect tester.reserve(span(0, top)) fails :nothing_to_test
}
