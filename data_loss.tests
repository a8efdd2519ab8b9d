// Holds README.md to what it says of where faulty memory can lose data.

import ./classics
import ./helpers {
  FaultPlan, MarchPlan, fault_from, finish_round, memory_with, rise_of, span, suspects, sweeps_from,
  tester_of, usual, usual_memory,
}
import ./march { Memory, Report, Settings, Tester, TransparentTest }
import ./simulated { Cell, Edge, Fault, SimulatedMemory }

// Whether this step judged the word, and gave no sign that it may have lost its data.
fn vouches_for(report: Report, address: Size) -> Bool {
  report.words.has(address)
    and report.verdict is not :mismatch
    and report.verdict != :suspect(address)
}

const hidden_pair: List<Fault> = [
  :flips_after_read(Cell { address: 41, bit: 3 }),
  :inverts(rise_of(40, bit: 1), Cell { address: 41, bit: 3 }),
]

test "MATS+ passes two faults that hide each other, and loses a word of its slice" {
  var tester = tester_of(usual, classics.mats_plus), memory = usual_memory(hidden_pair)
  var reports = List<Report>()
  for _ in 0..3 { reports.extend(finish_round(edit tester, edit memory)) }
  expect reports.size == 60 and reports.all(report => report.verdict is :passed)
  expect memory.words[41] == 29
}

test "March C- and March SS name that word in every round" {
  var tester = tester_of(usual, each(classics.march_c_minus, classics.march_ss))
  var memory = usual_memory(hidden_pair)
  for _ in 0..3 {
    expect suspects(finish_round(edit tester, edit memory)) == [41]
  }
}

// What firmware would read at this address.
fn peek(take memory: SimulatedMemory, address: Size) -> u32 { memory.read(address) }

fn changes_when_read(take memory: SimulatedMemory, address: Size) -> Bool {
  first = memory.read(address)
  memory.read(address) != first
}

test "with any test and any faults, a word that passes keeps its data, unless a read changes it" (
  plan: MarchPlan,
  words: [u32; 6],
  faults: List<FaultPlan>,
) {
  march = TransparentTest.convert(sweeps_from(plan))
  var memory = memory_with(words, faults.map(fault => fault_from(fault)))
  var tester = Tester(march, Settings {
    region: span(0, 6),
    budget: 4 * march.accesses_per_word,
    distances: [4],
  })

  loop {
    before = copy memory
    report = tester.step(edit memory)
    for address in 0..6 {
      if vouches_for(report, address) and not changes_when_read(before, address) {
        expect peek(memory, address) == peek(before, address)
      }
    }

    if report.ends_round { break }
  }
}

// Every fault of bit 0 in a memory of three words, but for those of its addresses.
fn bit_faults() -> List<Fault> {
  cells = List.filled_by(3, address => Cell { address, bit: 0 })
  var faults = List<Fault>()
  for cell in cells {
    faults.extend([:flips_after_read(cell), :flips_on_rewrite(cell)])
    for to in [false, true] {
      edge = Edge { cell, to }
      faults.extend([:stuck(cell, to), :blocked(edge)])
      for victim in cells.filter(other => other != cell) {
        faults.extend([
          :inverts(edge, victim),
          :forces(edge, victim, false),
          :forces(edge, victim, true),
        ])
      }
    }
  }

  faults
}

// Whether a step over three words can lose one with no report, whatever their bits 0 start as.
fn loses_silently(march: TransparentTest, faults: [Fault]) -> Bool {
  for contents in 0..8 {
    var memory = memory_with(List.filled_by(3, at => u32((contents >> at) & 1)), faults)
    before = copy memory.words
    var tester = Tester(march, Settings { region: span(0, 3), budget: 100 })
    report = tester.step(edit memory)
    for address, word in memory.words {
      if word != before[address] and vouches_for(report, address) { return true }
    }
  }

  false
}

test "no classic silently loses a word to one simulated fault, and only MATS+ does to two" {
  sweeps = each(classics.mats_plus, classics.march_c_minus, classics.march_ss)
  march = TransparentTest.convert(sweeps)
  faults = bit_faults()
  var loses_to_two = false
  for at, first in faults {
    expect not loses_silently(march, [first])
    if faults[..at].any(second => loses_silently(march, [first, second])) { loses_to_two = true }
  }

  expect loses_to_two == (sweeps == classics.mats_plus)
}

test "three faults can get past March C-, but these don't get past March SS" {
  (low, high) = (Cell { address: 0, bit: 0 }, Cell { address: 1, bit: 0 })
  faults: List<Fault> = [
    :blocked(Edge { cell: low, to: false }),
    :inverts(Edge { cell: low, to: true }, high),
    :flips_after_read(high),
  ]

  expect loses_silently(TransparentTest.convert(classics.march_c_minus), faults)
  expect not loses_silently(TransparentTest.convert(classics.march_ss), faults)
}

// Healthy memory, except that reading an odd value from word 0 sets bit 3 of word 1. It only
// does so this many times.
data Disturbed { words: [u32; 2] = [21, 21], times: Size }

Disturbed is Memory {
  fn read(edit self, address: Size) -> u32 {
    if address == 0 and (@words[0] & 1) == 1 and @times > 0 {
      @words[1] |= 8
      @times -= 1
    }

    @words[address]
  }

  fn write(edit self, address: Size, word: u32) { @words[address] = word }
}

test "MATS+ passes a word that a read disturbs, and so does any classic if that happens once" {
  sweeps = each(classics.mats_plus, classics.march_c_minus, classics.march_ss)
  times = each(1, 100)
  settings = Settings { region: span(0, 2), budget: 44 }
  var tester = tester_of(settings, sweeps), memory = Disturbed { times }
  verdict = tester.step(edit memory).verdict
  if times == 1 or sweeps == classics.mats_plus {
    expect verdict == :passed and memory.words == [21, 29]
  } else {
    expect verdict == :suspect(1)
  }
}
