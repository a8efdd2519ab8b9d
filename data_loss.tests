// Holds README.md to what it says of where faulty memory can lose data.

import ./classics
import ./helpers { FaultPlan, MarchPlan, fault_from, march_from, memory_with, span }
import ./march { Report, Settings, Sweep, Tester, TransparentTest }
import ./simulated { Cell, Edge, Fault, SimulatedMemory }

// Whether README.md allows this step to lose this word's data.
fn may_lose(report: Report, address: Size) -> Bool {
  report.verdict == :suspect(address)
    or report.verdict is :mismatch
    or not report.words.has(address)
}

const hidden_pair: List<Fault> = [
  :flips_after_read(Cell { address: 41, bit: 3 }),
  :inverts(Edge { cell: Cell { address: 40, bit: 1 }, to: true }, Cell { address: 41, bit: 3 }),
]

fn usual_tester(sweeps: [Sweep]) -> Tester {
  settings = Settings { region: span(0, 256), budget: 160, overlap: 4, checks_lines: true }
  Tester(TransparentTest.convert(sweeps), settings)
}

test "with MATS+, two faults that hide each other only lose data where README.md says" {
  var tester = usual_tester(classics.mats_plus), memory = memory_with([21; 256], hidden_pair)
  for _ in 0..60 {
    before = memory.words[41]
    report = tester.step(edit memory)
    expect memory.words[41] == before or may_lose(report, 41)
  }
}

// What firmware would read at this address.
fn peek(take memory: SimulatedMemory, address: Size) -> u32 { memory.read(address) }

test "with any test and any faults, data is only lost where README.md says" (
  plan: MarchPlan,
  words: [u32; 6],
  faults: List<FaultPlan>,
) {
  march = TransparentTest.convert(march_from(plan))
  var memory = memory_with(words, faults.map(fault => fault_from(fault)))
  var tester = Tester(march, Settings {
    region: span(0, 6),
    budget: 4 * march.accesses_per_word,
    distances: [4],
  })

  loop {
    before = copy memory
    report = tester.step(edit memory)
    for address in 0..6 {
      expect peek(memory, address) == peek(before, address) or may_lose(report, address)
    }

    if report.ends_round { break }
  }
}

// Every fault of bit 0 in a memory of three words, but for those of its addresses.
fn bit_faults() -> List<Fault> {
  cells = List.filled_by(3, address => Cell { address, bit: 0 })
  var faults = List<Fault>()
  for cell in cells {
    faults.extend([:flips_after_read(cell), :flips_on_rewrite(cell)])
    for to in [false, true] {
      edge = Edge { cell, to }
      faults.extend([:stuck(cell, to), :blocked(edge)])
      for victim in cells.filter(other => other != cell) {
        faults.extend([
          :inverts(edge, victim),
          :forces(edge, victim, false),
          :forces(edge, victim, true),
        ])
      }
    }
  }

  faults
}

// Whether a step over three words can lose one with no report, whatever their bits 0 start as.
fn loses_silently(march: TransparentTest, faults: [Fault]) -> Bool {
  for contents in 0..8 {
    var memory = memory_with(List.filled_by(3, at => u32((contents >> at) & 1)), faults)
    before = copy memory.words
    var tester = Tester(march, Settings { region: span(0, 3), budget: 100 })
    report = tester.step(edit memory)
    for address, word in memory.words {
      if word != before[address] and not may_lose(report, address) { return true }
    }
  }

  false
}

test "with a classic test and any two faults, data is only lost where README.md says" {
  march =
    TransparentTest.convert(each(classics.mats_plus, classics.march_c_minus, classics.march_ss))
  faults = bit_faults()
  for at, first in faults {
    expect not loses_silently(march, [first])
    for second in faults[..at] { expect not loses_silently(march, [first, second]) }
  }
}
