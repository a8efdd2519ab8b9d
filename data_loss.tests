// Holds README.md to what it says of where faulty memory can lose data.

import ./classics
import ./helpers { memory_with, span }
import ./march { Report, Settings, Sweep, Tester, TransparentTest }
import ./simulated { Cell, Edge, Fault }

// Whether README.md allows this step to lose this word's data.
fn may_lose(report: Report, address: Size) -> Bool {
  report.verdict == :suspect(address)
    or report.verdict is :mismatch
    or not report.words.has(address)
}

const hidden_pair: List<Fault> = [
  :flips_after_read(Cell { address: 41, bit: 3 }),
  :inverts(Edge { cell: Cell { address: 40, bit: 1 }, to: true }, Cell { address: 41, bit: 3 }),
]

fn usual_tester(sweeps: [Sweep]) -> Tester {
  settings = Settings { region: span(0, 256), budget: 160, overlap: 4, checks_lines: true }
  Tester(TransparentTest.convert(sweeps), settings)
}

test "with MATS+, two faults that hide each other only lose data where README.md says" {
  var tester = usual_tester(classics.mats_plus), memory = memory_with([21; 256], hidden_pair)
  for _ in 0..60 {
    before = memory.words[41]
    report = tester.step(edit memory)
    expect memory.words[41] == before or may_lose(report, 41)
  }
}
