// A thermostat that tests a slice of its memory on each tick, and goes on using that memory. In the
// second round, three of its cells have failed. The third is on a board with a dead address line.

import ../classics
import ../march { Report, Settings, Span, Tester, TransparentTest }
import ../simulated { Cell, Edge, SimulatedMemory }

const ticks_address = 3

// Returns the number of ticks that the round took.
fn run_round(edit tester: Tester, edit ram: SimulatedMemory) -> Int {
  var ticks = 0
  loop {
    // This is the firmware's own work.
    ram.write(ticks_address, ram.read(ticks_address) + 1)
    ticks += 1

    report = tester.step(edit ram)
    print_finding(report)
    if report.ends_round { return ticks }
  }
}

fn print_finding(report: Report) {
  place = match report.kind {
    :slice => ""
    :line(line) => "line {line}: "
    :distance(distance) => "distance {distance}: "
  }

  match report.verdict {
    :passed => {}
    :mismatch => Console.print("  {place}several words in {report.words} are wrong")
    :suspect(address) => Console.print("  {place}word {address} is suspect")
  }
}

fn main() {
  march = TransparentTest.convert(classics.march_c_minus)
  Console.print("March C- becomes {march}")

  dma_buffer = Span { start: 128, end: 160 }
  settings = Settings {
    region: Span { start: 0, end: 256 },
    budget: 160,
    overlap: 4,
    reserved: [dma_buffer],
    checks_lines: true,
  }

  var tester = Tester(march, settings)
  var ram = SimulatedMemory(List.filled_by(256, address => u32(address * 1000)))
  ram.write(ticks_address, 0)

  Console.print("Healthy memory:")
  ticks = run_round(edit tester, edit ram)
  Console.print(
    "  the round took {ticks} ticks, and the firmware counted {ram.read(ticks_address)}"
  )

  Console.print("Years later:")
  ram.inject(:stuck(Cell { address: 41, bit: 5 }, true))
  ram.inject(:stuck(Cell { address: 46, bit: 5 }, true))
  ram.inject(
    :inverts(Edge { cell: Cell { address: 202, bit: 0 }, to: true }, Cell { address: 203, bit: 0 })
  )
  Console.print("  the round took {run_round(edit tester, edit ram)} ticks")

  Console.print("Another board, with a cracked solder joint:")
  var cracked = SimulatedMemory(List.filled(256, u32(0)))
  cracked.inject(:dead_line(6))
  Console.print("  the round took {run_round(edit tester, edit cracked)} ticks")
}
