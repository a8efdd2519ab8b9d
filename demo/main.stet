// A thermostat that tests a slice of its memory on each tick, and goes on using that memory. In the
// second round, three of its cells have failed. It reserves their words, so the third is quiet. The
// fourth is on a board with a dead address line.

import ../classics
import ../march { Report, Settings, Span, Tester, TransparentTest }
import ../simulated { Cell, Edge, SimulatedMemory }

const ticks_address = 3

// A tester, and how many more words it may reserve in its whole life.
data Monitor { tester: Tester, words_to_spare: Size = 8 }

// Returns the number of ticks that the round took.
fn run_round(edit monitor: Monitor, edit ram: SimulatedMemory) -> Int {
  var ticks = 0, is_quiet = true
  loop {
    // This is the firmware's own work.
    ram.write(ticks_address, ram.read(ticks_address) + 1)
    ticks += 1

    report = monitor.tester.step(edit ram)
    print_finding(report)
    if report.verdict is not :passed { is_quiet = false }
    call_ended_round = monitor.retire_suspect(report)
    if report.ends_round or call_ended_round { break }
  }

  if is_quiet { Console.print("  every step passed") }
  ticks
}

// Reserves the word that a report names, if there's one to spare. Returns true if that ended the
// round.
fn Monitor.retire_suspect(edit self, report: Report) -> Bool {
  // A dead line gets good words named, and would only move on to others if they were reserved.
  if @words_to_spare == 0 or report.kind is :line(_) { return false }
  :suspect(address) = report.verdict else return false
  ends_round = @tester.reserve(Span { start: address, end: address + 1 })
  @words_to_spare -= 1
  Console.print("  word {address} is now reserved")
  ends_round
}

fn print_finding(report: Report) {
  place = match report.kind {
    :slice => ""
    :line(line) => "line {line}: "
    :distance(distance) => "distance {distance}: "
  }

  match report.verdict {
    :passed => {}
    :mismatch => Console.print("  {place}several words in {report.words} are wrong")
    :suspect(address) => Console.print("  {place}word {address} is suspect")
  }
}

fn main() {
  march = TransparentTest.convert(classics.march_c_minus)
  Console.print("March C- becomes {march}")

  dma_buffer = Span { start: 128, end: 160 }
  settings = Settings {
    region: Span { start: 0, end: 256 },
    budget: 160,
    overlap: 4,
    reserved: [dma_buffer],
    checks_lines: true,
  }

  var monitor = Monitor { tester: Tester(march, settings) }
  var ram = SimulatedMemory(List.filled_by(256, address => u32(address * 1000)))
  ram.write(ticks_address, 0)

  Console.print("Healthy memory:")
  ticks = run_round(edit monitor, edit ram)
  Console.print(
    "  the round took {ticks} ticks, and the firmware counted {ram.read(ticks_address)}"
  )

  Console.print("Years later:")
  ram.inject(:stuck(Cell { address: 41, bit: 5 }, true))
  ram.inject(:stuck(Cell { address: 46, bit: 5 }, true))
  ram.inject(
    :inverts(Edge { cell: Cell { address: 202, bit: 0 }, to: true }, Cell { address: 203, bit: 0 })
  )
  Console.print("  the round took {run_round(edit monitor, edit ram)} ticks")

  Console.print("The next round:")
  Console.print("  the round took {run_round(edit monitor, edit ram)} ticks")

  Console.print("Another board, with a cracked solder joint:")
  var cracked = SimulatedMemory(List.filled(256, u32(0)))
  cracked.inject(:dead_line(6))
  monitor = Monitor { tester: Tester(march, settings) }
  Console.print("  the round took {run_round(edit monitor, edit cracked)} ticks")
}
