#!/bin/sh
# A release proves the package's claims again, for the program's own memories and calls. So this
# program has each usual kind of memory, and makes each kind of call.
set -eu
. test/support/project.sh

release_program <<'PROGRAM'
import firmware/march { Memory, Settings, Span, Tester, TransparentTest }
import firmware/march/classics
import firmware/march/simulated { Cell, SimulatedMemory }

// In each of these memories, bit 5 of word 41 is stuck at 0.
type Chip { words: [u32; 256] }

Chip is Memory {
  fn read(edit self, address: Size) -> u32 { @words[address] }

  fn write(edit self, address: Size, word: u32) {
    @words[address] = if address == 41 { word & ~u32(32) } else { word }
  }
}

port Bus {
  load(address: Size) -> u32
  store(address: Size, word: u32)
}

Chip is Bus {
  fn load(edit self, address: Size) -> u32 { @read(address) }
  fn store(edit self, address: Size, word: u32) { @write(address, word) }
}

type Driver {}

Driver is Memory {
  fn read(edit self, address: Size) -> u32 { Bus.load(address) }
  fn write(edit self, address: Size, word: u32) { Bus.store(address, word) }
}

// Runs two rounds, and reserves the words that they name.
fn run_rounds(name: Str, edit ram: any Memory) {
  var tester = Tester(TransparentTest.convert(classics.march_ss, :reject), Settings {
    region: Span { start: 0, end: 256 },
    budget: 352,
    checks_lines: true,
    distances: [64],
  })

  var rounds = 0
  while rounds < 2 {
    report = tester.step(edit ram)
    if report.ends_round { rounds += 1 }
    :suspect(address) = report.verdict else continue
    Console.print("{name}: word {address} of {report.words} is suspect")
    if tester.reserve(Span { start: address, end: address + 1 }) { rounds += 1 }
  }
}

fn main() {
  var chip = Chip { words: [21; 256] }
  run_rounds("chip", edit chip)

  var driver = Driver {}
  with Bus = edit chip { run_rounds("driver", edit driver) }

  var simulation = SimulatedMemory(List.filled(256, u32(21)))
  simulation.inject(:stuck(Cell { address: 41, bit: 5 }, false))
  run_rounds("simulation", edit simulation)
}
PROGRAM

expect_output <<'OUTPUT'
chip: word 41 of 30..46 is suspect
driver: word 41 of 30..46 is suspect
simulation: word 41 of 30..46 is suspect
OUTPUT
