import sim
import tasks
import ./helpers {
  FaultPlan, fault_from, finish_round, memory_with, rise_of, stuck, suspects, tester_of, usual,
  usual_memory,
}

const low = Cell { address: 0, bit: 0 }
const victim = Cell { address: 1, bit: 4 }
const rise = Edge { cell: low, to: true }

fn zeros_with(fault: Fault) -> SimulatedMemory {
  var memory = SimulatedMemory([0, 0])
  memory.inject(fault)
  memory
}

test "healthy memory returns what was written" (word: u32) {
  var memory = SimulatedMemory([1, 2, 3])
  memory.write(1, word)
  expect memory.read(1) == word
  expect memory.words == [1, word, 3]
}

test "a stuck cell holds its value from the start" {
  var memory = zeros_with(:stuck(victim, true))
  expect memory.read(1) == 0x10
  memory.write(1, 0x01)
  expect memory.read(1) == 0x11
}

test "a blocked cell changes in one direction only" {
  var memory = zeros_with(:blocked(Edge { cell: low, to: false }))
  memory.write(0, 0xff)
  expect memory.words == [0xff, 0]
  memory.write(0, 0)
  expect memory.words == [0x01, 0]
}

test "each rise of one cell inverts another" {
  var memory = zeros_with(:inverts(rise, victim))
  for word in [u32(1), 1, 0] { memory.write(0, word) }
  expect memory.words == [0, 0x10]
  memory.write(0, 1)
  expect memory.words == [1, 0]
}

test "each rise of one cell forces another" {
  var memory = zeros_with(:forces(rise, victim, true))
  for word in [u32(1), 0, 1] { memory.write(0, word) }
  expect memory.words == [1, 0x10]
}

test "a cell that's stuck disturbs no other" {
  var memory = zeros_with(:inverts(rise, victim))
  memory.inject(:stuck(low, false))
  memory.write(0, 1)
  expect memory.words == [0, 0]
}

test "a read can flip a cell after it has answered" {
  var memory = zeros_with(:flips_after_read(victim))
  expect memory.read(1) == 0
  expect memory.read(1) == 0x10
}

test "a write that shouldn't change a cell can flip it" {
  var memory = zeros_with(:flips_on_rewrite(victim))
  memory.write(1, 0x01)
  expect memory.words == [0, 0x11]
  memory.write(1, 0x01)
  expect memory.words == [0, 0x01]
}

test "an aliased address reaches another word" {
  var memory = zeros_with(:aliased(0, 1))
  memory.write(0, 7)
  expect memory.words == [0, 7]
  expect memory.read(0) == 7
}

test "both of a fault's addresses count when it's checked against the memory's size" {
  (first, second) = each((2, 7), (7, 2))
  edge = Edge { cell: Cell { address: first, bit: 0 }, to: true }
  other = Cell { address: second, bit: 0 }
  fault = each(Fault.inverts(edge, other), :forces(edge, other, true), :aliased(first, second))
  expect highest_address(fault) == 7
}

test "a dead line clears its bit of every address" {
  var memory = SimulatedMemory([10, 11, 12, 13, 14, 15, 16])
  memory.inject(:dead_line(1))
  expect List.filled_by(7, address => memory.read(address)) == [10, 11, 10, 11, 14, 15, 14]
  memory.write(6, 0)
  expect memory.words == [10, 11, 12, 13, 0, 15, 16]
}

test "every dead line applies before an alias, whichever was injected first" {
  var memory = SimulatedMemory([10, 11, 12, 13, 14, 15, 16, 17])
  for fault in [Fault.aliased(7, 1), :aliased(4, 3), :dead_line(0), :dead_line(1)] {
    memory.inject(fault)
  }

  expect List.filled_by(8, address => memory.read(address)) == [10, 10, 10, 10, 13, 13, 13, 13]
}

test "injecting any of a memory's faults again changes no later access" (
  words: [u32; 6],
  plans: List<FaultPlan>,
  accesses: List<(u8, u32?)>,
) {
  faults = plans.map(plan => fault_from(plan)) + each(List<Fault>(), [:dead_line(1)])
  for fault in faults {
    var once = memory_with(words, faults), twice = copy once
    twice.inject(fault)
    expect twice.words == once.words
    for (at, written) in accesses {
      if written is some(word) {
        once.write(at % 6, word)
        twice.write(at % 6, word)
      } else {
        expect twice.read(at % 6) == once.read(at % 6)
      }

      expect twice.words == once.words
    }
  }
}

test "a flip that's injected twice is named in every round" {
  cell = Cell { address: 41, bit: 3 }
  fault = each(Fault.flips_after_read(cell), :inverts(rise_of(40, bit: 1), cell))
  var once = usual_memory([fault]), twice = usual_memory([fault, fault])
  var tester = tester_of(usual), other = copy tester
  for _ in 0..3 {
    reports = finish_round(edit tester, edit twice)
    expect suspects(reports) == [41]
    expect reports == finish_round(edit other, edit once)
  }
}

test "the later of two stuck values wins, even if the earlier is injected again" {
  var memory = usual_memory([stuck(41, bit: 5, value: true)])
  expect memory.read(41) == 53
  memory.inject(stuck(41, bit: 5, value: false))
  expect memory.read(41) == 21
  memory.inject(stuck(41, bit: 5, value: true))
  expect memory.read(41) == 21
}

test "the earlier of an address's two aliases wins" {
  var memory = memory_with([10, 11, 12], [:aliased(0, 1), :aliased(0, 2)])
  expect memory.read(0) == 11
}

// Injects dead line 2 and makes one access, in a task of its own so that a test can see it panic.
fn access_with_dead_line(size: Size, address: Size, is_write: Bool) {
  sim.allow_panics(1)
  tasks.isolated(() => {
    var memory = SimulatedMemory(List.filled(size, u32(0)))
    memory.inject(:dead_line(2))
    if is_write { memory.write(address, 1) } else { _ = memory.read(address) }
  })
}

test "a dead line needs a word that uses it, and an access beyond the last word still panics" {
  is_write = each(false, true)
  expect access_with_dead_line(5, 4, is_write) succeeds
  expect access_with_dead_line(5, 5, is_write) fails tasks.StopReport { .. }
  expect access_with_dead_line(4, 0, is_write) fails tasks.StopReport { .. }
}
