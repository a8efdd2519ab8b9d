const low = Cell { address: 0, bit: 0 }
const victim = Cell { address: 1, bit: 4 }
const rise = Edge { cell: low, to: true }

fn zeros_with(fault: Fault) -> SimulatedMemory {
  var memory = SimulatedMemory([0, 0])
  memory.inject(fault)
  memory
}

test "healthy memory returns what was written" (word: u32) {
  var memory = SimulatedMemory([1, 2, 3])
  memory.write(1, word)
  expect memory.read(1) == word
  expect memory.words == [1, word, 3]
}

test "a stuck cell holds its value from the start" {
  var memory = zeros_with(:stuck(victim, true))
  expect memory.read(1) == 0x10
  memory.write(1, 0x01)
  expect memory.read(1) == 0x11
}

test "a blocked cell changes in one direction only" {
  var memory = zeros_with(:blocked(Edge { cell: low, to: false }))
  memory.write(0, 0xff)
  expect memory.words == [0xff, 0]
  memory.write(0, 0)
  expect memory.words == [0x01, 0]
}

test "each rise of one cell inverts another" {
  var memory = zeros_with(:inverts(rise, victim))
  for word in [u32(1), 1, 0] { memory.write(0, word) }
  expect memory.words == [0, 0x10]
  memory.write(0, 1)
  expect memory.words == [1, 0]
}

test "each rise of one cell forces another" {
  var memory = zeros_with(:forces(rise, victim, true))
  for word in [u32(1), 0, 1] { memory.write(0, word) }
  expect memory.words == [1, 0x10]
}

test "a cell that's stuck disturbs no other" {
  var memory = zeros_with(:inverts(rise, victim))
  memory.inject(:stuck(low, false))
  memory.write(0, 1)
  expect memory.words == [0, 0]
}

test "a read can flip a cell after it has answered" {
  var memory = zeros_with(:flips_after_read(victim))
  expect memory.read(1) == 0
  expect memory.read(1) == 0x10
}

test "a write that shouldn't change a cell can flip it" {
  var memory = zeros_with(:flips_on_rewrite(victim))
  memory.write(1, 0x01)
  expect memory.words == [0, 0x11]
  memory.write(1, 0x01)
  expect memory.words == [0, 0x01]
}

test "an aliased address reaches another word" {
  var memory = zeros_with(:aliased(0, 1))
  memory.write(0, 7)
  expect memory.words == [0, 7]
  expect memory.read(0) == 7
}

test "both of a fault's addresses count when it's checked against the memory's size" {
  (first, second) = each((2, 7), (7, 2))
  edge = Edge { cell: Cell { address: first, bit: 0 }, to: true }
  other = Cell { address: second, bit: 0 }
  fault = each(Fault.inverts(edge, other), :forces(edge, other, true), :aliased(first, second))
  expect highest_address(fault) == 7
}
