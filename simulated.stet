// A simulated memory, which can be given the faults that march tests are designed to find.

pub module

import ./march { Line, Memory }

pub type Bit = Int where 0 <= it < 32

// One bit of one word.
pub data Cell { address: Size, bit: Bit }

// A cell's change to a value, so that `to: true` is a rise from 0 to 1.
pub data Edge { cell: Cell, to: Bool }

pub type Fault =
  // The cell always holds this value.
  | stuck(Cell, Bool)
  // A write can't make this change.
  | blocked(Edge)
  // A write that makes this change also flips the other cell.
  | inverts(Edge, Cell)
  // A write that makes this change also sets the other cell to this value.
  | forces(Edge, Cell, Bool)
  // A read returns the right value, and then flips the cell.
  | flips_after_read(Cell)
  // A write of the value that the cell already holds flips it.
  | flips_on_rewrite(Cell)
  // The first address reaches the word at the second.
  | aliased(Size, Size)
  // This bit of every address is taken as 0, before any alias applies.
  | dead_line(Line)

pub type SimulatedMemory {
  // What the memory holds. Looking here isn't an access, and sets off no fault.
  pub readonly words: List<u32>,
  faults: List<Fault> = [],
}

pub fn SimulatedMemory.new(take words: List<u32>) -> SimulatedMemory { SimulatedMemory { words } }

// Adds a fault for good, unless the memory already has it. Its addresses have to be inside the
// memory, and a dead line k needs more than 2^k words.
pub fn SimulatedMemory.inject(edit self, fault: Fault) {
  require highest_address(fault) < @words.size
  claim every other: Fault {
    @faults.has(other) == (other == fault or (old @faults).has(other))
  }

  claim if (old @faults).has(fault) { identical(self, old self) }

  if @faults.has(fault) { return }
  @faults.push(fault)
  @hold_stuck_cells()
}

fn highest_address(fault: Fault) -> Size {
  match fault {
    :stuck(cell, _) | :flips_after_read(cell) | :flips_on_rewrite(cell) => cell.address
    :blocked(edge) => edge.cell.address
    :inverts(edge, victim) | :forces(edge, victim, _) => max(edge.cell.address, victim.address)
    :aliased(from, to) => max(from, to)
    :dead_line(line) => 1 << line
  }
}

// An access beyond the last word panics, as a bus error would.
pub SimulatedMemory is Memory {
  fn read(edit self, address: Size) -> u32 {
    if @faults.is_empty() { @words[address] } else { @faulty_read(@decoded(address)) }
  }

  fn write(edit self, address: Size, word: u32) {
    if @faults.is_empty() { @words[address] = word } else { @faulty_write(@decoded(address), word) }
  }

  spec fn is_healthy(self) -> Bool { @faults.is_empty() }
  spec fn word_at(self, address: Size) -> u32 { @words.get(address) else 0 }
}

fn SimulatedMemory.decoded(self, address: Size) -> Size {
  // A dead line mustn't bring an address from beyond the last word back inside.
  require address < @words.size

  var received = address
  for fault in @faults {
    if fault is :dead_line(line) { received &= ~(1 << line) }
  }

  for fault in @faults {
    if fault is :aliased(from, to) and from == received { return to }
  }

  received
}

fn SimulatedMemory.faulty_read(edit self, address: Size) -> u32 {
  word = @words[address]
  for fault in @faults {
    if fault is :flips_after_read(cell) and cell.address == address { cell.flip(edit @words) }
  }

  @hold_stuck_cells()
  word
}

fn SimulatedMemory.faulty_write(edit self, address: Size, word: u32) {
  before = @words[address]
  @words[address] = word
  for fault in @faults {
    match fault {
      :blocked(edge) if edge.is_made(address, before, word) =>
        edge.cell.set(edit @words, not edge.to)
      :flips_on_rewrite(cell) if cell.address == address and not cell.is_set_in(before ^ word) => {
        cell.flip(edit @words)
      }
      else => {}
    }
  }

  // A cell that didn't really change disturbs no other.
  @hold_stuck_cells()
  after = @words[address]
  for fault in @faults {
    match fault {
      :inverts(edge, victim) if edge.is_made(address, before, after) => victim.flip(edit @words)
      :forces(edge, victim, value) if edge.is_made(address, before, after) => {
        victim.set(edit @words, value)
      }
      else => {}
    }
  }

  @hold_stuck_cells()
}

fn SimulatedMemory.hold_stuck_cells(edit self) {
  for fault in @faults {
    if fault is :stuck(cell, value) { cell.set(edit @words, value) }
  }
}

// Whether changing the word at this address from one value to another makes the edge.
fn Edge.is_made(self, address: Size, before: u32, after: u32) -> Bool {
  @cell.address == address and @cell.is_set_in(before) != @to and @cell.is_set_in(after) == @to
}

fn Cell.mask(self) -> u32 { u32(1) << @bit }

fn Cell.is_set_in(self, word: u32) -> Bool { (word & @mask()) != 0 }

fn Cell.flip(self, edit words: [u32]) { words[@address] ^= @mask() }

fn Cell.set(self, edit words: [u32], value: Bool) {
  if @is_set_in(words[@address]) != value { @flip(edit words) }
}
