// Tries every single fault in a small memory, to see that the classic tests still find what they're
// known for once they're transparent and sliced.

import ./helpers { finish_round, memory_with, rise_of, span, suspects, tester_of }
import ./march { Settings, Tester, TransparentTest }
import ./simulated { Cell, Edge, Fault }

const size = 6
const overlap = 2

// The suspects of one round in slices of four words, for each way that two words can start out.
fn suspects_by_contents(
  sweeps: [Sweep],
  fault: Fault,
  first: Size,
  second: Size,
) -> Set<List<Size>> {
  march = TransparentTest.convert(sweeps) catch _ { panic("a classic test converts") }
  settings = Settings { region: span(0, size), budget: 4 * march.accesses_per_word, overlap }
  var found = Set<List<Size>>()
  for contents in 0..4 {
    var words = [u32(0x1234_5678); size]
    if (contents & 1) != 0 { words[first] = ~words[first] }
    if (contents & 2) != 0 { words[second] = ~words[second] }
    var memory = memory_with(words, [fault])
    var tester = Tester(march, settings) catch _ { panic("the settings are valid") }
    found.add(suspects(finish_round(edit tester, edit memory)))
  }

  found
}

fn always_names(sweeps: [Sweep], fault: Fault, victim: Size, other: Size) -> Bool {
  suspects_by_contents(sweeps, fault, victim, other).keys() == [[victim]]
}

test "every classic test names a bit that's stuck, blocked or flipped by a read" {
  sweeps = each(mats_plus, march_c_minus, march_ss)
  for address in 0..size {
    for bit in 0..32 {
      cell = Cell { address, bit }
      expect always_names(sweeps, :flips_after_read(cell), address, address)
      for value in [false, true] {
        expect always_names(sweeps, :stuck(cell, value), address, address)
        expect always_names(sweeps, :blocked(Edge { cell, to: value }), address, address)
      }
    }
  }
}

fn near_pairs() -> List<(Size, Size)> {
  var pairs = List<(Size, Size)>()
  for first in 0..size {
    for second in 0..size {
      if 1 <= (first - second).abs() <= overlap { pairs.push((first, second)) }
    }
  }

  pairs
}

// MATS+ never misreads the lower address, since it's the first to be flipped and the last restored.
test "MATS+ names the higher of two aliased addresses, and the others name both" {
  for (from, to) in near_pairs() {
    fault = Fault.aliased(from, to)
    expect always_names(mats_plus, fault, max(from, to), min(from, to))
    for sweeps in [march_c_minus, march_ss] {
      expect suspects_by_contents(sweeps, fault, from, to).keys()
        == [[min(from, to), max(from, to)]]
    }
  }
}

test "March C- and March SS name a word that a near one disturbs" {
  sweeps = each(march_c_minus, march_ss)
  for (source, address) in near_pairs() {
    victim = Cell { address, bit: 3 }
    for to in [false, true] {
      edge = Edge { cell: Cell { address: source, bit: 20 }, to }
      for fault in [
        Fault.inverts(edge, victim),
        :forces(edge, victim, false),
        :forces(edge, victim, true),
      ] {
        expect always_names(sweeps, fault, address, source)
      }
    }
  }
}

test "only March SS names a bit that a rewrite flips" {
  address = each(0..size)
  fault = Fault.flips_on_rewrite(Cell { address, bit: 0 })
  expect always_names(march_ss, fault, address, address)
  expect suspects_by_contents(march_c_minus, fault, address, address).all(found => found.is_empty())
}

// A word's bits all flip together, so the firmware's data decides which pairs of values they take.
test "a bit that forces another in its own word is found for some contents" {
  for word in 0..4 {
    var memory =
      memory_with([u32(word), 0], [:forces(rise_of(0), Cell { address: 0, bit: 1 }, true)])
    var tester = tester_of(Settings { region: span(0, 2), budget: 20 })
    expect (tester.step(edit memory).verdict == :suspect(0)) == (word == 0b01 or word == 0b10)
  }
}
