// What the tests of several modules share.

import ./classics
import ./march { Memory, Op, Report, Settings, Span, Sweep, Tester, TransparentTest, Words }
import ./simulated { Bit, Cell, Edge, Fault, SimulatedMemory }

// With March C-, a round has 21 slices of up to 16 words, and then 8 steps for lines.
pub const usual = Settings { region: span(0, 256), budget: 160, overlap: 4, checks_lines: true }
pub const slices_only = Settings { ..usual, checks_lines: false }

// No sweep of this test ends with the data flipped.
pub const never_left_flipped: List<Sweep> = [:either([:w0]), :up([:r0, :w1, :r1, :w0])]

// March C- takes 10 accesses for each word.
pub fn tester_of(settings: Settings, sweeps: [Sweep] = classics.march_c_minus) -> Tester {
  Tester(TransparentTest.convert(sweeps), settings)
}

pub type Event = read(Size, u32) | wrote(Size, u32)

// Keeps a list of every access that reaches a simulated memory.
pub data Recorder { memory: SimulatedMemory, events: List<Event> = [] }

pub Recorder is Memory {
  fn read(edit self, address: Size) -> u32 {
    word = @memory.read(address)
    @events.push(:read(address, word))
    word
  }

  fn write(edit self, address: Size, word: u32) {
    @memory.write(address, word)
    @events.push(:wrote(address, word))
  }
}

pub fn memory_with(words: [u32], faults: [Fault]) -> SimulatedMemory {
  var memory = SimulatedMemory(words)
  for fault in faults { memory.inject(fault) }
  memory
}

// The 256 words of the usual region, which all hold 21 before the faults are injected.
pub fn usual_memory(faults: [Fault] = []) -> SimulatedMemory { memory_with([21; 256], faults) }

pub fn stuck(address: Size, bit: Bit = 5, value: Bool = true) -> Fault {
  :stuck(Cell { address, bit }, value)
}

pub fn stuck_words(addresses: [Size]) -> List<Fault> { addresses.map(address => stuck(address)) }

pub fn rise_of(address: Size, bit: Bit = 0) -> Edge {
  Edge { cell: Cell { address, bit }, to: true }
}

// This is the plain version of the spec function `is_free`, so it mustn't share any code with that.
pub fn is_free_word(settings: Settings, address: Int) -> Bool {
  settings.region.has(address) and not settings.reserved.any(range => range.has(address))
}

// Generated numbers and lists are kept small, so that the things which they stand for often meet.
pub type Below<limit> = Int where 0 <= it < limit
pub type Few<T, most> = List<T> where it.size <= most

// Faults of a memory of six words. There are few cells, so that faults often meet.
pub data Spot { address: Below<6>, is_top_bit: Bool }
pub data FaultPlan { kind: Kind, spot: Spot, other: Spot, edge_to: Bool, value: Bool }
pub type Kind = stuck | blocked | inverts | forces | flips_after_read | flips_on_rewrite | aliased

pub fn fault_from(plan: FaultPlan) -> Fault {
  cell = Cell { address: plan.spot.address, bit: if plan.spot.is_top_bit { 31 } else { 0 } }
  other = Cell { address: plan.other.address, bit: if plan.other.is_top_bit { 31 } else { 0 } }
  edge = Edge { cell, to: plan.edge_to }
  match plan.kind {
    :stuck => :stuck(cell, plan.value)
    :blocked => :blocked(edge)
    :inverts => :inverts(edge, other)
    :forces => :forces(edge, other, plan.value)
    :flips_after_read => :flips_after_read(cell)
    :flips_on_rewrite => :flips_on_rewrite(cell)
    :aliased => :aliased(cell.address, other.address)
  }
}

// Random lists of operations seldom make sense, so a test is generated from these.
pub type Move = read | rewrite | flip
pub data SweepPlan { is_descending: Bool, first: Move, rest: List<Move> }
pub type MarchPlan = Few<SweepPlan, 5>

// Any plan gives a test that converts, since the last sweep reads both values.
pub fn sweeps_from(plan: [SweepPlan], starts_from_ones: Bool = false) -> List<Sweep> {
  var is_one = starts_from_ones
  var sweeps: List<Sweep> = [:either([op_for(:rewrite, edit is_one)])]
  for sweep in plan {
    var ops = [op_for(sweep.first, edit is_one)].list()
    for move in sweep.rest { ops.push(op_for(move, edit is_one)) }
    sweeps.push(if sweep.is_descending { :down(ops) } else { :up(ops) })
  }

  sweeps.push(:up([Move.read, :flip, :read].map(move => op_for(move, edit is_one))))
  sweeps
}

fn op_for(move: Move, edit is_one: Bool) -> Op {
  if move is :read {
    return if is_one { :r1 } else { :r0 }
  }

  if move is :flip { is_one = not is_one }
  if is_one { :w1 } else { :w0 }
}

pub fn span(start: Size, end: Size) -> Span { Span { start, end } }

pub fn one_range(start: Size, end: Size) -> Words { Words { first: span(start, end) } }

pub fn two_ranges(start: Size, end: Size, upper_start: Size, upper_end: Size) -> Words {
  Words { first: span(start, end), second: span(upper_start, upper_end) }
}

pub fn addresses_in(words: Words) -> List<Size> {
  [words.first, words.rest()].flat_map(
    range => List.filled_by(range.size(), at => Size(range.start + at))
  )
}

// An address in a memory of 24 words, or its end. There are few, so that ranges often meet.
pub type Boundary = Int where 0 <= it <= 24
pub type Ends = (Boundary, Boundary)

pub fn span_between(ends: Ends) -> Span { span(min(ends.0, ends.1), max(ends.0, ends.1)) }

pub fn Event.address(self) -> Size {
  match self {
    :read(address, _) | :wrote(address, _) => address
  }
}

// The reports of the rest of this round.
pub fn finish_round(edit tester: Tester, edit memory: any Memory) -> List<Report> {
  var reports = List<Report>()
  loop {
    report = tester.step(edit memory)
    reports.push(report)
    if report.ends_round { return reports }
  }
}

// The reports of a first round on the usual memory.
pub fn round_with(
  settings: Settings,
  faults: [Fault],
  sweeps: [Sweep] = classics.march_c_minus,
) -> List<Report> {
  var tester = tester_of(settings, sweeps), memory = usual_memory(faults)
  finish_round(edit tester, edit memory)
}

// The steps that didn't pass, counting from 1.
pub fn findings(reports: [Report]) -> List<Text> {
  var found = List<Text>()
  for at, report in reports {
    if report.verdict is :passed { continue }
    found.push("{at + 1}: {report.kind} on {report.words} is {report.verdict}")
  }

  found
}

// The words that were named, in order and without repeats.
pub fn suspects(reports: [Report]) -> List<Size> {
  var found = List<Size>()
  for report in reports {
    if report.verdict is :suspect(address) { found.push_unique(address) }
  }

  found.sorted()
}
