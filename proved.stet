// The package's promises, stated of particular memories. Users can't import this file.

import ./far { starts_pair }
import ./march { Line, Memory, Settings, Span, StepKind, Tester }
import ./memory { Touch, is_preserved }
import ./ranges { is_free }
import ./simulated { SimulatedMemory }
import ./touches { step_touches }
import ./verdicts { is_right_about }

// However many steps run, healthy memory passes them all, and holds exactly what it did.
pub fn run_on_healthy_memory(
  edit tester: Tester,
  take words: List<u32>,
  steps: Size,
) -> List<u32>? {
  claim result == some(words)

  var ram = SimulatedMemory(words)
  for _ in 0..steps {
    if tester.step(edit ram).verdict is not :passed { return none }
  }

  ram.words
}

// A word in which some bits may be stuck at the values that they hold.
pub data StickyWord { value: u32, stuck: u32 }

pub data StickyRam { words: List<StickyWord> }

StickyRam is Memory {
  fn read(edit self, address: Size) -> u32 { @words[address].value }

  fn write(edit self, address: Size, word: u32) {
    StickyWord { value, stuck } = @words[address]
    @words[address].value = (value & stuck) | (word & ~stuck)
  }

  spec fn only_sticks(self) -> Bool { true }
  spec fn word_at(self, address: Size) -> u32 { @words.get(address)?.value else 0 }
  spec fn stuck_bits(self, address: Size) -> u32 { @words.get(address)?.stuck else 0 }
}

// However many bits are stuck, a step loses no data.
pub fn step_on_stuck_bits(edit tester: Tester, edit ram: StickyRam) {
  claim every address: Size { ram.word_at(address) == (old ram).word_at(address) }

  _ = tester.step(edit ram)
}

// If just one word has stuck bits, and it's free, a round names that word and no other, whatever
// the memory holds. Returns the word that was named, or none if no word was, or several were.
pub fn round_on_stuck_word(edit tester: Tester, edit ram: StickyRam, bad: Size) -> Size? {
  proved require tester.is_starting_round() and tester.is_due(bad)
  proved require every address: Size { (ram.stuck_bits(address) != 0) == (address == bad) }

  claim terminates
  claim result == bad

  var named: Size? = none
  loop {
    decreases tester.work_left()
    invariant named == bad or (named is none and tester.is_due(bad))
    invariant identical(tester.march, old tester.march) and is_preserved(old ram, ram)

    spec before = ram
    report = tester.step(edit ram)
    prove is_right_about(report.verdict, report.words, tester.march, before, bad)
    if report.verdict is :suspect(address) {
      if named is some(earlier) and earlier != address { return none }
      named = address
    }

    if report.ends_round { return named }
  }
}

// A proof knows nothing of what this port returns, so it stands for memory with any faults at all.
pub port Bus {
  access(address: Size) -> u32
}

type CountedBus { accesses: Int = 0, touches: ProofOnly<List<Touch>> = proof_only([]) }

CountedBus is Memory {
  fn read(edit self, address: Size) -> u32 {
    @accesses += 1
    @touches = proof_only(@touches + [Touch { address, is_write: false }])
    Bus.access(address)
  }

  fn write(edit self, address: Size, _word: u32) {
    @accesses += 1
    @touches = proof_only(@touches + [Touch { address, is_write: true }])
    _ = Bus.access(address)
  }

  spec fn access_count(self) -> Int { @accesses }
  spec fn logs_touches(self) -> Bool { true }
  spec fn touch_log(self) -> [Touch] { @touches }
}

// Whatever the memory answers, a step keeps to its budget and to the words that it was given.
// Returns the number of reads and writes.
pub fn step_on_any_memory(edit tester: Tester) -> Int {
  spec settings = old tester.settings

  claim result <= settings.budget
  claim before Bus.access(address) {
    settings.region.start <= address < settings.region.end
      and every range in settings.reserved { address < range.start or address >= range.end }
  }

  prove every address: Size {
    not tester.next_slice().has(address) or is_free_in(settings, address)
  }

  var bus = CountedBus {}
  _ = tester.step(edit bus)
  bus.accesses
}

// Whatever the memory answers, a step reads each of its words, then makes all of the test's
// accesses to them in order, and makes no others. The words that it judges are among those.
pub fn step_runs_the_test(edit tester: Tester) -> ProofOnly<Bool> {
  claim result

  spec swept = tester.next_slice()
  var bus = CountedBus {}
  words = tester.step(edit bus).words
  proof_only(bus.touches == step_touches(tester.march.sweeps, swept) and swept.has_part(words))
}

// Whatever the memory answers, the step after a call of `reserve` doesn't touch the range.
pub fn step_after_reserving(edit tester: Tester, range: Span) {
  claim before Bus.access(address) { address < range.start or address >= range.end }

  _ = tester.reserve(range) catch _ { return }
  _ = step_on_any_memory(edit tester)
}

// Whatever the memory answers, a round ends, and leaves the tester at the start of the next, as
// `Tester.new` does.
pub fn round_ends(edit tester: Tester) {
  claim terminates
  claim tester.is_starting_round()

  var bus = CountedBus {}
  loop {
    decreases tester.work_left()

    if tester.step(edit bus).ends_round { return }
  }
}

// This stands for firmware that reserves any ranges at all between any two steps, or none at all.
pub port Firmware {
  // Returns none when it wants a step instead.
  range_to_reserve() -> Span?
}

// Whether some step of a round passed or named one word, and whether one judged it with another.
pub data Coverage { is_settled: Bool = false, are_judged_together: Bool = false }

// Runs a round, whatever the memory answers and whatever is reserved during it. It isn't claimed to
// end, since the firmware might never ask for a step.
pub fn round_while_reserving(edit tester: Tester, low: Size, high: Size) -> Coverage {
  spec is_whole_round = (old tester).is_starting_round()

  claim tester.is_starting_round()

  // A word that's still free at the end has been passed or named.
  claim if is_whole_round and is_free_in(tester.settings, low) { result.is_settled }

  // Two words have been judged together if they're at most the overlap apart, and they and those
  // between them are still free.
  claim if is_whole_round and tester.settings.are_near(low, high) { result.are_judged_together }

  // Two words that a line or a distance paired at the start have been judged together if they're
  // both still free.
  claim every kind: StepKind {
    if is_whole_round
        and (old tester).pairs(kind, low, high)
        and are_both_free(tester.settings, low, high) {
      result.are_judged_together
    }
  }

  var bus = CountedBus {}, coverage = Coverage {}
  loop {
    invariant if is_whole_round and is_free_in(tester.settings, low) {
      coverage.is_settled or tester.is_due(low)
    }

    invariant if is_whole_round and tester.settings.are_near(low, high) {
      coverage.are_judged_together or tester.are_due_together(low, high)
    }

    invariant every kind: StepKind {
      if is_whole_round
          and (old tester).pairs(kind, low, high)
          and are_both_free(tester.settings, low, high) {
        tester.pairs(kind, low, high)
          and (coverage.are_judged_together or tester.are_due_as_pair(kind, low, high))
      }
    }

    if Firmware.range_to_reserve() is some(range) {
      ends_round = tester.reserve(range) catch _ { false }
      if ends_round { return coverage }
      continue
    }

    report = tester.step(edit bus)
    if report.words.has(low) and report.verdict is not :mismatch { coverage.is_settled = true }
    if report.words.has(low) and report.words.has(high) { coverage.are_judged_together = true }
    if report.ends_round { return coverage }
  }
}

spec fn is_free_in(settings: Settings, address: Size) -> Bool {
  is_free(settings.region, settings.reserved, address)
}

spec fn are_both_free(settings: Settings, low: Size, high: Size) -> Bool {
  is_free_in(settings, low) and is_free_in(settings, high)
}

// The promise for a distance, in terms of the settings. One step of each round judges two words
// that are a listed distance apart, if they stay free.
pub fn round_on_distance(edit tester: Tester, low: Size, high: Size) -> Bool {
  spec settings = old tester.settings

  claim if (old tester).is_starting_round()
      and low <= high
      and settings.distances.has(high - low)
      and are_both_free(settings, low, high)
      and are_both_free(tester.settings, low, high) {
    result
  }

  prove if low <= high
      and settings.distances.has(high - low)
      and are_both_free(settings, low, high) {
    tester.pairs(:distance(high - low), low, high)
  }

  round_while_reserving(edit tester, low, high).are_judged_together
}

// Whether two words are free, and their addresses differ in this line's bit alone.
spec fn differ_in(settings: Settings, line: Line, low: Size, high: Size) -> Bool {
  low < high and (low ^ high) == (1 << line) and are_both_free(settings, low, high)
}

// The promise for a line, in terms of the settings. If lines are checked, one step of each round
// judges the lowest two free words whose addresses differ in its bit alone, if they stay free.
pub fn round_on_line(edit tester: Tester, line: Line, low: Size, high: Size) -> Bool {
  spec settings = old tester.settings
  spec is_lowest_pair = differ_in(settings, line, low, high) and every lower: Size, higher: Size {
    lower >= low or not differ_in(settings, line, lower, higher)
  }

  claim if (old tester).is_starting_round()
      and settings.checks_lines
      and is_lowest_pair
      and are_both_free(tester.settings, low, high) {
    result
  }

  proof one_bit_apart(line, low, high)
  prove every lower in 0..low {
    if starts_pair(tester.free_runs(), line, lower) {
      differ_in(settings, line, lower, lower + (1 << line))
    }
  } by {
    one_bit_apart(line, lower, lower + (1 << line))
  }

  prove if is_lowest_pair and settings.checks_lines { tester.pairs(:line(line), low, high) }
  round_while_reserving(edit tester, low, high).are_judged_together
}

proof fn one_bit_apart(line: Line, low: Size, high: Size) {
  claim (low < high and (low ^ high) == (1 << line))
    == (high == low + (1 << line) and (low & (1 << line)) == 0)
}

// Sixteen words that answer every address, so that the memory itself can't panic or allocate.
pub data Ring { words: [u32; 16] }

Ring is Memory {
  fn read(edit self, address: Size) -> u32 { @words[address % 16] }
  fn write(edit self, address: Size, word: u32) { @words[address % 16] = word }
}

// A step can be repeated for years: it always returns, and it leaves the heap alone.
pub fn step_for_years(edit tester: Tester, edit ring: Ring) {
  claim never panics
  claim terminates
  claim never allocates
  claim never frees

  _ = tester.step(edit ring)
}
