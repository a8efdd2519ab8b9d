import ./classics
import ./helpers {
  Event, FaultPlan, MarchPlan, Recorder, addresses_in, fault_from, memory_with, one_range, span,
  stuck, sweeps_from, two_ranges,
}
import ./simulated { SimulatedMemory }

const middle = one_range(1, 5)
const both_sides = two_ranges(0, 2, 4, 6)

test "a step reads each word once, and then sweeps in the test's order" {
  var recorder = Recorder { memory: SimulatedMemory([9, 0x0f, 0xf0, 9]) }
  swept = one_range(1, 3)
  verdict = test_words(TransparentTest.convert(classics.mats_plus), swept, swept, edit recorder)
  expect verdict == :passed

  predict: List<Event> = [:read(1, 0x0f), :read(2, 0xf0)]
  up: List<Event> = [:read(1, 0x0f), :wrote(1, 0xffff_fff0), :read(2, 0xf0), :wrote(2, 0xffff_ff0f)]
  down: List<Event> = [
    :read(2, 0xffff_ff0f),
    :wrote(2, 0xf0),
    :read(1, 0xffff_fff0),
    :wrote(1, 0x0f),
  ]
  expect recorder.events == predict + up + down + predict
}

test "two ranges are swept in address order, and the gap between them is left alone" {
  var recorder = Recorder { memory: SimulatedMemory([9; 6]) }
  march = TransparentTest.convert(classics.mats_plus)
  expect test_words(march, both_sides, both_sides, edit recorder) == :passed
  expect recorder.events.map(event => event.address())
    == [0, 1, 4, 5, 0, 0, 1, 1, 4, 4, 5, 5, 5, 5, 4, 4, 1, 1, 0, 0, 0, 1, 4, 5]
}

test "any test passes healthy memory, and restores it" (
  plan: MarchPlan,
  from_ones: Bool,
  words: [u32; 6],
) {
  march = TransparentTest.convert(sweeps_from(plan, from_ones))
  var recorder = Recorder { memory: SimulatedMemory(words) }
  swept = each(middle, both_sides)
  expect test_words(march, swept, swept, edit recorder) == :passed
  expect recorder.memory.words == words
  expect recorder.events.size == 4 * march.accesses_per_word
}

test "any test names a word with a stuck bit, and restores the rest" (
  plan: MarchPlan,
  words: [u32; 6],
  value: Bool,
) {
  var memory = memory_with(words, [stuck(2, bit: 31, value: value)])
  before = copy memory.words
  verdict = test_words(TransparentTest.convert(sweeps_from(plan)), middle, middle, edit memory)
  expect verdict == :suspect(2)
  expect memory.words == before
}

// The plain version keeps a copy of the words, and compares every read with it.
fn misread_words(march: TransparentTest, swept: Words, edit memory: SimulatedMemory) -> Set<Int> {
  ascending = addresses_in(swept)
  var backup = Map<Int, u32>(), misread = Set<Int>()
  for address in ascending { backup[address] = memory.read(address) }
  for sweep in march.sweeps {
    for address in if sweep.is_descending { ascending.reversed() } else { ascending } {
      var first_read: u32? = none
      for access in sweep.accesses {
        if access.is_write {
          word = first_read else panic("a sweep wrote before it read")
          memory.write(address, if access.is_flipped { ~word } else { word })
        } else {
          word = if access.is_flipped { ~memory.read(address) } else { memory.read(address) }
          first_read = first_read else word
          if backup.get(address) != word { misread.add(address) }
        }
      }
    }
  }

  misread
}

test "signatures judge faulty memory as a copy of it would" (
  plan: MarchPlan,
  words: [u32; 6],
  faults: List<FaultPlan>,
) {
  march = TransparentTest.convert(sweeps_from(plan))
  swept = each(middle, both_sides)
  judged = swept.at(each(span(0, 4), span(1, 3), span(3, 4)))
  var memory = memory_with(words, faults.map(fault => fault_from(fault)))
  var model = copy memory

  misread = misread_words(march, swept, edit model).filter(address => judged.has(address))
  expected: Verdict = match misread.keys() {
    [] => :passed
    [address] => :suspect(address)
    else => :mismatch
  }

  expect test_words(march, swept, judged, edit memory) == expected
  expect memory.words == model.words
}

// Healthy memory, except that one read returns a wrong bit.
type Glitch { memory: SimulatedMemory, reads_before: Int, misread: Size? = none }

Glitch is Memory {
  fn read(edit self, address: Size) -> u32 {
    @reads_before -= 1
    if @reads_before != -1 { return @memory.read(address) }
    @misread = address
    @memory.read(address) ^ 0x100
  }

  fn write(edit self, address: Size, word: u32) { @memory.write(address, word) }
}

test "a word that's misread just once is named, whichever read that is" (words: [u32; 6]) {
  march = TransparentTest.convert(each(classics.mats_plus, classics.march_ss))
  for reads_before in 0..middle.size() * (1 + march.reads_per_word) {
    var glitch = Glitch { memory: SimulatedMemory(words), reads_before }
    verdict = test_words(march, middle, middle, edit glitch)
    expect verdict is :suspect(address) and glitch.misread == address
  }
}
