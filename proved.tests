import ./classics
import ./helpers { span }
import ./march { Settings, TransparentTest }

// This shows that the proof's conditions can be met, and that each classic test meets them.
test "the proof about a stuck bit applies to the classic tests" (value: u32, bit: Bit) {
  march =
    TransparentTest.convert(each(classics.mats_plus, classics.march_c_minus, classics.march_ss))
  expect march.accesses_per_word <= 256

  var tester = Tester(march, Settings { region: span(0, 40), budget: 100 })
  var ram = StickyRam { words: List.filled(40, StickyWord { value, stuck: 0 }) }
  ram.words[33].stuck = u32(1) << bit
  expect round_on_stuck_bit(edit tester, edit ram, 33, bit) == 33
}
