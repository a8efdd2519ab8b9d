import ./classics
import ./helpers { span }
import ./march { Settings, TransparentTest }

// This shows that the proof's conditions can be met.
test "the proof about a stuck word applies to the classic tests" (value: u32, stuck: u32) {
  march =
    TransparentTest.convert(each(classics.mats_plus, classics.march_c_minus, classics.march_ss))
  var tester = Tester(march, Settings { region: span(0, 40), budget: 100 })
  var ram = StickyRam { words: List.filled(40, StickyWord { value, stuck: 0 }) }
  ram.words[33].stuck = max(stuck, 1)
  expect round_on_stuck_word(edit tester, edit ram, 33) == 33
}
