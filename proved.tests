import ./classics
import ./helpers { span, tester_of }
import ./march { Settings }

// This shows that the proof's conditions can be met.
test "the proof about a stuck word applies to the classic tests" (value: u32, stuck: u32) {
  sweeps = each(classics.mats_plus, classics.march_c_minus, classics.march_ss)
  var tester = tester_of(Settings { region: span(0, 40), budget: 100 }, sweeps)
  var ram = StickyRam { words: List.filled(40, StickyWord { value, stuck: 0 }) }
  ram.words[33].stuck = max(stuck, 1)
  expect round_on_stuck_word(edit tester, edit ram, 33) == 33
}
