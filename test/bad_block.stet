// Reserves a block of 262,144 bad words, each as it's named. That has to take seconds, and one
// range.

import ../classics
import ../march { Memory, Settings, Span, Tester, TransparentTest }

const block = Span { start: 0, end: 1 << 18 }

// Bit 5 is stuck at 0 in each word of the block.
type Ram { words: List<u32> }

Ram is Memory {
  fn read(edit self, address: Size) -> u32 { @words[address] }

  fn write(edit self, address: Size, word: u32) {
    @words[address] = if block.has(address) { word & ~u32(32) } else { word }
  }
}

fn main() {
  region = Span { start: 0, end: 1 << 20 }
  settings = Settings { region, budget: 160, overlap: 4, checks_lines: true }
  var tester = Tester(TransparentTest.convert(classics.march_c_minus), settings)
  var ram = Ram { words: List.filled(region.size(), u32(21)) }, named = List<Size>()
  start = Clock.monotonic()
  loop {
    report = tester.step(edit ram)
    if report.verdict is :suspect(address) {
      named.push(address)
      if tester.reserve(Span { start: address, end: address + 1 }) { break }
    }

    if report.ends_round { break }
    if Clock.monotonic() - start > 60s { panic("the round has taken a minute") }
  }

  if named != List.filled_by(block.size(), word => Size(word)) {
    panic("each bad word has to be named once, and no other")
  }

  if tester.settings.reserved != [block] { panic("the settings have to list just the block") }
  Console.print("the round took {Clock.monotonic() - start}")
}
