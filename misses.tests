// Shows the faults that the package is known to miss, as README.md and classics.stet list them.

import ./classics
import ./helpers {
  findings, finish_round, memory_with, never_left_flipped, rise_of, round_with, slices_only, span,
  stuck, suspects, tester_of, usual, usual_memory,
}
import ./march { Memory, Settings }
import ./simulated { Cell }

test "two stuck words can pass for the healthy one between them" {
  var memory = usual_memory([stuck(40, bit: 31, value: false), stuck(42, bit: 31, value: false)])
  memory.write(40, 0x2d71_3eb2)
  memory.write(42, 0x4355_3069)
  var tester = tester_of(usual)
  reports = finish_round(edit tester, edit memory)
  expect reports.size == 29
  expect findings(reports) == ["4: slice on 36..52 is suspect(41)"]
}

test "two stuck words in zeroed memory can pass for a healthy one" {
  faults = [95272, 95280].map(address => stuck(address, bit: 28, value: false))
  var memory = memory_with(List.filled(131_072, u32(0)), faults)
  var tester = tester_of(Settings { region: span(0, 131_072), budget: 640, overlap: 1 })
  reports = finish_round(edit tester, edit memory)
  expect reports.size == 2081
  expect findings(reports) == ["1513: slice on 95256..95320 is suspect(95276)"]
}

// Healthy memory, except that a read of word 41 answers rightly, and then clears its bit 3.
data ClearedByRead { words: [u32; 256] }

ClearedByRead is Memory {
  fn read(edit self, address: Size) -> u32 {
    word = @words[address]
    if address == 41 { @words[address] &= ~u32(8) }
    word
  }

  fn write(edit self, address: Size, word: u32) { @words[address] = word }
}

test "of the classics, only March SS names a bit that a read clears, if it starts clear" {
  sweeps = each(classics.mats_plus, classics.march_c_minus, classics.march_ss)
  var tester = tester_of(usual, sweeps), memory = ClearedByRead { words: [21; 256] }
  for _ in 0..3 {
    reports = finish_round(edit tester, edit memory)
    if sweeps == classics.march_ss {
      expect suspects(reports) == [41]
    } else {
      expect findings(reports).is_empty()
    }
  }
}

test "if that bit starts set, March C- names its word once, and passes it after it's lost" {
  var tester = tester_of(usual), memory = ClearedByRead { words: [29; 256] }
  expect findings(finish_round(edit tester, edit memory)) == ["4: slice on 36..52 is suspect(41)"]
  expect memory.words[41] == 21
  for _ in 0..2 {
    expect findings(finish_round(edit tester, edit memory)).is_empty()
  }
}

test "a dead line that has no pair is missed" {
  reserved = [each(span(128, 256), span(0, 128))]
  reports = round_with(Settings { ..usual, reserved }, [:dead_line(7)])
  expect reports.size == 18 and findings(reports).is_empty()
  expect reports[..11].all(report => report.kind is :slice)
  for line in 0..7 { expect reports[11 + line].kind == :line(line) }
}

test "a distance only shows a dead line to a test with a sweep that ends flipped" {
  settings = Settings { ..slices_only, distances: [64] }
  missed = round_with(settings, [:dead_line(6)], never_left_flipped)
  expect missed.size == 27 and findings(missed).is_empty()
  expect findings(round_with(settings, [:dead_line(6)]))[0]
    == "22: distance(64) on 0..8 and 64..72 is mismatch"
}

test "a free word that disturbs a reserved one changes it with no report" {
  var tester = tester_of(Settings { ..usual, reserved: [span(41, 60)] })
  var memory = usual_memory([:forces(rise_of(40), Cell { address: 42, bit: 3 }, true)])
  reports = finish_round(edit tester, edit memory)
  expect reports.size == 28 and findings(reports).is_empty()
  for address, word in memory.words {
    expect word == if address == 42 { 29 } else { 21 }
  }
}
