// Reserves words between steps.

import ./helpers {
  finish_round, one_range, rise_of, slices_only, span, stuck_words, suspects, tester_of, two_ranges,
  usual, usual_memory,
}
import ./march { BadSettings, Report, Settings, Span, Tester, Words }
import ./simulated { Cell, SimulatedMemory }

// A tester, its memory, and the reports of all its steps so far.
data Board { tester: Tester, memory: SimulatedMemory, reports: List<Report> = [] }

fn Board.new(settings: Settings, broken: [Size] = []) -> Board {
  Board { tester: tester_of(settings), memory: usual_memory(stuck_words(broken)) }
}

// Runs up to this step, if it hasn't yet, and returns its report. Steps count from 1.
fn Board.step(edit self, number: Size) -> Report {
  while @reports.size < number { @reports.push(@tester.step(edit @memory)) }
  @reports[number - 1]
}

fn Board.words(edit self, number: Size) -> Words { @step(number).words }

fn Board.reserve_after(edit self, number: Size, range: Span) -> Bool {
  _ = @step(number)
  @tester.reserve(range)
}

// Finishes the round, and returns the number of its last step.
fn Board.finish(edit self) -> Size {
  @reports.extend(finish_round(edit @tester, edit @memory))
  @reports.size
}

fn Board.has_passed(self) -> Bool { @reports.all(report => report.verdict is :passed) }

test "a word that's named and then reserved isn't named again" {
  var board = Board(slices_only, [41])
  expect board.step(4)
    == Report { words: one_range(36, 52), verdict: :suspect(41), ends_round: false }
  expect not board.reserve_after(4, span(41, 42))
  expect board.words(5) == one_range(48, 64)
  expect board.finish() == 21

  expect board.finish() == 21 + 22
  expect board.reports.count(report => report.verdict is not :passed) == 1
  expect board.words(21 + 4) == one_range(36, 41) and board.words(21 + 5) == one_range(42, 58)
  expect board.words(21 + 22) == one_range(246, 256)
}

test "a range that's ahead is left out of this round, and the settings list it" {
  var board = Board(slices_only)
  expect not board.reserve_after(2, span(128, 160))
  expect board.tester.settings == Settings { ..slices_only, reserved: [span(128, 160)] }
  expect board.finish() == 19 and board.has_passed()
  expect board.words(3) == one_range(24, 40)
  expect board.words(11) == one_range(120, 128) and board.words(12) == one_range(160, 176)
  expect board.words(19) == one_range(244, 256)

  var fresh = Board(board.tester.settings)
  expect fresh.finish() == 19 and fresh.reports == board.reports
}

test "the next slice starts at the first free word from where it would have" {
  var board = Board(slices_only)
  expect not board.reserve_after(2, span(20, 30))
  expect board.words(3) == one_range(30, 46)
  expect board.finish() == 21
  expect board.words(22) == one_range(0, 16) and board.words(23) == one_range(12, 20)
  expect board.words(24) == one_range(30, 46) and board.has_passed()

  board = Board(slices_only)
  expect not board.reserve_after(2, span(30, 34))
  expect board.words(3) == one_range(24, 30) and board.words(4) == one_range(34, 50)
  expect board.finish() == 22 and board.has_passed()
}

test "lines are tested on the pairs that are still free" {
  var board = Board(usual)
  expect not board.reserve_after(5, span(0, 3))
  expect not board.reserve_after(5, span(128, 300))
  expect board.finish() == 18
  expect board.words(6) == one_range(60, 76) and board.words(11) == one_range(120, 128)
  expect board.reports[11..].map(report => (report.kind, report.words)) == [
    (:line(0), one_range(4, 6)),
    (:line(1), two_ranges(4, 5, 6, 7)),
    (:line(2), two_ranges(3, 4, 7, 8)),
    (:line(3), two_ranges(3, 4, 11, 12)),
    (:line(4), two_ranges(3, 4, 19, 20)),
    (:line(5), two_ranges(3, 4, 35, 36)),
    (:line(6), two_ranges(3, 4, 67, 68)),
  ]

  expect board.words(19) == one_range(3, 19) and board.has_passed()
}

test "a distance goes on from the first word that still has a partner" {
  var board = Board(Settings { ..slices_only, distances: [64] })
  expect board.words(23) == two_ranges(8, 16, 72, 80)
  expect not board.reserve_after(23, span(80, 84))
  expect board.finish() == 45 and board.has_passed()
  expect board.words(24) == two_ranges(20, 28, 84, 92)
  expect board.words(31) == two_ranges(76, 80, 140, 144)
  expect board.words(32) == two_ranges(84, 92, 148, 156)
  expect board.words(45) == two_ranges(188, 192, 252, 256)
}

test "a range that takes the rest of the round ends it" {
  var board = Board(slices_only)
  expect board.words(20) == one_range(228, 244)
  expect board.reserve_after(20, span(240, 256))
  expect board.finish() == 40 and board.has_passed()
  expect board.words(21) == one_range(0, 16) and board.words(40) == one_range(228, 240)
}

test "a refused range, or one with no free word, changes no step" {
  var board = Board(slices_only)
  expect board.reserve_after(2, span(0, 256)) fails BadSettings.nothing_to_test
  expect "{BadSettings.nothing_to_test}" == "the region has no words that aren't reserved"
  expect board.tester.settings == slices_only

  expect not board.reserve_after(2, span(50, 50))
  expect not board.reserve_after(2, span(300, 400))
  expect board.tester.settings.reserved == [span(300, 400)]
  expect board.finish() == 21 and board.has_passed()
  expect board.words(3) == one_range(24, 40) and board.words(4) == one_range(36, 52)
}

test "asking for the same words again doesn't make the list grow" {
  var board = Board(slices_only)
  for step in 1..100 {
    for range in [span(30, 40), span(40, 50), span(35, 45), span(31, 32 + step % 8), span(7, 7)] {
      expect not board.reserve_after(step, range)
    }
  }

  expect board.tester.settings.reserved == [span(30, 50)]
}

// Reserves these ranges, and returns what the settings then list.
fn Board.list_after(edit self, ranges: [Span]) -> List<Span> {
  for range in ranges { _ = @tester.reserve(range) }
  @tester.settings.reserved
}

test "a range is joined with each listed one that it overlaps or adjoins, at the list's end" {
  var board = Board(Settings { ..slices_only, reserved: [span(128, 160), span(10, 20)] })
  expect board.list_after([span(41, 42), span(43, 44), span(42, 43)])
    == [span(128, 160), span(10, 20), span(41, 44)]
  expect board.list_after([span(150, 170)]) == [span(10, 20), span(41, 44), span(128, 170)]
  expect board.list_after([span(12, 15), span(50, 50)])
    == [span(10, 20), span(41, 44), span(128, 170)]
  expect board.list_after([span(20, 21)]) == [span(41, 44), span(128, 170), span(10, 21)]
}

test "only the given ranges that the new one overlaps or adjoins are joined, and those may be empty" {
  given = [span(10, 20), span(20, 30), span(35, 35), span(30, 32), span(60, 60), span(15, 25)]
  var board = Board(Settings { ..slices_only, reserved: given })
  expect board.list_after([span(32, 35)])
    == [span(10, 20), span(20, 30), span(60, 60), span(15, 25), span(30, 35)]

  // This has no free word, but no one listed range has all of it.
  expect board.list_after([span(12, 28)]) == [span(60, 60), span(30, 35), span(10, 30)]
}

test "narrowing carries on if its slice keeps every word" {
  var plain = Board(slices_only, [41, 46]), board = Board(slices_only, [41, 46])
  expect board.step(4).verdict == :mismatch and board.step(5).verdict == :suspect(41)
  expect not board.reserve_after(5, each(span(0, 36), span(52, 60), span(45, 45), span(256, 300)))
  expect board.step(6) == plain.step(6)
  expect board.words(6) == one_range(44, 52) and board.step(6).verdict == :suspect(46)
}

test "a slice that loses a word while it's narrowed starts again, and no stuck word is missed" {
  var board = Board(slices_only, [41, 46])
  expect board.step(4).verdict == :mismatch and board.step(5).verdict == :suspect(41)
  expect not board.reserve_after(5, span(41, 42))
  expect board.step(6) == Report { words: one_range(36, 41), verdict: :passed, ends_round: false }
  expect board.step(7)
    == Report { words: one_range(42, 58), verdict: :suspect(46), ends_round: false }
}

test "a reserved word hides a fault between its neighbors, unless their distance is listed" {
  is_listed = each(false, true)
  distances: List<Size> = if is_listed { [2] } else { [] }
  var board = Board(Settings { ..usual, distances }, [41])
  board.memory.inject(:forces(rise_of(40), Cell { address: 42, bit: 3 }, true))
  expect board.step(9).verdict == :suspect(41)
  expect not board.reserve_after(9, span(41, 42))
  for _ in 0..2 { _ = board.finish() }
  expect suspects(board.reports) == if is_listed { [41, 42] } else { [41] }
  if not is_listed { expect board.memory.words[42] == 29 }
}

test "a dead line that loses a word of its pair is found on its new pair, and isn't gone back to" {
  var board = Board(usual)
  board.memory.inject(:dead_line(5))
  expect board.step(27).verdict == :mismatch
  expect not board.reserve_after(27, span(0, 1))
  expect board.words(28) == two_ranges(1, 2, 33, 34)
  expect not board.reserve_after(30, span(1, 2))
  expect board.step(31).kind == :line(6) and board.words(31) == two_ranges(2, 3, 66, 67)
  expect board.finish() == 32 and suspects(board.reports) == [1, 33]
}
