// Decides which words each slice covers.

import ./memory { Span, address_end }
import ./ranges { free_runs, is_ascending, is_free, is_in_any }

// Goes through the runs of unreserved words in overlapping slices, and then starts again. A slice
// stays inside one run.
pub type Schedule {
  pub readonly runs: List<Span>,
  pub readonly width: Size,
  pub readonly overlap: Size,
  run_index: Size,
  pub readonly slice: Span,
} where overlap < width, run_index < runs.size
  claim every run in @runs { run.start < run.end }
  claim is_ascending(@runs)
  claim @runs[@run_index].start <= @slice.start < @slice.end
  claim @slice.end == min(@slice.start + @width, @runs[@run_index].end)

// Whether some slice may have this word.
pub spec fn Schedule.covers(self, address: Int) -> Bool { is_in_any(@runs, address) }

// Whether no slice has a word from `start` up to `end`.
pub spec fn Schedule.skips(self, start: Int, end: Int) -> Bool {
  every address: Size { not (start <= address < end and @covers(address)) }
}

// Each slice has at most `width` words, and shares `overlap` of them with the next in its run.
// Returns none if every word is reserved.
pub fn Schedule.of(region: Span, reserved: [Span], width: Size, overlap: Size) -> Schedule? {
  require overlap < width
  claim if result is some(schedule) {
    schedule.width == width
      and schedule.overlap == overlap
      and schedule.skips(0, schedule.slice.start)
  }

  claim every address: Size {
    is_free(region, reserved, address) == (result is some(schedule) and schedule.covers(address))
  }

  runs = free_runs(region, reserved)
  first = try runs.first()
  Schedule { slice: slice_from(first.start, first, width), runs, width, overlap, run_index: 0 }
}

// Whether some slice has a word of this range.
pub fn Schedule.meets(self, range: Span) -> Bool {
  claim result == not @skips(range.start, range.end)

  run = @runs.first_where(run => run.meets(range)) else return false
  prove @covers(max(run.start, range.start))
  true
}

// Moves on to the next slice. Returns true if that ended a round, so that it's back at the first.
pub fn Schedule.advance(edit self) -> Bool {
  claim @runs == old @runs and @width == old @width and @overlap == old @overlap

  // It only moves forward within a round, and passes over no word.
  claim if result {
    @skips(old @slice.end, address_end) and @skips(0, @slice.start)
  } else {
    @slice.start > old @slice.start and @skips(old @slice.end, @slice.start)
  }

  // Unless a reserved word or the region's end comes next, the slice was a full one, and the next
  // shares its last words.
  claim if @covers(old @slice.end) {
    not result and (old @slice).size() == @width and @slice.start == old @slice.end - @overlap
  }

  run = @runs[@run_index]
  if @slice.end < run.end {
    @slice = slice_from(@slice.end - @overlap, run, @width)
    return false
  }

  ends_round = @run_index == @runs.size - 1
  @run_index = if ends_round { 0 } else { @run_index + 1 }
  next = @runs[@run_index]
  @slice = slice_from(next.start, next, @width)
  ends_round
}

// Moves a new schedule to the slice that starts at this address, or at the first free word above
// it. Returns true if there's none, and then stays at the first.
pub fn Schedule.resume(edit self, address: Size) -> Bool {
  claim @runs == old @runs and @width == old @width and @overlap == old @overlap
  claim if result {
    @skips(address, address_end) and @slice == old @slice
  } else {
    @slice.start >= address and @skips(address, @slice.start)
  }

  at = @runs.find_where(run => run.end > address) else return true
  run = @runs[at]
  @run_index = at
  @slice = slice_from(max(address, run.start), run, @width)
  false
}

fn slice_from(start: Size, run: Span, width: Size) -> Span {
  Span { start, end: min(start + width, run.end) }
}
