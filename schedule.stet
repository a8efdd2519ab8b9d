// Decides which words each slice covers.

import ./memory { Span }

// Goes through the runs of unreserved words in overlapping slices, and then starts again. A slice
// stays inside one run.
pub type Schedule {
  pub readonly runs: List<Span>,
  pub readonly width: Size,
  pub readonly overlap: Size,
  run_index: Size,
  pub readonly slice: Span,
} where overlap < width, run_index < runs.size
  claim every run in @runs { run.start < run.end }
  claim is_ascending(@runs)
  claim @runs[@run_index].start <= @slice.start < @slice.end
  claim @slice.end == min(@slice.start + @width, @runs[@run_index].end)

// Whether some slice may have this word.
pub spec fn Schedule.covers(self, address: Int) -> Bool { is_in_any(@runs, address) }

pub spec fn is_in_any(spans: [Span], address: Int) -> Bool {
  any span in spans { span.start <= address < span.end }
}

pub spec fn is_ascending(spans: [Span]) -> Bool {
  every later in 0..spans.size {
    every earlier in 0..later { spans[earlier].end < spans[later].start }
  }
}

// Whether there's a word between two ranges.
pub spec fn is_apart(one: Span, other: Span) -> Bool {
  one.end < other.start or other.end < one.start
}

pub spec fn are_apart(spans: [Span]) -> Bool {
  every later in 0..spans.size {
    every earlier in 0..later { is_apart(spans[earlier], spans[later]) }
  }
}

// Whether no slice has a word from `start` up to `end`.
pub spec fn Schedule.skips(self, start: Int, end: Int) -> Bool {
  every address: Size { not (start <= address < end and @covers(address)) }
}

pub spec fn is_free(region: Span, reserved: [Span], address: Int) -> Bool {
  region.start <= address < region.end and not is_in_any(reserved, address)
}

// Each slice has at most `width` words, and shares `overlap` of them with the next in its run.
// Returns none if every word is reserved.
pub fn Schedule.of(region: Span, reserved: [Span], width: Size, overlap: Size) -> Schedule? {
  require overlap < width
  claim if result is some(schedule) {
    schedule.width == width
      and schedule.overlap == overlap
      and schedule.skips(0, schedule.slice.start)
  }

  claim every address: Size {
    is_free(region, reserved, address) == (result is some(schedule) and schedule.covers(address))
  }

  runs = free_runs(region, reserved)
  first = try runs.first()
  Schedule { slice: slice_from(first.start, first, width), runs, width, overlap, run_index: 0 }
}

// Whether some slice has a word of this range.
pub fn Schedule.meets(self, range: Span) -> Bool {
  claim result == not @skips(range.start, range.end)

  run = @runs.first_where(run => run.meets(range)) else return false
  prove @covers(max(run.start, range.start))
  true
}

// Moves on to the next slice. Returns true if that ended a round, so that it's back at the first.
pub fn Schedule.advance(edit self) -> Bool {
  claim @runs == old @runs and @width == old @width and @overlap == old @overlap

  // It only moves forward within a round, and passes over no word.
  claim if result {
    @skips(old @slice.end, 1 << 56) and @skips(0, @slice.start)
  } else {
    @slice.start > old @slice.start and @skips(old @slice.end, @slice.start)
  }

  // Unless a reserved word or the region's end comes next, the slice was a full one, and the next
  // shares its last words.
  claim if @covers(old @slice.end) {
    not result and (old @slice).size() == @width and @slice.start == old @slice.end - @overlap
  }

  run = @runs[@run_index]
  if @slice.end < run.end {
    @slice = slice_from(@slice.end - @overlap, run, @width)
    return false
  }

  ends_round = @run_index == @runs.size - 1
  @run_index = if ends_round { 0 } else { @run_index + 1 }
  next = @runs[@run_index]
  @slice = slice_from(next.start, next, @width)
  ends_round
}

// Moves a new schedule to the slice that starts at this address, or at the first free word above
// it. Returns true if there's none, and then stays at the first.
pub fn Schedule.resume(edit self, address: Size) -> Bool {
  claim @runs == old @runs and @width == old @width and @overlap == old @overlap
  claim if result {
    @skips(address, 1 << 56) and @slice == old @slice
  } else {
    @slice.start >= address and @skips(address, @slice.start)
  }

  at = @runs.find_where(run => run.end > address) else return true
  run = @runs[at]
  @run_index = at
  @slice = slice_from(max(address, run.start), run, @width)
  false
}

fn slice_from(start: Size, run: Span, width: Size) -> Span {
  Span { start, end: min(start + width, run.end) }
}

// The parts of the region that no reserved range covers, in order. The ranges may be unsorted,
// empty, overlapping or outside the region.
fn free_runs(region: Span, reserved: [Span]) -> List<Span> {
  claim every run in result { run.start < run.end }
  claim is_ascending(result)
  claim every address: Size {
    is_in_any(result, address) == is_free(region, reserved, address)
  }

  ranges = reserved.sorted_by(range => range.start)
  var runs = List<Span>(), start = region.start
  for at, range in ranges {
    invariant start >= region.start
      and every done in ranges[..at] { done.start == done.end or done.end <= start }
    invariant is_ascending(runs) and every run in runs { run.start < run.end < start }
    invariant every address: Size {
      is_in_any(runs, address) == (address < start and is_free(region, ranges, address))
    }

    // An empty range mustn't split a run, or the words on its two sides would share no slice.
    if range.start == range.end { continue }
    end = min(range.start, region.end)
    if start < end { runs.push(Span { start, end }) }
    start = max(start, range.end)
  }

  if start < region.end { runs.push(Span { start, end: region.end }) }
  runs
}

// Adds a range at the end of a list, joined with each one there that it overlaps or touches. The
// rest keep their order.
pub fn joined_with(listed: [Span], range: Span) -> List<Span> {
  claim every address: Size {
    is_in_any(result, address) == (is_in_any(listed, address) or range.has(address))
  }

  claim if are_apart(listed) { are_apart(result) }
  claim if any other in listed { not is_apart(other, range) } { result.size <= listed.size }

  var ranges = List<Span>(), joined = range
  ranges.reserve(listed.size + 1)
  for at, other in listed {
    invariant joined.encloses(range) and every address: Size {
      (is_in_any(ranges, address) or joined.has(address))
        == (is_in_any(listed[..at], address) or range.has(address))
    }

    invariant ranges.size < at or every done in listed[..at] { is_apart(done, range) }
    invariant if are_apart(listed) {
      are_apart(ranges) and every kept in ranges {
        is_apart(kept, joined) and every later in listed[at..] { is_apart(kept, later) }
      }
    }

    if other.touches(range) {
      joined = Span { start: min(joined.start, other.start), end: max(joined.end, other.end) }
    } else {
      ranges.push(other)
    }
  }

  ranges.push(joined)
  ranges
}
