// The list of reserved ranges: which words it leaves free, and how it takes one more.

import ./memory { Span }

// The parts of the region that no reserved range covers, in order. The ranges may be unsorted,
// empty, overlapping or outside the region.
pub fn free_runs(region: Span, reserved: [Span]) -> List<Span> {
  claim every run in result { run.start < run.end }
  claim is_ascending(result)
  claim every address: Size {
    is_in_any(result, address) == is_free(region, reserved, address)
  }

  ranges = reserved.sorted_by(range => range.start)
  var runs = List<Span>(), start = region.start
  for at, range in ranges {
    invariant start >= region.start
      and every done in ranges[..at] { done.start == done.end or done.end <= start }
    invariant is_ascending(runs) and every run in runs { run.start < run.end < start }
    invariant every address: Size {
      is_in_any(runs, address) == (address < start and is_free(region, ranges, address))
    }

    // An empty range mustn't split a run, or the words on its two sides would share no slice.
    if range.start == range.end { continue }
    end = min(range.start, region.end)
    if start < end { runs.push(Span { start, end }) }
    start = max(start, range.end)
  }

  if start < region.end { runs.push(Span { start, end: region.end }) }
  runs
}

// The list with one more range reserved, or none if it stays as it is. Firmware may ask for the
// same words for years, so the list mustn't grow each time.
pub fn list_with(listed: [Span], range: Span) -> List<Span>? {
  if range.size() == 0 or listed.any(other => other.encloses(range)) { return none }
  joined_with(listed, range)
}

// Adds a range at the end of a list, joined with each one there that it overlaps or adjoins. The
// rest keep their order.
fn joined_with(listed: [Span], range: Span) -> List<Span> {
  claim every address: Size {
    is_in_any(result, address) == (is_in_any(listed, address) or range.has(address))
  }

  claim if are_apart(listed) { are_apart(result) }
  claim if any other in listed { not is_apart(other, range) } { result.size <= listed.size }

  var ranges = List<Span>(), joined = range
  ranges.reserve(listed.size + 1)
  for at, other in listed {
    invariant joined.encloses(range) and every address: Size {
      (is_in_any(ranges, address) or joined.has(address))
        == (is_in_any(listed[..at], address) or range.has(address))
    }

    invariant ranges.size < at or every done in listed[..at] { is_apart(done, range) }
    invariant if are_apart(listed) {
      are_apart(ranges) and every kept in ranges {
        is_apart(kept, joined) and every later in listed[at..] { is_apart(kept, later) }
      }
    }

    if other.overlaps_or_adjoins(range) {
      joined = Span { start: min(joined.start, other.start), end: max(joined.end, other.end) }
    } else {
      ranges.push(other)
    }
  }

  ranges.push(joined)
  ranges
}

// The claims are written in terms of these definitions, which are never compiled.

pub spec fn is_free(region: Span, reserved: [Span], address: Int) -> Bool {
  region.start <= address < region.end and not is_in_any(reserved, address)
}

pub spec fn is_in_any(spans: [Span], address: Int) -> Bool {
  any span in spans { span.start <= address < span.end }
}

pub spec fn is_ascending(spans: [Span]) -> Bool {
  every later in 0..spans.size {
    every earlier in 0..later { spans[earlier].end < spans[later].start }
  }
}

// Whether there's a word between two ranges.
pub spec fn is_apart(one: Span, other: Span) -> Bool {
  one.end < other.start or other.end < one.start
}

pub spec fn are_apart(spans: [Span]) -> Bool {
  every later in 0..spans.size {
    every earlier in 0..later { is_apart(spans[earlier], spans[later]) }
  }
}
