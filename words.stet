// The words that one step sweeps or judges.

import ./memory { Span }

// One range of words, or two with a gap between them.
pub data Words { first: Span, second: Span? = none }
  where first.start < first.end, second is not some(upper) or first.end < upper.start < upper.end

// The second range, which is empty if there's only one.
pub fn Words.rest(self) -> Span { @second else Span { start: @first.end, end: @first.end } }

pub fn Words.size(self) -> Size { @first.size() + @rest().size() }

pub fn Words.has(self, address: Int) -> Bool { @first.has(address) or @rest().has(address) }

// The words at these positions, counting from 0 and leaving out the gap.
internal fn Words.at(self, positions: Span) -> Words {
  require positions.start < positions.end <= @size()
  claim @has_part(result) and result.size() == positions.size()
  claim if positions.size() == @size() { result == self }
  claim if @second is none {
    result == Words {
      first: Span { start: @first.start + positions.start, end: @first.start + positions.end },
    }
  }

  start = @address_at(positions.start)
  end = @address_at(positions.end - 1) + 1
  if end <= @first.end or start >= @first.end { return Words { first: Span { start, end } } }
  Words { first: Span { start, end: @first.end }, second: Span { start: @rest().start, end } }
}

fn Words.address_at(self, position: Size) -> Int {
  beyond = position - @first.size()
  if beyond < 0 { @first.start + position } else { @rest().start + beyond }
}

// The part of a range that's from the first of these words to the last. It may be empty.
internal fn Words.part_of(self, range: Span) -> Span {
  start = @first.start.clamp(range.start, range.end)
  Span { start, end: @rest().end.clamp(start, range.end) }
}

// Whether `part` has just those of these words that are from its first to its last.
pub spec fn Words.has_part(self, part: Words) -> Bool {
  every address: Size {
    part.has(address) == (@has(address) and part.first.start <= address < part.rest().end)
  }
}

Words is Shown {
  fn text(self) -> Text {
    if @second is some(upper) { "{@first} and {upper}" } else { "{@first}" }
  }
}
