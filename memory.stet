// The memory under test, and ranges of its addresses.

// Anything that's made of 32-bit words, such as a simulation or a driver. An address counts words.
pub trait Memory {
  // It takes `edit self` because reading faulty memory can change it.
  read(edit self, address: Size) -> u32
    claim @access_count() <= (old self).access_count() + 1
    claim has_logged(old self, self, [Touch { address, is_write: false }])
    claim if is_steady(old self) {
      keeps_faults(old self, self)
        and result == (old self).word_at(address)
        and every other: Size { @word_at(other) == (old self).word_at(other) }
    }

  write(edit self, address: Size, word: u32)
    claim @access_count() <= (old self).access_count() + 1
    claim has_logged(old self, self, [Touch { address, is_write: true }])
    claim if is_steady(old self) {
      keeps_faults(old self, self)
        and @word_at(address)
          == after_write((old self).word_at(address), word, stuck_at(old self, address))
        and every other: Size {
          other == address or @word_at(other) == (old self).word_at(other)
        }
    }

  // Only proofs use the rest. A memory that leaves them out has nothing to prove.
  spec is_healthy(self) -> Bool { false }
  spec word_at(self, _address: Size) -> u32 { 0 }
  spec only_sticks(self) -> Bool { false }  // It has no faults but those of `stuck_bits`.
  spec stuck_bits(self, _address: Size) -> u32 { 0 }
  spec access_count(self) -> Int { 0 }
  spec logs_touches(self) -> Bool { false }
  spec touch_log(self) -> [Touch] { [] }
}

// Whether each word holds what was last written to it, apart from any stuck bits.
pub spec fn is_steady<M: Memory>(memory: M) -> Bool { memory.is_healthy() or memory.only_sticks() }

pub spec fn stuck_at<M: Memory>(memory: M, address: Size) -> u32 {
  if memory.is_healthy() { 0 } else { memory.stuck_bits(address) }
}

pub spec fn after_write(held: u32, word: u32, stuck: u32) -> u32 {
  (held & stuck) | (word & ~stuck)
}

// Whether a steady memory still is, with the same stuck bits.
pub spec fn keeps_faults<M: Memory>(before: M, after: M) -> Bool {
  is_steady(after)
    and (after.is_healthy() or not before.is_healthy())
    and every address: Size { stuck_at(after, address) == stuck_at(before, address) }
}

// One read or write, in a memory's log.
pub spec data Touch { address: Int, is_write: Bool }

// Whether a memory that keeps a log has had just these accesses.
pub spec fn has_logged<M: Memory>(before: M, after: M, touches: [Touch]) -> Bool {
  not before.logs_touches()
    or (after.logs_touches() and after.touch_log() == before.touch_log() + touches)
}

pub spec fn accesses_between<M: Memory>(before: M, after: M) -> Int {
  after.access_count() - before.access_count()
}

// Whether a memory that was healthy or steady still is, with the same words.
pub spec fn is_preserved<M: Memory>(before: M, after: M) -> Bool {
  if is_steady(before) {
    keeps_faults(before, after)
      and every address: Size { after.word_at(address) == before.word_at(address) }
  } else {
    true
  }
}

// The same, but with the words from `start` up to `end` complemented if `flips` is true.
pub spec fn is_flipped<M: Memory>(before: M, after: M, start: Int, end: Int, flips: Bool) -> Bool {
  if is_steady(before) {
    keeps_faults(before, after) and every address: Size {
      after.word_at(address)
        == if flips and start <= address < end {
          flipped_word(before, address)
        } else {
          before.word_at(address)
        }
    }
  } else {
    true
  }
}

// What a word holds once its complement has been written.
pub spec fn flipped_word<M: Memory>(memory: M, address: Size) -> u32 {
  memory.word_at(address) ^ ~stuck_at(memory, address)
}

// An address is a Size, so it has this many bits, and is below `address_end`.
internal const line_count = 56
internal const address_end = 1 << line_count

// An address line, by the bit of an address that it carries.
pub type Line = Int where 0 <= it < line_count

// The addresses from `start` up to `end`, which isn't included.
pub data Span { start: Size, end: Size } where start <= end

pub fn Span.size(self) -> Size { @end - @start }

pub fn Span.has(self, address: Int) -> Bool { @start <= address < @end }

// Whether some address is in both.
internal fn Span.meets(self, other: Span) -> Bool {
  max(@start, other.start) < min(@end, other.end)
}

// Whether they overlap, or one ends where the other starts.
internal fn Span.overlaps_or_adjoins(self, other: Span) -> Bool {
  @start <= other.end and other.start <= @end
}

internal fn Span.encloses(self, other: Span) -> Bool { @start <= other.start and other.end <= @end }

Span is Shown {
  fn text(self) -> Text { "{@start}..{@end}" }
}
