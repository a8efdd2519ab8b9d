// The memory under test, and ranges of its addresses.

// Anything that's made of 32-bit words, such as a simulation or a driver. An address counts words.
pub trait Memory {
  // It takes `edit self` because reading faulty memory can change it.
  read(edit self, address: Size) -> u32
    claim @access_count() <= (old self).access_count() + 1
    claim has_logged(old self, self, [Touch { address, is_write: false }])
    claim if (old self).is_healthy() {
      @is_healthy()
        and result == (old self).word_at(address)
        and every other: Size { @word_at(other) == (old self).word_at(other) }
    }

  write(edit self, address: Size, word: u32)
    claim @access_count() <= (old self).access_count() + 1
    claim has_logged(old self, self, [Touch { address, is_write: true }])
    claim if (old self).is_healthy() {
      @is_healthy() and @word_at(address) == word and every other: Size {
        other == address or @word_at(other) == (old self).word_at(other)
      }
    }

  // Only proofs use the rest. A memory that leaves them out has nothing to prove.
  spec is_healthy(self) -> Bool { false }
  spec word_at(self, _address: Size) -> u32 { 0 }
  spec access_count(self) -> Int { 0 }
  spec keeps_log(self) -> Bool { false }
  spec log(self) -> [Touch] { [] }
}

// One read or write, in a memory's log.
pub spec data Touch { address: Int, is_write: Bool }

// Whether a memory that keeps a log has had just these accesses.
pub spec fn has_logged<M: Memory>(before: M, after: M, touches: [Touch]) -> Bool {
  not before.keeps_log() or (after.keeps_log() and after.log() == before.log() + touches)
}

pub spec fn accesses_between<M: Memory>(before: M, after: M) -> Int {
  after.access_count() - before.access_count()
}

// Whether a memory that was healthy still is, with the same words.
pub spec fn is_preserved<M: Memory>(before: M, after: M) -> Bool {
  if before.is_healthy() {
    after.is_healthy() and every address: Size { after.word_at(address) == before.word_at(address) }
  } else {
    true
  }
}

// The same, but with the words from `start` up to `end` complemented if `flips` is true.
pub spec fn is_flipped<M: Memory>(before: M, after: M, start: Int, end: Int, flips: Bool) -> Bool {
  if before.is_healthy() {
    after.is_healthy() and every address: Size {
      after.word_at(address)
        == if flips and start <= address < end {
          ~before.word_at(address)
        } else {
          before.word_at(address)
        }
    }
  } else {
    true
  }
}

// The addresses from `start` up to `end`, which isn't included.
pub data Span { start: Size, end: Size } where start <= end

pub fn Span.size(self) -> Size { @end - @start }

pub fn Span.has(self, address: Int) -> Bool { @start <= address < @end }

Span is Shown {
  fn text(self) -> Text { "{@start}..{@end}" }
}
