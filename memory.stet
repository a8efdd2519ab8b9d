// The memory under test, and ranges of its addresses.

// Anything that's made of 32-bit words, such as a simulation or a driver. An address counts words.
pub trait Memory {
  // It takes `edit self` because reading faulty memory can change it.
  read(edit self, address: Size) -> u32
  write(edit self, address: Size, word: u32)
}

// The addresses from `start` up to `end`, which isn't included.
pub data Span { start: Size, end: Size } where start <= end

pub fn Span.size(self) -> Size { @end - @start }

pub fn Span.has(self, address: Int) -> Bool { @start <= address < @end }

Span is Shown {
  fn text(self) -> Text { "{@start}..{@end}" }
}
