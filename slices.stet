// Runs a transparent test over one slice of memory. Nothing else in the package touches memory.

import ./memory { Memory, Span }
import ./signature { Signature }
import ./transparent { Access, RelativeSweep, TransparentTest }

pub type Verdict =
  | passed
  // This word read back wrong, and the others didn't.
  | suspect(Size)
  // More than one word read back wrong, so these need narrowing.
  | mismatch

// Tests all of a slice, and judges the words in `watched`, which is all of it or a part.
pub fn test_slice(
  transparent: TransparentTest,
  slice: Span,
  watched: Span,
  edit memory: any Memory,
) -> Verdict {
  predicted = predict(slice, watched, edit memory).repeated(transparent.reads_per_word)

  // A fault never stops the sweeps early, since that would leave the healthy words flipped.
  var actual = Signature.empty()
  for sweep in transparent.sweeps { run_sweep(sweep, slice, watched, edit actual, edit memory) }

  if actual == predicted { return :passed }
  if actual.lone_suspect(predicted, watched) is some(address) {
    :suspect(address)
  } else {
    :mismatch
  }
}

// The read-only pass. It reads the words that aren't watched too, so that a slice makes the same
// accesses, and sets off the same faults, whichever part of it is watched.
fn predict(slice: Span, watched: Span, edit memory: any Memory) -> Signature {
  var signature = Signature.empty()
  for address in slice.start..slice.end {
    word = memory.read(address)
    if watched.has(address) { signature.add(address, word) }
  }

  signature
}

fn run_sweep(
  sweep: RelativeSweep,
  slice: Span,
  watched: Span,
  edit signature: Signature,
  edit memory: any Memory,
) {
  // Most sweeps are a read, or a read and a write. Each gets a loop with no inner loop.
  accesses = sweep.accesses
  if accesses.size == 1 {
    visit_all([accesses[0]], sweep.is_descending, slice, watched, edit signature, edit memory)
  } else if accesses.size == 2 and accesses[1].is_write {
    write = Access { is_write: true, is_flipped: accesses[1].is_flipped }
    visit_all(
      [accesses[0], write],
      sweep.is_descending,
      slice,
      watched,
      edit signature,
      edit memory,
    )
  } else {
    visit_all(accesses, sweep.is_descending, slice, watched, edit signature, edit memory)
  }
}

inline fn visit_all(
  accesses: [Access],
  is_descending: Bool,
  slice: Span,
  watched: Span,
  edit signature: Signature,
  edit memory: any Memory,
) {
  require accesses.size >= 1

  if is_descending {
    for address in reverse slice.start..slice.end {
      visit(accesses, address, watched.has(address), edit signature, edit memory)
    }
  } else {
    for address in slice.start..slice.end {
      visit(accesses, address, watched.has(address), edit signature, edit memory)
    }
  }
}

// Makes one sweep's accesses to one word. Each read is flipped back before it's signed, so healthy
// memory only ever signs its original values.
inline fn visit(
  accesses: [Access],
  address: Size,
  is_watched: Bool,
  edit signature: Signature,
  edit memory: any Memory,
) {
  require accesses.size >= 1

  original = memory.read(address) ^ mask(accesses[0])
  if is_watched { signature.add(address, original) }
  for access in accesses[1..] {
    if access.is_write {
      memory.write(address, original ^ mask(access))
    } else {
      word = memory.read(address) ^ mask(access)
      if is_watched { signature.add(address, word) }
    }
  }
}

fn mask(access: Access) -> u32 {
  if access.is_flipped { 0xffff_ffff } else { 0 }
}
