// Converts a march test to one that works relative to whatever each word already holds.

import ./sweeps { Op, Sweep }

// A read or a write of a word's original value, or of that value with all of its bits flipped.
pub data Access { is_write: Bool, is_flipped: Bool }

// It always begins with a read, since that's the only way to learn what to write without a copy.
pub type RelativeSweep { pub readonly is_descending: Bool, pub readonly accesses: List<Access> }
  where accesses.size >= 1
  claim is_consistent(@accesses)

// A march test that leaves healthy memory as it found it. Only `convert` makes one.
pub type TransparentTest {
  pub readonly sweeps: List<RelativeSweep>,
  // The reads that the sweeps make of each word.
  pub readonly reads_per_word: Size,
  // All that one word takes from a step's budget, including the read that makes the prediction.
  pub readonly accesses_per_word: Size,
} where accesses_per_word >= 1
  // Each sweep expects what the one before it left, and the last leaves the original data.
  claim is_chained(@sweeps) and not is_flipped_after(@sweeps)
  // Without this, it would pass a word whose bits are stuck.
  claim flipped_reads(@sweeps) >= 1
  claim @reads_per_word == @sweeps.sum(sweep => read_count(sweep.accesses))
  claim @accesses_per_word == 1 + @sweeps.sum(sweep => sweep.accesses.size)

// What to do with a test whose last write leaves the data flipped.
pub type IfUnrestored = add_sweep | reject

// Why a march test was rejected. A number is the position of a sweep, counting from 0.
pub type BadTest =
  | no_sweeps
  | empty_sweep(Size)
  // A read expects a value that the writes before it don't leave, so healthy memory would fail.
  | impossible_read(Size)
  | leaves_data_flipped
  // Such a test would pass a word whose bits are all stuck.
  | never_reads_flipped_data

BadTest is Shown {
  fn text(self) -> Text {
    match self {
      :no_sweeps => "the test has no sweeps"
      :empty_sweep(at) => "sweep {at} has no operations"
      :impossible_read(at) => "sweep {at} reads a value that the memory wouldn't hold"
      :leaves_data_flipped => "the test leaves the data flipped"
      :never_reads_flipped_data => "the test never reads flipped data, so it can't find a stuck bit"
    }
  }
}

// The value in the test's first operation comes to mean "what the word holds now", and the other
// value its complement.
pub fn TransparentTest.convert(
  march: [Sweep],
  if_unrestored: IfUnrestored = :add_sweep,
) -> TransparentTest fails BadTest {
  var sweeps = relative_sweeps(march)
  if ends_flipped(sweeps) {
    if if_unrestored is :reject { fail :leaves_data_flipped }
    sweeps.push(ascending([read_of(true), Access { is_write: true, is_flipped: false }]))
  }

  if not sweeps.any(sweep => sweep.accesses.has(read_of(true))) { fail :never_reads_flipped_data }

  // Nothing would notice if the last writes damaged live data, unless a sweep reads it back.
  if sweeps.last() is some(last) and last.accesses.any(access => access.is_write) {
    sweeps.push(ascending([read_of(false)]))
  }

  TransparentTest {
    reads_per_word: sweeps.sum(sweep => sweep.accesses.count(access => not access.is_write)),
    accesses_per_word: 1 + sweeps.sum(sweep => sweep.accesses.size),
    sweeps,
  }
}

fn relative_sweeps(given: [Sweep]) -> List<RelativeSweep> fails BadTest {
  claim if succeeds { is_chained(result) }

  opening = given.first() else fail :no_sweeps
  first = opening.ops().first() else fail :empty_sweep(0)

  var sweeps = List<RelativeSweep>()
  for at, sweep in given {
    if sweep.ops().is_empty() { fail :empty_sweep(at) }

    // An opening write only sets the memory up, and the live data stands in for that.
    ops = if at == 0 and first.is_write { sweep.ops()[1..] } else { sweep.ops() }
    if ops.is_empty() { continue }

    accesses =
      relative_accesses(ops, first.is_one, ends_flipped(sweeps)) else fail :impossible_read(at)
    sweeps.push(RelativeSweep { is_descending: sweep is :down(_), accesses })
  }

  sweeps
}

// Returns none if a read expects a value that the word wouldn't hold.
fn relative_accesses(ops: [Op], original_is_one: Bool, starts_flipped: Bool) -> List<Access>? {
  require ops.size >= 1
  claim if result is some(accesses) {
    is_consistent(accesses) and accesses[0].is_flipped == starts_flipped
  }

  var accesses = List<Access>(), is_flipped = starts_flipped
  if ops[0].is_write { accesses.push(read_of(is_flipped)) }
  for at, op in ops {
    invariant if accesses.is_empty() {
      at == 0 and not ops[0].is_write and is_flipped == starts_flipped
    } else {
      is_consistent(accesses)
        and accesses[0].is_flipped == starts_flipped
        and accesses[accesses.size - 1].is_flipped == is_flipped
    }

    access = Access { is_write: op.is_write, is_flipped: op.is_one != original_is_one }
    if not access.is_write and access.is_flipped != is_flipped { return none }
    accesses.push(access)
    is_flipped = access.is_flipped
  }

  accesses
}

fn ends_flipped(sweeps: [RelativeSweep]) -> Bool {
  last = sweeps.last() else return false
  last.ends_flipped()
}

internal fn RelativeSweep.ends_flipped(self) -> Bool { @accesses[@accesses.size - 1].is_flipped }

fn read_of(is_flipped: Bool) -> Access { Access { is_write: false, is_flipped } }

fn ascending(take accesses: List<Access>) -> RelativeSweep {
  require accesses.size >= 1
  proved require is_consistent(accesses)

  RelativeSweep { is_descending: false, accesses }
}

// Prints as "up(ra, w~a); down(r~a, wa); up(ra)", where a is a word's original value.
pub TransparentTest is Shown {
  fn text(self) -> Text { @sweeps.map(sweep => sweep_text(sweep)).join("; ") }
}

fn sweep_text(sweep: RelativeSweep) -> Text {
  order = if sweep.is_descending { "down" } else { "up" }
  "{order}({sweep.accesses.map(access => access_text(access)).join(", ")})"
}

fn access_text(access: Access) -> Text {
  "{if access.is_write { "w" } else { "r" }}{if access.is_flipped { "~a" } else { "a" }}"
}

// The claims are written in terms of these definitions, which are never compiled.

// The first access is a read, and each later read expects what the access before it left.
pub spec fn is_consistent(accesses: [Access]) -> Bool {
  accesses.size >= 1 and not accesses[0].is_write and every i in 1..accesses.size {
    accesses[i].is_write or accesses[i].is_flipped == accesses[i - 1].is_flipped
  }
}

pub spec fn is_flipped_after(sweeps: [RelativeSweep]) -> Bool {
  last = sweeps.last() else return false
  last.accesses[last.accesses.size - 1].is_flipped
}

pub spec fn is_chained(sweeps: [RelativeSweep]) -> Bool {
  every i in 0..sweeps.size {
    sweeps[i].accesses[0].is_flipped == is_flipped_after(sweeps[..i])
  }
}

pub spec fn read_count(accesses: [Access]) -> Int { accesses.count(access => not access.is_write) }

pub spec fn flipped_read_count(accesses: [Access]) -> Int {
  accesses.count(access => not access.is_write and access.is_flipped)
}

pub spec fn flipped_reads(sweeps: [RelativeSweep]) -> Int {
  sweeps.sum(sweep => flipped_read_count(sweep.accesses))
}
