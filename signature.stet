// A 24-byte summary of any number of reads.
//
// It's a sum of hashes, so the order of the reads doesn't matter. One read of each word can then
// predict all the sweeps, whichever way they run, where a shift register would need a dry run of
// each sweep.

part signature_proofs

import ./memory { Span }

// `weighted` counts each hash as many times as its address. If the reads of just one word go wrong,
// it moves that many times as far as `total` does, which gives the word away. Both sums wrap, but
// `total` is wide enough that one word's error can't add up to nothing, however often it's read.
pub type Signature { total: i128, weighted: u64, pub readonly exact: ProofOnly<Sums> }
  claim wide_wraps_to_zero(@total - @exact.total)
  claim @weighted == @exact.weighted.floor_mod(1 << 64)

pub fn Signature.empty() -> Signature {
  claim result.exact == Sums {}

  Signature { total: 0, weighted: 0, exact: proof_only(Sums {}) }
}

pub fn Signature.matches(self, other: Signature) -> Bool {
  claim result == other.exact.error_in(@exact).is_hidden()

  @total == other.total and @weighted == other.weighted
}

pub fn Signature.add(edit self, address: Size, word: u32) {
  claim @exact == (old @exact).plus(1, sums_of(address, word))

  hash = hash_of(address, word)
  @total = @total +% i128(hash)
  @weighted = @weighted +% hash *% u64(address)
  @exact = proof_only(@exact.plus(1, sums_of(address, word)))
}

// The signature of making each of these reads a number of times.
pub fn Signature.repeated(self, times: Size) -> Signature {
  claim result.exact == Sums {}.plus(times, @exact)

  Signature {
    total: @total *% i128(times),
    weighted: @weighted *% u64(times),
    exact: proof_only(Sums {}.plus(times, @exact)),
  }
}

// Finds the word that would account for the whole difference between two signatures, if just one
// would. The sums wrap, so by rare chance several do, and then any of them may be healthy.
pub fn Signature.lone_suspect(self, predicted: Signature, words: Span) -> Size? {
  spec error = predicted.exact.error_in(@exact)

  claim match result {
    some(address) => error.fits_only(address, words.start, words.end)
    none => every address in words.start..words.end {
      not error.fits_only(address, words.start, words.end)
    }
  }

  total_error = u64.wrap(@total -% predicted.total)
  weighted_error = @weighted -% predicted.weighted
  var suspect: Size? = none
  for address in words.start..words.end {
    invariant match suspect {
      some(found) => error.fits_only(found, words.start, address)
      none => every other in words.start..address { not error.fits(other) }
    }

    proof fit_survives_wrapping(error, total_error, weighted_error, address)
    if total_error *% u64(address) != weighted_error { continue }
    if suspect is some(earlier) {
      prove error.fits(earlier) and error.fits(address)
      return none
    }

    suspect = address
  }

  suspect
}

// Each step can be undone, so two values at one address never share a hash. Multiplying and
// shifting keeps regular faults, such as one bit that's stuck in many words, from canceling out.
fn hash_of(address: Size, word: u32) -> u64 {
  var hash = ((u64(address) <<% 32) | u64(word)) *% 0xbf58_476d_1ce4_e5b9
  hash = (hash ^ (hash >> 32)) *% 0x94d0_49bb_1331_11eb
  hash ^ (hash >> 32)
}

// What a signature's sums would be if they didn't wrap. Only proofs use them.
pub spec data Sums { total: Int = 0, weighted: Int = 0 }

pub spec fn Sums.plus(self, times: Int, other: Sums) -> Sums {
  Sums { total: @total + times * other.total, weighted: @weighted + times * other.weighted }
}

// How far the actual sums are from these.
pub spec fn Sums.error_in(self, actual: Sums) -> Sums { actual.plus(-1, self) }

// Whether an error is nothing once the sums have wrapped.
pub spec fn Sums.is_hidden(self) -> Bool { wide_wraps_to_zero(@total) and wraps_to_zero(@weighted) }

// Whether wrong reads of just this word would account for an error.
pub spec fn Sums.fits(self, address: Int) -> Bool { wraps_to_zero(@total * address - @weighted) }

// Whether it fits this word, and no other from `start` up to `end`.
pub spec fn Sums.fits_only(self, address: Int, start: Int, end: Int) -> Bool {
  start <= address < end and every other in start..end { @fits(other) == (other == address) }
}

// Whether these could be the sums of reads of just one word.
pub spec fn Sums.is_all_at(self, address: Int) -> Bool { @weighted == @total * address }

pub spec fn wraps_to_zero(sum: Int) -> Bool { sum.floor_mod(1 << 64) == 0 }

spec fn wide_wraps_to_zero(sum: Int) -> Bool { sum.floor_mod((1 << 64) * (1 << 64)) == 0 }

pub spec fn sums_of(address: Size, word: u32) -> Sums {
  opaque

  claim result.is_all_at(address)

  Sums { total: hash_of(address, word), weighted: Int(hash_of(address, word)) * address }
}
