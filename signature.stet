// A 16-byte summary of any number of reads.
//
// It's a sum of hashes, so the order of the reads doesn't matter. One read of each word can then
// predict all the sweeps, whichever way they run, where a shift register would need a dry run of
// each sweep.

import ./memory { Span }

// `weighted` counts each hash as many times as its address. If the reads of just one word go wrong,
// it moves that many times as far as `total` does, which gives the word away. Both sums wrap.
pub type Signature { total: u64 = 0, weighted: u64 = 0 }

pub Signature is Equal

pub fn Signature.empty() -> Signature { Signature {} }

pub fn Signature.add(edit self, address: Size, word: u32) {
  hash = hash_of(address, word)
  @total = @total +% hash
  @weighted = @weighted +% hash *% u64(address)
}

// The signature of making each of these reads a number of times.
pub fn Signature.repeated(self, times: Size) -> Signature {
  Signature { total: @total *% u64(times), weighted: @weighted *% u64(times) }
}

// Finds the word that would account for the whole difference between two signatures, if one would.
pub fn Signature.lone_suspect(self, predicted: Signature, words: Span) -> Size? {
  total_error = @total -% predicted.total
  weighted_error = @weighted -% predicted.weighted
  for address in words.start..words.end {
    if total_error *% u64(address) == weighted_error { return address }
  }

  none
}

// Each step can be undone, so two values at one address never share a hash. Multiplying and
// shifting keeps regular faults, such as one bit that's stuck in many words, from canceling out.
fn hash_of(address: Size, word: u32) -> u64 {
  var hash = ((u64(address) <<% 32) | u64(word)) *% 0xbf58_476d_1ce4_e5b9
  hash = (hash ^ (hash >> 32)) *% 0x94d0_49bb_1331_11eb
  hash ^ (hash >> 32)
}
