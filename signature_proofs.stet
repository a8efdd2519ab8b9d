// Why one word's wrong reads show in a signature, and give the word away. None of this is compiled.

part of signature

// However often a word is read with these bits wrong, the signature shows it.
pub proof fn wrong_bits_show(address: Size, word: u32, bits: u32, times: Size) {
  spec error = sums_of(address, word).error_in(sums_of(address, word ^ bits))

  claim if bits != 0 and times >= 1 { not Sums {}.plus(times, error).is_hidden() }

  hash_is_undone(address, word)
  hash_is_undone(address, word ^ bits)

  // One read's error is the difference of two hashes.
  prove error.total == Int(hash_of(address, word ^ bits)) - hash_of(address, word)

  // They differ, and each has 64 bits.
  prove if bits != 0 { 0 < error.total.abs() < (1 << 64) }

  // A Size is at most 2^56, so the whole error is too small to wrap.
  prove if bits != 0 and times >= 1 { 0 < (times * error.total).abs() < (1 << 120) }
}

// Whether an error fits a word can be told from the low 64 bits of its sums. Each user's release
// proves this again, so it's kept apart from `lone_suspect`, where the search would be too long.
proof fn fit_survives_wrapping(error: Sums, total: u64, weighted: u64, address: Size) {
  require wraps_to_zero(error.total - total), wraps_to_zero(error.weighted - weighted)
  claim error.fits(address) == (total *% u64(address) == weighted)

  spec turns = (error.total - total).floor_div(1 << 64)

  // Wrapping took whole turns off the total.
  prove error.total == total + turns * (1 << 64)

  // They're still whole turns in the product.
  prove error.total * address == Int(total) * address + turns * address * (1 << 64)
}

// The factors of `hash_of`, and the numbers that undo them.
const first_factor: u64 = 0xbf58_476d_1ce4_e5b9
const first_inverse: u64 = 0x96de_1b17_3f11_9089
const second_factor: u64 = 0x94d0_49bb_1331_11eb
const second_inverse: u64 = 0x3196_42b2_d24d_8ec3

spec fn folded(value: u64) -> u64 { value ^ (value >> 32) }

// A hash gives its word back, so two values at one address never share one. This is what fails if
// `hash_of` is changed.
proof fn hash_is_undone(address: Size, word: u32) {
  claim u32.wrap(folded(folded(hash_of(address, word)) *% second_inverse) *% first_inverse) == word

  input = (u64(address) <<% 32) | u64(word)
  middle = folded(input *% first_factor)
  fold_is_undone(middle *% second_factor)
  factor_is_undone(middle, second_factor, second_inverse)
  fold_is_undone(input *% first_factor)  // The first half is undone as the second was.
  factor_is_undone(input, first_factor, first_inverse)
}

proof fn fold_is_undone(value: u64) { claim folded(folded(value)) == value }

proof fn factor_is_undone(value: u64, factor: u64, inverse: u64) {
  require wraps_to_zero(Int(factor) * inverse - 1)
  claim value *% factor *% inverse == value
}
