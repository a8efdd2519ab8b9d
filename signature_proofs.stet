// Why a wrong bit can't cancel in a signature, even if it's read many times. None of this is
// compiled.

part of signature

// However often a word is read with this bit wrong, up to 255 times, `total` shows it.
pub proof fn wrong_bit_shows(address: Size, word: u32, bit: Int, times: Int) {
  require 0 <= bit < 32, 1 <= times < 256

  spec wrong = word ^ (u32(1) << bit)

  claim not wraps_to_zero(times * sums_of(address, word).error_in(sums_of(address, wrong)).total)

  right_input = (u64(address) <<% 32) | u64(word)
  wrong_input = (u64(address) <<% 32) | u64(wrong)
  prove (Int(wrong_input) - right_input).abs() == (1 << bit)
  if wrong_input > right_input {
    near_inputs_differ(wrong_input, right_input, bit)
  } else {
    near_inputs_differ(right_input, wrong_input, bit)
  }

  // This ties the lemmas to `hash_of`, so it's what fails if the hash is changed.
  error = Int(mixed(wrong_input)) - mixed(right_input)
  prove error == sums_of(address, word).error_in(sums_of(address, wrong)).total
  if wraps_to_zero(times * error) { low_bits_were_zero(times, error, 57, 7) }
}

// The steps of `hash_of`.
const first_factor: u64 = 0xbf58_476d_1ce4_e5b9
const second_factor: u64 = 0x94d0_49bb_1331_11eb
spec fn folded(value: u64) -> u64 { value ^ (value >> 32) }
spec fn mixed(input: u64) -> u64 { folded(folded(input *% first_factor) *% second_factor) }

// This undoes `second_factor`.
const second_inverse: u64 = 0x3196_42b2_d24d_8ec3

// Multiplying by less than 256 can only lose the top 7 of 64 bits, and these are the rest.
spec fn low_bits(value: Int) -> Int { value.floor_mod(1 << 57) }

// If the hashes agreed in their low bits, working back would leave a gap of one of 255 sizes after
// the first fold. Working forward from the inputs gives a gap that's near none of them.
proof fn near_inputs_differ(high: u64, low: u64, bit: Int) {
  require 0 <= bit < 32, high == low + (1 << bit)
  claim low_bits(Int(mixed(high)) - mixed(low)) != 0

  if low_bits(Int(mixed(high)) - mixed(low)) != 0 { return }
  (a, b) = (folded(high *% first_factor), folded(low *% first_factor))
  size = middle_bits(a *% second_factor) - middle_bits(b *% second_factor)
  gap_before_fold(a *% second_factor, b *% second_factor)
  gap_before_factor(a, b, size)

  fold_is_near(high *% first_factor)
  fold_is_near(low *% first_factor)
  gaps_are_far_apart(size, bit)
  no_gap_is_both(
    Int(a) - b,
    Int(high *% first_factor) - (low *% first_factor),
    size * (1 << 25) * second_inverse,
    first_factor * (1 << bit),
  )
}

// The bits that a fold mixes with the top 7.
spec fn middle_bits(value: u64) -> Int { Int((value >> 25) & 127) }

proof fn gap_before_fold(a: u64, b: u64) {
  require low_bits(Int(folded(a)) - folded(b)) == 0
  claim low_bits(Int(a) - b - (middle_bits(a) - middle_bits(b)) * (1 << 25)) == 0

  halves_of_fold(a)
  halves_of_fold(b)
  xor_cancels(u32.wrap(a), u32(a >> 32), u32.wrap(b), u32(b >> 32))
}

proof fn halves_of_fold(a: u64) {
  claim u32.wrap(folded(a)) == (u32.wrap(a) ^ u32(a >> 32)) and (folded(a) >> 32) == (a >> 32)
}

proof fn xor_cancels(a: u32, a_high: u32, b: u32, b_high: u32) {
  require (a ^ a_high) == (b ^ b_high), a_high % (1 << 25) == b_high % (1 << 25)
  claim a % (1 << 25) == b % (1 << 25)
}

proof fn gap_before_factor(a: u64, b: u64, size: Int) {
  require low_bits(Int(a *% second_factor) - (b *% second_factor) - size * (1 << 25)) == 0
  claim low_bits(Int(a) - b - size * (1 << 25) * second_inverse) == 0
}

proof fn fold_is_near(value: u64) { claim (Int(folded(value)) - value).abs() < (1 << 32) }

proof fn gaps_are_far_apart(size: Int, bit: Int) {
  require -128 < size < 128, 0 <= bit < 32
  claim low_bits(size * (1 << 25) * second_inverse - first_factor * (1 << bit) + (1 << 33))
    >= (1 << 34)
}

proof fn no_gap_is_both(after: Int, before: Int, backward: Int, forward: Int) {
  claim not (low_bits(after - backward) == 0
    and low_bits(before - forward) == 0
    and (after - before).abs() < (1 << 33)
    and low_bits(backward - forward + (1 << 33)) >= (1 << 34))
}

// A factor that's under 2^(spare + 1) adds at most `spare` zeros to the end of a number.
proof fn low_bits_were_zero(times: Int, value: Int, bits: Int, spare: Int) {
  require bits >= 0, spare >= 0, 1 <= times < 2 * (1 << spare)
  require (times * value).floor_mod(1 << (bits + spare)) == 0
  decreases bits + spare
  claim value.floor_mod(1 << bits) == 0

  if bits == 0 { return }
  if times % 2 == 0 {
    low_bits_were_zero(times / 2, value, bits, spare - 1)
  } else {
    prove value % 2 == 0
    low_bits_were_zero(times, value / 2, bits - 1, spare)
  }
}
