// Treats a u64 as a set of the numbers from 0 to 63, which may stand for classes, places, patterns
// or cubes. The claims are in terms of the prelude's `has_bit`, which code can't call.

// The position of a bit, counting from the lowest.
pub type Bit = u8 where it < 64

pub inline fn is_set(bits: u64, k: Int) -> Bool {
  require 0 <= k < 64
  claim result == has_bit(bits, k)

  (bits >> k) & 1 == 1
}

pub fn only_bit(k: Bit) -> u64 {
  claim every j in 0..64 { has_bit(result, j) == (j == k) }

  u64(1) << k
}

pub fn with_bit(bits: u64, k: Int, is_on: Bool) -> u64 {
  require 0 <= k < 64
  claim every j in 0..64 {
    has_bit(result, j) == if j == k { is_on } else { has_bit(bits, j) }
  }

  if is_on { bits | (u64(1) << k) } else { bits & ~(u64(1) << k) }
}

// Returns the bits below `end` that aren't in `left_out`.
pub fn all_but(left_out: u64, end: Int) -> u64 {
  require 1 <= end <= 64
  claim every k in 0..64 { has_bit(result, k) == (k < end and not has_bit(left_out, k)) }

  ~left_out & (u64.max_value() >> (64 - end))
}

// Returns the lowest bit that's set, or 0 if none is.
pub inline fn lowest_bit(bits: u64) -> Bit {
  claim if bits != 0 { has_bit(bits, result) }
  claim every k in 0..64 {
    if has_bit(bits, k) { bits != 0 and has_bit(bits, result) and result <= k }
  }

  if bits == 0 { 0 } else { u8(bits.trailing_zeros()) }
}

// Returns the bit that's set, if there's just one.
pub inline fn lone_bit(bits: u64) -> Bit? {
  claim if result is some(lone) {
    every k in 0..64 { has_bit(bits, k) == (k == lone) }
  }

  claim (result is not none) == (bits.count_ones() == 1)

  if bits != 0 and bits & (bits - 1) == 0 { lowest_bit(bits) } else { none }
}

// Returns the bits that are set in the mask of every place.
pub inline fn common_bits(masks: [u64; 9]) -> u64 {
  claim every k in 0..64 {
    has_bit(result, k) == every place in 0..9 { has_bit(masks[place], k) }
  }

  var common = u64.max_value()
  for place in 0..9 { common &= masks[place] }
  common
}
