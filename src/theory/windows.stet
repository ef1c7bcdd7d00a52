// What a run of a long integer's bits says about the whole of it.
import big { limbs_value, power }
import ./halves { has_bits }
import ./twos_complement { radix, sign_of, signed }

pub spec fn padding(limbs: [u64]) -> u64 {
  if signed(limbs) < 0 { u64.max_value() } else { 0 }
}

// There are zeros below the lowest limb, and copies of the sign above the highest.
pub spec fn limb_at(limbs: [u64], i: Int) -> u64 {
  if i < 0 { 0 } else if i < limbs.size { limbs[i] } else { padding(limbs) }
}

// The number over 2^(64 * i), rounded down.
spec fn from_limb(limbs: [u64], i: Int) -> Int {
  decreases limbs.size - i

  if i >= limbs.size { return -sign_of(limbs) }
  limb_at(limbs, i) + (1 << 64) * from_limb(limbs, i + 1)
}

proof fn one_limb(limbs: [u64], i: Int) {
  claim from_limb(limbs, i) == limb_at(limbs, i) + (1 << 64) * from_limb(limbs, i + 1)
  claim (signed(limbs) < 0) == (sign_of(limbs) == 1)
}

proof fn limbs_dropped(limbs: [u64], i: Int) {
  require 0 <= i <= limbs.size
  decreases limbs.size - i
  claim signed(limbs) == limbs_value(limbs[..i]) + radix(i) * from_limb(limbs, i)
  claim limbs_value(limbs[..i]) < radix(i), radix(i) == power(2, 64 * i)

  big.value_upper_bound(limbs[..i])
  big.limb_place_value(i)
  if i == limbs.size { return }
  limbs_dropped(limbs, i + 1)
  twos_complement.next_limb(limbs, i)
}

proof fn limbs_added(limbs: [u64], count: Int) {
  require count >= 0
  claim from_limb(limbs, -count) == signed(limbs) * power(2, 64 * count)

  limbs_dropped(limbs, 0)
  if count == 0 { return }
  limbs_added(limbs, count - 1)
  big.exponents_add(2, 64 * (count - 1), 64)
}

proof fn only_padding(limbs: [u64], from: Int) {
  require from >= 0, every i in from..limbs.size { limbs[i] == padding(limbs) }
  decreases limbs.size - from
  claim from_limb(limbs, from) == -sign_of(limbs)

  one_limb(limbs, from)
  if from < limbs.size { only_padding(limbs, from + 1) }
}

proof fn flipped(limb: u64) {
  claim limb ^ 0 == limb, limb ^ u64.max_value() == u64.max_value() - limb
}

pub proof fn bits_by_top_limb(limbs: [u64], top: Int, bits: Int) {
  require 0 <= top < limbs.size, every i in top + 1..limbs.size { limbs[i] == padding(limbs) }
  require bits >= 0, (limbs[top] ^ padding(limbs)) < power(2, bits)
  claim has_bits(signed(limbs), 64 * top + bits)

  flipped(limbs[top])
  only_padding(limbs, top + 1)
  limbs_dropped(limbs, top)
  big.exponents_add(2, 64 * top, bits)
  mul_monotonic(-power(2, bits), from_limb(limbs, top), radix(top))
}

// Whether `kept` is value / 2^dropped, rounded down. `dropped` may be negative.
pub spec fn is_rounded_down(kept: Int, value: Int, dropped: Int) -> Bool {
  kept * power(2, dropped) <= value * power(2, -dropped) < (kept + 1) * power(2, dropped)
}

pub spec fn three_limbs(lowest: u64, middle: u64, highest: u64) -> Int {
  lowest + (1 << 64) * (middle + (1 << 64) * Int(highest))
}

// Whether `kept` is 128 of the number's bits, from that one up.
pub spec fn is_window(kept: Int, number: Int, shift: Int) -> Bool {
  (number / power(2, shift) - kept) % (1 << 128) == 0
}

// Whether it's 64 bits of two limbs, from that one up.
pub spec fn straddles(kept: u64, low: u64, high: u64, shift: Int) -> Bool {
  unit = power(2, shift)
  kept * unit + low % unit == low + (1 << 64) * (high % unit)
}

pub proof fn window_by_limbs(
  low: u64,
  high: u64,
  lowest: u64,
  middle: u64,
  highest: u64,
  shift: Int,
) {
  require straddles(low, lowest, middle, shift), straddles(high, middle, highest, shift)

  unit = power(2, shift)
  quotient = low + (1 << 64) * high + (1 << 128) * (highest / unit)
  claim three_limbs(lowest, middle, highest) / unit == quotient
}

pub proof fn window_is_leading(kept: i128, limbs: [u64], first: Int, shift: Int) {
  dropped = 64 * first + shift
  near = three_limbs(limb_at(limbs, first), limb_at(limbs, first + 1), limb_at(limbs, first + 2))

  require 0 <= shift < 64, first <= limbs.size, is_window(kept, near, shift)
  require dropped + 127 >= 0, has_bits(signed(limbs), dropped + 127)

  claim is_rounded_down(kept, signed(limbs), dropped)

  one_limb(limbs, first + 1)
  big.exponents_add(2, shift, 64 - shift)
  beyond = power(2, 64 - shift) * from_limb(limbs, first + 3)
  quotient = near / power(2, shift) + (1 << 128) * beyond
  rounded_twice(quotient, limbs, first, shift)
  rounded_has_bits(quotient, signed(limbs), dropped, 127)
}

proof fn rounded_twice(kept: Int, limbs: [u64], first: Int, shift: Int) {
  require 0 <= shift < 64,
    first <= limbs.size,
    is_rounded_down(kept, from_limb(limbs, first), shift)
  claim is_rounded_down(kept, signed(limbs), 64 * first + shift)

  if first >= 0 {
    limbs_dropped(limbs, first)
    big.exponents_add(2, 64 * first, shift)
    mul_monotonic(kept * power(2, shift), from_limb(limbs, first), radix(first))
  } else {
    added = -(64 * first + shift)
    limbs_added(limbs, -first)
    big.exponents_add(2, added, shift)
  }
}

proof fn rounded_has_bits(kept: Int, value: Int, dropped: Int, bits: Int) {
  require bits >= 0,
    dropped + bits >= 0,
    has_bits(value, dropped + bits),
    is_rounded_down(kept, value, dropped)
  claim has_bits(kept, bits)

  if dropped >= 0 {
    big.exponents_add(2, dropped, bits)
  } else {
    halves.shifted_has_bits(value, dropped + bits, -dropped)
  }
}
