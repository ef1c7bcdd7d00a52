// The number that some 64-bit limbs stand for, and when a sum that may have wrapped is exact.
import big { limbs_value, place_value, power }

// 2^(64 * size)
pub spec fn radix(size: Int) -> Int { place_value(2 * size) }

// The top bit.
pub spec fn sign_of(limbs: [u64]) -> Int {
  if 2 * limbs_value(limbs) >= radix(limbs.size) { 1 } else { 0 }
}

pub spec fn signed(limbs: [u64]) -> Int {
  opaque
  limbs_value(limbs) - sign_of(limbs) * radix(limbs.size)
}

pub spec fn fits(value: Int, size: Int) -> Bool { -radix(size) <= 2 * value < radix(size) }

pub proof fn fits_by_bits(value: Int, bits: Int, size: Int) {
  require 0 <= bits < 64 * size, -power(2, bits) <= value < power(2, bits)
  claim fits(value, size)

  big.limb_place_value(size)
  big.power_of_two_is_monotonic(bits + 1, 64 * size)
}

pub proof fn exact_if_fits(limbs: [u64], value: Int, wraps: Int) {
  require limbs_value(limbs) + wraps * radix(limbs.size) == value, fits(value, limbs.size)
  claim signed(limbs) == value

  big.value_upper_bound(limbs)
}

pub proof fn next_limb(limbs: [u64], i: Int) {
  require 0 <= i < limbs.size
  claim limbs_value(limbs[..i + 1]) == limbs_value(limbs[..i]) + radix(i) * limbs[i]
  claim radix(i + 1) == radix(i) * (1 << 64)
}

pub proof fn cut(limbs: [u64], at: Int) {
  require 0 <= at <= limbs.size
  claim limbs_value(limbs) == limbs_value(limbs[..at]) + radix(at) * limbs_value(limbs[at..])
  claim limbs_value(limbs[..at]) < radix(at)
  claim radix(limbs.size) == radix(at) * radix(limbs.size - at)

  big.value_of_concat(limbs[..at], limbs[at..])
}

pub proof fn sign_bit(limbs: [u64]) {
  require limbs.size > 0
  claim (signed(limbs) < 0) == (limbs[limbs.size - 1] >= 1 << 63)

  top = limbs.size - 1
  next_limb(limbs, top)
  big.value_upper_bound(limbs[..top])
}

pub proof fn padded(limbs: [u64], width: Int, padding: u64) {
  require 0 <= width <= limbs.size, every i in width..limbs.size { limbs[i] == padding }
  decreases limbs.size - width
  claim (limbs_value(limbs) - limbs_value(limbs[..width])) * u64.max_value()
    == (radix(limbs.size) - radix(width)) * padding

  if width == limbs.size { return }
  padded(limbs, width + 1, padding)
  next_limb(limbs, width)
}

pub proof fn sign_extended(limbs: [u64], width: Int) {
  require 0 <= width <= limbs.size

  sign = if signed(limbs[..width]) < 0 { u64.max_value() } else { 0 }

  require every i in width..limbs.size { limbs[i] == sign }

  claim signed(limbs) == signed(limbs[..width])

  padded(limbs, width, sign)
  cut(limbs, width)
}

pub proof fn shift_in_two(value: Int, whole_limbs: Int, rest: Int, size: Int) {
  require whole_limbs >= 0, rest >= 0, fits(value * power(2, 64 * whole_limbs + rest), size)
  claim power(2, 64 * whole_limbs + rest) == radix(whole_limbs) * power(2, rest)
  claim fits(value * radix(whole_limbs), size)

  big.limb_place_value(whole_limbs)
}

pub proof fn moved_up(moved: [u64], limbs: [u64], count: Int) {
  require moved.size == limbs.size,
    0 <= count <= limbs.size,
    fits(signed(limbs) * radix(count), limbs.size)
  require every i in 0..limbs.size {
    moved[i] == if i < count { 0 } else { limbs[i - count] }
  }

  claim signed(moved) == signed(limbs) * radix(count)

  kept = limbs.size - count
  cut(moved, count)
  cut(limbs, kept)
  big.value_of_zeros(moved[..count])
  prove moved[count..] == limbs[..kept]
  exact_if_fits(
    moved,
    signed(limbs) * radix(count),
    limbs_value(limbs[kept..]) - sign_of(limbs) * radix(count),
  )
}

pub proof fn shifted_limb(limb: u64, spill: u64, bits: Int) {
  require 0 < bits < 64, spill >> bits == 0
  claim Int((limb <<% bits) | spill) + Int(limb >> (64 - bits)) * (1 << 64)
      == limb * power(2, bits) + spill by {
    cases bits
  }

  claim (limb >> (64 - bits)) >> bits == 0

  big.power_of_two_is_shift(bits)
}

pub proof fn zero_limbs(limbs: [u64]) {
  claim (limbs_value(limbs) == 0) == every limb in limbs { limb == 0 }
  claim (signed(limbs) == 0) == (limbs_value(limbs) == 0)

  if limbs.size > 0 { zero_limbs(limbs[1..]) }
}
