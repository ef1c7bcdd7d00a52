// Long integers of a fixed width, in two's complement. Each is a slice of 64-bit limbs, with the
// lowest first. Carries and shifts wrap at the top, so the caller has to leave enough room.
import big { Integer }

// Returns how many limbs hold a sign and a magnitude of that many bits.
pub fn width_for(bits: Size) -> Size { bits / 64 + 1 }

pub fn store(edit number: [u64], value: Integer) {
  require number.size >= width_for(value.magnitude.bit_length())

  magnitude = value.magnitude.limbs
  number[..magnitude.size].copy_from(magnitude)
  number[magnitude.size..].fill(0)
  if value.negative { negate(edit number) }
}

fn negate(edit number: [u64]) {
  var carry: u64 = 1
  for edit limb in number {
    limb = ~limb +% carry
    if limb != 0 { carry = 0 }
  }
}

pub fn is_negative(number: [u64]) -> Bool {
  require number.size > 0

  number[number.size - 1] >> 63 == 1
}

// Widens the number in the first `width` limbs so that it fills them all.
pub fn extend_sign(edit number: [u64], width: Size) {
  require 0 < width <= number.size

  sign = if is_negative(number[..width]) { u64.max_value() } else { 0 }
  number[width..].fill(sign)
}

pub inline fn add(edit sum: [u64], addend: [u64]) {
  require addend.size == sum.size

  var carry: u64 = 0
  for i in 0..sum.size {
    total = i128(sum[i]) + addend[i] + carry
    sum[i] = u64.wrap(total)
    carry = u64(total >> 64)
  }
}

pub inline fn shift_left(edit number: [u64], bits: Size) {
  require bits < 64 * number.size

  whole_limbs = bits / 64
  if whole_limbs > 0 {
    number.copy_items(0, whole_limbs, number.size - whole_limbs)
    number[..whole_limbs].fill(0)
  }

  rest = bits % 64
  if rest == 0 { return }
  var spill: u64 = 0
  for edit limb in number {
    (limb, spill) = ((limb <<% rest) | spill, limb >> (64 - rest))
  }
}
