// Long integers of a fixed width, in two's complement. Each is a slice of 64-bit limbs, with the
// lowest first. Carries and shifts wrap at the top, so the caller has to leave enough room.
import big { Integer, limbs_value, power }
import ./theory/twos_complement { fits, radix, signed }

// Returns how many limbs hold a sign and a magnitude of that many bits.
pub fn width_for(bits: Size) -> Size { bits / 64 + 1 }

pub fn store(edit number: [u64], value: Integer) {
  require number.size >= width_for(value.magnitude.bit_length())
  claim signed(number) == value.value()

  magnitude = value.magnitude.limbs
  number[..magnitude.size].copy_from(magnitude)
  number[magnitude.size..].fill(0)
  proof twos_complement.padded(number, magnitude.size, 0)
  if value.negative { negate(edit number) }

  proof twos_complement.fits_by_bits(value.value(), value.magnitude.bit_length(), number.size)
  proof twos_complement.exact_if_fits(number, value.value(), -Int(value.negative))
}

fn negate(edit number: [u64]) {
  spec given = limbs_value(old number)
  claim if given > 0 { limbs_value(number) == radix(number.size) - given }

  var carry: u64 = 1
  for i in 0..number.size {
    invariant carry <= 1 and number[i..] == (old number)[i..]
    invariant limbs_value(number[..i]) + carry * radix(i)
      == radix(i) - limbs_value((old number)[..i])

    number[i] = ~number[i] +% carry
    if number[i] != 0 { carry = 0 }
    proof {
      twos_complement.next_limb(number, i)
      twos_complement.next_limb(old number, i)
    }
  }
}

pub fn is_negative(number: [u64]) -> Bool {
  require number.size > 0
  claim result == (signed(number) < 0)

  proof twos_complement.sign_bit(number)
  number[number.size - 1] >> 63 == 1
}

// Widens the number in the first `width` limbs so that it fills them all.
pub fn extend_sign(edit number: [u64], width: Size) {
  require 0 < width <= number.size
  claim signed(number) == signed((old number)[..width])

  sign = if is_negative(number[..width]) { u64.max_value() } else { 0 }
  number[width..].fill(sign)
  proof twos_complement.sign_extended(number, width)
}

pub inline fn add(edit sum: [u64], addend: [u64]) {
  require addend.size == sum.size
  spec exact = signed(old sum) + signed(addend)
  proved require fits(exact, addend.size)
  claim signed(sum) == exact

  var carry: u64 = 0
  for i in 0..sum.size {
    invariant limbs_value(sum[..i]) + carry * radix(i)
      == limbs_value((old sum)[..i]) + limbs_value(addend[..i])

    spec before = sum[..i]
    total = i128(sum[i]) + addend[i] + carry
    sum[i] = u64.wrap(total)
    carry = u64(total >> 64)
    prove sum[..i] == before, total == sum[i] + carry * (1 << 64)
    proof {
      twos_complement.next_limb(sum, i)
      twos_complement.next_limb(old sum, i)
      twos_complement.next_limb(addend, i)
    }
  }

  proof twos_complement.exact_if_fits(
    sum,
    exact,
    Int(carry) - twos_complement.sign_of(old sum) - twos_complement.sign_of(addend),
  )
}

pub inline fn shift_left(edit number: [u64], bits: Size) {
  require bits < 64 * number.size
  spec exact = signed(old number) * power(2, bits)
  proved require fits(exact, number.size)
  claim signed(number) == exact

  (whole_limbs, rest) = (bits / 64, bits % 64)
  proof twos_complement.shift_in_two(signed(number), whole_limbs, rest, number.size)
  if whole_limbs > 0 {
    number.copy_items(0, whole_limbs, number.size - whole_limbs)
    number[..whole_limbs].fill(0)
    proof twos_complement.moved_up(number, old number, whole_limbs)
  }

  if rest > 0 { shift_within_limbs(edit number, rest) }
}

inline fn shift_within_limbs(edit number: [u64], bits: Size) {
  require 0 < bits < 64
  spec exact = signed(old number) * power(2, bits)
  proved require fits(exact, number.size)
  claim signed(number) == exact

  var spill: u64 = 0
  for i in 0..number.size {
    invariant limbs_value(number[..i]) + spill * radix(i)
      == limbs_value((old number)[..i]) * power(2, bits)

    limb = number[i]
    proof twos_complement.shifted_limb(limb, spill, bits)
    (number[i], spill) = ((limb <<% bits) | spill, limb >> (64 - bits))
    proof {
      twos_complement.next_limb(number, i)
      twos_complement.next_limb(old number, i)
    }
  }

  proof twos_complement.exact_if_fits(
    number,
    exact,
    spill - twos_complement.sign_of(old number) * power(2, bits),
  )
}
