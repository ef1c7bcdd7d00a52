import big { Integer }
import ./helpers { Long, signed_value }

fn wide_of(long: Long) -> Wide<6> {
  var number = zero<6>()
  limbs.store(edit number.limbs, long.integer())
  number
}

fn Wide.value(self) -> Integer { signed_value(@limbs) }

test "the arithmetic agrees with the library's integers" (a: Long, b: Long, factor: u64) {
  (x, y) = (a.integer(), b.integer())
  expect wide_of(a).add(wide_of(b)).value() == x.add(y)
  expect wide_of(a).sub(wide_of(b)).value() == x.sub(y)
  expect wide_of(a).abs().value() == x.abs()
  expect wide_of(a).resized<8>().value() == x
  expect wide_of(a).is_negative() == x.negative and wide_of(a).is_positive() == (x.sign() > 0)
  expect wide_of(a).times_plus(factor, wide_of(b)).value()
    == x.mul(Integer.from_i128(factor)).add(y)
}

test "the leading bits are rounded down" (a: Long, b: Long) {
  bits = bits_in([wide_of(a), wide_of(b)])
  sizes = [a.integer(), b.integer()].map(x => if x.negative { x.bit_not() } else { x })
  expect bits == max(sizes[0].magnitude.bit_length(), sizes[1].magnitude.bit_length())

  for dropped in bits - 127..bits + 2 {
    expected = a.integer()
      .shl(max(-dropped, 0))
      .div_rounded(Integer.from_int(1).shl(max(dropped, 0)), :floor)
    expect Integer.from_i128(wide_of(a).leading_bits(dropped)) == expected
  }
}

test "every power of ten that fits, with either sign" {
  for exponent in 0..200 {
    expect ten_to(exponent).magnitude.bit_length() <= bits_in_ten_to(exponent)
    if bits_in_ten_to(exponent) + 2 >= 64 * max_limbs { continue }
    for digits in [-3, 0, 3] {
      expect scientific<max_limbs>(digits, exponent).value() == ten_to(exponent).mul_int(digits)
    }
  }

  expect scientific<4>(0, each(-999, 999)) == zero<4>()
}
