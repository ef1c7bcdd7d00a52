import big { Integer }
import ./helpers { Long, signed_value, stored_wide }

fn wide_of(long: Long) -> Wide<6> { stored_wide<6>(long.integer()) }

fn Wide.value(self) -> Integer { signed_value(@limbs) }

fn changed(long: Long, change: fn(edit Wide<6>)) -> Integer {
  var number = wide_of(long)
  change(edit number)
  number.value()
}

test "the arithmetic agrees with the library's integers" (a: Long, b: Long, factor: u64) {
  (x, y) = (a.integer(), b.integer())
  times = Integer.from_i128(factor)
  expect changed(a, (edit number) => number.add(wide_of(b))) == x.add(y)
  expect changed(a, (edit number) => number.subtract_from(wide_of(b))) == y.sub(x)
  expect changed(a, (edit number) => number.negate()) == x.neg()
  expect changed(a, (edit number) => number.multiply(factor)) == x.mul(times)
  expect changed(a, (edit number) => number.add_times(wide_of(b), factor)) == x.add(y.mul(times))
  expect wide_of(a).resized<8>().value() == x
  expect wide_of(a).is_negative() == x.negative and wide_of(a).is_positive() == (x.sign() > 0)
}

test "the leading bits are rounded down" (a: Long, b: Long) {
  bits = bits_in([wide_of(a), wide_of(b)])
  sizes = [a.integer(), b.integer()].map(x => if x.negative { x.bit_not() } else { x })
  expect bits == max(sizes[0].magnitude.bit_length(), sizes[1].magnitude.bit_length())

  for dropped in bits - 127..bits + 2 {
    expected = a.integer()
      .shl(max(-dropped, 0))
      .div_rounded(Integer.from_int(1).shl(max(dropped, 0)), :floor)
    expect Integer.from_i128(wide_of(a).leading_bits(dropped)) == expected
  }
}

test "every power of ten that fits, with either sign" {
  for exponent in 0..=153 {
    for digits in [-3, 0, 3] {
      var number = zero<max_limbs>()
      number.add_scientific(digits, exponent)
      expect number.value() == ten_to(exponent).mul_int(digits)
    }
  }

  expect changed(
    Long { negative: false, limbs: [] },
    (edit number) => number.add_scientific(0, each(-999, 999)),
  ).is_zero()
}
