import ./helpers { Long, signed_value }

fn stored(value: Integer, bits: Size) -> List<u64> {
  var number = List.filled(width_for(bits), u64(0xdead_beef))
  store(edit number, value)
  number
}

test "a stored number keeps its value and sign, even when it's widened" (long: Long, extra: u8) {
  value = long.integer()
  var number = stored(value, value.magnitude.bit_length())
  expect signed_value(number) == value
  expect is_negative(number) == value.negative

  width = number.size
  number.grow_by(extra % 3, 0xdead_beef)
  extend_sign(edit number, width)
  expect signed_value(number) == value
}

test "adding agrees with the library's integers" (a: Long, b: Long) {
  bits = max(a.integer().magnitude.bit_length(), b.integer().magnitude.bit_length()) + 1
  var sum = stored(a.integer(), bits)
  add(edit sum, stored(b.integer(), bits))
  expect signed_value(sum) == a.integer().add(b.integer())
}

test "shifting agrees with the library's integers" (long: Long) {
  value = long.integer()
  for bits in 0..=130 {
    var number = stored(value, value.magnitude.bit_length() + bits)
    shift_left(edit number, bits)
    expect signed_value(number) == value.shl(bits)
  }
}
