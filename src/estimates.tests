import ./exact { Number }

test "each power of ten is rounded down, by less than its last bit" {
  for i, leading in powers_of_ten.leading {
    scale = Integer.from_int(1).shl(leading.scale.abs())
    ten = Number.scientific(Integer.from_int(1), i - max_exponent)
    top = if leading.scale < 0 { ten.digits.mul(scale) } else { ten.digits }
    bottom = if leading.scale < 0 { ten_to(ten.places) } else { scale }
    expect top.div_rounded(bottom, :floor) == Integer.from_i128(leading.mantissa)
    expect leading.mantissa >> 63 == 1
    expect floor_log2_of_ten_to(i32(i - max_exponent)) == leading.scale + 63
  }
}
