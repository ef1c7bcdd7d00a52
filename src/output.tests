import ./exact { Number }
import ./helpers { Long, any_int, exact_number, stored_wide }

test "a short number is written as a long one is" (exponent: i8) {
  number = Short { digits: any_int(18), exponent: exponent / each(1, 8) }
  var output = Output()
  output.add_short(number)
  expect output.written() == "{exact_number(number)}".bytes
}

test "a wide number is written as a long one is" (long: Long, exponent: i8) {
  digits = long.integer().shl(each(0, 255))
  var output = Output()
  output.add_wide(stored_wide<max_limbs>(digits), exponent)
  expect output.written() == "{Number.scientific(digits, exponent)}".bytes
}

test "every group of four digits, in both places" {
  for four in 0..10_000 {
    number = four * 10_000 + (9_999 - four)
    expect eight_digits(u64(number)).le_bytes()[..] == number.zero_pad(8).bytes
  }
}

test "the spare bytes of a quick copy aren't kept" {
  text = "0123456789".repeat(each(1, 5))
  size = min(each(0, 7, stride, stride + 1), text.size)
  var output = Output()
  output.add_start_of(text, size)
  output.add(".")
  expect output.written() == "{text[..size]}.".bytes
}
