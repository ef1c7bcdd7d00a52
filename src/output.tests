import sim
import ./exact { Number }
import ./helpers { Long, any_digits, any_int, exact_number, stored_wide, tie_digits }
import ./places

test "a short number is written as a long one is" (exponent: i8) {
  number = Short { digits: any_int(18), exponent: exponent / each(1, 8) }
  var output = Output()
  output.add_short(number)
  expect output.written() == "{exact_number(number)}".bytes
}

test "a wide number is written as a long one is" (long: Long, exponent: i8) {
  digits = long.integer().shl(each(0, 255))
  var output = Output()
  output.add_wide(stored_wide<max_limbs>(digits), exponent, none)
  expect output.written() == "{Number.scientific(digits, exponent)}".bytes
}

test "a wide number is rounded as a long one is" (drawn: u8) {
  count: Size = drawn % 64
  written = any_digits(1 + Sim.below(50), tie_digits)
  digits = helpers.number("{each("", "-")}{written}").digits
  for exponent in -count - written.size - 18..3 {
    var output = Output()
    output.add_wide(stored_wide<max_limbs>(digits), exponent, count)
    expect output.written() == "{places.shown(Number.scientific(digits, exponent), count)}".bytes
  }
}

test "rounding can carry out of the first digit" {
  for size in 1..150 {
    var output = Output()
    output.add_wide(stored_wide<max_limbs>(helpers.number("9".repeat(size)).digits), -1, 0)
    expect output.written() == "1{"0".repeat(size - 1)}".bytes
  }
}

test "every group of four digits, in both places" {
  for four in 0..10_000 {
    number = four * 10_000 + (9_999 - four)
    expect eight_digits(u64(number)).le_bytes()[..] == number.zero_pad(8).bytes
  }
}

test "the spare bytes of a quick copy aren't kept" {
  text = "0123456789".repeat(each(1, 5))
  size = min(each(0, 7, stride, stride + 1), text.size)
  var output = Output()
  output.add_start_of(text, size)
  output.add(".")
  expect output.written() == "{text[..size]}.".bytes
}
