// How large a curve's values can be, given the size of its largest term.
import big { power }
import ../meaning { cleared }
import ./arithmetic { exponents_multiply, is_within, power_of_one, product_is_within }

// At a reading whose magnitude is `reach`, no term's is above the limit.
pub spec fn terms_are_within(terms: [Int], reach: Int, limit: Int) -> Bool {
  every i in 0..terms.size { is_within(terms[i] * power(reach, i), limit) }
}

pub proof fn value_is_within(terms: [Int], reading: Int, reach: Int, limit: Int, from: Int) {
  require terms_are_within(terms, reach, limit), is_within(reading, reach), 0 <= from <= terms.size
  decreases terms.size - from
  claim is_within(
    cleared(terms[from..], reading, 1) * power(reading, from),
    (terms.size - from) * limit,
  )

  if from == terms.size { return }
  value_is_within(terms, reading, reach, limit, from + 1)
  power_of_one(terms.size - from - 1)
  prove terms[from..][1..] == terms[from + 1..]
  power_is_within(reading, reach, from)
  product_is_within(
    terms[from],
    max(terms[from], -terms[from]),
    power(reading, from),
    power(reach, from),
  )
  prove is_within(terms[from] * power(reading, from), limit)
}

pub proof fn power_is_within(base: Int, limit: Int, n: Int) {
  require is_within(base, limit)
  claim is_within(power(base, n), power(limit, n))

  if n <= 0 { return }
  power_is_within(base, limit, n - 1)
  product_is_within(base, limit, power(base, n - 1), power(limit, n - 1))
}

pub proof fn is_below_its_width(number: u64) {
  claim number < power(2, number.bit_width())

  big.power_of_two_is_shift(number.bit_width())
}

// 10^59 is a little under 2^196.
proof fn bits_for_digits(digits: Int, bits: Int) {
  require digits >= 0, 196 * digits < 59 * bits
  claim power(10, digits) <= power(2, bits)

  power_is_within(power(10, 59), power(2, 196), digits)
  exponents_multiply(10, 59, digits)
  exponents_multiply(10, digits, 59)
  exponents_multiply(2, 196, digits)
  exponents_multiply(2, bits, 59)
  big.power_of_two_is_monotonic(196 * digits + 1, 59 * bits)
  if power(2, bits) < power(10, digits) { power_is_within(power(2, bits), power(10, digits), 59) }
}

// The term is digits * 10^zeros * x^i, where x is within 2^reading_bits.
pub proof fn term_is_within(
  digits: Int,
  digit_bits: Int,
  zeros: Int,
  reading_bits: Int,
  i: Int,
  bits: Int,
) {
  spare = bits - digit_bits - i * reading_bits

  require digit_bits >= 0, zeros >= 0, reading_bits >= 0, i >= 0
  require is_within(digits, power(2, digit_bits)), 196 * zeros < 59 * spare

  claim is_within(digits * power(10, zeros) * power(power(2, reading_bits), i), power(2, bits))

  bits_for_digits(zeros, spare)
  exponents_multiply(2, reading_bits, i)
  big.exponents_add(2, digit_bits, spare)
  big.exponents_add(2, digit_bits + spare, i * reading_bits)
  product_is_within(digits, power(2, digit_bits), power(10, zeros), power(2, spare))
  reach = power(2, i * reading_bits)
  product_is_within(digits * power(10, zeros), power(2, digit_bits + spare), reach, reach)
}
