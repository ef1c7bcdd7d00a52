// How large a curve's values can be, given the size of its largest term.
import big { power }
import ../meaning { Interval, cleared }
import ./arithmetic { exponents_multiply, is_within, power_of_one, product_is_within }
import ./blends { Mix, blend, coefficient_between }
import ./forms { factorial, form, weighted }
import ./slope { slope_of }

// At a reading whose magnitude is `reach`, no term's is above the limit.
pub spec fn terms_are_within(terms: [Int], reach: Int, limit: Int) -> Bool {
  every i in 0..terms.size { is_within(terms[i] * power(reach, i), limit) }
}

pub proof fn value_is_within(terms: [Int], reading: Int, reach: Int, limit: Int, from: Int) {
  require terms_are_within(terms, reach, limit), is_within(reading, reach), 0 <= from <= terms.size
  decreases terms.size - from
  claim is_within(
    cleared(terms[from..], reading, 1) * power(reading, from),
    (terms.size - from) * limit,
  )

  if from == terms.size { return }
  value_is_within(terms, reading, reach, limit, from + 1)
  power_of_one(terms.size - from - 1)
  power_is_within(reading, reach, from)
  prove is_within(terms[from] * power(reading, from), limit)
}

pub proof fn slope_is_within(terms: [Int], reach: Int, limit: Int, degree: Int) {
  require terms_are_within(terms, reach, limit), reach >= 1, terms.size - 1 <= degree
  claim terms_are_within(slope_of(terms), reach, degree * limit)

  prove every i in 0..terms.size - 1 {
    is_within(slope_of(terms)[i] * power(reach, i), degree * limit)
  } by {
    lower = terms[i + 1] * power(reach, i)
    prove is_within(terms[i + 1] * power(reach, i + 1), limit)
    product_is_within(i + 1, degree, lower, limit)
  }
}

pub spec fn all_within(values: [Int], limit: Int) -> Bool {
  every k in 0..values.size { is_within(values[k], limit) }
}

pub proof fn form_is_within(terms: [Int], readings: Interval, reach: Int, limit: Int) {
  require terms_are_within(terms, reach, limit)
  require readings.scale == 1, is_within(readings.low, reach), is_within(readings.high, reach)

  most = factorial(terms.size - 1) * terms.size * limit
  claim all_within(form(terms, readings), most)

  sizes = terms.map(term => max(term, -term))

  forms.weighted_value(sizes, reach, 1)
  value_is_within(sizes, reach, reach, limit, 0)
  mul_monotonic(cleared(sizes, reach, 1), terms.size * limit, factorial(terms.size - 1))
  prove every k in 0..terms.size { is_within(form(terms, readings)[k], most) } by {
    coefficient_is_within(weighted(terms), weighted(sizes), readings.low, readings.high, reach, k)
  }
}

proof fn coefficient_is_within(
  values: [Int],
  sizes: [Int],
  low: Int,
  high: Int,
  reach: Int,
  k: Int,
) {
  (from, to) = (Mix { u: 1, v: low }, Mix { u: 1, v: high })

  require sizes.size == values.size, every i in 0..values.size { is_within(values[i], sizes[i]) }
  require is_within(low, reach), is_within(high, reach)
  decreases values.size

  claim is_within(coefficient_between(values, from, to, k), blend(sizes, 1, reach))

  if values.size <= 1 { return }
  degree = values.size - 1
  (end, left) = if k >= degree { (high, k - 1) } else { (low, k) }
  coefficient_is_within(values[..degree], sizes[..degree], low, high, reach, left)
  coefficient_is_within(values[1..], sizes[1..], low, high, reach, left)
}

pub proof fn power_is_within(base: Int, limit: Int, n: Int) {
  require is_within(base, limit)
  claim is_within(power(base, n), power(limit, n))

  if n <= 0 { return }
  power_is_within(base, limit, n - 1)
}

pub proof fn is_below_its_width(number: u64) {
  claim number < power(2, number.bit_width())

  big.power_of_two_is_shift(number.bit_width())
}

// 10^59 is a little under 2^196.
proof fn bits_for_digits(digits: Int, bits: Int) {
  require digits >= 0, 196 * digits < 59 * bits
  claim power(10, digits) <= power(2, bits)

  power_is_within(power(10, 59), power(2, 196), digits)
  exponents_multiply(10, 59, digits)
  exponents_multiply(10, digits, 59)
  exponents_multiply(2, 196, digits)
  exponents_multiply(2, bits, 59)
  big.power_of_two_is_monotonic(196 * digits + 1, 59 * bits)
  if power(2, bits) < power(10, digits) { power_is_within(power(2, bits), power(10, digits), 59) }
}

// The term is digits * 10^zeros * x^i, where x is within 2^reading_bits.
pub proof fn term_is_within(
  digits: Int,
  digit_bits: Int,
  zeros: Int,
  reading_bits: Int,
  i: Int,
  bits: Int,
) {
  spare = bits - digit_bits - i * reading_bits

  require digit_bits >= 0, zeros >= 0, reading_bits >= 0, i >= 0
  require is_within(digits, power(2, digit_bits)), 196 * zeros < 59 * spare

  claim is_within(digits * power(10, zeros) * power(power(2, reading_bits), i), power(2, bits))

  bits_for_digits(zeros, spare)
  exponents_multiply(2, reading_bits, i)
  big.exponents_add(2, digit_bits, spare)
  big.exponents_add(2, digit_bits + spare, i * reading_bits)
}
