// Exact arithmetic on a curve with short coefficients, in long integers of a fixed width.
//
// With readings counted in units of 10^reading_exponent, and forces in units of 10^exponent, every
// coefficient is whole.
import ./short { Degree, Short, ShortRange, max_terms }
import ./wide { Wide }

// Finds the units for some curves, and how large their terms get.
pub type Units {
  reading_exponent: Int,
  reading_bits: Int,
  pub readonly exponent: Int = 1 << 20,
  top: Int = -(1 << 40),  // Of the largest term, in 1,024ths of a bit.
}

// 10 is a little under 2^(3402 / 1024).
const bits_per_digit = 3402

// No reading's magnitude is above reach * 10^reading_exponent.
pub inline fn Units.new(reach: Int, reading_exponent: Int) -> Units {
  Units { reading_exponent, reading_bits: u64(reach).bit_width() }
}

pub inline fn Units.cover(edit self, curve: [Short]) {
  for power, coefficient in curve {
    if coefficient.digits == 0 { continue }
    exponent = coefficient.exponent + power * @reading_exponent
    bits = u64(coefficient.digits.abs()).bit_width() + power * @reading_bits
    @exponent = min(@exponent, exponent)
    @top = max(@top, 1024 * bits + bits_per_digit * exponent)
  }
}

// The width that holds a sign, and the sum of 256 of the largest term. That's enough for the value
// of a slope, or of two curves and a tolerance together.
pub inline fn Units.bits_for_values(self) -> Int {
  ((@top - bits_per_digit * @exponent) >> 10) + 10
}

// A Bernstein coefficient is degree! times an average of such values. A test for a flat curve adds
// them all up.
pub inline fn Units.bits_for_bernstein(self, degree: Degree) -> Int {
  @bits_for_values() + factorials[degree].bit_width()
}

const factorials = List.filled_by(max_terms, n => factorial(n))

fn factorial(n: Int) -> u64 {
  if n == 0 { 1 } else { u64(n) * factorial(n - 1) }
}

// Adds the coefficient of that power, times a small factor. These units have to cover it.
pub inline fn Units.add_term<n>(
  self,
  edit sum: Wide<n>,
  coefficient: Short,
  power: Int,
  factor: Int,
) {
  sum.add_scientific(
    factor * coefficient.digits,
    coefficient.exponent + power * @reading_exponent - @exponent,
  )
}

// Adds each of the curve's coefficients to its term, times a small factor.
pub inline fn Units.add_terms<n>(self, edit terms: [Wide<n>], curve: [Short], factor: Int) {
  for power, coefficient in curve { @add_term(edit terms[power], coefficient, power, factor) }
}

// Turns the terms of a polynomial into its Bernstein coefficients over the range, times degree!. It
// takes the same steps as bernstein.coefficients.
pub inline fn to_bernstein<n>(edit terms: [Wide<n>], range: ShortRange) {
  degree = terms.size - 1

  // Moving the origin to a negative reading is moving it to a positive one, in a mirror.
  if range.low != 0 {
    if range.low < 0 { mirror(edit terms) }
    for done in 0..degree {
      for i in reverse done..degree { terms[i].add_times(terms[i + 1], u64(range.low.abs())) }
    }

    if range.low < 0 { mirror(edit terms) }
  }

  width = u64(range.high - range.low)
  for i in 0..=degree {
    var factor = factorials[i] * factorials[degree - i]
    for _ in 0..i {
      if factor.mul_high(width) != 0 { terms[i].multiply(replace(edit factor, 1)) }
      factor *= width
    }

    terms[i].multiply(factor)
  }

  for row in 1..=degree {
    for i in reverse row..=degree { terms[i].add(terms[i - 1]) }
  }
}

inline fn mirror<n>(edit terms: [Wide<n>]) {
  for i in 1..terms.size by 2 { terms[i].negate() }
}

// A constant's Bernstein coefficients are all the same. This turns it into them, times degree!.
pub inline fn constant_to_bernstein<n>(edit constant: Wide<n>, degree: Degree) {
  constant.multiply(factorials[degree])
}

// Turns a zero into the curve's value, at a reading that these units allow for.
pub fn Units.evaluate<n>(self, edit value: Wide<n>, curve: [Short], reading: Int) {
  // At a negative reading, it's the mirror image's value at a positive one.
  for power, coefficient in reverse curve {
    value.multiply(u64(reading.abs()))
    @add_term(edit value, coefficient, power, 1 - 2 * (power & Int(reading < 0)))
  }
}
