// Exact arithmetic on a curve with short coefficients, in long integers of a fixed width.
//
// With readings counted in units of 10^reading_exponent, and forces in units of 10^exponent, every
// coefficient is whole.
import ./short { Degree, Short, ShortRange, max_terms }
import ./wide { Wide }

// Finds the units for some curves, and how large their terms get.
pub type Units {
  reading_exponent: Int,
  reading_bits: Int,
  pub readonly exponent: Int = 1 << 20,
  top: Int = -(1 << 40),  // Of the largest term, in 1,024ths of a bit.
}

// 10 is a little under 2^(3402 / 1024).
const bits_per_digit = 3402

// No reading's magnitude is above reach * 10^reading_exponent.
pub inline fn Units.new(reach: Int, reading_exponent: Int) -> Units {
  Units { reading_exponent, reading_bits: u64(reach).bit_width() }
}

pub inline fn Units.cover(edit self, curve: [Short]) {
  for power, coefficient in curve {
    if coefficient.digits == 0 { continue }
    exponent = coefficient.exponent + power * @reading_exponent
    bits = u64(coefficient.digits.abs()).bit_width() + power * @reading_bits
    @exponent = min(@exponent, exponent)
    @top = max(@top, 1024 * bits + bits_per_digit * exponent)
  }
}

// The width that holds a sign, and the sum of 256 of the largest term. That's enough for the value
// of a slope, or of two curves and a tolerance together.
pub inline fn Units.bits_for_values(self) -> Int {
  ((@top - bits_per_digit * @exponent) >> 10) + 10
}

// A Bernstein coefficient is degree! times an average of such values. A test for a flat curve adds
// them all up.
pub inline fn Units.bits_for_bernstein(self, degree: Degree) -> Int {
  @bits_for_values() + factorials[degree].bit_width()
}

const factorials = List.filled_by(max_terms, n => factorial(n))

fn factorial(n: Int) -> u64 {
  if n == 0 { 1 } else { u64(n) * factorial(n - 1) }
}

// Returns the coefficient of that power in these units, which have to cover it.
pub inline fn Units.term<n>(self, coefficient: Short, power: Int) -> Wide<n> {
  wide.scientific<n>(
    coefficient.digits,
    coefficient.exponent + power * @reading_exponent - @exponent,
  )
}

pub type Terms<n> = [Wide<n>; max_terms]

pub inline fn Units.terms<n>(self, curve: [Short]) -> Terms<n> {
  var terms = [wide.zero<n>(); max_terms]
  for power, coefficient in curve { terms[power] = @term<n>(coefficient, power) }
  terms
}

// Turns the terms of a polynomial into its Bernstein coefficients over the range, times degree!. It
// takes the same steps as bernstein.coefficients.
pub inline fn to_bernstein<n>(edit terms: [Wide<n>], range: ShortRange) {
  degree = terms.size - 1

  // Moving the origin to a negative reading is moving it to a positive one, in a mirror.
  if range.low != 0 {
    if range.low < 0 { mirror(edit terms) }
    for done in 0..degree {
      for i in reverse done..degree {
        terms[i] = terms[i + 1].times_plus(u64(range.low.abs()), terms[i])
      }
    }

    if range.low < 0 { mirror(edit terms) }
  }

  width = u64(range.high - range.low)
  for i in 0..=degree {
    var factor = factorials[i] * factorials[degree - i], term = terms[i]
    for _ in 0..i {
      if factor.mul_high(width) != 0 { (term, factor) = (term.times(factor), 1) }
      factor *= width
    }

    terms[i] = term.times(factor)
  }

  for row in 1..=degree {
    for i in reverse row..=degree { terms[i] = terms[i].add(terms[i - 1]) }
  }
}

inline fn mirror<n>(edit terms: [Wide<n>]) {
  for i in 1..terms.size by 2 { terms[i] = wide.zero<n>().sub(terms[i]) }
}

// Returns the constant's Bernstein coefficients, which are all the same, times degree!.
pub inline fn constant_in_bernstein<n>(constant: Wide<n>, degree: Degree) -> Wide<n> {
  constant.times(factorials[degree])
}

// Returns the curve's value at a reading that these units allow for.
pub inline fn Units.value<n>(self, curve: [Short], reading: Int) -> Wide<n> {
  // At a negative reading, it's the mirror image's value at a positive one.
  var value = wide.zero<n>()
  for power, coefficient in reverse curve {
    mirrored = Short {
      ..coefficient,
      digits: coefficient.digits * (1 - 2 * (power & Int(reading < 0))),
    }

    value = value.times_plus(u64(reading.abs()), @term<n>(mirrored, power))
  }

  value
}
