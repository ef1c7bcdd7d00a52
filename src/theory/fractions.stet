// Fractions compare as the numbers that they stand for do.
import big { power }
import ../meaning { Fraction, Interval, scientific }

pub proof fn in_order(a: Fraction, b: Fraction, c: Fraction) {
  claim if not b.is_below(a) and not c.is_below(b) { not c.is_below(a) }
}

pub proof fn compare_alike(a: Fraction, b: Fraction, other: Fraction) {
  require a.equals(b)
  claim a.is_below(other) == b.is_below(other), other.is_below(a) == other.is_below(b)
}

pub proof fn same_ends(readings: Interval, low: Fraction, high: Fraction) {
  first = Fraction { top: readings.low, bottom: readings.scale }
  last = Fraction { top: readings.high, bottom: readings.scale }

  require first.equals(low), last.equals(high)

  claim (readings.low < readings.high) == low.is_below(high)
  claim every x: Fraction {
    readings.has(x) == (not x.is_below(low) and not high.is_below(x))
  }
}

pub proof fn more_zeros(digits: Int, exponent: Int, lower: Int) {
  require lower <= exponent
  claim scientific(digits * power(10, exponent - lower), lower).equals(scientific(digits, exponent))

  big.exponents_add(10, exponent - lower, max(lower, 0))
  big.exponents_add(10, exponent - lower + max(lower, 0), max(-exponent, 0))
  big.exponents_add(10, max(exponent, 0), max(-lower, 0))
}

pub proof fn subtract_digits(a_digits: Int, b_digits: Int, exponent: Int) {
  claim scientific(a_digits - b_digits, exponent)
    .equals(scientific(a_digits, exponent).minus(scientific(b_digits, exponent)))
}

pub proof fn compare_digits(a: Int, b: Int, exponent: Int) {
  claim scientific(a, exponent).is_below(scientific(b, exponent)) == (a < b)
}

pub proof fn both_reduce(top: Int, bottom: Int, p: Int, a: Fraction, q: Int, b: Fraction) {
  require a.top == top * p, a.bottom == bottom * p, b.top == top * q, b.bottom == bottom * q
  claim a.equals(b)
}
