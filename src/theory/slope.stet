// A curve that isn't constant rises wherever its slope is never negative.
//
// There's no calculus to cite, so this goes from one reading to the other in many short steps. Each
// gains its slope, to within an error that shrinks with the square of its length.
import big { power }
import ../meaning { Curve, Fraction, Interval, cleared }
import ./algebra { common_factor, level_is_constant }
import ./arithmetic { bases_multiply, is_within, keeps_order, product_is_within }

pub spec fn slope_of(terms: [Int]) -> [Int] {
  opaque

  claim result.size == max(terms.size - 1, 0)
  claim every i in 0..result.size { result[i] == (i + 1) * terms[i + 1] }

  range_list(1, max(terms.size, 1)).map(i => i * terms[i])
}

pub spec fn is_never_negative(terms: [Int], readings: Interval) -> Bool {
  opaque
  every x: Fraction {
    if readings.has(x) { cleared(terms, x.top, x.bottom) >= 0 }
  }
}

pub spec fn is_constant(terms: [Int]) -> Bool {
  every i in 1..terms.size { terms[i] == 0 }
}

pub proof fn rises_by_slope(curve: Curve, readings: Interval) {
  require not is_constant(curve.terms), is_never_negative(slope_of(curve.terms), readings)
  claim curve.rises(readings)

  prove every x: Fraction {
    every y: Fraction {
      if readings.has(x) and readings.has(y) and x.is_below(y) { curve.at(x).is_below(curve.at(y)) }
    }
  } by {
    bottom = x.bottom * y.bottom
    gains(curve.terms, readings, x.top * y.bottom, y.top * x.bottom, bottom)
    compare_over_one_bottom(curve, x, y)
  }
}

pub proof fn compare_over_one_bottom(curve: Curve, x: Fraction, y: Fraction) {
  require cleared(curve.terms, x.top * y.bottom, x.bottom * y.bottom)
    < cleared(curve.terms, y.top * x.bottom, x.bottom * y.bottom)
  claim curve.at(x).is_below(curve.at(y))

  common_factor(curve.terms, x.top, x.bottom, y.bottom)
  common_factor(curve.terms, y.top, y.bottom, x.bottom)
  degree = curve.terms.size - 1
  keeps_order(
    curve.at(x).top * power(y.bottom, degree),
    curve.at(y).top * power(x.bottom, degree),
    curve.scale,
  )
}

// The slope is never negative in an interval that has from / bottom and to / bottom, in that order.
spec fn is_uphill(terms: [Int], readings: Interval, from: Int, to: Int, bottom: Int) -> Bool {
  bottom > 0
    and from <= to
    and readings.has(Fraction { top: from, bottom })
    and readings.has(Fraction { top: to, bottom })
    and is_never_negative(slope_of(terms), readings)
}

// If it gained nothing, it would be level at all the readings in between.
proof fn gains(terms: [Int], readings: Interval, from: Int, to: Int, bottom: Int) {
  require is_uphill(terms, readings, from, to, bottom), from < to, not is_constant(terms)
  claim cleared(terms, from, bottom) < cleared(terms, to, bottom)

  // It can't lose, so the only case that's left is that it ends level.
  never_falls(terms, readings, from, to, bottom)
  if cleared(terms, from, bottom) != cleared(terms, to, bottom) { return }

  n = terms.size
  common_factor(terms, from, bottom, n)
  level = cleared(terms, from * n, bottom * n)
  prove every top in from * n..from * n + n { cleared(terms, top, bottom * n) == level } by {
    mul_monotonic(from * n, top, readings.scale)
    never_falls(terms, readings, from * n, top, bottom * n)
    never_falls(terms, readings, top, to * n, bottom * n)
  }

  level_is_constant(terms, from * n, bottom * n, level)
}

// With enough steps, their errors add up to less than any fall.
proof fn never_falls(terms: [Int], readings: Interval, from: Int, to: Int, bottom: Int) {
  require is_uphill(terms, readings, from, to, bottom)
  claim cleared(terms, from, bottom) <= cleared(terms, to, bottom)

  degree = terms.size - 1
  reach = max(-from, to)
  error = (to - from) * bulk(terms, reach) * power(bottom, degree)
  n = max(error, 0) + 1
  many_steps(terms, readings, from * n, to * n, bottom * n, reach)

  common_factor(terms, from, bottom, n)
  common_factor(terms, to, bottom, n)
  bases_multiply(bottom, n, degree)
  fall = cleared(terms, from, bottom) - cleared(terms, to, bottom)
  keeps_order(fall * bottom * bottom * n, error, n * power(n, degree))
  prove fall * bottom * bottom * n <= error
}

proof fn many_steps(terms: [Int], readings: Interval, from: Int, to: Int, bottom: Int, reach: Int) {
  require is_uphill(terms, readings, from, to, bottom)
  require is_within(from, reach * bottom), is_within(to, reach * bottom), reach >= 0
  decreases to - from
  claim (cleared(terms, from, bottom) - cleared(terms, to, bottom)) * bottom * bottom
    <= (to - from) * bulk(terms, reach) * power(bottom, terms.size - 1)

  if from == to { return }
  many_steps(terms, readings, from + 1, to, bottom, reach)
  one_step(terms, from, bottom, reach)

  // The slope isn't negative, so the step loses no more than its error.
  is_not_negative_at(slope_of(terms), readings, Fraction { top: from, bottom })
}

pub proof fn is_not_negative_at(terms: [Int], readings: Interval, x: Fraction) {
  require is_never_negative(terms, readings), readings.has(x)
  claim cleared(terms, x.top, x.bottom) >= 0
}

// A limit on the value, on a step's gain and on its error, for readings that are within `reach`.
spec fn bulk(terms: [Int], reach: Int) -> Int {
  if terms.is_empty() {
    0
  } else {
    max(terms[0], -terms[0]) + (reach + 1) * bulk(terms[1..], reach)
  }
}

proof fn one_step(terms: [Int], top: Int, bottom: Int, reach: Int) {
  require bottom > 0, is_within(top, reach * bottom), is_within(top + 1, reach * bottom)

  limit = bulk(terms, reach) * power(bottom, terms.size - 1)
  gain = cleared(terms, top + 1, bottom) - cleared(terms, top, bottom)
  claim is_within(cleared(terms, top, bottom), limit)
  claim is_within(gain * bottom, limit)
  claim is_within((gain - cleared(slope_of(terms), top, bottom)) * bottom * bottom, limit)

  if terms.size <= 1 { return }
  rest = terms[1..]
  one_step(rest, top, bottom, reach)
  product_rule(terms, top, bottom)

  rest_limit = bulk(rest, reach) * power(bottom, rest.size - 1)
  rest_value = cleared(rest, top, bottom)
  rest_gain = (cleared(rest, top + 1, bottom) - rest_value) * bottom
  rest_error = (rest_gain - cleared(slope_of(rest), top, bottom) * bottom) * bottom
  whole = power(bottom, terms.size - 1)
  first = max(terms[0], -terms[0])
  prove limit == first * whole + reach * bottom * rest_limit + bottom * rest_limit
  prove (gain - cleared(slope_of(terms), top, bottom)) * bottom * bottom
    == bottom * rest_gain + top * rest_error
  product_is_within(top, reach * bottom, rest_value, rest_limit)
  product_is_within(top + 1, reach * bottom, rest_gain, rest_limit)
  product_is_within(top, reach * bottom, rest_error, rest_limit)
}

// The slope of c + x * rest is rest + x * its slope.
pub proof fn product_rule(terms: [Int], top: Int, bottom: Int) {
  require terms.size > 1
  claim cleared(slope_of(terms), top, bottom)
    == cleared(terms[1..], top, bottom) + top * cleared(slope_of(terms[1..]), top, bottom)

  algebra.linear(slope_of(terms)[1..], 1, terms[1..][1..], 1, slope_of(terms[1..]), top, bottom)
}

pub proof fn constant_is_level(curve: Curve, x: Fraction, y: Fraction) {
  claim if is_constant(curve.terms) { not curve.at(x).is_below(curve.at(y)) }

  if curve.terms.size > 0 and is_constant(curve.terms) {
    algebra.value_of_zeros(curve.terms[1..], y.top, y.bottom)
  }
}
