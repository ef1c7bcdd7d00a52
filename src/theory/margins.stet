// A curve stays near another wherever its two margins are never negative.
import big { power }
import ../meaning { Curve, Fraction, Interval, cleared }
import ./algebra { term }
import ./blends { blend }
import ./forms { factorial, form }
import ./fractions
import ./rescaling { whole_curve }

pub spec fn is_difference(gap: Curve, a: Curve, b: Curve) -> Bool {
  opaque
  every x: Fraction { gap.at(x).equals(a.at(x).minus(b.at(x))) }
}

// `p` and `q` bring the two curves to the scale of their difference.
pub proof fn difference_by_terms(gap: Curve, p: Int, a: Curve, q: Int, b: Curve) {
  size = gap.terms.size

  require 0 < a.terms.size <= size, 0 < b.terms.size <= size
  require gap.scale == p * a.scale, gap.scale == q * b.scale
  require every i in 0..size { gap.terms[i] == p * term(a.terms, i) - q * term(b.terms, i) }

  claim is_difference(gap, a, b)

  prove every x: Fraction { gap.at(x).equals(a.at(x).minus(b.at(x))) } by {
    algebra.linear(gap.terms, p, a.terms, -q, b.terms, x.top, x.bottom)
    big.exponents_add(x.bottom, a.terms.size - 1, size - a.terms.size)
    big.exponents_add(x.bottom, b.terms.size - 1, size - b.terms.size)
  }
}

pub spec fn is_percent(share: Curve, percent: Fraction, whole: Curve) -> Bool {
  opaque
  every x: Fraction { share.at(x) == percent.percent_of(whole.at(x)) }
}

pub proof fn percent_by_terms(share: Curve, percent: Fraction, whole: Curve) {
  require share.terms.size == whole.terms.size, share.scale == 100 * percent.bottom * whole.scale
  require every i in 0..share.terms.size { share.terms[i] == percent.top * whole.terms[i] }
  claim is_percent(share, percent, whole)

  prove every x: Fraction { share.at(x) == percent.percent_of(whole.at(x)) } by {
    algebra.linear(share.terms, percent.top, whole.terms, 0, whole.terms, x.top, x.bottom)
  }
}

// The polynomial is negative just where `high` is above `low` by more than the tolerance.
pub spec fn is_margin(terms: [Int], high: Curve, low: Curve, tolerance: Fraction) -> Bool {
  opaque
  every x: Fraction {
    (cleared(terms, x.top, x.bottom) < 0) == tolerance.is_below(high.at(x).minus(low.at(x)))
  }
}

pub spec fn constant(value: Fraction) -> Curve { Curve { terms: [value.top], scale: value.bottom } }

pub proof fn margin_by_differences(
  margin: Curve,
  gap: Curve,
  high: Curve,
  low: Curve,
  tolerance: Fraction,
) {
  require is_difference(gap, high, low), is_difference(margin, constant(tolerance), gap)
  claim is_margin(margin.terms, high, low, tolerance)

  prove every x: Fraction {
    (cleared(margin.terms, x.top, x.bottom) < 0) == tolerance.is_below(high.at(x).minus(low.at(x)))
  } by {
    margin_at(margin, constant(tolerance), gap, high, low, x)
  }
}

pub proof fn margin_at(
  margin: Curve,
  limit: Curve,
  gap: Curve,
  high: Curve,
  low: Curve,
  x: Fraction,
) {
  require is_difference(gap, high, low), is_difference(margin, limit, gap)
  claim (cleared(margin.terms, x.top, x.bottom) < 0)
    == limit.at(x).is_below(high.at(x).minus(low.at(x)))

  difference_at(gap, high, low, x)
  fractions.compare_alike(margin.at(x), limit.at(x).minus(gap.at(x)), Fraction {
    top: 0,
    bottom: 1,
  })
}

proof fn difference_at(gap: Curve, a: Curve, b: Curve, x: Fraction) {
  require is_difference(gap, a, b)
  claim gap.at(x).equals(a.at(x).minus(b.at(x)))
}

pub spec fn whole_margin(high: [Int], low: [Int], tolerance: Int) -> [Int] {
  opaque

  claim result.size == max(high.size, low.size)
  claim every i in 0..result.size {
    result[i] == term([tolerance], i) - term(high, i) + term(low, i)
  }

  range_list(0, max(high.size, low.size))
    .map(i => term([tolerance], i) - term(high, i) + term(low, i))
}

pub proof fn near_by_forms(a: [Int], b: [Int], tolerance: Int, readings: Interval) {
  (above, below) = (whole_margin(a, b, tolerance), whole_margin(b, a, tolerance))
  limit = Fraction { top: tolerance, bottom: 1 }

  require a.size > 0, b.size > 0, readings.low < readings.high
  require blends.is_clear(form(above, readings)), blends.is_clear(form(below, readings))

  claim whole_curve(a).stays_near(whole_curve(b), limit, readings)

  forms.clear_form(above, readings)
  forms.clear_form(below, readings)
  whole_margin_is_margin(a, b, tolerance)
  whole_margin_is_margin(b, a, tolerance)
}

proof fn whole_margin_is_margin(high: [Int], low: [Int], tolerance: Int) {
  (margin, limit) = (whole_margin(high, low, tolerance), Fraction { top: tolerance, bottom: 1 })

  require high.size > 0, low.size > 0

  claim is_margin(margin, whole_curve(high), whole_curve(low), limit)

  gap = whole_curve(whole_margin(low, high, 0))
  difference_by_terms(gap, 1, whole_curve(high), 1, whole_curve(low))
  difference_by_terms(whole_curve(margin), 1, constant(limit), 1, gap)
  margin_by_differences(whole_curve(margin), gap, whole_curve(high), whole_curve(low), limit)
}

// The two margins add up to twice the tolerance, and so do their Bernstein coefficients.
pub proof fn other_margin(high: [Int], low: [Int], tolerance: Int, readings: Interval) {
  (above, below) = (whole_margin(high, low, tolerance), whole_margin(low, high, tolerance))
  both = 2 * tolerance * factorial(above.size - 1)

  require high.size > 0, readings.scale == 1

  claim every k in 0..above.size { form(below, readings)[k] == both - form(above, readings)[k] }

  sum = range_list(0, above.size).map(k => form(above, readings)[k] + form(below, readings)[k])
  level = range_list(0, above.size).map(_ => both)
  prove every v in 0..above.size { blend(sum, 1, v) == blend(level, 1, v) } by {
    (top, bottom) = (readings.low + v * readings.high, 1 + v)
    blends.blend_is_linear(sum, 1, form(above, readings), 1, form(below, readings), 1, v)
    forms.form_value(above, readings, 1, v)
    forms.form_value(below, readings, 1, v)
    algebra.linear(below, 2, [tolerance], -1, above, top, bottom)
    prove cleared(above, top, bottom) + cleared(below, top, bottom)
      == 2 * tolerance * power(bottom, above.size - 1)
    prove blend(form(above, readings), 1, v)
      == factorial(above.size - 1) * cleared(above, top, bottom)
    prove blend(form(below, readings), 1, v)
      == factorial(above.size - 1) * cleared(below, top, bottom)
    blends.level_blend(level, both, 1, v)
  }

  forms.equal_by_blends(sum, level)
}
