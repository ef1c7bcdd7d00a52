// A curve stays near another wherever its two margins are never negative.
import big { power }
import ../meaning { Curve, Fraction, Interval, cleared }
import ./algebra { term }
import ./fractions
import ./slope { is_never_negative, is_not_negative_at }

pub spec fn is_difference(gap: Curve, a: Curve, b: Curve) -> Bool {
  opaque
  every x: Fraction { gap.at(x).equals(a.at(x).minus(b.at(x))) }
}

// `p` and `q` bring the two curves to the scale of their difference.
pub proof fn difference_by_terms(gap: Curve, p: Int, a: Curve, q: Int, b: Curve) {
  size = gap.terms.size

  require 0 < a.terms.size <= size, 0 < b.terms.size <= size
  require gap.scale == p * a.scale, gap.scale == q * b.scale
  require every i in 0..size { gap.terms[i] == p * term(a.terms, i) - q * term(b.terms, i) }

  claim is_difference(gap, a, b)

  prove every x: Fraction { gap.at(x).equals(a.at(x).minus(b.at(x))) } by {
    algebra.linear(gap.terms, p, a.terms, -q, b.terms, x.top, x.bottom)
    big.exponents_add(x.bottom, a.terms.size - 1, size - a.terms.size)
    big.exponents_add(x.bottom, b.terms.size - 1, size - b.terms.size)
    fractions.over_one_bottom(
      gap.at(x),
      p * power(x.bottom, size - a.terms.size),
      a.at(x),
      q * power(x.bottom, size - b.terms.size),
      b.at(x),
    )
  }
}

// The polynomial is negative just where `high` is above `low` by more than the tolerance.
pub spec fn is_margin(terms: [Int], high: Curve, low: Curve, tolerance: Fraction) -> Bool {
  opaque
  every x: Fraction {
    (cleared(terms, x.top, x.bottom) < 0) == tolerance.is_below(high.at(x).minus(low.at(x)))
  }
}

pub spec fn constant(value: Fraction) -> Curve { Curve { terms: [value.top], scale: value.bottom } }

pub proof fn margin_by_differences(
  margin: Curve,
  gap: Curve,
  high: Curve,
  low: Curve,
  tolerance: Fraction,
) {
  require is_difference(gap, high, low), is_difference(margin, constant(tolerance), gap)
  claim is_margin(margin.terms, high, low, tolerance)

  prove every x: Fraction {
    (cleared(margin.terms, x.top, x.bottom) < 0) == tolerance.is_below(high.at(x).minus(low.at(x)))
  } by {
    difference_at(gap, high, low, x)
    difference_at(margin, constant(tolerance), gap, x)
    prove constant(tolerance).at(x) == tolerance
    fractions.compare_alike(gap.at(x), high.at(x).minus(low.at(x)), tolerance)
    fractions.compare_alike(margin.at(x), tolerance.minus(gap.at(x)), Fraction {
      top: 0,
      bottom: 1,
    })
  }
}

proof fn difference_at(gap: Curve, a: Curve, b: Curve, x: Fraction) {
  require is_difference(gap, a, b)
  claim gap.at(x).equals(a.at(x).minus(b.at(x)))
}

pub proof fn near_by_margins(
  above: [Int],
  below: [Int],
  curve: Curve,
  other: Curve,
  tolerance: Fraction,
  readings: Interval,
) {
  require is_margin(above, curve, other, tolerance), is_never_negative(above, readings)
  require is_margin(below, other, curve, tolerance), is_never_negative(below, readings)
  claim curve.stays_near(other, tolerance, readings)

  prove every x: Fraction {
    if readings.has(x) { curve.at(x).is_near(other.at(x), tolerance) }
  } by {
    is_not_negative_at(above, readings, x)
    is_not_negative_at(below, readings, x)
  }
}
