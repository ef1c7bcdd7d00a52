// A polynomial's Bernstein form, why the code's steps find it, and what its signs show.
import big { power }
import ../meaning { Curve, Fraction, Interval, cleared }
import ./algebra { common_factor, equal_by_values, moved, stretched }
import ./blends { Mix, between, blend, blend_between, triangle }
import ./slope { is_never_negative, slope_of }

pub spec fn factorial(n: Int) -> Int {
  claim result > 0

  if n <= 0 { 1 } else { n * factorial(n - 1) }
}

// Each term over C(degree, i), times degree!.
pub spec fn weighted(terms: [Int]) -> [Int] {
  opaque

  claim result.size == terms.size
  claim every i in 0..terms.size {
    result[i] == terms[i] * factorial(i) * factorial(terms.size - 1 - i)
  }

  range_list(0, terms.size).map(i => terms[i] * factorial(i) * factorial(terms.size - 1 - i))
}

// The Bernstein coefficients, times degree! * scale^degree.
pub spec fn form(terms: [Int], readings: Interval) -> [Int] {
  opaque

  claim result.size == terms.size

  (low, high, scale) = (readings.low, readings.high, readings.scale)
  between(weighted(terms), Mix { u: scale, v: low }, Mix { u: scale, v: high })
}

pub proof fn form_value(terms: [Int], readings: Interval, u: Int, v: Int) {
  (low, high, scale) = (readings.low, readings.high, readings.scale)
  claim blend(form(terms, readings), u, v)
    == factorial(terms.size - 1) * cleared(terms, u * low + v * high, u * scale + v * scale)

  blend_between(weighted(terms), Mix { u: scale, v: low }, Mix { u: scale, v: high }, u, v)
  weighted_value(terms, u * low + v * high, u * scale + v * scale)
}

pub proof fn weighted_value(terms: [Int], top: Int, bottom: Int) {
  decreases terms.size
  claim blend(weighted(terms), bottom, top)
    == factorial(terms.size - 1) * cleared(terms, top, bottom)

  if terms.size <= 1 { return }
  degree = terms.size - 1
  prove every i in 0..degree { weighted(terms)[i] == weighted(slope_in_bottom(terms))[i] }

  prove every i in 0..degree { weighted(terms)[i + 1] == weighted(slope_of(terms))[i] }

  prove weighted(terms)[..degree] == weighted(slope_in_bottom(terms))
  weighted_value(slope_in_bottom(terms), top, bottom)
  weighted_value(slope_of(terms), top, bottom)
  eulers_identity(terms, top, bottom)
}

// How `cleared` changes with its bottom, as `slope_of` is how it changes with its top.
spec fn slope_in_bottom(terms: [Int]) -> [Int] {
  opaque

  require terms.size > 0
  claim result.size == terms.size - 1
  claim every i in 0..result.size { result[i] == (terms.size - 1 - i) * terms[i] }

  range_list(0, terms.size - 1).map(i => (terms.size - 1 - i) * terms[i])
}

proof fn eulers_identity(terms: [Int], top: Int, bottom: Int) {
  require terms.size > 0
  claim bottom * cleared(slope_in_bottom(terms), top, bottom)
      + top * cleared(slope_of(terms), top, bottom)
    == (terms.size - 1) * cleared(terms, top, bottom)

  if terms.size == 1 { return }
  eulers_identity(terms[1..], top, bottom)
  slope.product_rule(terms, top, bottom)
  prove slope_in_bottom(terms)[1..] == slope_in_bottom(terms[1..])
}

// Different coefficients never stand for the same polynomial.
pub proof fn equal_by_blends(a: [Int], b: [Int]) {
  require a.size == b.size, every v in 0..a.size { blend(a, 1, v) == blend(b, 1, v) }
  claim a == b

  prove every v in 0..a.size { cleared(unweighted(a), v, 1) == cleared(unweighted(b), v, 1) } by {
    unweighted_value(a, 1, v)
  }

  equal_by_values(unweighted(a), unweighted(b))
}

pub spec fn binomial(n: Int, k: Int) -> Int {
  claim result >= 0, (result > 0) == (0 <= k <= n)

  if k < 0 or k > n { return 0 }
  if n == 0 { 1 } else { binomial(n - 1, k - 1) + binomial(n - 1, k) }
}

pub proof fn binomial_by_factorials(n: Int, k: Int) {
  require 0 <= k <= n
  claim binomial(n, k) * factorial(k) * factorial(n - k) == factorial(n)

  if k > 0 { binomial_by_factorials(n - 1, k - 1) }
  if k < n { binomial_by_factorials(n - 1, k) }
}

spec fn unweighted(values: [Int]) -> [Int] {
  opaque

  claim result.size == values.size
  claim every i in 0..values.size { result[i] == values[i] * binomial(values.size - 1, i) }

  range_list(0, values.size).map(i => values[i] * binomial(values.size - 1, i))
}

proof fn unweighted_value(values: [Int], u: Int, v: Int) {
  claim cleared(unweighted(values), v, u) == blend(values, u, v)

  scale = factorial(values.size - 1)
  again = weighted(unweighted(values))
  prove every i in 0..values.size { again[i] == scale * values[i] } by {
    binomial_by_factorials(values.size - 1, i)
  }

  blends.blend_is_linear(again, scale, values, 0, values, u, v)
  weighted_value(unweighted(values), v, u)
}

// The first row of the triangle whose left edge is the Bernstein form from `low` to `high`.
pub spec fn first_row(terms: [Int], low: Int, high: Int) -> [Int] {
  weighted(stretched(moved(terms, low), high - low))
}

// `whole` has the terms for readings that are counted in units of 1 / scale.
pub proof fn left_edge_is_form(edge: [Int], whole: [Int], terms: [Int], readings: Interval) {
  (low, high, scale) = (readings.low, readings.high, readings.scale)
  row = first_row(whole, low, high)

  require edge.size == terms.size, whole.size == terms.size
  require every i in 0..terms.size { whole[i] == terms[i] * power(scale, terms.size - 1 - i) }
  require every i in 0..terms.size { edge[i] == triangle(row, i, 0) }

  claim edge == form(terms, readings)

  (start, end) = (Mix { u: 1, v: 0 }, Mix { u: 1, v: 1 })
  prove every i in 0..terms.size { power(1, i) == 1 }
  prove every i in 0..terms.size { edge[i] == between(row, start, end)[i] } by {
    blends.left_edge(row, 0, row.size, 1, i)
  }

  prove every v in 0..terms.size { blend(edge, 1, v) == blend(form(terms, readings), 1, v) } by {
    form_value(terms, readings, 1, v)
    blend_between(row, start, end, 1, v)
    weighted_value(stretched(moved(whole, low), high - low), v, 1 + v)
    algebra.stretched_value(moved(whole, low), high - low, v, 1 + v)
    algebra.moved_value(whole, low, (high - low) * v, 1 + v)
    algebra.change_units(terms, 1, whole, 1, 1, scale, low + v * high, 1 + v)
  }

  equal_by_blends(edge, form(terms, readings))
}

pub proof fn clear_form(terms: [Int], readings: Interval) {
  require readings.low < readings.high, blends.is_clear(form(terms, readings))
  claim is_never_negative(terms, readings)

  prove every x: Fraction {
    if readings.has(x) { cleared(terms, x.top, x.bottom) >= 0 }
  } by {
    form_at(terms, readings, x)
  }
}

// Every reading is a mix of the range's ends.
spec fn mix_for(readings: Interval, x: Fraction) -> Mix {
  at = x.top * readings.scale
  Mix { u: readings.high * x.bottom - at, v: at - readings.low * x.bottom }
}

pub proof fn increasing_form(curve: Curve, readings: Interval) {
  require readings.low < readings.high,
    curve.terms.size > 1,
    blends.is_increasing(form(curve.terms, readings))
  claim curve.rises(readings)

  prove every x: Fraction {
    every y: Fraction {
      if readings.has(x) and readings.has(y) and x.is_below(y) { curve.at(x).is_below(curve.at(y)) }
    }
  } by {
    bottom = x.bottom * y.bottom
    gains(
      curve.terms,
      readings,
      Fraction { top: x.top * y.bottom, bottom },
      Fraction { top: y.top * x.bottom, bottom },
    )
    slope.compare_over_one_bottom(curve, x, y)
  }
}

proof fn gains(terms: [Int], readings: Interval, x: Fraction, y: Fraction) {
  require readings.low < readings.high, terms.size > 1, blends.is_increasing(form(terms, readings))
  require readings.has(x), readings.has(y), x.bottom == y.bottom, x.top < y.top
  claim cleared(terms, x.top, x.bottom) < cleared(terms, y.top, y.bottom)

  (mix, step) = (mix_for(readings, x), (y.top - x.top) * readings.scale)
  blends.increasing_blend(form(terms, readings), mix.u, mix.v, step)
  form_at(terms, readings, x)
  form_at(terms, readings, y)
}

spec fn scale_of_form(terms: [Int], readings: Interval) -> Int {
  claim if readings.low < readings.high { result > 0 }

  factorial(terms.size - 1) * power((readings.high - readings.low) * readings.scale, terms.size - 1)
}

proof fn form_at(terms: [Int], readings: Interval, x: Fraction) {
  mix = mix_for(readings, x)
  claim blend(form(terms, readings), mix.u, mix.v)
    == cleared(terms, x.top, x.bottom) * scale_of_form(terms, readings)

  form_value(terms, readings, mix.u, mix.v)
  factor = (readings.high - readings.low) * readings.scale
  common_factor(terms, x.top, x.bottom, factor)
  prove blend(form(terms, readings), mix.u, mix.v)
    == factorial(terms.size - 1) * cleared(terms, x.top * factor, x.bottom * factor)
}
