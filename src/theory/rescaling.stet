// A curve is the same curve when its readings and forces are counted in other units.
import big { power }
import ../meaning { Curve, Fraction, Interval }
import ./algebra { common_factor }
import ./arithmetic { bases_multiply, exponents_multiply }
import ./fractions { compare_alike }

pub spec fn whole_curve(terms: [Int]) -> Curve { Curve { terms, scale: 1 } }

// These are the curve's terms, in those units of reading and force.
pub spec fn are_in_units(terms: [Int], curve: Curve, reading: Fraction, force: Fraction) -> Bool {
  degree = terms.size - 1
  terms.size == curve.terms.size
    and reading.top > 0
    and force.top > 0
    and every i in 0..terms.size {
      curve.terms[i] * force.bottom * power(reading.top, i) * power(reading.bottom, degree - i)
        == terms[i] * (force.top * curve.scale * power(reading.bottom, degree))
    }
}

pub proof fn value_in_units(
  terms: [Int],
  curve: Curve,
  reading: Fraction,
  force: Fraction,
  x: Fraction,
  counted: Fraction,
) {
  require are_in_units(terms, curve, reading, force), x.equals(counted.times(reading))
  claim curve.at(x).equals(whole_curve(terms).at(counted).times(force))

  degree = terms.size - 1
  unit = force.top * curve.scale * power(reading.bottom, degree)
  algebra.change_units(
    curve.terms, force.bottom, terms, unit, reading.top, reading.bottom, counted.top,
    counted.bottom,
  )
  bases_multiply(counted.bottom, reading.bottom, degree)
  value = curve.at(counted.times(reading))
  prove value.equals(whole_curve(terms).at(counted).times(force))
  equal_readings(curve, x, counted.times(reading))
  compare_alike(curve.at(x), value, whole_curve(terms).at(counted).times(force))
}

// A force doesn't depend on how its reading is written.
pub proof fn equal_readings(curve: Curve, x: Fraction, y: Fraction) {
  require x.equals(y)
  claim curve.at(x).equals(curve.at(y))

  common_factor(curve.terms, x.top, x.bottom, y.bottom)
  common_factor(curve.terms, y.top, y.bottom, x.bottom)
}

// Both sides of `are_in_units` have the same number of zeros, if the units are powers of ten.
pub proof fn count_zeros(
  exponent: Int,
  places: Int,
  reading: Int,
  force: Int,
  i: Int,
  degree: Int,
) {
  zeros = exponent + i * reading - force
  (top, bottom) = (power(10, reading), power(10, -reading))

  require zeros >= 0, places >= 0, exponent + places >= 0, 0 <= i <= degree

  claim power(10, exponent + places) * power(10, -force) * power(top, i) * power(bottom, degree - i)
    == power(10, zeros) * power(10, force) * power(10, places) * power(bottom, degree)

  (up, down) = (max(reading, 0), max(-reading, 0))
  exponents_multiply(10, up, i)
  exponents_multiply(10, down, degree - i)
  exponents_multiply(10, down, degree)
  four_exponents_add(exponent + places, max(-force, 0), i * up, (degree - i) * down)
  four_exponents_add(zeros, max(force, 0), places, degree * down)
}

proof fn four_exponents_add(a: Int, b: Int, c: Int, d: Int) {
  require a >= 0, b >= 0, c >= 0, d >= 0
  claim power(10, a) * power(10, b) * power(10, c) * power(10, d) == power(10, a + b + c + d)
}

pub spec fn in_whole_readings(counted: Interval, reading: Fraction) -> Interval {
  Interval {
    low: counted.low * reading.top,
    high: counted.high * reading.top,
    scale: counted.scale * reading.bottom,
  }
}

spec fn count_of(x: Fraction, unit: Fraction) -> Fraction {
  require unit.top > 0

  Fraction { top: x.top * unit.bottom, bottom: x.bottom * unit.top }
}

proof fn order_in_units(
  a: Fraction,
  a_counted: Fraction,
  b: Fraction,
  b_counted: Fraction,
  unit: Fraction,
) {
  require unit.top > 0, a.equals(a_counted.times(unit)), b.equals(b_counted.times(unit))
  claim a.is_below(b) == a_counted.is_below(b_counted)
  claim a.minus(b).equals(a_counted.minus(b_counted).times(unit))

  compare_alike(b, b_counted.times(unit), a_counted.times(unit))
  arithmetic.keeps_order(
    a_counted.top * b_counted.bottom,
    b_counted.top * a_counted.bottom,
    unit.top * unit.bottom,
  )
}

pub proof fn rises_in_units(
  terms: [Int],
  curve: Curve,
  reading: Fraction,
  force: Fraction,
  counted: Interval,
) {
  readings = in_whole_readings(counted, reading)

  require are_in_units(terms, curve, reading, force), whole_curve(terms).rises(counted)

  claim curve.rises(readings)

  prove every x: Fraction {
    every y: Fraction {
      if readings.has(x) and readings.has(y) and x.is_below(y) { curve.at(x).is_below(curve.at(y)) }
    }
  } by {
    (a, b) = (count_of(x, reading), count_of(y, reading))
    order_in_units(x, a, y, b, reading)
    prove counted.has(a), counted.has(b)
    value_in_units(terms, curve, reading, force, x, a)
    value_in_units(terms, curve, reading, force, y, b)
    order_in_units(
      curve.at(x),
      whole_curve(terms).at(a),
      curve.at(y),
      whole_curve(terms).at(b),
      force,
    )
  }
}

pub proof fn near_in_units(
  terms: [Int],
  curve: Curve,
  other_terms: [Int],
  other: Curve,
  allowed: Int,
  tolerance: Fraction,
  reading: Fraction,
  force: Fraction,
  counted: Interval,
) {
  readings = in_whole_readings(counted, reading)
  limit = Fraction { top: allowed, bottom: 1 }

  require are_in_units(terms, curve, reading, force),
    are_in_units(other_terms, other, reading, force)
  require tolerance.equals(limit.times(force))
  require whole_curve(terms).stays_near(whole_curve(other_terms), limit, counted)

  claim curve.stays_near(other, tolerance, readings)

  prove every x: Fraction {
    if readings.has(x) { curve.at(x).is_near(other.at(x), tolerance) }
  } by {
    at = count_of(x, reading)
    (a, b) = (whole_curve(terms).at(at), whole_curve(other_terms).at(at))
    prove counted.has(at)
    value_in_units(terms, curve, reading, force, x, at)
    value_in_units(other_terms, other, reading, force, x, at)
    order_in_units(tolerance, limit, curve.at(x).minus(other.at(x)), a.minus(b), force)
    order_in_units(tolerance, limit, other.at(x).minus(curve.at(x)), b.minus(a), force)
  }
}
