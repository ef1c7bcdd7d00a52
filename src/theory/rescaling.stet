// A curve is the same curve when its readings and forces are counted in other units.
import big { power }
import ../meaning { Curve, Fraction, Interval, cleared }
import ./algebra { common_factor }
import ./arithmetic { bases_multiply, exponents_multiply }
import ./fractions { compare_alike }

pub spec fn whole_curve(terms: [Int]) -> Curve { Curve { terms, scale: 1 } }

// These are the curve's terms, in those units of reading and force.
pub spec fn are_in_units(terms: [Int], curve: Curve, reading: Fraction, force: Fraction) -> Bool {
  degree = terms.size - 1
  terms.size == curve.terms.size
    and reading.top > 0
    and force.top > 0
    and every i in 0..terms.size {
      curve.terms[i] * force.bottom * power(reading.top, i) * power(reading.bottom, degree - i)
        == terms[i] * (force.top * curve.scale * power(reading.bottom, degree))
    }
}

pub proof fn value_in_units(
  terms: [Int],
  curve: Curve,
  reading: Fraction,
  force: Fraction,
  x: Fraction,
  counted: Fraction,
) {
  require are_in_units(terms, curve, reading, force), x.equals(counted.times(reading))
  claim curve.at(x).equals(whole_curve(terms).at(counted).times(force))

  degree = terms.size - 1
  unit = force.top * curve.scale * power(reading.bottom, degree)
  algebra.change_units(
    curve.terms, force.bottom, terms, unit, reading.top, reading.bottom, counted.top,
    counted.bottom,
  )
  bases_multiply(counted.bottom, reading.bottom, degree)
  value = curve.at(counted.times(reading))
  prove value.equals(whole_curve(terms).at(counted).times(force))
  equal_readings(curve, x, counted.times(reading))
  compare_alike(curve.at(x), value, whole_curve(terms).at(counted).times(force))
}

// A force doesn't depend on how its reading is written.
pub proof fn equal_readings(curve: Curve, x: Fraction, y: Fraction) {
  require x.equals(y)
  claim curve.at(x).equals(curve.at(y))

  common_factor(curve.terms, x.top, x.bottom, y.bottom)
  common_factor(curve.terms, y.top, y.bottom, x.bottom)
}

// Both sides of `are_in_units` have the same number of zeros, if the units are powers of ten.
pub proof fn count_zeros(
  exponent: Int,
  places: Int,
  reading: Int,
  force: Int,
  i: Int,
  degree: Int,
) {
  zeros = exponent + i * reading - force
  (top, bottom) = (power(10, reading), power(10, -reading))

  require zeros >= 0, places >= 0, exponent + places >= 0, 0 <= i <= degree

  claim power(10, exponent + places) * power(10, -force) * power(top, i) * power(bottom, degree - i)
    == power(10, zeros) * power(10, force) * power(10, places) * power(bottom, degree)

  (up, down) = (max(reading, 0), max(-reading, 0))
  prove top == power(10, up), bottom == power(10, down)
  prove power(10, force) == power(10, max(force, 0)), power(10, -force) == power(10, max(-force, 0))
  exponents_multiply(10, up, i)
  exponents_multiply(10, down, degree - i)
  exponents_multiply(10, down, degree)
  four_exponents_add(exponent + places, max(-force, 0), i * up, (degree - i) * down)
  four_exponents_add(zeros, max(force, 0), places, degree * down)
  prove exponent + places + max(-force, 0) + i * up + (degree - i) * down
    == zeros + max(force, 0) + places + degree * down
}

proof fn four_exponents_add(a: Int, b: Int, c: Int, d: Int) {
  require a >= 0, b >= 0, c >= 0, d >= 0
  claim power(10, a) * power(10, b) * power(10, c) * power(10, d) == power(10, a + b + c + d)

  big.exponents_add(10, a, b)
  big.exponents_add(10, a + b, c)
  big.exponents_add(10, a + b + c, d)
}
