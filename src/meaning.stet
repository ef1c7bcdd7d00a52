// What the claims mean by a curve that rises, or stays near another. They speak of every rational
// reading, and nothing here mentions slopes, Bernstein coefficients or halving.
import big { power }

pub spec data Fraction { top: Int, bottom: Int } where bottom > 0

pub spec fn Fraction.is_below(self, other: Fraction) -> Bool {
  @top * other.bottom < other.top * @bottom
}

pub spec fn Fraction.equals(self, other: Fraction) -> Bool {
  @top * other.bottom == other.top * @bottom
}

pub spec fn Fraction.minus(self, other: Fraction) -> Fraction {
  Fraction { top: @top * other.bottom - other.top * @bottom, bottom: @bottom * other.bottom }
}

pub spec fn Fraction.times(self, other: Fraction) -> Fraction {
  Fraction { top: @top * other.top, bottom: @bottom * other.bottom }
}

pub spec fn Fraction.percent_of(self, whole: Fraction) -> Fraction {
  Fraction { top: @top * whole.top, bottom: 100 * @bottom * whole.bottom }
}

pub spec fn Fraction.abs(self) -> Fraction { Fraction { top: max(@top, -@top), bottom: @bottom } }

pub spec fn larger(a: Fraction, b: Fraction) -> Fraction {
  if a.is_below(b) { b } else { a }
}

// Exactly digits * 10^exponent. A power whose exponent is negative is 1.
pub spec fn scientific(digits: Int, exponent: Int) -> Fraction {
  Fraction { top: digits * power(10, exponent), bottom: power(10, -exponent) }
}

pub spec fn Fraction.is_near(self, other: Fraction, tolerance: Fraction) -> Bool {
  not tolerance.is_below(@minus(other)) and not tolerance.is_below(other.minus(self))
}

// The readings from low / scale to high / scale.
pub spec data Interval { low: Int, high: Int, scale: Int } where scale > 0

pub spec fn Interval.has(self, x: Fraction) -> Bool {
  @low * x.bottom <= x.top * @scale <= @high * x.bottom
}

// The coefficient of x^i is terms[i] / scale.
pub spec data Curve { terms: List<Int>, scale: Int } where scale > 0

// The value at top / bottom, times bottom^degree to clear the fractions.
pub spec fn cleared(terms: [Int], top: Int, bottom: Int) -> Int {
  if terms.is_empty() { return 0 }
  terms[0] * power(bottom, terms.size - 1) + top * cleared(terms[1..], top, bottom)
}

pub spec fn Curve.at(self, x: Fraction) -> Fraction {
  Fraction {
    top: cleared(@terms, x.top, x.bottom),
    bottom: @scale * power(x.bottom, @terms.size - 1),
  }
}

// Every higher reading gives a higher force.
pub spec fn Curve.rises(self, readings: Interval) -> Bool {
  opaque
  every x: Fraction {
    every y: Fraction {
      if readings.has(x) and readings.has(y) and x.is_below(y) { @at(x).is_below(@at(y)) }
    }
  }
}

// No reading takes the two forces further apart than the tolerance.
pub spec fn Curve.stays_near(self, other: Curve, tolerance: Fraction, readings: Interval) -> Bool {
  opaque
  every x: Fraction {
    if readings.has(x) { @at(x).is_near(other.at(x), tolerance) }
  }
}

// Every other claim would still hold if these definitions asked too little. They refuse x² / 2
// from -1 to 2, which falls at first and ends 2 away from zero.
pub proof fn worked_example() {
  curve = Curve { terms: [0, 0, 1], scale: 2 }
  readings = Interval { low: -10, high: 20, scale: 10 }
  claim curve.at(scientific(-3, -1)).equals(scientific(45, -3))
  claim not curve.rises(readings)
  claim not Curve { terms: [5], scale: 1 }.rises(readings)
  claim not curve.stays_near(Curve { terms: [0], scale: 1 }, scientific(1999, -3), readings)

  (low, zero, high) = (
    Fraction { top: -1, bottom: 1 },
    Fraction { top: 0, bottom: 1 },
    Fraction { top: 2, bottom: 1 },
  )
  prove readings.has(low), readings.has(zero), readings.has(high), low.is_below(zero)
}
