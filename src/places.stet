// The precision that --places asks for, in the lines beneath a check.
import big { power }
import ./exact { Number }
import ./theory/rounding { Figures, leading, nearest }

pub type Places = Int where 0 <= it <= 30

// It has that many places, and is within half a unit of the last. At just half, it's further from
// zero.
spec fn is_nearest(rounded: Number, figure: Number, places: Int) -> Bool {
  unit = power(10, figure.places - places)
  error = rounded.numerator() * unit - figure.numerator()
  rounded.places == places
    and if figure.numerator() < 0 { -unit <= 2 * error < unit } else { -unit < 2 * error <= unit }
}

// Returns a force or a drift as it's printed. This isn't for a reading, which has to be exact.
pub fn shown(figure: Number, places: Size?) -> Number {
  claim if places is some(count) and figure.places > count {
    is_nearest(result, figure, count)
  } else {
    result == figure
  }

  claim if places is some(count) and not figure.digits.negative {
    nearest(figure.fraction(), count).equals(result.fraction())
  }

  count = places else return figure
  rounded = figure.rounded(-count, :half_up)
  proof if not figure.digits.negative {
    (exact, whole) = (figure.fraction(), figure.numerator())
    if figure.places > count {
      rounding.is_nearest_to(exact, whole, figure.places, count, rounded.numerator())
    } else {
      rounding.fits_already(exact, whole, figure.places, count)
    }
  }

  rounded
}

// Returns the fewest places, from `least` up, at which a drift is printed as more than its limit.
// The limit is either rounded to as many, or printed in full.
//
// More places can hide what fewer showed, as with 0.151 and 0.149, so each count has to be tried.
// Rounding long numbers that often would be too slow, so this goes through their digits once.
pub fn enough_for(drift: Number, limit: Number, rounds_limit: Bool, least: Places) -> Size {
  spec figures = Figures { drift: drift.fraction(), limit: limit.fraction(), rounds_limit }
  require not limit.digits.negative
  proved require limit.is_below(drift)
  claim result >= least and figures.show_excess(result)
  claim every fewer in least..result { not figures.show_excess(fewer) }

  most = max(drift.places, limit.places)
  (whole_drift, whole_limit) = (drift.digits_at(most), limit.digits_at(most))
  (drift_digits, limit_digits) = (whole_drift.magnitude.decimal(), whole_limit.magnitude.decimal())
  size = max(most, max(drift_digits.size, limit_digits.size))

  spec upper = whole_drift.value()
  spec lower = whole_limit.value()
  proof {
    rounding.excess_in_full(figures, upper, lower, most, max(most, least))
    rounding.digit_in_decimal(upper, size)
    rounding.digit_in_decimal(lower, size)
  }

  // How far the drift's digits so far are above the limit's. Rounding can't undo a lead of 2.
  var lead = 0
  for exponent in reverse 0..size {
    invariant lead == min(leading(upper, exponent) - leading(lower, exponent), 2)

    // No count that has been passed shows the excess, so the first that does is the fewest.
    invariant every fewer in least..most - exponent { not figures.show_excess(fewer) }

    proof {
      rounding.digit_in_decimal(upper, exponent)
      rounding.digit_in_decimal(lower, exponent)
      rounding.excess_by_digits(figures, upper, lower, most, exponent)
    }

    (high, low) = (digit_at(drift_digits, exponent), digit_at(limit_digits, exponent))
    count = most - exponent - 1  // This many places come before these digits.
    if count >= least and lead + Int(high >= 5) > Int(rounds_limit and low >= 5) { return count }
    lead = min(10 * lead + high - low, 2)
  }

  max(most, least)
}

// Returns a whole number's digit for that power of ten.
fn digit_at(digits: [u8], exponent: Size) -> Int {
  if exponent < digits.size { digits[digits.size - 1 - exponent] - '0' } else { 0 }
}
