// The precision that --places asks for, in the lines beneath a check.
import big { power }
import ./exact { Number }

pub type Places = Int where 0 <= it <= 30

// It has that many places, and is within half a unit of the last. At just half, it's further from
// zero.
spec fn is_nearest(rounded: Number, figure: Number, places: Int) -> Bool {
  unit = power(10, figure.places - places)
  error = rounded.numerator() * unit - figure.numerator()
  rounded.places == places
    and if figure.numerator() < 0 { -unit <= 2 * error < unit } else { -unit < 2 * error <= unit }
}

// Returns a force or a drift as it's printed. This isn't for a reading, which has to be exact.
pub fn shown(figure: Number, places: Size?) -> Number {
  claim if places is some(count) and figure.places > count {
    is_nearest(result, figure, count)
  } else {
    result == figure
  }

  if places is some(count) { figure.rounded(-count, :half_up) } else { figure }
}

// Returns the fewest places, from `least` up, at which a drift is printed as more than its limit.
// The limit is either rounded to as many, or printed in full.
//
// More places can hide what fewer showed, as with 0.151 and 0.149, so each count has to be tried.
// Rounding long numbers that often would be too slow, so this goes through their digits once.
pub fn enough_for(drift: Number, limit: Number, rounds_limit: Bool, least: Places) -> Size {
  require not limit.digits.negative

  most = max(drift.places, limit.places)
  drift_digits = drift.digits_at(most).magnitude.decimal()
  limit_digits = limit.digits_at(most).magnitude.decimal()

  // How far the drift's digits so far are above the limit's. Rounding can't undo a lead of 2.
  var lead = 0
  for exponent in reverse 0..max(most, max(drift_digits.size, limit_digits.size)) {
    (upper, lower) = (digit_at(drift_digits, exponent), digit_at(limit_digits, exponent))
    count = most - exponent - 1  // This many places come before these digits.
    if count >= least and lead + Int(upper >= 5) > Int(rounds_limit and lower >= 5) { return count }
    lead = min(10 * lead + upper - lower, 2)
  }

  max(most, least)
}

// Returns a whole number's digit for that power of ten.
fn digit_at(digits: [u8], exponent: Size) -> Int {
  if exponent < digits.size { digits[digits.size - 1 - exponent] - '0' } else { 0 }
}
