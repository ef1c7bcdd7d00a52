// The precision that --places asks for, in the lines beneath a check.
import big { power }
import ./exact { Number }

pub type Places = Int where 0 <= it <= 30

// It has that many places, and is within half a unit of the last. At just half, it's further from
// zero.
spec fn is_nearest(rounded: Number, figure: Number, places: Int) -> Bool {
  unit = power(10, figure.places - places)
  error = rounded.numerator() * unit - figure.numerator()
  rounded.places == places
    and if figure.numerator() < 0 { -unit <= 2 * error < unit } else { -unit < 2 * error <= unit }
}

// Returns a force or a drift as it's printed. This isn't for a reading, which has to be exact.
pub fn shown(figure: Number, places: Places?) -> Number {
  claim if places is some(count) and figure.places > count {
    is_nearest(result, figure, count)
  } else {
    result == figure
  }

  if places is some(count) { figure.rounded(-count, :half_up) } else { figure }
}
