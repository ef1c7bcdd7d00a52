// The precision that --places asks for, in the lines beneath a check.
import big { power }
import ./exact { Number }
import ./theory/rounding { nearest }

pub type Places = Int where 0 <= it <= 30

// It has that many places, and is within half a unit of the last. At just half, it's further from
// zero.
spec fn is_nearest(rounded: Number, figure: Number, places: Int) -> Bool {
  unit = power(10, figure.places - places)
  error = rounded.numerator() * unit - figure.numerator()
  rounded.places == places
    and if figure.numerator() < 0 { -unit <= 2 * error < unit } else { -unit < 2 * error <= unit }
}

// Returns a force or a drift as it's printed. This isn't for a reading, which has to be exact.
pub fn shown(figure: Number, places: Size?) -> Number {
  claim if places is some(count) and figure.places > count {
    is_nearest(result, figure, count)
  } else {
    result == figure
  }

  claim if places is some(count) and not figure.digits.negative {
    nearest(figure.fraction(), count).equals(result.fraction())
  }

  count = places else return figure
  rounded = figure.rounded(-count, :half_up)
  proof if not figure.digits.negative {
    (exact, whole) = (figure.fraction(), figure.numerator())
    if figure.places > count {
      rounding.is_nearest_to(exact, whole, figure.places, count, rounded.numerator())
    } else {
      rounding.fits_already(exact, whole, figure.places, count)
    }
  }

  rounded
}
