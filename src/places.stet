// The precision that --places asks for, in the lines beneath a check.
import ./exact { Number }

pub type Places = Int where 0 <= it <= 30

// Returns a force or a drift as it's printed. This isn't for a reading, which has to be exact.
pub fn shown(figure: Number, places: Places?) -> Number {
  if places is some(count) { figure.rounded(-count, :half_up) } else { figure }
}
