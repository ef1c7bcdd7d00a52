// What a figure looks like with fewer decimal places, and how its digits tell.
import big { power }
import ../meaning { Fraction }
import ../printed_excess { Figures }
import ./arithmetic
import ./fractions { compare_alike }

// For a figure that isn't negative. A tie goes up.
pub spec fn nearest(figure: Fraction, places: Int) -> Fraction {
  opaque
  scale = power(10, places)
  Fraction { top: (2 * figure.top * scale + figure.bottom) / (2 * figure.bottom), bottom: scale }
}

// A whole number without that many of its last digits.
pub spec fn leading(whole: Int, dropped: Int) -> Int {
  opaque
  whole / power(10, dropped)
}

// The figure is whole / 10^places.
pub spec fn has_digits(figure: Fraction, whole: Int, places: Int) -> Bool {
  whole >= 0 and places >= 0 and whole * figure.bottom == figure.top * power(10, places)
}

proof fn one_more_dropped(whole: Int, dropped: Int) {
  require whole >= 0, dropped >= 0
  claim leading(whole, dropped) >= 0
  claim leading(whole, dropped + 1) == leading(whole, dropped) / 10
  claim leading(whole, dropped + 1) == leading(whole / 10, dropped)
}

pub proof fn digit_in_decimal(whole: Int, exponent: Int) {
  digits = decimal(whole)

  require whole >= 0, exponent >= 0
  decreases exponent

  claim if exponent < digits.size {
    digits[digits.size - 1 - exponent] - '0' == leading(whole, exponent) % 10
  } else {
    leading(whole, exponent) == 0
  }

  claim leading(whole, exponent + 1) == leading(whole, exponent) / 10, leading(whole, exponent) >= 0

  if exponent == 0 { return }
  one_more_dropped(whole, exponent - 1)
  digit_in_decimal(whole / 10, exponent - 1)
}

// The figure is within half a unit of these digits, and at just half they're above it.
pub proof fn is_nearest_to(figure: Fraction, whole: Int, most: Int, places: Int, digits: Int) {
  unit = power(10, most - places)

  require has_digits(figure, whole, most), 0 <= places <= most
  require -unit < 2 * (digits * unit - whole) <= unit

  claim nearest(figure, places) == Fraction { top: digits, bottom: power(10, places) }

  scale = power(10, places)
  big.exponents_add(10, most - places, places)
  arithmetic.keeps_order(2 * whole + unit, 2 * digits * unit, figure.bottom)
  top = 2 * figure.top * scale + figure.bottom
  arithmetic.keeps_order(top, digits * 2 * figure.bottom, unit)
  arithmetic.keeps_order(top, (digits + 1) * 2 * figure.bottom, unit)
}

pub proof fn fits_already(figure: Fraction, whole: Int, most: Int, places: Int) {
  require has_digits(figure, whole, most), most <= places
  claim nearest(figure, places).equals(figure)

  big.exponents_add(10, places - most, most)
  padded = whole * power(10, places - most)
  is_nearest_to(figure, padded, places, places, padded)
}

// Rounding adds one to the leading digits if the next digit is 5 or more.
spec fn carry(whole: Int, exponent: Int) -> Int { Int(leading(whole, exponent) % 10 >= 5) }

proof fn nearest_by_digits(figure: Fraction, whole: Int, most: Int, exponent: Int) {
  places = most - exponent - 1
  digits = leading(whole, exponent + 1) + carry(whole, exponent)

  require has_digits(figure, whole, most), 0 <= exponent < most

  claim nearest(figure, places) == Fraction { top: digits, bottom: power(10, places) }

  one_more_dropped(whole, exponent)
  is_nearest_to(figure, whole, most, places, digits)
}

proof fn is_below_by_digits(figure: Fraction, whole: Int, most: Int, places: Int, digits: Int) {
  require has_digits(figure, whole, most), 0 <= places <= most
  claim figure.is_below(Fraction { top: digits, bottom: power(10, places) })
    == (leading(whole, most - places) < digits)

  (unit, scale) = (power(10, most - places), power(10, places))
  big.exponents_add(10, most - places, places)
  prove (leading(whole, most - places) < digits) == (whole < digits * unit)
}

// The drift is upper / 10^most, and the limit is lower / 10^most.
pub proof fn excess_by_digits(figures: Figures, upper: Int, lower: Int, most: Int, exponent: Int) {
  places = most - exponent - 1
  digits = leading(upper, exponent + 1) + carry(upper, exponent)
  limit_digits = leading(lower, exponent + 1)
    + if figures.rounds_limit { carry(lower, exponent) } else { 0 }

  require has_digits(figures.drift, upper, most), has_digits(figures.limit, lower, most)
  require exponent >= 0

  claim if places >= 0 {
    figures.rounded(places).look_violated() == (limit_digits < digits)
  }

  if places < 0 { return }
  nearest_by_digits(figures.drift, upper, most, exponent)
  is_below_by_digits(figures.limit, lower, most, places, digits)
  arithmetic.keeps_order(limit_digits, digits, power(10, places))
}

// These are the printed figures, though they may have other denominators.
pub proof fn excess_as_printed(figures: Figures, places: Int, printed: Figures) {
  rounded = figures.rounded(places)

  require rounded.drift.equals(printed.drift), rounded.limit.equals(printed.limit)

  claim rounded.look_violated() == printed.look_violated()

  // Swapping a figure for an equal one changes no comparison, so this swaps one at a time.
  compare_alike(rounded.drift, printed.drift, rounded.limit)
  compare_alike(rounded.limit, printed.limit, printed.drift)
}

pub proof fn excess_in_full(figures: Figures, upper: Int, lower: Int, most: Int, places: Int) {
  require has_digits(figures.drift, upper, most), has_digits(figures.limit, lower, most)
  require most <= places
  claim figures.rounded(places).look_violated() == figures.look_violated()

  fits_already(figures.drift, upper, most, places)
  excess_as_printed(figures, places, figures)
}
