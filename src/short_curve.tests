import sim
import ./bernstein
import ./exact { Number }
import ./helpers { any_curve, any_range, exact_curve, exact_range, signed_value }

fn expect_general_form(curve: [Short], range: ShortRange) {
  var units = Units(range.reach(), range.exponent)
  units.cover(curve)
  degree = curve.size - 1
  if units.bits_for_bernstein(degree) > 512 { return }

  var terms = [wide.zero<8>(); max_terms]
  units.add_terms(edit terms, curve, 1)
  to_bernstein(edit terms[..curve.size], range)
  expect wide.bits_in(terms) + 5 <= max(units.bits_for_bernstein(degree), 5)

  polynomial = exact_curve(curve)
  whole = exact_range(range)
  places = polynomial.places + degree * max(whole.low.places, whole.high.places)
  for i, digits in bernstein.coefficients(polynomial, whole) {
    found = signed_value(terms[i].limbs)
    if found.is_zero() {
      expect digits.is_zero()
    } else {
      expect Number.scientific(found, units.exponent).compare(Number { digits, places }) == 0
    }
  }
}

test "the Bernstein form is the general code's" (_round: u8) {
  range = any_range(sim.one_of([1, 4, 7, 18]))
  expect_general_form(any_curve(range, Sim.below(sim.one_of([6, max_terms]))), range)
}

test "the largest terms stay within their bound" {
  curve = List.filled(each(1, 2, 8, max_terms), Short { digits: (1 << 59) - 1, exponent: 0 })
  expect_general_form(curve, ShortRange { low: each(-1, 0), high: each(1, 255), exponent: 0 })
}
