// Does what rising.check and drift.check do, for a sensor whose numbers are short. It fails with
// TooLong wherever it can't be sure of giving their answer.
import ./evidence { Dip, Excess, TooLong }
import ./short { Short, ShortRange }
import ./short_curve { Units, constant_to_bernstein, to_bernstein }
import ./short_search { Outcome, ShortProver }
import ./verdict { Verdict }
import ./wide { max_limbs }

pub simd fn rising(edit prover: ShortProver, curve: [Short], range: ShortRange) -> Verdict<Dip> {
  var units = Units(range.reach(), range.exponent)
  units.cover(curve)
  bits = units.bits_for_bernstein(curve.size - 1)
  if bits > 64 * max_limbs { fail TooLong {} }
  outcome = if bits <= 64 * 4 {
    search_slope<4>(edit prover, curve, range, units)
  } else {
    search_slope<max_limbs>(edit prover, curve, range, units)
  }

  match outcome {
    none => :violated(evidence.dip_across(curve, range) else panic("the curve doesn't end higher"))
    some(:never_negative(pieces)) => :proved(pieces)
    some(:negative_at(place)) => :violated(evidence.dip_around(curve, range, place))
    some(:unsure) => fail TooLong {}
  }
}

// Returns none if the curve ends no higher than it starts.
inline fn search_slope<n>(
  edit prover: ShortProver,
  curve: [Short],
  range: ShortRange,
  units: Units,
) -> Outcome? {
  if curve.size == 1 { return none }

  var terms = [wide.zero<n>(); short.max_terms]
  edit slope = terms[..curve.size - 1]
  for power in 1..curve.size {
    units.add_term(edit slope[power - 1], curve[power], power, 1)
    slope[power - 1].multiply(u64(power))
  }

  to_bernstein(edit slope, range)

  // The curve's whole rise is a positive multiple of this sum.
  var sum = wide.zero<n>()
  for value in slope { sum.add(value) }
  if sum.is_positive() { prover.search(slope) } else { none }
}

pub data Curves { curve: [Short], previous: [Short], tolerance: Short }

fn Curves.size(self) -> Size { max(@curve.size, @previous.size) }

pub simd fn drift(edit prover: ShortProver, curves: Curves, range: ShortRange) -> Verdict<Excess> {
  var units = Units(range.reach(), range.exponent)
  units.cover(curves.curve)
  units.cover(curves.previous)
  units.cover([curves.tolerance])
  bits = units.bits_for_bernstein(curves.size() - 1)
  if bits > 64 * max_limbs { fail TooLong {} }
  outcome = if bits <= 64 * 4 {
    search_margins<4>(edit prover, curves, range, units)
  } else {
    search_margins<max_limbs>(edit prover, curves, range, units)
  }

  match outcome {
    :never_negative(pieces) => :proved(pieces)
    :negative_at(place) =>
      :violated(evidence.excess_near(curves.curve, curves.previous, curves.tolerance, range, place))
    :unsure => fail TooLong {}
  }
}

// Searches the tolerance minus the drift, and then the tolerance plus the drift.
inline fn search_margins<n>(
  edit prover: ShortProver,
  curves: Curves,
  range: ShortRange,
  units: Units,
) -> Outcome {
  var terms = [wide.zero<n>(); short.max_terms]
  edit margin = terms[..curves.size()]
  units.add_terms(edit margin, curves.previous, 1)
  units.add_terms(edit margin, curves.curve, -1)
  units.add_term(edit margin[0], curves.tolerance, 0, 1)
  to_bernstein(edit margin, range)

  above = prover.search(margin)
  :never_negative(some_pieces) = above else return above

  var twice_tolerance = wide.zero<n>()
  units.add_term(edit twice_tolerance, curves.tolerance, 0, 2)
  constant_to_bernstein(edit twice_tolerance, margin.size - 1)
  for edit value in margin { value.subtract_from(twice_tolerance) }
  below = prover.search(margin)
  if below is :never_negative(more) { :never_negative(some_pieces + more) } else { below }
}
