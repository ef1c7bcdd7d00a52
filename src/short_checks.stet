// Does what rising.check and drift.check do, for a sensor whose numbers are short. It fails with
// NeedsGeneralCode wherever it can't be sure of giving their answer.
import ./evidence { Dip, Excess }
import ./short { NeedsGeneralCode, Short, ShortRange, curve_of, max_terms }
import ./short_curve { Units, constant_to_bernstein, to_bernstein }
import ./short_search { Outcome, ShortProver }
import ./theory/blends { is_clear }
import ./theory/forms { factorial, form }
import ./theory/margins { whole_margin }
import ./theory/rescaling { whole_curve }
import ./theory/sizes { all_within }
import ./theory/slope as slopes { is_constant, slope_of }
import ./theory/twos_complement { radix }
import ./verdict { Verdict }
import ./wide { Wide, exact_values, max_limbs }

pub spec fn is_true_of_rise(verdict: Verdict<Dip>, curve: [Short], range: ShortRange) -> Bool {
  match verdict {
    :proved(_) => curve_of(curve).rises(range.interval())
    :violated(dip) => dip.is_real(curve, range)
    :undecided(_) => false
  }
}

pub simd fn rising(edit prover: ShortProver, curve: [Short], range: ShortRange) -> Verdict<Dip> {
  claim if succeeds { is_true_of_rise(result, curve, range) }

  var units = Units(range.reach(), range.exponent)
  units.cover(curve)
  bits = units.bits_for_bernstein(curve.size - 1)
  if bits > 64 * max_limbs { fail NeedsGeneralCode {} }
  outcome = if bits <= 64 * 4 {
    search_slope<4>(edit prover, curve, range, units)
  } else {
    search_slope<max_limbs>(edit prover, curve, range, units)
  }

  match outcome {
    none => :violated(evidence.dip_across(curve, range) else panic("the curve doesn't end higher"))
    some(:never_negative(pieces)) => :proved(pieces)
    some(:negative_at(point)) => :violated(evidence.dip_around(curve, range, point))
    some(:unsure) => fail NeedsGeneralCode {}
  }
}

// Returns none if the curve ends no higher than it starts.
inline fn search_slope<n>(
  edit prover: ShortProver,
  curve: [Short],
  range: ShortRange,
  units: Units,
) -> Outcome? {
  proved require 0 < curve.size <= max_terms, units.covers(curve), units.suit(range)
  proved require units.have_room(curve.size - 1, n)
  claim if result is some(:never_negative(_)) { curve_of(curve).rises(range.interval()) }

  if curve.size == 1 { return none }

  spec wanted = slope_of(units.terms(curve))
  var terms = [wide.zero<n>(); max_terms]
  edit slope = terms[..curve.size - 1]
  for power in 1..curve.size {
    invariant every k in 0..slope.size {
      slope[k].exact() == if k < power - 1 { wanted[k] } else { 0 }
    }

    units.add_term(edit slope[power - 1], curve[power], power, 1)
    slope[power - 1].multiply(u64(power))
  }

  prove exact_values(slope) == wanted
  to_bernstein(edit slope, range)
  spec limit = slope_limit(units, curve)
  proof {
    slope_fits(units, curve, range, n)
    wide.all_are_exact(slope, limit)
  }

  // The curve's whole rise is a positive multiple of this sum.
  var sum = wide.zero<n>()
  for i, value in slope {
    invariant -i * limit <= sum.exact() <= i * limit

    sum.add(value)
  }

  if not sum.is_positive() { return none }
  proof rises_if_clear(units, curve, range)
  prover.search(slope)
}

// No Bernstein coefficient of the slope has a larger magnitude.
spec fn slope_limit(units: Units, curve: [Short]) -> Int {
  if is_constant(units.terms(curve)) {
    0
  } else {
    factorial(curve.size - 1) * (max_terms - 1) * units.largest()
  }
}

proof fn slope_fits(units: Units, curve: [Short], range: ShortRange, width: Int) {
  require 1 < curve.size <= max_terms, units.covers(curve), units.suit(range)
  require units.have_room(curve.size - 1, width)

  (slope, limit) = (slope_of(units.terms(curve)), slope_limit(units, curve))
  claim all_within(form(slope, range.counted()), limit)
  claim 2 * limit < radix(width) and 2 * slope.size * limit < radix(width)

  short_curve.covered_terms(units, curve)
  sizes.slope_is_within(units.terms(curve), units.reach(), units.largest(), max_terms - 1)
  largest = if is_constant(units.terms(curve)) { 0 } else { (max_terms - 1) * units.largest() }
  sizes.form_is_within(slope, range.counted(), units.reach(), largest)
}

proof fn rises_if_clear(units: Units, curve: [Short], range: ShortRange) {
  terms = units.terms(curve)
  is_cleared = is_clear(form(slope_of(terms), range.counted()))

  require units.covers(curve), units.suit(range), not is_constant(terms)

  claim if is_cleared { curve_of(curve).rises(range.interval()) }

  if not is_cleared { return }
  forms.clear_form(slope_of(terms), range.counted())
  slopes.rises_by_slope(whole_curve(terms), range.counted())
  short_curve.covered_terms(units, curve)
  rescaling.rises_in_units(terms, curve_of(curve), units.reading(), units.force(), range.counted())
}

pub data Curves { curve: [Short], previous: [Short], tolerance: Short }

fn Curves.size(self) -> Size { max(@curve.size, @previous.size) }

pub spec fn Curves.stay_near(self, range: ShortRange) -> Bool {
  curve_of(@curve).stays_near(curve_of(@previous), @tolerance.fraction(), range.interval())
}

pub spec fn is_true_of_drift(verdict: Verdict<Excess>, curves: Curves, range: ShortRange) -> Bool {
  match verdict {
    :proved(_) => curves.stay_near(range)
    :violated(excess) => excess.is_real(curves.curve, curves.previous, curves.tolerance, range)
    :undecided(_) => false
  }
}

spec fn Curves.are_covered(self, units: Units) -> Bool {
  0 < @curve.size <= max_terms
    and 0 < @previous.size <= max_terms
    and units.covers(@curve)
    and units.covers(@previous)
    and units.covers([@tolerance])
}

spec fn Curves.margin(self, units: Units) -> [Int] {
  whole_margin(units.terms(@curve), units.terms(@previous), units.term(@tolerance, 0))
}

spec fn Curves.swapped(self) -> Curves { Curves { ..self, curve: @previous, previous: @curve } }

pub simd fn drift(edit prover: ShortProver, curves: Curves, range: ShortRange) -> Verdict<Excess> {
  require curves.curve.size > 0, curves.previous.size > 0
  claim if succeeds { is_true_of_drift(result, curves, range) }

  var units = Units(range.reach(), range.exponent)
  units.cover(curves.curve)
  units.cover(curves.previous)
  units.cover([curves.tolerance])
  bits = units.bits_for_bernstein(curves.size() - 1)
  if bits > 64 * max_limbs { fail NeedsGeneralCode {} }
  outcome = if bits <= 64 * 4 {
    search_margins<4>(edit prover, curves, range, units)
  } else {
    search_margins<max_limbs>(edit prover, curves, range, units)
  }

  match outcome {
    :never_negative(pieces) => :proved(pieces)
    :negative_at(point) =>
      :violated(evidence.excess_near(curves.curve, curves.previous, curves.tolerance, range, point))
    :unsure => fail NeedsGeneralCode {}
  }
}

// Searches the tolerance minus the drift, and then the tolerance plus the drift.
inline fn search_margins<n>(
  edit prover: ShortProver,
  curves: Curves,
  range: ShortRange,
  units: Units,
) -> Outcome {
  proved require curves.are_covered(units), units.suit(range), units.have_room(curves.size() - 1, n)
  claim if result is :never_negative(_) { curves.stay_near(range) }

  spec limit = margin_limit(units, curves)
  proof {
    margin_fits(units, curves, range, n)
    margin_fits(units, curves.swapped(), range, n)
  }

  var terms = [wide.zero<n>(); max_terms]
  edit margin = terms[..curves.size()]
  units.add_terms(edit margin, curves.previous, 1)
  units.add_terms(edit margin, curves.curve, -1)
  units.add_term(edit margin[0], curves.tolerance, 0, 1)
  prove exact_values(margin) == curves.margin(units)
  to_bernstein(edit margin, range)
  proof wide.all_are_exact(margin, limit)

  above = prover.search(margin)
  :never_negative(some_pieces) = above else return above

  var twice_tolerance = wide.zero<n>()
  units.add_term(edit twice_tolerance, curves.tolerance, 0, 2)
  constant_to_bernstein(edit twice_tolerance, margin.size - 1)
  subtract_each(edit margin, twice_tolerance)
  proof margins.other_margin(
    units.terms(curves.curve),
    units.terms(curves.previous),
    units.term(curves.tolerance, 0),
    range.counted(),
  )
  prove exact_values(margin) == form(curves.swapped().margin(units), range.counted())
  proof {
    wide.all_are_exact(margin, limit)
    near_if_clear(units, curves, range)
  }

  below = prover.search(margin)
  if below is :never_negative(more) { :never_negative(some_pieces + more) } else { below }
}

inline fn subtract_each<n>(edit numbers: [Wide<n>], from: Wide<n>) {
  claim every k in 0..numbers.size {
    exact_values(numbers)[k] == from.exact() - exact_values(old numbers)[k]
  }

  for edit number in numbers { number.subtract_from(from) }
}

// No Bernstein coefficient of a margin has a larger magnitude.
spec fn margin_limit(units: Units, curves: Curves) -> Int {
  factorial(curves.size() - 1) * max_terms * 3 * units.largest()
}

proof fn margin_fits(units: Units, curves: Curves, range: ShortRange, width: Int) {
  require curves.are_covered(units), units.suit(range), units.have_room(curves.size() - 1, width)
  claim all_within(form(curves.margin(units), range.counted()), margin_limit(units, curves))
  claim 2 * margin_limit(units, curves) < radix(width)

  short_curve.covered_terms(units, curves.curve)
  short_curve.covered_terms(units, curves.previous)
  short_curve.covered_constant(units, curves.tolerance)
  sizes.form_is_within(curves.margin(units), range.counted(), units.reach(), 3 * units.largest())
  mul_monotonic(curves.size(), max_terms, factorial(curves.size() - 1) * units.largest())
}

proof fn near_if_clear(units: Units, curves: Curves, range: ShortRange) {
  (above, below) = (curves.margin(units), curves.swapped().margin(units))
  are_cleared = is_clear(form(above, range.counted())) and is_clear(form(below, range.counted()))

  require curves.are_covered(units), units.suit(range)

  claim if are_cleared { curves.stay_near(range) }

  if not are_cleared { return }
  (now, before, allowed) =
    (units.terms(curves.curve), units.terms(curves.previous), units.term(curves.tolerance, 0))
  margins.near_by_forms(now, before, allowed, range.counted())
  short_curve.covered_terms(units, curves.curve)
  short_curve.covered_terms(units, curves.previous)
  short_curve.covered_constant(units, curves.tolerance)
  rescaling.near_in_units(
    now,
    curve_of(curves.curve),
    before,
    curve_of(curves.previous),
    allowed,
    curves.tolerance.fraction(),
    units.reading(),
    units.force(),
    range.counted(),
  )
}
