// Checks that a curve stays within a tolerance of the one that it replaces.
import ./bundle { Group }
import ./exact { Number }
import ./meaning { Interval }
import ./polynomial { Polynomial }
import ./range { Range }
import ./search { Prover }
import ./theory/doubts { one_always_holds }
import ./theory/margins { is_margin }
import ./verdict { Verdict }

pub data Baseline { previous: Polynomial, tolerance: Number } where not tolerance.digits.negative

// A reading at which the curves are too far apart. The gap is the larger force minus the smaller.
pub data Excess { reading: Number, force: Number, previous_force: Number, gap: Number }

pub spec fn Excess.is_real(self, curve: Polynomial, baseline: Baseline, range: Range) -> Bool {
  range.holds(@reading)
    and curve.gives(@reading, @force)
    and baseline.previous.gives(@reading, @previous_force)
    and (@gap.is_difference(@force, @previous_force) or @gap.is_difference(@previous_force, @force))
    and baseline.tolerance.is_below(@gap)
}

pub spec fn Baseline.allows(self, curve: Polynomial, readings: Interval) -> Bool {
  curve.exact().stays_near(@previous.exact(), @tolerance.fraction(), readings)
}

// If it's undecided, the curves are near in each stretch between the ranges that are listed.
pub spec fn is_true(
  verdict: Verdict<Excess>,
  curve: Polynomial,
  baseline: Baseline,
  range: Range,
) -> Bool {
  match verdict {
    :proved(_) => baseline.allows(curve, range.interval())
    :violated(excess) => excess.is_real(curve, baseline, range)
    :undecided(listed) => every stretch: Interval {
      if range.is_decided(stretch, listed) { baseline.allows(curve, stretch) }
    }
  }
}

pub fn check(
  edit prover: Prover,
  curve: Polynomial,
  baseline: Baseline,
  range: Range,
) -> Verdict<Excess> {
  claim is_true(result, curve, baseline, range)
  claim if result is :proved(_) {
    Prover.search(
      _,
      [[margin(curve, baseline.previous, baseline.tolerance)]],
      range,
    ) returned :never_negative(_)
  }

  claim if result is :proved(_) {
    Prover.search(
      _,
      [[margin(baseline.previous, curve, baseline.tolerance)]],
      range,
    ) returned :never_negative(_)
  }

  room_above: [Group; 1] = [[margin(curve, baseline.previous, baseline.tolerance)]]
  room_below: [Group; 1] = [[margin(baseline.previous, curve, baseline.tolerance)]]
  prove every stretch: Interval {
    if one_always_holds(room_above, stretch) and one_always_holds(room_below, stretch) {
      baseline.allows(curve, stretch)
    }
  }

  above = prover.search(room_above, range)
  below = prover.search(room_below, range)
  match (above, below) {
    (:never_negative(some_pieces), :never_negative(more)) => :proved(some_pieces + more)
    (:negative_at(reading), _) | (_, :negative_at(reading)) =>
      :violated(excess_near(curve, baseline, range, reading))
    (:undecided(_), _) | (_, :undecided(_)) => {
      listed = range.summarize(above.undecided_parts() + below.undecided_parts())
      proof {
        (parts, more) = (above.undecided_parts(), below.undecided_parts())
        doubts.clear_between(room_above, range, parts, listed)
        doubts.clear_between(room_below, range, more, listed)
      }

      :undecided(listed)
    }
  }
}

fn margin(high: Polynomial, low: Polynomial, tolerance: Number) -> Polynomial {
  claim is_margin(result.exact().terms, high.exact(), low.exact(), tolerance.fraction())

  gap = high.sub(low)
  room = Polynomial.constant(tolerance).sub(gap)
  proof margins.margin_by_differences(
    room.exact(),
    gap.exact(),
    high.exact(),
    low.exact(),
    tolerance.fraction(),
  )
  room
}

fn excess_at(curve: Polynomial, baseline: Baseline, reading: Number) -> Excess? {
  force = curve.at(reading)
  previous_force = baseline.previous.at(reading)
  is_above = force.compare(previous_force) > 0
  gap = if is_above { force.sub(previous_force) } else { previous_force.sub(force) }
  if gap.compare(baseline.tolerance) <= 0 { return none }
  Excess { reading, force, previous_force, gap }
}

// Rounds an offending reading to a short one that still shows the violation. At worst, a fine
// enough rounding leaves it as it is.
fn excess_near(curve: Polynomial, baseline: Baseline, range: Range, offending: Number) -> Excess {
  claim result.is_real(curve, baseline, range)
  claim excess_at.calls.size <= 128  // That's however long the numbers are.

  for exponent in range.exponents_to_try() {
    reading = range.nearest(offending.rounded(exponent, :half_even))
    if excess_at(curve, baseline, reading) is some(excess) { return excess }
  }

  panic("the search's reading {offending} is within the tolerance")
}
