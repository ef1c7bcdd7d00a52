// Checks that a curve stays within a tolerance of the one that it replaces.
import ./bundle { Group }
import ./exact { Number }
import ./meaning { Fraction, Interval }
import ./polynomial { Polynomial }
import ./range { Range }
import ./search { Prover }
import ./theory/doubts { one_always_holds }
import ./theory/margins { is_margin }
import ./tolerance { Tolerance }
import ./verdict { Verdict }

pub data Baseline { previous: Polynomial, tolerance: Tolerance }

// A reading at which the curves are too far apart. The gap is the larger force minus the smaller.
pub data Excess {
  reading: Number,
  force: Number,
  previous_force: Number,
  gap: Number,
  allowed: Number,
}

pub spec fn Excess.is_real(self, curve: Polynomial, baseline: Baseline, range: Range) -> Bool {
  Baseline { previous, tolerance } = baseline
  range.holds(@reading)
    and curve.gives(@reading, @force)
    and previous.gives(@reading, @previous_force)
    and (@gap.is_difference(@force, @previous_force) or @gap.is_difference(@previous_force, @force))
    and tolerance.allows_just(@allowed.fraction(), previous, range, @previous_force.fraction())
    and every amount in tolerance.amounts {
      amount.allowance(previous, range, @previous_force.fraction()).is_below(@gap.fraction())
    }
}

// At each of the readings, one of the amounts allows the drift. Full scale is the whole range's.
pub spec fn Baseline.allows(self, curve: Polynomial, range: Range, readings: Interval) -> Bool {
  opaque
  every x: Fraction {
    if readings.has(x) {
      (force, previous_force) = (curve.exact().at(x), @previous.exact().at(x))
      any amount in @tolerance.amounts {
        force.is_near(previous_force, amount.allowance(@previous, range, previous_force))
      }
    }
  }
}

// If it's undecided, the curves are near in each stretch between the ranges that are listed.
pub spec fn is_true(
  verdict: Verdict<Excess>,
  curve: Polynomial,
  baseline: Baseline,
  range: Range,
) -> Bool {
  match verdict {
    :proved(_) => baseline.allows(curve, range, range.interval())
    :violated(excess) => excess.is_real(curve, baseline, range)
    :undecided(listed) => every stretch: Interval {
      if range.is_decided(stretch, listed) { baseline.allows(curve, range, stretch) }
    }
  }
}

pub fn check(
  edit prover: Prover,
  curve: Polynomial,
  baseline: Baseline,
  range: Range,
) -> Verdict<Excess> {
  claim is_true(result, curve, baseline, range)

  floor = baseline.tolerance.allowed(baseline.previous, range, Number.whole(0))
  room_above = margins(curve.sub(baseline.previous), baseline, floor)
  room_below = margins(baseline.previous.sub(curve), baseline, floor)

  above = prover.search(room_above, range)
  below = prover.search(room_below, range)
  match (above, below) {
    (:never_negative(some_pieces), :never_negative(more)) => :proved(some_pieces + more)
    (:negative_at(reading), _) | (_, :negative_at(reading)) =>
      :violated(excess_near(curve, baseline, range, reading))
    (:undecided(_), _) | (_, :undecided(_)) => {
      listed = range.summarize(above.undecided_parts() + below.undecided_parts())
      proof {
        (parts, more) = (above.undecided_parts(), below.undecided_parts())
        doubts.clear_between(room_above, range, parts, listed)
        doubts.clear_between(room_below, range, more, listed)
      }

      :undecided(listed)
    }
  }
}

fn margins(gap: Polynomial, baseline: Baseline, floor: Number) -> List<Group> {
  var groups: List<Group> = [[Polynomial.constant(floor).sub(gap)]]
  for amount in baseline.tolerance.amounts {
    if amount.kind is not :percent_of_force { continue }
    share = baseline.previous.percent(amount.number)
    negated = share.neg()
    groups.push([share.sub(gap), share])
    groups.push([negated.sub(gap), negated])
  }

  groups
}

fn excess_at(curve: Polynomial, baseline: Baseline, range: Range, reading: Number) -> Excess? {
  force = curve.at(reading)
  previous_force = baseline.previous.at(reading)
  is_above = force.compare(previous_force) > 0
  gap = if is_above { force.sub(previous_force) } else { previous_force.sub(force) }
  allowed = baseline.tolerance.allowed(baseline.previous, range, previous_force)
  if gap.compare(allowed) <= 0 { return none }
  Excess { reading, force, previous_force, gap, allowed }
}

// Rounds an offending reading to a short one that still shows the violation. At worst, a fine
// enough rounding leaves it as it is.
fn excess_near(curve: Polynomial, baseline: Baseline, range: Range, offending: Number) -> Excess {
  claim result.is_real(curve, baseline, range)
  claim excess_at.calls.size <= 128  // That's however long the numbers are.

  for exponent in range.exponents_to_try() {
    reading = range.nearest(offending.rounded(exponent, :half_even))
    if excess_at(curve, baseline, range, reading) is some(excess) { return excess }
  }

  panic("the search's reading {offending} is within the tolerance")
}
