// Checks that a curve stays within a tolerance of the one that it replaces.
import ./exact { Number }
import ./polynomial { Polynomial }
import ./range { Range }
import ./search { Prover }
import ./verdict { Verdict }

pub data Baseline { previous: Polynomial, tolerance: Number } where not tolerance.digits.negative

// A reading at which the curves are too far apart. The gap is the larger force minus the smaller.
pub data Excess { reading: Number, force: Number, previous_force: Number, gap: Number }

pub spec fn Excess.is_real(self, curve: Polynomial, baseline: Baseline, range: Range) -> Bool {
  range.holds(@reading)
    and curve.gives(@reading, @force)
    and baseline.previous.gives(@reading, @previous_force)
    and (@gap.is_difference(@force, @previous_force) or @gap.is_difference(@previous_force, @force))
    and baseline.tolerance.is_below(@gap)
}

pub fn check(
  edit prover: Prover,
  curve: Polynomial,
  baseline: Baseline,
  range: Range,
) -> Verdict<Excess> {
  claim if result is :violated(excess) { excess.is_real(curve, baseline, range) }
  claim if result is :proved(_) {
    Prover.search(
      _,
      margin(curve, baseline.previous, baseline.tolerance),
      range,
    ) returned :never_negative(_)
  }

  claim if result is :proved(_) {
    Prover.search(
      _,
      margin(baseline.previous, curve, baseline.tolerance),
      range,
    ) returned :never_negative(_)
  }

  above = prover.search(margin(curve, baseline.previous, baseline.tolerance), range)
  below = prover.search(margin(baseline.previous, curve, baseline.tolerance), range)
  match (above, below) {
    (:never_negative(some_pieces), :never_negative(more)) => :proved(some_pieces + more)
    (:negative_at(reading), _) | (_, :negative_at(reading)) =>
      :violated(excess_near(curve, baseline, range, reading))
    (:undecided(parts), :undecided(more)) => :undecided(range.summarize(parts + more))
    (:undecided(parts), _) | (_, :undecided(parts)) => :undecided(range.summarize(parts))
  }
}

// Returns a polynomial that's negative just where `high` is above `low` by more than the tolerance.
fn margin(high: Polynomial, low: Polynomial, tolerance: Number) -> Polynomial {
  Polynomial.of([tolerance]).sub(high.sub(low))
}

fn excess_at(curve: Polynomial, baseline: Baseline, reading: Number) -> Excess? {
  force = curve.at(reading)
  previous_force = baseline.previous.at(reading)
  is_above = force.compare(previous_force) > 0
  gap = if is_above { force.sub(previous_force) } else { previous_force.sub(force) }
  if gap.compare(baseline.tolerance) <= 0 { return none }
  Excess { reading, force, previous_force, gap }
}

// Rounds an offending reading to as few digits as will still show the violation.
fn excess_near(curve: Polynomial, baseline: Baseline, range: Range, offending: Number) -> Excess {
  claim result.is_real(curve, baseline, range)

  for exponent in reverse -offending.places..range.width().leading_exponent() + 1 {
    reading = range.nearest(offending.rounded(exponent, :half_even))
    if excess_at(curve, baseline, reading) is some(excess) { return excess }
  }

  excess_at(curve, baseline, range.nearest(offending))
    else panic("the search's reading {offending} is within the tolerance")
}
