// Checks that a curve stays within a tolerance of the one that it replaces.
import ./bundle { Group }
import ./exact { Number }
import ./grid { Grid }
import ./meaning { Fraction, Interval }
import ./places { Places }
import ./polynomial { Polynomial }
import ./range { Range }
import ./search { Prover }
import ./theory/allowances { are_margins }
import ./theory/doubts
import ./tolerance { Tolerance }
import ./verdict { Verdict }

pub data Baseline { previous: Polynomial, tolerance: Tolerance }

// A reading at which the curves are too far apart. The gap is the larger force minus the smaller.
pub data Excess {
  reading: Number,
  force: Number,
  previous_force: Number,
  gap: Number,
  allowed: Number,
}

pub spec fn Excess.is_real(self, curve: Polynomial, baseline: Baseline, range: Range) -> Bool {
  Baseline { previous, tolerance } = baseline
  range.holds(@reading)
    and curve.gives(@reading, @force)
    and previous.gives(@reading, @previous_force)
    and (@gap.is_difference(@force, @previous_force) or @gap.is_difference(@previous_force, @force))
    and tolerance.allows_just(@allowed.fraction(), previous, range, @previous_force.fraction())
    and every amount in tolerance.amounts {
      amount.allowance(previous, range, @previous_force.fraction()).is_below(@gap.fraction())
    }
}

// One of the amounts allows the drift at that reading.
pub spec fn Baseline.allows_at(self, curve: Polynomial, range: Range, x: Fraction) -> Bool {
  opaque
  (force, previous_force) = (curve.exact().at(x), @previous.exact().at(x))
  any amount in @tolerance.amounts {
    force.is_near(previous_force, amount.allowance(@previous, range, previous_force))
  }
}

// Full scale is the whole range's, even if the readings are only a stretch of it.
pub spec fn Baseline.allows(self, curve: Polynomial, range: Range, readings: Interval) -> Bool {
  opaque
  every x: Fraction {
    if readings.has(x) { @allows_at(curve, range, x) }
  }
}

// If it's undecided, the curves are near in each stretch between the ranges that are listed.
pub spec fn is_true(
  verdict: Verdict<Excess>,
  curve: Polynomial,
  baseline: Baseline,
  range: Range,
) -> Bool {
  match verdict {
    :proved(_) => baseline.allows(curve, range, range.interval())
    :violated(excess) => excess.is_real(curve, baseline, range)
    :undecided(listed) => every stretch: Interval {
      if range.is_decided(stretch, listed) { baseline.allows(curve, range, stretch) }
    }
  }
}

pub fn check(
  edit prover: Prover,
  curve: Polynomial,
  baseline: Baseline,
  range: Range,
) -> Verdict<Excess> {
  claim is_true(result, curve, baseline, range)
  claim if result is :proved(_) {
    Prover.search(
      _,
      margins(curve, baseline.previous, baseline, range),
      range,
    ) returned :never_negative(_)
  }

  claim if result is :proved(_) {
    Prover.search(
      _,
      margins(baseline.previous, curve, baseline, range),
      range,
    ) returned :never_negative(_)
  }

  room_above = margins(curve, baseline.previous, baseline, range)
  room_below = margins(baseline.previous, curve, baseline, range)
  proof allowances.near_by_groups(room_above, room_below, curve, baseline, range)

  above = prover.search(room_above, range)
  below = prover.search(room_below, range)
  match (above, below) {
    (:never_negative(some_pieces), :never_negative(more)) => :proved(some_pieces + more)
    (:negative_at(reading), _) | (_, :negative_at(reading)) =>
      :violated(excess_near(curve, baseline, range, reading))
    (:undecided(_), _) | (_, :undecided(_)) => {
      listed = range.summarize(above.undecided_parts() + below.undecided_parts())
      proof {
        (parts, more) = (above.undecided_parts(), below.undecided_parts())
        doubts.clear_between(room_above, range, parts, listed)
        doubts.clear_between(room_below, range, more, listed)
      }

      :undecided(listed)
    }
  }
}

// Restates a verdict with readings of that many places, if any will do.
pub fn shorten(
  edit verdict: Verdict<Excess>,
  curve: Polynomial,
  baseline: Baseline,
  range: Range,
  places: Places,
) {
  proved require is_true(verdict, curve, baseline, range)
  claim is_true(verdict, curve, baseline, range), verdict.agrees_with(old verdict)

  match verdict {
    :proved(_) => {}
    :violated(excess) => if short_excess(curve, baseline, range, excess.reading, places)
        is some(short) {
      verdict = :violated(short)
    }
    :undecided(listed) => verdict = :undecided(range.shorten(listed, places))
  }
}

fn short_excess(
  curve: Polynomial,
  baseline: Baseline,
  range: Range,
  known: Number,
  places: Places,
) -> Excess? {
  claim if result is some(excess) { excess.is_real(curve, baseline, range) }

  grid = try Grid.inside(range, places)
  if excess_at(curve, baseline, range, grid.nearest(known)) is some(excess) { return excess }

  room_above = margins(curve, baseline.previous, baseline, range)
  room_below = margins(baseline.previous, curve, baseline, range)
  grid.search([room_above, room_below], (low, high) => {
    prove range.holds(low), range.holds(high)
    excess_at(curve, baseline, range, low) else excess_at(curve, baseline, range, high)
  })
}

// Returns a group for each limit on how far `high` may be above `low`. The first is the floor,
// which is what's allowed even at zero force. A percentage of the force has one for each sign,
// which only holds where the previous force has that sign.
//
// Another amount can only raise the floor or add groups, so a piece that was cleared still is.
fn margins(high: Polynomial, low: Polynomial, baseline: Baseline, range: Range) -> List<Group> {
  spec upper = high.exact()
  spec lower = low.exact()
  claim are_margins(result, upper, lower, baseline, range)

  gap = high.sub(low)
  least = baseline.tolerance.allowed(baseline.previous, range, Number.whole(0))
  floor = Polynomial.constant(least)
  var groups: List<Group> = [[floor.sub(gap)]]
  proof {
    allowances.floor_is_limit(least.fraction(), baseline, range)
    allowances.group_by_limit(groups[0], floor.exact(), gap.exact(), upper, lower, baseline, range)
  }

  for i, amount in baseline.tolerance.amounts {
    if amount.kind is not :percent_of_force { continue }
    for percent in [amount.number, amount.number.neg()] {
      share = baseline.previous.percent(percent)
      group: Group = [share.sub(gap), share]
      proof {
        allowances.share_is_limit(group[1].exact(), percent.fraction(), i, baseline, range)
        allowances.group_by_limit(
          group,
          group[1].exact(),
          gap.exact(),
          upper,
          lower,
          baseline,
          range,
        )
      }

      groups.push(group)
    }
  }

  groups
}

fn excess_at(curve: Polynomial, baseline: Baseline, range: Range, reading: Number) -> Excess? {
  claim if range.holds(reading) and result is some(excess) {
    excess.is_real(curve, baseline, range)
  }

  force = curve.at(reading)
  previous_force = baseline.previous.at(reading)
  is_above = force.compare(previous_force) > 0
  gap = if is_above { force.sub(previous_force) } else { previous_force.sub(force) }
  allowed = baseline.tolerance.allowed(baseline.previous, range, previous_force)
  if gap.compare(allowed) <= 0 { return none }

  prove every amount in baseline.tolerance.amounts {
    amount.allowance(baseline.previous, range, previous_force.fraction()).is_below(gap.fraction())
  }

  Excess { reading, force, previous_force, gap, allowed }
}

// Rounds an offending reading to a short one that still shows the violation. At worst, a fine
// enough rounding leaves it as it is.
fn excess_near(curve: Polynomial, baseline: Baseline, range: Range, offending: Number) -> Excess {
  claim result.is_real(curve, baseline, range)
  claim excess_at.calls.size <= 128  // That's however long the numbers are.

  for exponent in range.exponents_to_try() {
    reading = range.nearest(offending.rounded(exponent, :half_even))
    if excess_at(curve, baseline, range, reading) is some(excess) { return excess }
  }

  panic("the search's reading {offending} is within the tolerance")
}
