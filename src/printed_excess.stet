// A drift violation's figures as they're printed. --places rounds them, but never so far that the
// violation looks allowed.
import big { Integer, Nat }
import ./drift { Baseline, Excess }
import ./evidence { Force }
import ./exact { Number }
import ./meaning { Fraction }
import ./places { Places, shown }
import ./sensors { Sensor }
import ./short { Short }
import ./theory/rounding { leading, nearest }

// A drift and its limit. If the limit has an "at most" line, it's rounded as the drift is.
// Otherwise it's the tolerance in the check's own line, which is printed in full.
pub spec data Figures { drift: Fraction, limit: Fraction, rounds_limit: Bool }

// This is the rule that the printed figures have to keep.
pub spec fn Figures.look_violated(self) -> Bool { @limit.is_below(@drift) }

pub spec fn Figures.rounded(self, places: Int) -> Figures {
  opaque
  limit = if @rounds_limit { nearest(@limit, places) } else { @limit }
  Figures { drift: nearest(@drift, places), limit, rounds_limit: @rounds_limit }
}

// It's the fewest places, from `least` up, that keep the rule.
spec fn Figures.need(self, places: Int, least: Places) -> Bool {
  places >= least
    and @rounded(places).look_violated()
    and every fewer in least..places { not @rounded(fewer).look_violated() }
}

spec fn figures_of(drift: Number, limit: Number, rounds_limit: Bool) -> Figures {
  Figures { drift: drift.fraction(), limit: limit.fraction(), rounds_limit }
}

// Only the reading is sure to be exact.
pub type PrintedExcess {
  pub readonly reading: Number,
  pub readonly force: Number,
  pub readonly previous_force: Number,
  pub readonly gap: Number,
  pub readonly limit: Number,
  pub readonly has_limit_line: Bool,
}
  claim figures_of(@gap, @limit, @has_limit_line).look_violated()

pub fn PrintedExcess.new(
  excess: Excess,
  sensor: Sensor,
  baseline: Baseline,
  places: Places?,
) -> PrintedExcess {
  proved require excess.is_real(sensor.curve, baseline, sensor.range)
  claim result.has_limit_line == baseline.tolerance.has_percentage()

  // With no line of its own, the limit stands for the tolerance in the check's line.
  claim result.has_limit_line
    or every amount in baseline.tolerance.amounts { not result.limit.is_below(amount.number) }

  proof force_allows_itself(baseline, sensor, excess.previous_force.fraction())

  has_limit_line = baseline.tolerance.has_percentage()
  count = places.map(least => places_for(excess.gap, excess.allowed, has_limit_line, least))
  gap = shown(excess.gap, count)
  limit = if has_limit_line { shown(excess.allowed, count) } else { excess.allowed }
  proof if count is some(chosen) {
    exact = figures_of(excess.gap, excess.allowed, has_limit_line)
    rounding.excess_as_printed(exact, chosen, figures_of(gap, limit, has_limit_line))
  }

  PrintedExcess {
    reading: excess.reading,
    force: shown(excess.force, count),
    previous_force: shown(excess.previous_force, count),
    gap,
    limit,
    has_limit_line,
  }
}

proof fn force_allows_itself(baseline: Baseline, sensor: Sensor, force: Fraction) {
  claim every amount in baseline.tolerance.amounts {
    amount.kind is not :force
      or amount.allowance(baseline.previous, sensor.range, force) == amount.number.fraction()
  }
}

// The short code rounds its figures as it writes them, so it only needs the count of places.
pub fn places_for_short(gap: Force, tolerance: Short, least: Places) -> Size {
  spec figures = Figures { drift: gap.fraction(), limit: tolerance.fraction(), rounds_limit: false }
  require not gap.digits.is_negative()
  proved require figures.look_violated()
  claim figures.need(result, least)

  drift = Number.scientific(Nat.from_limbs(gap.digits.limbs).to_integer(), gap.exponent)
  limit = Number.scientific(Integer.from_int(tolerance.digits), tolerance.exponent)
  prove drift.fraction() == gap.fraction(), limit.fraction() == tolerance.fraction()
  places_for(drift, limit, rounds_limit: false, least: least)
}

// Returns the fewest places, from `least` up, at which a drift is printed as more than its limit.
//
// More places can hide what fewer showed, as with 0.151 and 0.149, so each count has to be tried.
// Rounding long numbers that often would be too slow, so this goes through their digits once.
fn places_for(drift: Number, limit: Number, rounds_limit: Bool, least: Places) -> Size {
  spec figures = figures_of(drift, limit, rounds_limit)
  require not limit.digits.negative
  proved require figures.look_violated()
  claim figures.need(result, least)

  most = max(drift.places, limit.places)
  (whole_drift, whole_limit) = (drift.digits_at(most), limit.digits_at(most))
  (drift_digits, limit_digits) = (whole_drift.magnitude.decimal(), whole_limit.magnitude.decimal())
  size = max(most, max(drift_digits.size, limit_digits.size))

  spec upper = whole_drift.value()
  spec lower = whole_limit.value()
  proof {
    rounding.excess_in_full(figures, upper, lower, most, max(most, least))
    rounding.digit_in_decimal(upper, size)
    rounding.digit_in_decimal(lower, size)
  }

  // How far the drift's digits so far are above the limit's. Rounding can't undo a lead of 2.
  var lead = 0
  for exponent in reverse 0..size {
    invariant lead == min(leading(upper, exponent) - leading(lower, exponent), 2)

    // No count that has been passed shows the excess, so the first that does is the fewest.
    invariant every fewer in least..most - exponent { not figures.rounded(fewer).look_violated() }

    proof {
      rounding.digit_in_decimal(upper, exponent)
      rounding.digit_in_decimal(lower, exponent)
      rounding.excess_by_digits(figures, upper, lower, most, exponent)
    }

    (high, low) = (digit_at(drift_digits, exponent), digit_at(limit_digits, exponent))
    count = most - exponent - 1  // This many places come before these digits.
    if count >= least and lead + Int(high >= 5) > Int(rounds_limit and low >= 5) { return count }
    lead = min(10 * lead + high - low, 2)
  }

  max(most, least)
}

// Returns a whole number's digit for that power of ten.
fn digit_at(digits: [u8], exponent: Size) -> Int {
  if exponent < digits.size { digits[digits.size - 1 - exponent] - '0' } else { 0 }
}
