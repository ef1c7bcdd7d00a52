// Checks that a higher reading always gives a higher force.
//
// That's so if the slope is never negative and the curve isn't constant, since the slope is then
// zero at only a few single readings.
import big { Integer }
import ./bundle { Group }
import ./exact { Number }
import ./grid { Grid }
import ./meaning { Interval }
import ./places { Places }
import ./polynomial { Polynomial }
import ./range { Range }
import ./search { Prover }
import ./theory/doubts
import ./theory/slope { rises_by_slope }
import ./verdict { Verdict }

pub data Sample { reading: Number, force: Number }

// Two readings, of which the higher gives no more force.
pub data Dip { first: Sample, second: Sample }

pub spec fn Dip.is_real(self, curve: Polynomial, range: Range) -> Bool {
  range.holds(@first.reading)
    and range.holds(@second.reading)
    and curve.gives(@first.reading, @first.force)
    and curve.gives(@second.reading, @second.force)
    and @first.reading.is_below(@second.reading)
    and not @first.force.is_below(@second.force)
}

// If it's undecided, the curve rises in each stretch between the ranges that are listed.
pub spec fn is_true(verdict: Verdict<Dip>, curve: Polynomial, range: Range) -> Bool {
  match verdict {
    :proved(_) => curve.exact().rises(range.interval())
    :violated(dip) => dip.is_real(curve, range)
    :undecided(listed) => every stretch: Interval {
      if range.is_decided(stretch, listed) { curve.exact().rises(stretch) }
    }
  }
}

pub fn check(edit prover: Prover, curve: Polynomial, range: Range) -> Verdict<Dip> {
  claim is_true(result, curve, range)
  claim if result is :proved(_) {
    Prover.search(_, [[curve.derivative()]], range) returned :never_negative(_)
  }

  if dip_between(curve, range.low, range.high) is some(dip) { return :violated(dip) }

  proof slope.constant_is_level(curve.exact(), range.low.fraction(), range.high.fraction())

  groups: [Group; 1] = [[curve.derivative()]]
  proof doubts.only_one(groups[0][0])
  match prover.search(groups, range) {
    :never_negative(pieces) => {
      proof rises_by_slope(curve.exact(), range.interval())
      :proved(pieces)
    }
    :negative_at(reading) => :violated(dip_around(curve, range, reading))
    :undecided(parts) => {
      listed = range.summarize(parts)
      proof doubts.clear_between(groups, range, parts, listed)

      :undecided(listed)
    }
  }
}

// Restates a verdict with readings of that many places, if any will do.
pub fn shorten(edit verdict: Verdict<Dip>, curve: Polynomial, range: Range, places: Places) {
  proved require is_true(verdict, curve, range)
  claim is_true(verdict, curve, range), verdict.agrees_with(old verdict)

  match verdict {
    :proved(_) => {}
    :violated(dip) => if short_dip(curve, range, dip, places) is some(short) {
      verdict = :violated(short)
    }
    :undecided(listed) => verdict = :undecided(range.shorten(listed, places))
  }
}

// If any two of the grid's readings show a dip, so do two neighbors, which the search gets down to.
fn short_dip(curve: Polynomial, range: Range, known: Dip, places: Places) -> Dip? {
  claim if result is some(dip) { dip.is_real(curve, range) }

  grid = try Grid.inside(range, places)
  dip_between(curve, grid.nearest(known.first.reading), grid.nearest(known.second.reading))
    else grid.search([[[curve.derivative()]]], (low, high) => dip_between(curve, low, high))
}

fn dip_between(curve: Polynomial, low: Number, high: Number) -> Dip? {
  first = Sample { reading: low, force: curve.at(low) }
  second = Sample { reading: high, force: curve.at(high) }
  if low.compare(high) < 0 and first.force.compare(second.force) >= 0 {
    return Dip { first, second }
  }

  none
}

// Closes in on a reading where the slope is negative, so the two readings are short. It finds them
// because the curve falls all through some small range around that reading.
fn dip_around(curve: Polynomial, range: Range, falling: Number) -> Dip {
  require curve.derivative().at(falling).digits.negative
  claim result.is_real(curve, range)
  claim dip_between.calls.size <= 128  // That's however long the numbers are.

  for exponent in range.exponents_to_try() {
    middle = falling.rounded(exponent, :half_even)
    step = Number.scientific(Integer.from_int(1), exponent)
    low = range.nearest(middle.sub(step))
    if dip_between(curve, low, range.nearest(middle.add(step))) is some(dip) { return dip }
  }

  panic("the curve falls around {falling}")
}
