// Finds the readings that rising.stet and drift.stet would show for a violation, in a fixed width.
// As there, one is only returned once the curves' exact values have shown that it breaks the rule.
import ./short { Short, ShortRange, tens }
import ./short_curve { Units }
import ./short_search { Place }
import ./wide { Wide, max_limbs }

// A reading or a force has too many digits, so the general code has to find the violation.
pub data TooLong {}

// Exactly digits * 10^exponent.
pub data Force { digits: Wide<max_limbs>, exponent: Int }

pub data Sample { reading: Short, force: Force }
pub data Dip { first: Sample, second: Sample }
pub data Excess { reading: Short, force: Force, previous_force: Force, gap: Force }

inline fn force<n>(digits: Wide<n>, units: Units) -> Force {
  Force { digits: digits.resized<max_limbs>(), exponent: units.exponent }
}

// Returns a dip if the curve is no higher at the end of these readings than at their start.
pub simd fn dip_across(curve: [Short], readings: ShortRange) -> Dip? {
  var units = Units(readings.reach(), readings.exponent)
  units.cover(curve)
  bits = units.bits_for_values()
  if bits <= 64 * 4 { return dip_in<4>(curve, readings, units) }
  if bits <= 64 * max_limbs { return dip_in<max_limbs>(curve, readings, units) }
  fail TooLong {}
}

inline fn dip_in<n>(curve: [Short], readings: ShortRange, units: Units) -> Dip? {
  var first = wide.zero<n>(), second = wide.zero<n>()
  units.evaluate(edit first, curve, readings.low)
  units.evaluate(edit second, curve, readings.high)
  var rise = copy first
  rise.subtract_from(second)
  if rise.is_positive() { return none }

  exponent = readings.exponent
  Dip {
    first: Sample { reading: Short { digits: readings.low, exponent }, force: force(first, units) },
    second: Sample {
      reading: Short { digits: readings.high, exponent },
      force: force(second, units),
    },
  }
}

// Closes in on a place where the slope is negative, a decimal place at a time.
pub fn dip_around(curve: [Short], range: ShortRange, falling: Place) -> Dip {
  var rounder = Rounder(range, falling)
  loop {
    Rounded { whole, middle, step } = rounder.next()
    (low, high) = (whole.nearest(middle - step), whole.nearest(middle + step))
    if low < high and dip_across(curve, ShortRange { ..whole, low, high }) is some(dip) {
      return dip
    }
  }
}

// Rounds an offending place to as few digits as will still show the violation.
pub fn excess_near(
  curve: [Short],
  previous: [Short],
  tolerance: Short,
  range: ShortRange,
  offending: Place,
) -> Excess {
  var rounder = Rounder(range, offending)
  loop {
    Rounded { whole, middle, .. } = rounder.next()
    reading = Short { digits: whole.nearest(middle), exponent: whole.exponent }
    if excess_at(curve, previous, tolerance, reading) is some(excess) { return excess }
  }
}

simd fn excess_at(curve: [Short], previous: [Short], tolerance: Short, reading: Short) -> Excess? {
  var units = Units(reading.digits.abs(), reading.exponent)
  units.cover(curve)
  units.cover(previous)
  units.cover([tolerance])
  bits = units.bits_for_values()
  if bits <= 64 * 4 {
    return excess_in<4>(curve, previous, tolerance, reading, units)
  }

  if bits <= 64 * max_limbs {
    return excess_in<max_limbs>(curve, previous, tolerance, reading, units)
  }

  fail TooLong {}
}

inline fn excess_in<n>(
  curve: [Short],
  previous: [Short],
  tolerance: Short,
  reading: Short,
  units: Units,
) -> Excess? {
  var now = wide.zero<n>(), before = wide.zero<n>()
  units.evaluate(edit now, curve, reading.digits)
  units.evaluate(edit before, previous, reading.digits)
  var gap = copy before
  gap.subtract_from(now)
  if gap.is_negative() { gap.negate() }

  var beyond = copy gap
  units.add_term(edit beyond, tolerance, 0, -1)
  if not beyond.is_positive() { return none }

  Excess {
    reading,
    force: force(now, units),
    previous_force: force(before, units),
    gap: force(gap, units),
  }
}

// Rounds a place in a range to each power of ten in turn, from that of the range's width downward.
//
// The place is `floor` units of 10^finest, and a bit more if it's inexact. The unit is the smallest
// at which the range is still short.
type Rounder { range: ShortRange, finest: Int, floor: Int, is_inexact: Bool, exponent: Int }

// The whole range, the rounded place and the power of ten, all in the first one's units.
data Rounded { whole: ShortRange, middle: Int, step: Int }

fn Rounder.new(range: ShortRange, place: Place) -> Rounder {
  added = 17 - u64(range.reach()).ilog10()
  width = range.high - range.low
  offset = i128(width * tens[added]) * place.index
  whole_units = offset >> place.depth
  Rounder {
    range,
    finest: range.exponent - added,
    floor: range.low * tens[added] + Int(whole_units),
    is_inexact: whole_units << place.depth != offset,
    exponent: range.exponent + u64(width).ilog10(),
  }
}

fn Rounder.next(edit self) -> Rounded {
  if @exponent <= @finest { fail TooLong {} }
  unit = tens[@exponent - @finest]
  below = @floor.floor_div(unit)
  rest = @floor - below * unit
  rounds_up = (2 * rest > unit) | ((2 * rest == unit) & (@is_inexact | (below & 1 == 1)))

  exponent = short.Exponent.of(min(@exponent, @range.exponent)) else fail TooLong {}
  scale = tens[@range.exponent - exponent]
  step = tens[@exponent - exponent]
  @exponent -= 1
  Rounded {
    whole: ShortRange { low: @range.low * scale, high: @range.high * scale, exponent },
    middle: (below + Int(rounds_up)) * step,
    step,
  }
}
