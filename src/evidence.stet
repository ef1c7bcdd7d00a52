// Finds the readings that rising.stet and drift.stet would show for a violation, in a fixed width.
// As there, one is only returned once the curves' exact values have shown that it breaks the rule.
import big
import ./meaning { Fraction, scientific }
import ./short { NeedsGeneralCode, Short, ShortRange, curve_of, max_terms, tens }
import ./short_curve { Units, covered_value, has_room }
import ./short_search { RangePoint }
import ./theory/arithmetic { is_within }
import ./theory/fractions { compare_alike, compare_digits }
import ./theory/twos_complement { signed }
import ./wide { Wide, max_limbs }

// Exactly digits * 10^exponent.
pub data Force { digits: Wide<max_limbs>, exponent: Int }

pub data Sample { reading: Short, force: Force }
pub data Dip { first: Sample, second: Sample }
pub data Excess { reading: Short, force: Force, previous_force: Force, gap: Force }

// This is the value of the limbs, which are what's printed.
pub spec fn Force.fraction(self) -> Fraction { scientific(signed(@digits.limbs), @exponent) }

spec fn Force.is_value_of(self, curve: [Short], reading: Short) -> Bool {
  @fraction().equals(curve_of(curve).at(reading.fraction()))
}

spec fn Dip.is_on(self, curve: [Short]) -> Bool {
  @first.force.is_value_of(curve, @first.reading)
    and @second.force.is_value_of(curve, @second.reading)
    and @first.reading.fraction().is_below(@second.reading.fraction())
    and not @first.force.fraction().is_below(@second.force.fraction())
}

spec fn Dip.spans(self, readings: ShortRange) -> Bool {
  @first.reading == Short { digits: readings.low, exponent: readings.exponent }
    and @second.reading == Short { digits: readings.high, exponent: readings.exponent }
}

pub spec fn Dip.is_real(self, curve: [Short], range: ShortRange) -> Bool {
  range.holds(@first.reading) and range.holds(@second.reading) and @is_on(curve)
}

spec fn Excess.is_on(self, curve: [Short], previous: [Short], tolerance: Short) -> Bool {
  (now, before, gap) = (@force.fraction(), @previous_force.fraction(), @gap.fraction())
  @force.is_value_of(curve, @reading)
    and @previous_force.is_value_of(previous, @reading)
    and (gap.equals(now.minus(before)) or gap.equals(before.minus(now)))
    and tolerance.fraction().is_below(gap)
}

pub spec fn Excess.is_real(
  self,
  curve: [Short],
  previous: [Short],
  tolerance: Short,
  range: ShortRange,
) -> Bool {
  range.holds(@reading) and @is_on(curve, previous, tolerance)
}

inline fn force<n>(digits: Wide<n>, units: Units) -> Force {
  proved require digits.fits()
  claim result.fraction() == scientific(digits.exact(), units.exponent)

  Force { digits: digits.resized<max_limbs>(), exponent: units.exponent }
}

// Returns a dip if the curve is no higher at the end of these readings than at their start.
pub simd fn dip_across(curve: [Short], readings: ShortRange) -> Dip? {
  proved require curve.size <= max_terms
  claim if succeeds and result is some(dip) { dip.is_on(curve) and dip.spans(readings) }

  var units = Units(readings.reach(), readings.exponent)
  units.cover(curve)
  bits = units.bits_for_values()
  if bits <= 64 * 4 { return dip_in<4>(curve, readings, units) }
  if bits <= 64 * max_limbs { return dip_in<max_limbs>(curve, readings, units) }
  fail NeedsGeneralCode {}
}

inline fn dip_in<n>(curve: [Short], readings: ShortRange, units: Units) -> Dip? {
  proved require curve.size <= max_terms, units.covers(curve), units.term_bits() + 9 <= 64 * n
  proved require units.suit(readings)
  claim if result is some(dip) { dip.is_on(curve) and dip.spans(readings) }

  proof {
    has_room(units, 0, n)
    covered_value(units, curve, readings.low)
    covered_value(units, curve, readings.high)
  }

  var first = wide.zero<n>(), second = wide.zero<n>()
  units.evaluate(edit first, curve, readings.low)
  units.evaluate(edit second, curve, readings.high)
  var rise = copy first
  rise.subtract_from(second)
  if rise.is_positive() { return none }

  exponent = readings.exponent
  proof compare_digits(readings.low, readings.high, exponent)
  proof compare_digits(first.exact(), second.exact(), units.exponent)
  Dip {
    first: Sample { reading: Short { digits: readings.low, exponent }, force: force(first, units) },
    second: Sample {
      reading: Short { digits: readings.high, exponent },
      force: force(second, units),
    },
  }
}

// Closes in on a point where the slope is negative, a decimal place at a time.
pub fn dip_around(curve: [Short], range: ShortRange, falling: RangePoint) -> Dip {
  proved require curve.size <= max_terms
  claim if succeeds { result.is_real(curve, range) }

  var rounder = Rounder(range, falling)
  loop {
    Rounded { whole, middle, step } = rounder.next()
    (low, high) = (whole.nearest(middle - step), whole.nearest(middle + step))
    if low < high and dip_across(curve, ShortRange { ..whole, low, high }) is some(dip) {
      proof {
        is_in_range(low, whole, range)
        is_in_range(high, whole, range)
      }

      return dip
    }
  }
}

// Rounds an offending point to as few digits as will still show the violation.
pub fn excess_near(
  curve: [Short],
  previous: [Short],
  tolerance: Short,
  range: ShortRange,
  offending: RangePoint,
) -> Excess {
  proved require curve.size <= max_terms, previous.size <= max_terms
  claim if succeeds { result.is_real(curve, previous, tolerance, range) }

  var rounder = Rounder(range, offending)
  loop {
    Rounded { whole, middle, .. } = rounder.next()
    reading = Short { digits: whole.nearest(middle), exponent: whole.exponent }
    proof is_in_range(reading.digits, whole, range)
    if excess_at(curve, previous, tolerance, reading) is some(excess) { return excess }
  }
}

simd fn excess_at(curve: [Short], previous: [Short], tolerance: Short, reading: Short) -> Excess? {
  proved require curve.size <= max_terms, previous.size <= max_terms
  claim if succeeds and result is some(excess) {
    excess.reading == reading and excess.is_on(curve, previous, tolerance)
  }

  var units = Units(reading.digits.abs(), reading.exponent)
  units.cover(curve)
  units.cover(previous)
  units.cover([tolerance])
  bits = units.bits_for_values()
  if bits <= 64 * 4 {
    return excess_in<4>(curve, previous, tolerance, reading, units)
  }

  if bits <= 64 * max_limbs {
    return excess_in<max_limbs>(curve, previous, tolerance, reading, units)
  }

  fail NeedsGeneralCode {}
}

inline fn excess_in<n>(
  curve: [Short],
  previous: [Short],
  tolerance: Short,
  reading: Short,
  units: Units,
) -> Excess? {
  proved require curve.size <= max_terms,
    previous.size <= max_terms,
    units.term_bits() + 9 <= 64 * n
  proved require units.covers(curve), units.covers(previous), units.covers([tolerance])
  proved require units.reading_exponent == reading.exponent,
    is_within(reading.digits, units.reach())
  claim if result is some(excess) {
    excess.reading == reading and excess.is_on(curve, previous, tolerance)
  }

  proof {
    has_room(units, 0, n)
    covered_value(units, curve, reading.digits)
    covered_value(units, previous, reading.digits)
    short_curve.covered_constant(units, tolerance)
  }

  var now = wide.zero<n>(), before = wide.zero<n>()
  units.evaluate(edit now, curve, reading.digits)
  units.evaluate(edit before, previous, reading.digits)
  var gap = copy before
  gap.subtract_from(now)
  if gap.is_negative() { gap.negate() }

  var beyond = copy gap
  units.add_term(edit beyond, tolerance, 0, -1)
  if not beyond.is_positive() { return none }

  proof {
    fractions.subtract_digits(now.exact(), before.exact(), units.exponent)
    fractions.subtract_digits(before.exact(), now.exact(), units.exponent)
    allowed = units.term(tolerance, 0)
    compare_digits(allowed, gap.exact(), units.exponent)
    compare_alike(
      scientific(allowed, units.exponent),
      tolerance.fraction(),
      scientific(gap.exact(), units.exponent),
    )
  }

  Excess {
    reading,
    force: force(now, units),
    previous_force: force(before, units),
    gap: force(gap, units),
  }
}

// Rounds a point in a range to each power of ten in turn, from that of the range's width downward.
//
// The point is `floor` units of 10^finest, and a bit more if it's inexact. The unit is the smallest
// at which the range is still short.
type Rounder { range: ShortRange, finest: Int, floor: Int, is_inexact: Bool, exponent: Int }

// The whole range, the rounded point and the power of ten, all in the first one's units.
data Rounded { whole: ShortRange, middle: Int, step: Int }

spec fn is_same_range(a: ShortRange, b: ShortRange) -> Bool {
  a.has_ends(scientific(b.low, b.exponent), scientific(b.high, b.exponent))
}

proof fn is_in_range(digits: Int, whole: ShortRange, range: ShortRange) {
  require is_same_range(whole, range), whole.low <= digits <= whole.high

  reading = scientific(digits, whole.exponent)
  claim range.interval().has(reading)

  compare_digits(digits, whole.low, whole.exponent)
  compare_digits(whole.high, digits, whole.exponent)
}

fn Rounder.new(range: ShortRange, point: RangePoint) -> Rounder {
  added = 17 - u64(range.reach()).ilog10()
  width = range.high - range.low
  offset = i128(width * tens[added]) * point.index
  whole_units = offset >> point.depth
  Rounder {
    range,
    finest: range.exponent - added,
    floor: range.low * tens[added] + Int(whole_units),
    is_inexact: whole_units << point.depth != offset,
    exponent: range.exponent + u64(width).ilog10(),
  }
}

fn Rounder.next(edit self) -> Rounded {
  claim @range == old @range
  claim if succeeds { is_same_range(result.whole, @range) }

  if @exponent <= @finest { fail NeedsGeneralCode {} }
  unit = tens[@exponent - @finest]
  below = @floor.floor_div(unit)
  rest = @floor - below * unit
  rounds_up = (2 * rest > unit) | ((2 * rest == unit) & (@is_inexact | (below & 1 == 1)))

  exponent = short.Exponent.of(min(@exponent, @range.exponent)) else fail NeedsGeneralCode {}
  scale = tens[@range.exponent - exponent]
  step = tens[@exponent - exponent]
  @exponent -= 1
  prove scale == big.power(10, @range.exponent - exponent)
  proof fractions.more_zeros(@range.low, @range.exponent, exponent)
  proof fractions.more_zeros(@range.high, @range.exponent, exponent)
  Rounded {
    whole: ShortRange { low: @range.low * scale, high: @range.high * scale, exponent },
    middle: (below + Int(rounds_up)) * step,
    step,
  }
}
