import big { Integer }
import sim
import ./exact { Number }
import ./helpers {
  any_curve, any_int, any_range, exact_curve, exact_number, exact_range, signed_value,
}

fn Force.is_exactly(self, expected: Number) -> Bool {
  digits = signed_value(@digits.limbs)
  if digits.is_zero() { return expected.digits.is_zero() }
  Number.scientific(digits, @exponent).compare(expected) == 0
}

test "a dip is returned just if the exact values show one" (_round: u8) {
  range = any_range(sim.one_of([1, 4, 7, 18]))
  curve = any_curve(range, Sim.below(sim.one_of([2, 6, 16])))
  first = exact_curve(curve).at(exact_range(range).low)
  second = exact_curve(curve).at(exact_range(range).high)

  found = dip_across(curve, range) catch _ { return }
  expect (found is not none) == (first.compare(second) >= 0)
  if found is some(dip) {
    expect dip.first.force.is_exactly(first) and dip.second.force.is_exactly(second)
  }
}

test "an excess is returned just if the exact values show one" (_round: u8) {
  range = any_range(sim.one_of([1, 4, 7, 18]))
  (curve, previous) = (any_curve(range, Sim.below(12)), any_curve(range, Sim.below(4)))
  tolerance = Short { digits: any_int(2).abs(), exponent: 0 }
  reading = Short { digits: range.low, exponent: range.exponent }
  now = exact_curve(curve).at(exact_number(reading))
  before = exact_curve(previous).at(exact_number(reading))
  gap = if now.compare(before) > 0 { now.sub(before) } else { before.sub(now) }

  found = excess_at(curve, previous, tolerance, reading) catch _ { return }
  expect (found is not none) == (gap.compare(exact_number(tolerance)) > 0)
  if found is some(excess) {
    expect excess.force.is_exactly(now) and excess.previous_force.is_exactly(before)
    expect excess.gap.is_exactly(gap)
  }
}

test "a gap of exactly the tolerance isn't an excess" {
  (one, two) = (Short { digits: 10, exponent: -1 }, Short { digits: 2, exponent: 0 })
  expect excess_at([two], [one], one, one) is none and excess_at([one], [two], one, one) is none
}

// Shallow points in small ranges are often ties.
test "a point is rounded as the general code would round it" (_round: u8) {
  range = any_range(sim.one_of([1, 2, 7, 18]))
  depth = Sim.below(sim.one_of([4, 56]))
  point = RangePoint { index: Sim.below((1 << depth) + 1), depth }

  width = exact_range(range).width()
  digits = width.digits.mul(Integer.from_int(5).pow(depth)).mul_int(point.index)
  reading = exact_range(range).low.add(Number { digits, places: width.places + depth })

  var rounder = Rounder(range, point), exponent = width.leading_exponent()
  loop {
    Rounded { whole, middle, step } = rounder.next() catch _ { break }
    expect exact_range(whole).text() == exact_range(range).text()
    expect Number.scientific(Integer.from_int(middle), whole.exponent)
        .compare(reading.rounded(exponent, :half_even))
      == 0
    expect step == 10.pow(exponent - whole.exponent)
    exponent -= 1
  }

  expect exponent <= range.exponent + "{range.reach()}".size - 18
}
