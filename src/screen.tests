import sim
import ./bernstein
import ./exact { Number }
import ./helpers { any_curve, any_range, exact_curve, exact_number, exact_range }
import ./polynomial { Polynomial }

fn estimates_of(coefficients: [Short]) -> Estimates {
  var estimates = Estimates()
  for power, coefficient in coefficients { estimates.set(power, coefficient) }
  estimates
}

fn is_clear(polynomial: Polynomial, range: ShortRange) -> Bool {
  bernstein.coefficients(polynomial, exact_range(range)).all(value => not value.negative)
}

// Finds the least digits that the screen accepts, which is where a slack that's too small shows.
fn least_accepted(from: Int, accepts: fn(Int) -> Bool) -> Int {
  var low = from, high = 10.pow(17)
  expect accepts(high)
  while high - low > 1 {
    middle = (low + high) / 2
    if accepts(middle) { high = middle } else { low = middle }
  }

  high
}

test "the tightest tolerance that's cleared is enough, and isn't far too large" (_round: u8) {
  range = any_range(18)
  curve = any_curve(range, Sim.below(max_terms))
  previous = any_curve(range, Sim.below(max_terms))
  weights = Weights(range, max(curve.size, previous.size) - 1)
  digits = least_accepted(-1, tried => {
    tolerance = Short { digits: tried, exponent: -12 }
    weights.surely_near(estimates_of(curve), estimates_of(previous), tolerance)
  })

  drifts = [
    exact_curve(curve).sub(exact_curve(previous)),
    exact_curve(previous).sub(exact_curve(curve)),
  ]
  enough = exact_curve([Short { digits, exponent: -12 }])
  expect drifts.all(drift => is_clear(enough.sub(drift), range))
  too_little = exact_curve([Short { digits: digits - 10.pow(11), exponent: -12 }])
  expect not drifts.all(drift => is_clear(too_little.sub(drift), range))
}

test "the least linear term that's cleared makes the slope positive" (_round: u8) {
  range = any_range(4)
  var curve = any_curve(range, 1 + Sim.below(max_terms - 1))
  weights = Weights(range, curve.size - 1)
  exponent = -10 - range.exponent
  digits = least_accepted(-(10.pow(17)), tried => {
    curve[1] = Short { digits: tried, exponent }
    weights.surely_rises(estimates_of(curve))
  })

  curve[1] = Short { digits, exponent }
  expect is_clear(exact_curve(curve).derivative(), range)
}

test "a flat curve is never cleared" {
  range = ShortRange { low: -1, high: 2, exponent: 0 }
  curve = estimates_of([Short { digits: each(-5, 0, 5), exponent: 0 }])
  expect not Weights(range, each(0, 1, 9)).surely_rises(curve)
}

test "each power of ten is rounded down, by less than its last bit" {
  for i, power in powers_of_ten {
    scale = Integer.from_int(1).shl(power.scale.abs())
    ten = Number.scientific(Integer.from_int(1), i - max_exponent)
    top = if power.scale < 0 { ten.digits.mul(scale) } else { ten.digits }
    bottom = if power.scale < 0 { ten_to(ten.places) } else { scale }
    expect top.div_rounded(bottom, :floor) == Integer.from_i128(power.mantissa)
    expect power.mantissa >> 63 == 1
  }
}
