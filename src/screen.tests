import sim
import ./batch
import ./bernstein
import ./helpers { any_curve, any_range, batch_of, exact_curve, exact_range }
import ./numbers { Numbers }
import ./polynomial { Polynomial }
import ./short { ShortRange }

// Reads the coefficients, and then large numbers that the screen has to ignore.
fn read(coefficients: [Short]) -> Numbers {
  words = coefficients.map(number => "{number.digits}e{number.exponent}")
  numbers_in("{words.join(" ")}{" -9e99 1e999".repeat(8)}")
}

fn numbers_in(text: Str) -> Numbers {
  var numbers = Numbers()
  numbers.read(batch_of(text), batch.margin, batch.margin + text.size)
  numbers
}

fn is_clear(polynomial: Polynomial, range: ShortRange) -> Bool {
  bernstein.coefficients(polynomial, exact_range(range)).all(value => not value.negative)
}

// Finds the least digits that the screen accepts, which is where a slack that's too small shows.
fn least_accepted(from: Int, accepts: fn(Int) -> Bool) -> Int {
  var low = from, high = 10.pow(17)
  expect accepts(high)
  while high - low > 1 {
    middle = (low + high) / 2
    if accepts(middle) { high = middle } else { low = middle }
  }

  high
}

test "the tightest tolerance that's cleared is enough, and isn't far too large" (_round: u8) {
  range = any_range(18)
  curve = any_curve(range, Sim.below(max_terms))
  previous = any_curve(range, Sim.below(max_terms))
  weights = Weights(range, max(curve.size, previous.size) - 1)
  (now, before) = (read(curve), read(previous))
  curves = [
    (now.estimates(0), Degree(curve.size - 1)),
    (before.estimates(0), Degree(previous.size - 1)),
  ]
  digits = least_accepted(-1, tried => {
    tolerance = Short { digits: tried, exponent: -12 }
    surely_near(weights, curves, read([tolerance]).estimates(0))
  })

  drifts = [
    exact_curve(curve).sub(exact_curve(previous)),
    exact_curve(previous).sub(exact_curve(curve)),
  ]
  enough = exact_curve([Short { digits, exponent: -12 }])
  expect drifts.all(drift => is_clear(enough.sub(drift), range))
  too_little = exact_curve([Short { digits: digits - 10.pow(11), exponent: -12 }])
  expect not drifts.all(drift => is_clear(too_little.sub(drift), range))
}

test "the least linear term that's cleared makes the slope positive" (_round: u8) {
  range = any_range(4)
  var curve = any_curve(range, 1 + Sim.below(max_terms - 1))
  weights = Weights(range, curve.size - 1)
  exponent = -10 - range.exponent
  digits = least_accepted(-(10.pow(17)), tried => {
    curve[1] = Short { digits: tried, exponent }
    surely_rises(weights, read(curve).estimates(0))
  })

  curve[1] = Short { digits, exponent }
  expect is_clear(exact_curve(curve).derivative(), range)
}

test "a flat curve is never cleared" {
  range = ShortRange { low: -1, high: 2, exponent: 0 }
  degree = each(0, 1, 9)
  var curve = List.filled(degree + 1, Short { digits: 0, exponent: 0 })
  curve[0] = Short { digits: each(-5, 0, 5), exponent: 0 }
  expect not surely_rises(Weights(range, degree), read(curve).estimates(0))
}

test "a curve with a number that isn't short is never cleared" {
  weights = Weights(ShortRange { low: 0, high: 1, exponent: 0 }, 2)
  numbers = numbers_in("0 1 {each("1e-999", "0.1234567890123456789")} 0 1 0 9")
  (unknown, known, tolerance) = (numbers.estimates(0), numbers.estimates(3), numbers.estimates(6))
  expect surely_rises(weights, known) and not surely_rises(weights, unknown)
  expect surely_near(weights, [(known, 2), (known, 2)], tolerance)
  expect not surely_near(weights, [(known, 2), (unknown, 2)], tolerance)
  expect not surely_near(weights, [(unknown, 2), (known, 2)], tolerance)
  expect not surely_near(weights, [(known, 2), (known, 2)], numbers.estimates(2))
}
