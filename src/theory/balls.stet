// Arithmetic on numbers that are only known to within some error.
import big { power }
import ../meaning { Fraction }
import ./arithmetic { is_within, product_is_within }

// The numbers that are within radius * 2^scale of middle * 2^scale.
pub spec data Ball { middle: Int, radius: Int, scale: Int }

pub spec fn ball(middle: Int, radius: Int, scale: Int) -> Ball { Ball { middle, radius, scale } }

// A power whose exponent is negative is 1.
pub spec fn Ball.holds(self, value: Fraction) -> Bool {
  opaque
  @holds_at(value, power(2, @scale), power(2, -@scale))
}

// Here 2^scale is up / down.
spec fn Ball.holds_at(self, value: Fraction, up: Int, down: Int) -> Bool {
  is_within(value.top * down - @middle * up * value.bottom, @radius * up * value.bottom)
}

proof fn with_common_factor(around: Ball, value: Fraction, up: Int, down: Int) {
  require up >= 0, down >= 0, up - down == around.scale
  claim around.holds(value) == around.holds_at(value, power(2, up), power(2, down))
}

pub proof fn coarsen(fine: Ball, coarse: Ball, value: Fraction) {
  unit = power(2, coarse.scale - fine.scale)

  require fine.holds(value), coarse.scale >= fine.scale
  require is_within(fine.middle - coarse.middle * unit, coarse.radius * unit - fine.radius)

  claim coarse.holds(value)

  (up, down) = (max(fine.scale, 0), max(-fine.scale, 0))
  with_common_factor(coarse, value, up + coarse.scale - fine.scale, down)
  big.exponents_add(2, up, coarse.scale - fine.scale)
  step = power(2, up) * value.bottom
  product_is_within(
    fine.middle - coarse.middle * unit,
    coarse.radius * unit - fine.radius,
    step,
    step,
  )
}

pub proof fn refine(coarse: Ball, bits: Int, value: Fraction) {
  fine = ball(coarse.middle * power(2, bits), coarse.radius * power(2, bits), coarse.scale - bits)

  require coarse.holds(value), bits >= 0

  claim fine.holds(value)

  (up, down) = (max(fine.scale, 0), max(-fine.scale, 0))
  with_common_factor(coarse, value, up + bits, down)
  big.exponents_add(2, up, bits)
}

// The limits are on the middles.
pub proof fn multiply(
  a: Ball,
  a_limit: Int,
  x: Fraction,
  b: Ball,
  b_limit: Int,
  y: Fraction,
  product: Ball,
) {
  radius = a_limit * b.radius + b_limit * a.radius + a.radius * b.radius
  exact = ball(a.middle * b.middle, radius, a.scale + b.scale)
  unit = power(2, product.scale - exact.scale)

  require a.holds(x), is_within(a.middle, a_limit), b.holds(y), is_within(b.middle, b_limit)
  require product.scale >= exact.scale
  require is_within(exact.middle - product.middle * unit, product.radius * unit - radius)

  claim product.holds(x.times(y))

  (a_up, a_down, b_up, b_down) =
    (max(a.scale, 0), max(-a.scale, 0), max(b.scale, 0), max(-b.scale, 0))
  with_common_factor(a, x, a_up, a_down)
  with_common_factor(b, y, b_up, b_down)
  with_common_factor(exact, x.times(y), a_up + b_up, a_down + b_down)
  big.exponents_add(2, a_up, b_up)
  big.exponents_add(2, a_down, b_down)

  (a_unit, b_unit) = (power(2, a_up) * x.bottom, power(2, b_up) * y.bottom)
  a_error = x.top * power(2, a_down) - a.middle * a_unit
  b_error = y.top * power(2, b_down) - b.middle * b_unit
  product_is_within(a.middle * a_unit, a_limit * a_unit, b_error, b.radius * b_unit)
  product_is_within(b.middle * b_unit, b_limit * b_unit, a_error, a.radius * a_unit)
  product_is_within(a_error, a.radius * a_unit, b_error, b.radius * b_unit)
  prove exact.holds_at(
    x.times(y),
    power(2, a_up) * power(2, b_up),
    power(2, a_down) * power(2, b_down),
  )
  coarsen(exact, product, x.times(y))
}

// `sign` is 1 to add, and -1 to subtract.
pub proof fn add(a: Ball, x: Fraction, sign: Int, b: Ball, y: Fraction) {
  require a.holds(x), b.holds(y), a.scale == b.scale, x.bottom == y.bottom, sign == 1 or sign == -1
  claim ball(a.middle + sign * b.middle, a.radius + b.radius, a.scale)
    .holds(Fraction { top: x.top + sign * y.top, bottom: x.bottom })
}

pub proof fn divide(middle: Int, radius: Int, scale: Int, value: Fraction, divisor: Int) {
  require divisor > 0, ball(middle, radius * divisor, scale).holds(value)
  claim ball(middle / divisor, radius + 1, scale)
    .holds(Fraction { top: value.top, bottom: value.bottom * divisor })

  unit = power(2, scale) * value.bottom
  product_is_within(middle - middle / divisor * divisor, divisor, unit, unit)
}

pub proof fn holds_equal(around: Ball, x: Fraction, y: Fraction) {
  require around.holds(x), x.equals(y)
  claim around.holds(y)
}

pub proof fn holds_zero(radius: Int, scale: Int, value: Fraction) {
  require radius >= 0, value.top == 0
  claim ball(0, radius, scale).holds(value)
}

pub proof fn sign_of(around: Ball, value: Fraction) {
  require around.holds(value)
  claim if around.middle >= around.radius { value.top >= 0 }
  claim if around.middle > around.radius { value.top > 0 }
}
