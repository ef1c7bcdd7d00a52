// Clears a curve whose Bernstein coefficients over the whole range are all plainly positive, so
// that it needs no halving. Most are, and the leading 30 bits of each term are enough to show it.
//
// Whatever those bits leave out is covered by a slack, which a coefficient has to exceed. So this
// only clears what the exact coefficients would, and says nothing about any other curve.
import big { Integer }
import ./exact { ten_to }
import ./short { Degree, Short, ShortRange, max_exponent, max_terms }

// About mantissa * 2^scale, where the mantissa's top bit is set. It's never too large.
data Leading { mantissa: u64, scale: Int }

fn leading_bits_of_ten_to(exponent: Int) -> Leading {
  added = 4 * max_exponent + 64
  whole = Integer.from_int(1).shl(added).mul(ten_to(max(exponent, 0)))
  quotient = whole.div_rounded(ten_to(max(-exponent, 0)), :floor) else panic("ten isn't zero")
  dropped = quotient.magnitude.bit_length() - 64
  Leading { mantissa: quotient.magnitude.shr(dropped).limbs[0], scale: dropped - added }
}

const powers_of_ten =
  List.filled_by(2 * max_exponent + 1, i => leading_bits_of_ten_to(i - max_exponent))

// Multiplies by factor * 2^scale. The mantissa that this returns may be a bit short of full.
inline fn Leading.times(self, factor: u64, scale: Int) -> Leading {
  zeros = (factor | 1).leading_zeros()
  Leading { mantissa: @mantissa.mul_high(factor <<% zeros), scale: @scale + scale + 64 - zeros }
}

// A zero mustn't set the scale of the terms beside it.
const scale_of_zero: i32 = -1_000_000

// Each coefficient is mantissas[i] * 2^scales[i], to within 2 in a mantissa of under 2^30.
pub type Estimates {
  mantissas: [i32; max_terms] = [0; max_terms],
  scales: [i32; max_terms] = [scale_of_zero; max_terms],
}

pub fn Estimates.new() -> Estimates { Estimates {} }

pub inline fn Estimates.set(edit self, power: Degree, coefficient: Short) {
  (@mantissas[power], @scales[power]) = estimate(coefficient)
}

inline fn estimate(number: Short) -> (i32, i32) {
  leading = powers_of_ten[number.exponent + max_exponent].times(u64(number.digits.abs()), 34)
  flip = number.digits >> 63
  mantissa = i32((Int(leading.mantissa >> 34) ^ flip) - flip)
  (mantissa, if number.digits == 0 { scale_of_zero } else { i32(leading.scale) })
}

// The Bernstein coefficients of each power of x, for one range and one degree. Those of x^i are
// values[i] * 2^scales[i], to within 2 in a value of at most 2^27. A slope's coefficients are a
// positive multiple of the differences of neighbors. Spare columns repeat the last one.
pub type Weights {
  degree: Degree,
  values: Matrix = [[0; max_terms]; max_terms],
  slopes: Matrix = [[0; max_terms]; max_terms],
  scales: [i32; max_terms] = [0; max_terms],
}

type Matrix = [[i32; max_terms]; max_terms]

const fraction_bits = 48
const weight_bits = 27

pub fn Weights.new(range: ShortRange, degree: Degree) -> Weights {
  var weights = Weights { degree }

  // Write x as reach * u, so that u is between -1 and 1. Then reach^i is factors[i] * 2^scales[i].
  reach = powers_of_ten[range.exponent + max_exponent].times(u64(range.reach()), 0)
  var power = Leading { mantissa: u64(1) << 63, scale: -63 }, factors = [0; max_terms]
  for i in 0..=degree {
    zeros = power.mantissa.leading_zeros()
    factors[i] = Int((power.mantissa <<% zeros) >> (64 - fraction_bits))
    weights.scales[i] = i32(power.scale - zeros + 64 - weight_bits)
    power = reach.times(power.mantissa, power.scale)
  }

  // Coefficient j of u^i is the average product of i numbers, out of j at the high end and
  // degree - j at the low end.
  low = Int((i128(range.low) << fraction_bits) / range.reach())
  high = Int((i128(range.high) << fraction_bits) / range.reach())
  for j in 0..=degree {
    var sums = [0; max_terms]
    sums[0] = 1 << fraction_bits
    for count in 1..=degree {
      end = if count <= j { high } else { low }
      for i in reverse 1..=count { sums[i] += fixed_product(sums[i - 1], end) }
    }

    for i in 0..=degree {
      weight = fixed_product(sums[i] / binomials[degree][i], factors[i])
      weights.values[i][j] = i32(weight >> (fraction_bits - weight_bits))
    }
  }

  for i in 0..=degree {
    edit values = weights.values[i]
    for j in 0..degree { weights.slopes[i][j] = values[j + 1] - values[j] }
    values[degree..].fill(values[degree])
    weights.slopes[i][degree..].fill(weights.slopes[i][max(degree - 1, 0)])
  }

  weights
}

fn fixed_product(a: Int, b: Int) -> Int { Int((i128(a) * b) >> fraction_bits) }

fn choose(n: Int, k: Int) -> Int {
  if k == 0 { 1 } else { choose(n - 1, k - 1) * n / k }
}

const binomials = List.filled_by(max_terms, n => List.filled_by(n + 1, k => choose(n, k)))

// At a common scale, a term is off by under 3, and a difference of two by under 6. That adds under
// 6 * 2^27 to a product, and a weight's own error adds under 2 * 2^31. A slope's weights have twice
// the size and the error, but its terms have half. The tolerance counts as one more term.
fn Weights.slack(self) -> Int { (@degree + 2) << 33 }

// Whether every coefficient of the slope is surely positive. The weights are for the curve's
// degree.
pub inline fn Weights.surely_rises(self, curve: Estimates) -> Bool {
  if @degree < 8 { @rises<8>(curve) } else { @rises<max_terms>(curve) }
}

inline fn Weights.rises<n>(self, curve: Estimates) -> Bool {
  terms = @at_scale<n>(curve, @top_scale<n>(curve))
  var least = Int.max_value()
  for sum in product(terms, @slopes) { least = min(least, sum) }
  least > @slack()
}

// Whether every coefficient of the drift is surely within the tolerance. The weights are for the
// higher of the curves' degrees.
pub inline fn Weights.surely_near(
  self,
  curve: Estimates,
  previous: Estimates,
  tolerance: Short,
) -> Bool {
  if @degree < 8 {
    @near<8>(curve, previous, tolerance)
  } else {
    @near<max_terms>(curve, previous, tolerance)
  }
}

inline fn Weights.near<n>(self, curve: Estimates, previous: Estimates, tolerance: Short) -> Bool {
  (mantissa, scale) = estimate(tolerance)
  top = max(max(@top_scale<n>(curve), @top_scale<n>(previous)), scale + @scales[0])
  limit = Int(mantissa >> min(top - scale - @scales[0], 31)) * @values[0][0] - @slack()

  var terms = @at_scale<n>(curve, top)
  previous_terms = @at_scale<n>(previous, top)
  for i in 0..n { terms[i] -%= previous_terms[i] }

  sums = product(terms, @values)
  var beyond = 0
  for j in 0..n { beyond |= (limit -% sums[j]) | (limit +% sums[j]) }
  beyond >= 0
}

// The arithmetic from here on can't overflow, and a guard would stop it from being vectorized.
// Scales are under 2^21, and a sum has at most 16 products of under 2^58 each.

inline fn Weights.top_scale<n>(self, estimates: Estimates) -> i32 {
  var top = i32.min_value()
  for i in 0..n { top = max(top, estimates.scales[i] +% @scales[i]) }
  top
}

inline fn Weights.at_scale<n>(self, estimates: Estimates, top: i32) -> [i32; n] {
  var terms = [i32(0); n]
  for i in 0..n {
    terms[i] =
      estimates.mantissas[i] >> Int(min(u32.wrap(top -% estimates.scales[i] -% @scales[i]), 31))
  }

  terms
}

inline fn product<n>(terms: [i32; n], matrix: Matrix) -> [Int; n] {
  var sums = [0; n]
  for i in 0..n {
    for j in 0..n { sums[j] +%= Int(terms[i]) * Int(matrix[i][j]) }
  }

  sums
}
