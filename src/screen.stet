// Clears a curve whose Bernstein coefficients over the whole range are all plainly positive, so
// that it needs no halving. Most are, and the leading 30 bits of each term are enough to show it.
//
// Whatever those bits leave out is covered by a slack, which a coefficient has to exceed. So this
// only clears what the exact coefficients would, and says nothing about any other curve.
import big { Integer }
import ./exact { ten_to }
import ./short { Degree, Short, ShortRange, max_exponent, max_terms }

// About mantissa * 2^scale, where the mantissa's top bit is set. It's never too large.
data Leading { mantissa: u64, scale: Int }

fn leading_bits_of_ten_to(exponent: Int) -> Leading {
  added = 4 * max_exponent + 64
  whole = Integer.from_int(1).shl(added).mul(ten_to(max(exponent, 0)))
  quotient = whole.div_rounded(ten_to(max(-exponent, 0)), :floor) else panic("ten isn't zero")
  dropped = quotient.magnitude.bit_length() - 64
  Leading { mantissa: quotient.magnitude.shr(dropped).limbs[0], scale: dropped - added }
}

const powers_of_ten =
  List.filled_by(2 * max_exponent + 1, i => leading_bits_of_ten_to(i - max_exponent))

// Multiplies by factor * 2^scale. The mantissa that this returns may be a bit short of full.
inline fn Leading.times(self, factor: u64, scale: Int) -> Leading {
  zeros = (factor | 1).leading_zeros()
  Leading { mantissa: @mantissa.mul_high(factor <<% zeros), scale: @scale + scale + 64 - zeros }
}

// The top 32 bits of each power's mantissa. The spare entries let any index be read without a test.
const leading_halves = top_halves(powers_of_ten)

fn top_halves(powers: [Leading]) -> [u32; 1024] {
  var halves = [u32(0); 1024]
  for i, power in powers { halves[i] = u32(power.mantissa >> 32) }
  halves
}

// A zero mustn't set the scale of the terms beside it. An unknown number swamps them, and then
// nothing is cleared.
const scale_of_zero: i32 = -1_000_000
const scale_of_unknown: i32 = 1_000_000

// Returns a mantissa of under 2^30, and a scale. The number is mantissa * 2^scale, to within 2 in
// the mantissa. `flip` is -1 if it's negative, and else 0. An exponent that's above any short one's
// stands for an unknown number.
//
// This is written so that it can be vectorized. Its sums are all small.
pub inline fn estimate(magnitude: u64, flip: i32, exponent: i32) -> (i32, i32) {
  zeros = (magnitude | 1).leading_zeros()
  power = leading_halves[Int(min(u32.wrap(exponent +% max_exponent), 1023))]
  mantissa = i32.wrap((((magnitude <<% zeros) >> 32) * u64(power)) >> 34)
  scale = floor_log2_of_ten_to(exponent) -% i32.wrap(zeros) +% 35
  is_known = exponent <= max_exponent
  (
    if is_known { (mantissa ^ flip) -% flip } else { 0 },
    if not is_known { scale_of_unknown } else if magnitude == 0 { scale_of_zero } else { scale },
  )
}

inline fn floor_log2_of_ten_to(exponent: i32) -> i32 { (exponent *% 217_706) >> 16 }

// The estimates of a curve's coefficients, and then of any other numbers, up to max_terms in all.
pub data Estimates { mantissas: [i32], scales: [i32] }

// The Bernstein coefficients of each power of x, for one range and one degree. Those of x^i are
// values[i] * 2^scales[i], to within 2 in a value of at most 2^27. A slope's coefficients are a
// positive multiple of the differences of neighbors. Spare columns repeat the last one.
pub type Weights {
  degree: Degree,
  values: Matrix = [[0; max_terms]; max_terms],
  slopes: Matrix = [[0; max_terms]; max_terms],
  scales: [i32; max_terms] = [0; max_terms],
}

type Matrix = [[i32; max_terms]; max_terms]

const fraction_bits = 48
const weight_bits = 27

pub fn Weights.new(range: ShortRange, degree: Degree) -> Weights {
  var weights = Weights { degree }

  // Write x as reach * u, so that u is between -1 and 1. Then reach^i is factors[i] * 2^scales[i].
  reach = powers_of_ten[range.exponent + max_exponent].times(u64(range.reach()), 0)
  var power = Leading { mantissa: u64(1) << 63, scale: -63 }, factors = [0; max_terms]
  for i in 0..=degree {
    zeros = power.mantissa.leading_zeros()
    factors[i] = Int((power.mantissa <<% zeros) >> (64 - fraction_bits))
    weights.scales[i] = i32(power.scale - zeros + 64 - weight_bits)
    power = reach.times(power.mantissa, power.scale)
  }

  // Coefficient j of u^i is the average product of i numbers, out of j at the high end and
  // degree - j at the low end.
  low = Int((i128(range.low) << fraction_bits) / range.reach())
  high = Int((i128(range.high) << fraction_bits) / range.reach())
  for j in 0..=degree {
    var sums = [0; max_terms]
    sums[0] = 1 << fraction_bits
    for count in 1..=degree {
      end = if count <= j { high } else { low }
      for i in reverse 1..=count { sums[i] += fixed_product(sums[i - 1], end) }
    }

    for i in 0..=degree {
      weight = fixed_product(sums[i] / binomials[degree][i], factors[i])
      weights.values[i][j] = i32(weight >> (fraction_bits - weight_bits))
    }
  }

  for i in 0..=degree {
    edit values = weights.values[i]
    for j in 0..degree { weights.slopes[i][j] = values[j + 1] - values[j] }
    values[degree..].fill(values[degree])
    weights.slopes[i][degree..].fill(weights.slopes[i][max(degree - 1, 0)])
  }

  weights
}

fn fixed_product(a: Int, b: Int) -> Int { Int((i128(a) * b) >> fraction_bits) }

fn choose(n: Int, k: Int) -> Int {
  if k == 0 { 1 } else { choose(n - 1, k - 1) * n / k }
}

const binomials = List.filled_by(max_terms, n => List.filled_by(n + 1, k => choose(n, k)))

// At a common scale, a term is off by under 3, and a difference of two by under 6. That adds under
// 6 * 2^27 to a product, and a weight's own error adds under 2 * 2^31. A slope's weights have twice
// the size and the error, but its terms have half. The tolerance counts as one more term.
fn Weights.slack(self) -> Int { (@degree + 2) << 33 }

// Whether every coefficient of the slope is surely positive. The weights are for the curve's
// degree.
pub inline fn Weights.surely_rises(self, curve: Estimates) -> Bool {
  if @degree < 8 { @rises<8>(curve) } else { @rises<max_terms>(curve) }
}

inline fn Weights.rises<n>(self, curve: Estimates) -> Bool {
  scales = @term_scales<n>(curve, @degree)
  sums = product(at_scale(curve, scales, greatest(scales)), @slopes)
  slack = @slack()
  var doubts: u32 = 0
  for j in 0..n { doubts |= u32(sums[j] <= slack) <<% j }
  doubts == 0
}

// Whether every coefficient of the drift is surely within the tolerance, whose estimate is the
// first of those given. The weights are for the higher of the curves' degrees.
pub inline fn Weights.surely_near(
  self,
  curves: [(Estimates, Degree); 2],
  tolerance: Estimates,
) -> Bool {
  if @degree < 8 { @near<8>(curves, tolerance) } else { @near<max_terms>(curves, tolerance) }
}

inline fn Weights.near<n>(self, curves: [(Estimates, Degree); 2], tolerance: Estimates) -> Bool {
  [(curve, degree), (previous, previous_degree)] = curves
  scales = @term_scales<n>(curve, degree)
  previous_scales = @term_scales<n>(previous, previous_degree)
  var both = [i32(0); n]
  for i in 0..n { both[i] = max(scales[i], previous_scales[i]) }

  scale = tolerance.scales[0] + @scales[0]
  top = max(greatest(both), scale)
  limit = Int(tolerance.mantissas[0] >> min(top - scale, 31)) * @values[0][0] - @slack()

  var terms = at_scale(curve, scales, top)
  previous_terms = at_scale(previous, previous_scales, top)
  for i in 0..n { terms[i] -%= previous_terms[i] }

  sums = product(terms, @values)
  var doubts: u32 = 0
  for j in 0..n { doubts |= u32(max(sums[j], 0 -% sums[j]) > limit) <<% j }
  doubts == 0
}

// The arithmetic from here on can't overflow, and a guard would stop it from being vectorized.
// Scales are under 2^22, and a sum has at most 16 products of under 2^58 each.

inline fn Weights.term_scales<n>(self, estimates: Estimates, degree: Degree) -> [i32; n] {
  given = estimates.scales[..n]
  last = i32(degree)
  var scales = [i32(0); n]
  for i in 0..n {
    scales[i] = if i32(i) > last { 2 * scale_of_zero } else { given[i] +% @scales[i] }
  }

  scales
}

inline fn greatest<n>(scales: [i32; n]) -> i32 {
  var top = i32.min_value()
  for i in 0..n { top = max(top, scales[i]) }
  top
}

inline fn at_scale<n>(estimates: Estimates, scales: [i32; n], top: i32) -> [i32; n] {
  mantissas = estimates.mantissas[..n]
  var terms = [i32(0); n]
  for i in 0..n {
    terms[i] = mantissas[i] >> Int(min(u32.wrap(top -% scales[i]), 31))
  }

  terms
}

inline fn product<n>(terms: [i32; n], matrix: Matrix) -> [Int; n] {
  var sums = [0; n]
  for i in 0..n {
    for j in 0..n { sums[j] +%= Int(terms[i]) * Int(matrix[i][j]) }
  }

  sums
}
