// Clears a curve whose Bernstein coefficients over the whole range are all plainly positive, so
// that it needs no halving. Most are, and the leading 30 bits of each term are enough to show it.
//
// Whatever those bits leave out is covered by a slack, which a coefficient has to exceed. So this
// only clears what the exact coefficients would, and says nothing about any other curve.
import ./estimates { Leading, scale_of_zero }
import ./short { Degree, ShortRange, max_terms }

// The mantissa that this returns may be a bit short of full.
inline fn times(a: Leading, b: Leading) -> Leading {
  full = b.filled()
  Leading { mantissa: a.mantissa.mul_high(full.mantissa), scale: a.scale + full.scale + 64 }
}

// The estimates of a curve's coefficients, and then of any other numbers, up to max_terms in all.
pub data Estimates { mantissas: [i32], scales: [i32] }

// The Bernstein coefficients of each power of x, for one range and one degree. Those of x^i are
// values[i] * 2^scales[i], to within 2 in a value of at most 2^27. A slope's coefficients are a
// positive multiple of the differences of neighbors. Spare columns repeat the last one.
pub type Weights {
  degree: Degree,
  values: Matrix = [[0; max_terms]; max_terms],
  slopes: Matrix = [[0; max_terms]; max_terms],
  scales: [i32; max_terms] = [0; max_terms],
}

type Matrix = [[i32; max_terms]; max_terms]

const fraction_bits = 48
const weight_bits = 27

pub fn Weights.new(range: ShortRange, degree: Degree) -> Weights {
  var weights = Weights { degree }

  // Write x as reach * u, so that u is between -1 and 1. Then reach^i is factors[i] * 2^scales[i].
  reach =
    times(Leading.of_ten_to(range.exponent), Leading { mantissa: u64(range.reach()), scale: 0 })
  var power = Leading { mantissa: u64(1) << 63, scale: -63 }, factors = [0; max_terms]
  for i in 0..=degree {
    zeros = power.mantissa.leading_zeros()
    factors[i] = Int((power.mantissa <<% zeros) >> (64 - fraction_bits))
    weights.scales[i] = i32(power.scale - zeros + 64 - weight_bits)
    power = times(reach, power)
  }

  // Coefficient j of u^i is the average product of i numbers, out of j at the high end and
  // degree - j at the low end.
  low = Int((i128(range.low) << fraction_bits) / range.reach())
  high = Int((i128(range.high) << fraction_bits) / range.reach())
  for j in 0..=degree {
    var sums = [0; max_terms]
    sums[0] = 1 << fraction_bits
    for count in 1..=degree {
      end = if count <= j { high } else { low }
      for i in reverse 1..=count { sums[i] += fixed_product(sums[i - 1], end) }
    }

    for i in 0..=degree {
      weight = fixed_product(sums[i] / binomials[degree][i], factors[i])
      weights.values[i][j] = i32(weight >> (fraction_bits - weight_bits))
    }
  }

  for i in 0..=degree {
    edit values = weights.values[i]
    for j in 0..degree { weights.slopes[i][j] = values[j + 1] - values[j] }
    values[degree..].fill(values[degree])
    weights.slopes[i][degree..].fill(weights.slopes[i][max(degree - 1, 0)])
  }

  weights
}

fn fixed_product(a: Int, b: Int) -> Int { Int((i128(a) * b) >> fraction_bits) }

fn choose(n: Int, k: Int) -> Int {
  if k == 0 { 1 } else { choose(n - 1, k - 1) * n / k }
}

const binomials = List.filled_by(max_terms, n => List.filled_by(n + 1, k => choose(n, k)))

// At a common scale, a term is off by under 3, and a difference of two by under 6. That adds under
// 6 * 2^27 to a product, and a weight's own error adds under 2 * 2^31. A slope's weights have twice
// the size and the error, but its terms have half. The tolerance counts as one more term.
fn Weights.slack(self) -> Int { (@degree + 2) << 33 }

// Whether every coefficient of the slope is surely positive. The weights are for the curve's
// degree.
pub inline fn Weights.surely_rises(self, curve: Estimates) -> Bool {
  if @degree < 8 { @rises<8>(curve) } else { @rises<max_terms>(curve) }
}

inline fn Weights.rises<n>(self, curve: Estimates) -> Bool {
  scales = @term_scales<n>(curve, @degree)
  sums = product(at_scale(curve, scales, greatest(scales)), @slopes)
  slack = @slack()
  var doubts: u32 = 0
  for j in 0..n { doubts |= u32(sums[j] <= slack) <<% j }
  doubts == 0
}

// Whether every coefficient of the drift is surely within the tolerance, whose estimate is the
// first of those given. The weights are for the higher of the curves' degrees.
pub inline fn Weights.surely_near(
  self,
  curves: [(Estimates, Degree); 2],
  tolerance: Estimates,
) -> Bool {
  if @degree < 8 { @near<8>(curves, tolerance) } else { @near<max_terms>(curves, tolerance) }
}

inline fn Weights.near<n>(self, curves: [(Estimates, Degree); 2], tolerance: Estimates) -> Bool {
  [(curve, degree), (previous, previous_degree)] = curves
  scales = @term_scales<n>(curve, degree)
  previous_scales = @term_scales<n>(previous, previous_degree)
  var both = [i32(0); n]
  for i in 0..n { both[i] = max(scales[i], previous_scales[i]) }

  scale = tolerance.scales[0] + @scales[0]
  top = max(greatest(both), scale)
  limit = Int(tolerance.mantissas[0] >> min(top - scale, 31)) * @values[0][0] - @slack()

  var terms = at_scale(curve, scales, top)
  previous_terms = at_scale(previous, previous_scales, top)
  for i in 0..n { terms[i] -%= previous_terms[i] }

  sums = product(terms, @values)
  var doubts: u32 = 0
  for j in 0..n { doubts |= u32(max(sums[j], 0 -% sums[j]) > limit) <<% j }
  doubts == 0
}

// The arithmetic from here on can't overflow, and a guard would stop it from being vectorized.
// Scales are under 2^22, and a sum has at most 16 products of under 2^58 each.

inline fn Weights.term_scales<n>(self, curve: Estimates, degree: Degree) -> [i32; n] {
  given = curve.scales[..n]
  last = i32(degree)
  var scales = [i32(0); n]
  for i in 0..n {
    scales[i] = if i32(i) > last { 2 * scale_of_zero } else { given[i] +% @scales[i] }
  }

  scales
}

inline fn greatest<n>(scales: [i32; n]) -> i32 {
  var top = i32.min_value()
  for i in 0..n { top = max(top, scales[i]) }
  top
}

inline fn at_scale<n>(curve: Estimates, scales: [i32; n], top: i32) -> [i32; n] {
  mantissas = curve.mantissas[..n]
  var terms = [i32(0); n]
  for i in 0..n {
    terms[i] = mantissas[i] >> Int(min(u32.wrap(top -% scales[i]), 31))
  }

  terms
}

inline fn product<n>(terms: [i32; n], matrix: Matrix) -> [Int; n] {
  var sums = [0; n]
  for i in 0..n {
    for j in 0..n { sums[j] +%= Int(terms[i]) * Int(matrix[i][j]) }
  }

  sums
}
