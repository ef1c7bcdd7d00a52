// Clears a curve whose Bernstein coefficients over the whole range are all plainly positive, so
// that it needs no halving. Most are, and the leading 30 bits of each term are enough to show it.
//
// Whatever those bits leave out is covered by a slack, which a coefficient has to exceed. So this
// only clears what the exact coefficients would, and says nothing about any other curve.
part screen_errors

import big { power }
import ./estimates { Estimates, scale_of_unknown, scale_of_zero }
import ./meaning { Fraction }
import ./short { Degree, Short, curve_of, max_exponent, max_terms }
import ./theory/algebra { term }
import ./theory/arithmetic { is_within }
import ./theory/balls { ball }
import ./theory/blends
import ./theory/columns
import ./theory/forms { form }
import ./theory/fractions
import ./theory/margins { whole_margin }
import ./theory/rescaling
import ./weights { Matrix, Weights, column_of }

// Each of two sums is off by under 2^32 for each term (see sum_is_close). The tolerance counts as
// one more term.
fn slack_of(weights: Weights) -> Int { (weights.degree + 2) << 33 }

// Whether every coefficient of the slope is surely positive. The weights are for the curve's
// degree.
pub inline fn surely_rises(weights: Weights, curve: Estimates) -> Bool {
  claim if result and curve.are_close() { really_rises(weights, curve) }

  if weights.degree < 8 { rises<8>(weights, curve) } else { rises<max_terms>(weights, curve) }
}

pub spec fn really_rises(weights: Weights, curve: Estimates) -> Bool {
  size = weights.degree + 1
  curve.are_known(size) and curve_of(curve.first(size)).rises(weights.range.interval())
}

inline fn rises<n>(weights: Weights, curve: Estimates) -> Bool {
  proved require weights.degree < n
  claim if result and curve.are_close() { really_rises(weights, curve) }

  scales = term_scales<n>(weights, curve, weights.degree)
  top = greatest(scales)
  terms = at_scale(curve, scales, top)
  sums = product(terms, weights.slopes)
  slack = slack_of(weights)
  var doubts: u32 = 0
  for j in 0..n {
    invariant doubts != 0 or every k in 0..j { sums[k] > slack }

    doubts |= u32(sums[j] <= slack) <<% j
  }

  proof if doubts == 0 and curve.are_close() { rise_is_cleared(weights, curve, top, terms, sums) }
  doubts == 0
}

// Whether every coefficient of the drift is surely within the tolerance, whose estimate is the
// first of those given. The weights are for the higher of the curves' degrees.
pub inline fn surely_near(
  weights: Weights,
  curves: [(Estimates, Degree); 2],
  tolerance: Estimates,
) -> Bool {
  claim if result and are_suited(weights, curves, tolerance) {
    really_near(weights, curves, tolerance)
  }

  if weights.degree < 8 {
    near<8>(weights, curves, tolerance)
  } else {
    near<max_terms>(weights, curves, tolerance)
  }
}

pub spec fn are_suited(
  weights: Weights,
  curves: [(Estimates, Degree); 2],
  tolerance: Estimates,
) -> Bool {
  [(curve, degree), (previous, previous_degree)] = curves
  weights.degree == max(degree, previous_degree)
    and curve.are_close()
    and previous.are_close()
    and tolerance.are_close()
}

pub spec fn really_near(
  weights: Weights,
  curves: [(Estimates, Degree); 2],
  tolerance: Estimates,
) -> Bool {
  [(curve, degree), (previous, previous_degree)] = curves
  (now, before) = (curve_of(curve.first(degree + 1)), curve_of(previous.first(previous_degree + 1)))
  curve.are_known(degree + 1)
    and previous.are_known(previous_degree + 1)
    and tolerance.are_known(1)
    and now.stays_near(before, tolerance.number(0).fraction(), weights.range.interval())
}

inline fn near<n>(
  weights: Weights,
  curves: [(Estimates, Degree); 2],
  tolerance: Estimates,
) -> Bool {
  proved require weights.degree < n
  claim if result and are_suited(weights, curves, tolerance) {
    really_near(weights, curves, tolerance)
  }

  [(curve, degree), (previous, previous_degree)] = curves
  scales = term_scales<n>(weights, curve, degree)
  previous_scales = term_scales<n>(weights, previous, previous_degree)
  scale = tolerance.scales[0] + weights.scales[0]
  top = max(greatest_of_both(scales, previous_scales), scale)

  allowed = tolerance.mantissas[0] >> min(top - scale, 31)
  terms = at_scale(curve, scales, top)
  previous_terms = at_scale(previous, previous_scales, top)
  gaps = differences(terms, previous_terms)
  sums = product(gaps, weights.values)
  is_cleared = are_within(sums, Int(allowed) * weights.values[0][0] - slack_of(weights))

  proof if is_cleared and are_suited(weights, curves, tolerance) {
    curve_is_close(weights, curve, degree, top, terms)
    curve_is_close(weights, previous, previous_degree, top, previous_terms)
    sums_of_gaps(weights, gaps, terms, previous_terms, sums)
    tolerance_is_close(weights, tolerance, top, allowed)
    drift_is_cleared(
      weights,
      top,
      terms,
      curve.first(degree + 1),
      previous_terms,
      previous.first(previous_degree + 1),
      allowed,
      tolerance.number(0),
    )
  }

  is_cleared
}

// The arithmetic from here on is proved not to overflow where it matters, and a guard would stop it
// from being vectorized.

spec fn term_scale(weights: Weights, curve: Estimates, degree: Int, i: Degree) -> Int {
  if i > degree { 2 * scale_of_zero } else { Int(curve.scales.get(i) else 0) + weights.scales[i] }
}

inline fn term_scales<n>(weights: Weights, curve: Estimates, degree: Degree) -> [i32; n] {
  claim if curve.are_close() {
    every i in 0..n { result[i] == term_scale(weights, curve, degree, i) }
  }

  given = curve.scales[..n]
  last = i32(degree)
  var scales = [i32(0); n]
  for i in 0..n {
    scales[i] = if i32(i) > last { 2 * scale_of_zero } else { given[i] +% weights.scales[i] }
  }

  scales
}

inline fn greatest<n>(scales: [i32; n]) -> i32 {
  claim every i in 0..n { scales[i] <= result }

  var top = i32.min_value()
  for i in 0..n { top = max(top, scales[i]) }
  top
}

inline fn greatest_of_both<n>(scales: [i32; n], more: [i32; n]) -> i32 {
  claim every i in 0..n { scales[i] <= result and more[i] <= result }

  var both = [i32(0); n]
  for i in 0..n { both[i] = max(scales[i], more[i]) }
  greatest(both)
}

spec fn shifted(mantissa: i32, bits: Int) -> Int {
  opaque
  mantissa >> min(max(bits, 0), 31)
}

inline fn at_scale<n>(curve: Estimates, scales: [i32; n], top: i32) -> [i32; n] {
  proved require every i in 0..n { scales[i] <= top }
  claim n <= curve.mantissas.size and every i in 0..n {
    result[i] == shifted(curve.mantissas[i], Int(top) - scales[i])
  }

  mantissas = curve.mantissas[..n]
  var terms = [i32(0); n]
  for i in 0..n {
    terms[i] = mantissas[i] >> Int(min(u32.wrap(top -% scales[i]), 31))
  }

  terms
}

inline fn differences<n>(terms: [i32; n], others: [i32; n]) -> [i32; n] {
  claim every i in 0..n { result[i] == terms[i] -% others[i] }

  var gaps = [i32(0); n]
  for i in 0..n { gaps[i] = terms[i] -% others[i] }
  gaps
}

// The sum of the first terms times column j, if nothing wraps.
spec fn dot(terms: [i32], matrix: Matrix, j: Degree, count: Int) -> Int {
  if not (0 < count <= min(terms.size, max_terms)) { return 0 }
  dot(terms, matrix, j, count - 1) + Int(terms[count - 1]) * matrix[count - 1][j]
}

spec fn are_sums(sums: [Int], terms: [i32], matrix: Matrix) -> Bool {
  sums.size == terms.size
    and terms.size <= max_terms
    and every j in 0..sums.size { sums[j] == wrapped(dot(terms, matrix, j, terms.size)) }
}

spec fn wrapped(sum: Int) -> Int { (sum + (1 << 63)).floor_mod(1 << 64) - (1 << 63) }

inline fn product<n>(terms: [i32; n], matrix: Matrix) -> [Int; n] {
  claim are_sums(result, terms, matrix)

  var sums = [0; n]
  for i in 0..n {
    invariant every k in 0..n { sums[k] == wrapped(dot(terms, matrix, k, i)) }

    for j in 0..n { sums[j] +%= Int(terms[i]) * Int(matrix[i][j]) }
  }

  sums
}

inline fn are_within<n>(sums: [Int; n], limit: Int) -> Bool {
  claim if result {
    every j in 0..n { is_within(sums[j], limit) or sums[j] == Int.min_value() }
  }

  var doubts: u32 = 0
  for j in 0..n { doubts |= u32(max(sums[j], 0 -% sums[j]) > limit) <<% j }

  doubts == 0
}
