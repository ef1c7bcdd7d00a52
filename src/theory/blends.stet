// The polynomial that some Bernstein coefficients stand for, and what halving does to them.
import big { power }

// The sum of values[i] * C(n, i) * u^(n - i) * v^i, as De Casteljau's triangle finds it.
pub spec fn blend(values: [Int], u: Int, v: Int) -> Int {
  if values.size <= 1 { return values.first() else 0 }
  u * blend(values[..values.size - 1], u, v) + v * blend(values[1..], u, v)
}

// The point that's u parts of a range's low end, and v parts of its high end.
pub spec data Mix { u: Int, v: Int }

// Coefficient k of the same polynomial, between two points. It blends k times at the second, and
// otherwise at the first.
pub spec fn coefficient_between(values: [Int], from: Mix, to: Mix, k: Int) -> Int {
  if values.size <= 1 { return values.first() else 0 }
  degree = values.size - 1
  (mix, left) = if k >= degree { (to, k - 1) } else { (from, k) }
  mix.u * coefficient_between(values[..degree], from, to, left)
    + mix.v * coefficient_between(values[1..], from, to, left)
}

pub spec fn between(values: [Int], from: Mix, to: Mix) -> [Int] {
  opaque

  claim result.size == values.size
  claim every k in 0..values.size { result[k] == coefficient_between(values, from, to, k) }

  range_list(0, values.size).map(k => coefficient_between(values, from, to, k))
}

pub proof fn blend_between(values: [Int], from: Mix, to: Mix, u: Int, v: Int) {
  decreases values.size
  claim blend(between(values, from, to), u, v)
    == blend(values, u * from.u + v * to.u, u * from.v + v * to.v)

  if values.size <= 1 { return }
  degree = values.size - 1
  whole = between(values, from, to)
  (first, rest) = (between(values[..degree], from, to), between(values[1..], from, to))
  blend_between(values[..degree], from, to, u, v)
  blend_between(values[1..], from, to, u, v)
  blend_is_linear(whole[..degree], from.u, first, from.v, rest, u, v)
  prove every k in 0..degree { whole[1..][k] == to.u * first[k] + to.v * rest[k] } by {
    blends_commute(values, from, to, k + 1)
  }

  blend_is_linear(whole[1..], to.u, first, to.v, rest, u, v)
}

pub proof fn blends_commute(values: [Int], from: Mix, to: Mix, k: Int) {
  require 0 < k < values.size
  decreases values.size
  claim coefficient_between(values, from, to, k)
    == to.u * coefficient_between(values[..values.size - 1], from, to, k - 1)
      + to.v * coefficient_between(values[1..], from, to, k - 1)

  degree = values.size - 1
  if k == degree { return }
  blends_commute(values[..degree], from, to, k)
  blends_commute(values[1..], from, to, k)
}

pub proof fn blend_is_linear(sum: [Int], p: Int, a: [Int], q: Int, b: [Int], u: Int, v: Int) {
  require a.size == sum.size, b.size == sum.size
  require every i in 0..sum.size { sum[i] == p * a[i] + q * b[i] }
  decreases sum.size
  claim blend(sum, u, v) == p * blend(a, u, v) + q * blend(b, u, v)

  if sum.size <= 1 { return }
  degree = sum.size - 1
  blend_is_linear(sum[..degree], p, a[..degree], q, b[..degree], u, v)
  blend_is_linear(sum[1..], p, a[1..], q, b[1..], u, v)
}

// Entry i of a row of the triangle in which each entry is the sum of two in the row above.
pub spec fn triangle(values: [Int], row: Int, i: Int) -> Int {
  if row <= 0 { return values.get(i) else 0 }
  triangle(values, row - 1, i) + triangle(values, row - 1, i + 1)
}

// Entry i of a buffer that has the triangle's left edge down to a row, and then that row.
pub spec fn kept_left(values: [Int], row: Int, i: Int) -> Int {
  if i < row { triangle(values, i, 0) } else { triangle(values, row, i - row) }
}

pub proof fn left_edge(values: [Int], from: Int, to: Int, factor: Int, k: Int) {
  require 0 <= from, to <= values.size, 0 <= k < to - from
  decreases to - from
  claim coefficient_between(values[from..to], Mix { u: factor, v: 0 }, Mix { u: 1, v: 1 }, k)
    == triangle(values, k, from) * power(factor, to - from - 1 - k)

  degree = to - from - 1
  if degree == 0 { return }
  left_edge(values, from, to - 1, factor, min(k, degree - 1))
  left_edge(values, from + 1, to, factor, min(k, degree - 1))
}

pub proof fn right_edge(values: [Int], from: Int, to: Int, k: Int) {
  require 0 <= from, to <= values.size, 0 <= k < to - from
  decreases to - from
  claim coefficient_between(values[from..to], Mix { u: 1, v: 1 }, Mix { u: 0, v: 2 }, k)
    == triangle(values, to - from - 1 - k, from + k) * power(2, k)

  degree = to - from - 1
  if degree == 0 { return }
  right_edge(values, from, to - 1, min(k, degree - 1))
  right_edge(values, from + 1, to, min(k, degree - 1))
}

pub spec fn is_clean(values: [Int]) -> Bool {
  every i in 0..values.size { values[i] >= 0 }
}

// The polynomial isn't negative anywhere between the range's ends.
pub spec fn is_clear(values: [Int]) -> Bool {
  opaque
  every mix: Mix {
    if mix.u >= 0 and mix.v >= 0 { blend(values, mix.u, mix.v) >= 0 }
  }
}

pub proof fn clean_is_clear(values: [Int]) {
  require is_clean(values)
  claim is_clear(values)
}

pub proof fn clean_blend(values: [Int], u: Int, v: Int) {
  require is_clean(values), u >= 0, v >= 0
  decreases values.size
  claim blend(values, u, v) >= 0

  if values.size <= 1 { return }
  clean_blend(values[..values.size - 1], u, v)
  clean_blend(values[1..], u, v)
}

pub proof fn larger_is_clear(small: [Int], p: Int, large: [Int], q: Int) {
  require small.size == large.size, p > 0, q > 0
  require every i in 0..small.size { small[i] * p <= large[i] * q }
  claim if is_clear(small) { is_clear(large) }

  if not is_clear(small) { return }
  extra = range_list(0, small.size).map(i => large[i] * q - small[i] * p)
  prove every mix: Mix {
    if mix.u >= 0 and mix.v >= 0 { blend(large, mix.u, mix.v) >= 0 }
  } by {
    blend_is_linear(extra, q, large, -p, small, mix.u, mix.v)
    clean_blend(extra, mix.u, mix.v)
  }
}

pub proof fn doubled_mix(values: [Int], u: Int, v: Int) {
  decreases values.size
  claim blend(values, 2 * u, 2 * v) == blend(values, u, v) * power(2, values.size - 1)

  if values.size <= 1 { return }
  doubled_mix(values[..values.size - 1], u, v)
  doubled_mix(values[1..], u, v)
}

pub proof fn level_blend(values: [Int], level: Int, u: Int, v: Int) {
  require values.size > 0, every i in 0..values.size { values[i] == level }
  decreases values.size
  claim blend(values, u, v) == level * power(u + v, values.size - 1)

  if values.size == 1 { return }
  level_blend(values[..values.size - 1], level, u, v)
  level_blend(values[1..], level, u, v)
}

pub spec fn is_increasing(values: [Int]) -> Bool {
  every i in 1..values.size { values[i - 1] < values[i] }
}

pub proof fn increasing_blend(values: [Int], u: Int, v: Int, step: Int) {
  require is_increasing(values), v >= 0, 0 < step <= u
  decreases values.size
  claim blend(values, u, v) <= blend(values, u - step, v + step)
  claim if values.size > 1 { blend(values, u, v) < blend(values, u - step, v + step) }

  if values.size <= 1 { return }
  (first, rest) = (values[..values.size - 1], values[1..])
  increasing_blend(first, u, v, step)
  increasing_blend(rest, u, v, step)
  larger_blend(first, rest, u, v)
}

proof fn larger_blend(small: [Int], large: [Int], u: Int, v: Int) {
  require 0 < small.size, small.size == large.size, every i in 0..small.size { small[i] < large[i] }
  require u > 0, v >= 0
  decreases small.size
  claim blend(small, u, v) < blend(large, u, v)

  degree = small.size - 1
  if degree == 0 { return }
  larger_blend(small[..degree], large[..degree], u, v)
  larger_blend(small[1..], large[1..], u, v)
}
