// The Bernstein coefficients of each power of x, for one range and one degree, to 27 bits.
import big { power }
import ./estimates { Leading }
import ./meaning { Fraction, scientific }
import ./short { Degree, ShortRange, max_terms }
import ./theory/arithmetic { is_within }
import ./theory/balls { ball }
import ./theory/columns { Column }
import ./theory/forms { binomial }

// Those of x^i are values[i] * 2^scales[i]. A slope's coefficients are a positive multiple of the
// differences of neighbors. Spare columns repeat the last one, and spare rows are zeros.
pub type Weights {
  pub readonly range: ShortRange,
  pub readonly degree: Degree,
  pub readonly values: Matrix = [[0; max_terms]; max_terms],
  pub readonly slopes: Matrix = [[0; max_terms]; max_terms],
  pub readonly scales: [i32; max_terms] = [0; max_terms],
}
  claim every i in 0..max_terms { is_within(@scales[i], max_terms * max_reading_bits) }
  claim are_right(@values, @slopes, @scales, @range, @degree)

pub type Matrix = [[i32; max_terms]; max_terms]

const fraction_bits = 48
const weight_bits = 27

// No short reading has more bits, on either side of the point.
const max_reading_bits = 1400

pub spec fn column_of(range: ShortRange, j: Int) -> Column {
  Column { low: range.low, high: range.high, unit: scientific(1, range.exponent), j }
}

pub spec fn is_weight(value: Int, scale: Int, exact: Fraction) -> Bool {
  ball(value, 2, scale).holds(exact) and is_within(value, 1 << weight_bits)
}

spec fn are_weights(
  values: Matrix,
  scales: [i32; max_terms],
  range: ShortRange,
  degree: Degree,
  count: Int,
) -> Bool {
  every i in 0..max_terms {
    every j in 0..max_terms {
      if i <= degree and j < count {
        is_weight(values[i][j], scales[i], column_of(range, j).weight(degree, i))
      } else {
        i <= degree or values[i][j] == 0
      }
    }
  }
}

spec fn are_right(
  values: Matrix,
  slopes: Matrix,
  scales: [i32; max_terms],
  range: ShortRange,
  degree: Degree,
) -> Bool {
  opaque
  are_weights(values, scales, range, degree, degree + 1)
    and are_slopes(slopes, values, degree, max_terms)
}

// A constant's slope is zero.
spec fn are_slopes(slopes: Matrix, values: Matrix, degree: Degree, rows: Int) -> Bool {
  every i in 0..max_terms {
    every j in 0..max(degree, 1) {
      slopes[i][j]
        == if degree == 0 or i >= rows { 0 } else { Int(values[i][j + 1]) - values[i][j] }
    }
  }
}

// Write x as reach * u, so that u is between -1 and 1. Coefficient j of u^i is then the average
// product of i numbers, out of j at the high end and degree - j at the low end.
pub fn Weights.new(range: ShortRange, degree: Degree) -> Weights {
  claim result.degree == degree and result.range == range

  var weights = Weights { range, degree }
  factors = powers_of_reach(range, degree, edit weights.scales)
  (low, high) = (fixed_ratio(range.low, range.reach()), fixed_ratio(range.high, range.reach()))
  for j in 0..degree + 1 {
    invariant are_weights(weights.values, weights.scales, range, degree, j)

    sums = sums_of_products(low, high, j, degree, proof_only(range))
    for i in 0..degree + 1 {
      invariant every row in 0..i {
        is_weight(
          weights.values[row][j],
          weights.scales[row],
          column_of(range, j).weight(degree, row),
        )
      }

      proof weight_is_close(range, degree, i, j, sums[i], factors[i], weights.scales[i])
      weight = fixed_product(sums[i] / choose(degree, i), factors[i])
      weights.values[i][j] = i32(weight >> (fraction_bits - weight_bits))
    }
  }

  add_slopes_and_spares(edit weights.values, edit weights.slopes, degree)
  weights
}

inline fn add_slopes_and_spares(edit values: Matrix, edit slopes: Matrix, degree: Degree) {
  proved require are_slopes(slopes, values, degree, 0)
  claim are_slopes(slopes, values, degree, degree + 1)
  claim every i in 0..max_terms {
    every j in 0..max_terms { i <= degree < j or values[i][j] == (old values)[i][j] }
  }

  for i in 0..degree + 1 {
    invariant are_slopes(slopes, values, degree, i)

    finish_row(edit values[i], edit slopes[i], degree)
  }
}

inline fn finish_row(edit values: [i32; max_terms], edit slopes: [i32; max_terms], degree: Degree) {
  claim every j in 0..degree + 1 { values[j] == (old values)[j] }
  claim every j in 0..degree { slopes[j] == values[j + 1] - values[j] }
  claim degree > 0 or slopes[0] == (old slopes)[0]

  for j in 0..degree { slopes[j] = values[j + 1] - values[j] }
  values[degree..].fill(values[degree])
  slopes[degree..].fill(slopes[max(degree - 1, 0)])
}

spec fn reach_to(range: ShortRange, i: Int) -> Fraction {
  reach = scientific(range.reach(), range.exponent)
  Fraction { top: power(reach.top, i), bottom: power(reach.bottom, i) }
}

spec fn is_factor(factor: Int, scale: Int, exact: Fraction) -> Bool {
  ball(factor, 1 << 19, scale + weight_bits - fraction_bits).holds(exact)
    and is_within(factor, 1 << fraction_bits)
    and is_within(scale, max_terms * max_reading_bits)
}

// Returns the leading bits of each power, and sets the scale of its weights.
inline fn powers_of_reach(
  range: ShortRange,
  degree: Degree,
  edit scales: [i32; max_terms],
) -> [Int; max_terms] {
  claim every i in 0..degree + 1 { is_factor(result[i], scales[i], reach_to(range, i)) }
  claim every i in degree + 1..max_terms { scales[i] == (old scales)[i] }

  reach = leading_bits_of_reach(range)
  var leading = Leading { mantissa: u64(1) << 63, scale: -63 }, factors = [0; max_terms]
  for i in 0..degree + 1 {
    invariant leading.mantissa >= 1 << 61 and is_within(leading.scale + 63, i * max_reading_bits)

    full = leading.filled()
    factors[i] = Int(full.mantissa >> (64 - fraction_bits))
    scales[i] = i32(full.scale + 64 - weight_bits)
    proof next_power(range, i, reach, leading, full)
    leading = times(reach, full)
  }

  factors
}

inline fn leading_bits_of_reach(range: ShortRange) -> Leading {
  claim result.give_or_take(2).holds(scientific(range.reach(), range.exponent))
  claim result.mantissa >= 1 << 62 and is_within(result.scale, max_reading_bits - 66)

  unit = Leading.of_ten_to(range.exponent)
  digits = Leading { mantissa: u64(range.reach()), scale: 0 }.filled()
  reach = times(unit, digits)
  proof {
    whole = Fraction { top: range.reach(), bottom: 1 }
    balls.multiply(
      unit.give_or_take(1),
      1 << 64,
      scientific(1, range.exponent),
      digits.give_or_take(0),
      1 << 64,
      whole,
      reach.give_or_take(2),
    )
  }

  reach
}

inline fn times(a: Leading, b: Leading) -> Leading {
  claim result.mantissa == Int(a.mantissa) * b.mantissa / (1 << 64)
    and result.scale == a.scale + b.scale + 64

  Leading { mantissa: a.mantissa.mul_high(b.mantissa), scale: a.scale + b.scale + 64 }
}

// Filling a mantissa can multiply its error by 4, but there are bits enough for that.
proof fn next_power(range: ShortRange, i: Degree, reach: Leading, leading: Leading, full: Leading) {
  (zeros, error, exact) = (leading.scale - full.scale, 2 * power(4, i) - 2, reach_to(range, i))
  next = ball(
    Int(reach.mantissa) * full.mantissa / (1 << 64),
    2 * power(4, i + 1) - 2,
    reach.scale + full.scale + 64,
  )
  factor = ball(full.mantissa >> 16, 1 << 19, full.scale + 16)

  require reach.give_or_take(2).holds(scientific(range.reach(), range.exponent)),
    reach.mantissa >= 1 << 62
  require leading.give_or_take(error).holds(exact)
  require 0 <= zeros <= 2,
    full.mantissa == leading.mantissa * power(2, zeros),
    full.mantissa >= 1 << 63

  claim factor.holds(exact), next.holds(reach_to(range, i + 1)), next.middle >= 1 << 61

  prove error <= 1 << 31 by { cases i }
  balls.refine(leading.give_or_take(error), zeros, exact)
  balls.coarsen(full.give_or_take(error * power(2, zeros)), full.give_or_take(4 * error), exact)
  balls.coarsen(full.give_or_take(4 * error), factor, exact)
  balls.multiply(
    reach.give_or_take(2),
    1 << 64,
    scientific(range.reach(), range.exponent),
    full.give_or_take(4 * error),
    1 << 64,
    exact,
    next,
  )
}

// Whether it's that number in fixed point, to within the error, and isn't beyond the limit.
spec fn is_fixed(value: Int, error: Int, limit: Int, exact: Fraction) -> Bool {
  ball(value, error, -fraction_bits).holds(exact) and is_within(value, limit * (1 << fraction_bits))
}

inline fn fixed_ratio(top: Int, bottom: Int) -> Int {
  proved require bottom > 0, is_within(top, bottom)
  claim is_fixed(result, 1, 1, Fraction { top, bottom })

  ratio = Int((i128(top) << fraction_bits) / bottom)
  ratio
}

fn fixed_product(a: Int, b: Int) -> Int {
  claim result == exact_fixed_product(a, b)

  Int((i128(a) * b) >> fraction_bits)
}

spec fn exact_fixed_product(a: Int, b: Int) -> Int { (a * b).floor_div(1 << fraction_bits) }

spec fn is_sum(sum: Int, range: ShortRange, j: Int, count: Int, i: Int) -> Bool {
  opaque
  exact = Fraction { top: column_of(range, j).products(count, i), bottom: power(range.reach(), i) }
  is_fixed(sum, 3 * count * binomial(count, i), binomial(count, i), exact)
}

// Returns the sum of all the products of i numbers, for each i.
inline fn sums_of_products(
  low: Int,
  high: Int,
  j: Int,
  degree: Degree,
  range: ProofOnly<ShortRange>,
) -> [Int; max_terms] {
  proved require is_fixed(low, 1, 1, Fraction { top: range.low, bottom: range.reach() })
  proved require is_fixed(high, 1, 1, Fraction { top: range.high, bottom: range.reach() })
  claim every i in 0..max_terms { is_sum(result[i], range, j, degree, i) }

  var sums = [0; max_terms]
  sums[0] = 1 << fraction_bits
  for count in 1..degree + 1 {
    end = if count <= j { high } else { low }
    proof edge_sums(range, j, count)
    for i in reverse 1..count + 1 {
      invariant sums[0] == 1 << fraction_bits and every k in count + 1..max_terms { sums[k] == 0 }
      invariant every k in i..max_terms { is_sum(sums[k], range, j, count, k) }

      proof next_sum(range, j, count, i, sums[i], sums[i - 1], end)
      sums[i] += fixed_product(sums[i - 1], end)
    }
  }

  sums
}

proof fn edge_sums(range: ShortRange, j: Int, count: Int) {
  require count >= 0
  claim is_sum(1 << fraction_bits, range, j, count, 0)
  claim every i in count + 1..max_terms { is_sum(0, range, j, count, i) }
}

proof fn next_sum(
  range: ShortRange,
  j: Int,
  count: Degree,
  i: Int,
  sum: Int,
  fewer: Int,
  end: Int,
) {
  (column, reach, added) = (column_of(range, j), range.reach(), exact_fixed_product(fewer, end))
  ratio = Fraction { top: column.end(count), bottom: reach }

  require 1 <= i <= count, is_fixed(end, 1, 1, ratio)
  require is_sum(sum, range, j, count - 1, i), is_sum(fewer, range, j, count - 1, i - 1)

  claim is_sum(sum + added, range, j, count, i)

  (ways, one) = (binomial(count - 1, i - 1), 1 << fraction_bits)
  error = 3 * (count - 1) * ways
  shorter = Fraction { top: column.products(count - 1, i - 1), bottom: power(reach, i - 1) }
  product = ball(added, error + 3 * ways, -fraction_bits)
  arithmetic.product_is_within(fewer, ways * one, end, one)
  balls.multiply(
    ball(fewer, error, -fraction_bits),
    ways * one,
    shorter,
    ball(end, 1, -fraction_bits),
    one,
    ratio,
    product,
  )

  earlier = Fraction { top: column.products(count - 1, i), bottom: power(reach, i) }
  so_far = ball(sum, 3 * count * binomial(count - 1, i), -fraction_bits)
  balls.coarsen(
    ball(sum, 3 * (count - 1) * binomial(count - 1, i), -fraction_bits),
    so_far,
    earlier,
  )
  balls.add(so_far, earlier, 1, product, shorter.times(ratio))
}

proof fn weight_is_close(
  range: ShortRange,
  degree: Degree,
  i: Int,
  j: Int,
  sum: Int,
  factor: Int,
  scale: Int,
) {
  require 0 <= i <= degree,
    is_sum(sum, range, j, degree, i),
    is_factor(factor, scale, reach_to(range, i))

  (column, ways) = (column_of(range, j), binomial(degree, i))
  value = exact_fixed_product(sum / ways, factor).floor_div(1 << (fraction_bits - weight_bits))
  claim is_weight(value, scale, column.weight(degree, i))

  one = 1 << fraction_bits
  total = Fraction { top: column.products(degree, i), bottom: power(range.reach(), i) }
  average = Fraction { top: total.top, bottom: total.bottom * ways }
  balls.divide(sum, 3 * degree, -fraction_bits, total, ways)
  arithmetic.product_is_within(sum / ways, one, factor, one)
  size = ball(factor, 1 << 19, scale + weight_bits - fraction_bits)
  mean = ball(sum / ways, 3 * max_terms, -fraction_bits)
  balls.coarsen(ball(sum / ways, 3 * degree + 1, -fraction_bits), mean, average)
  product = ball(exact_fixed_product(sum / ways, factor), 1 << 20, size.scale)
  balls.multiply(mean, one, average, size, one, reach_to(range, i), product)
  prove power(2, scale - product.scale) == 1 << 21 by { big.power_of_two_is_shift(21) }
  balls.coarsen(product, ball(value, 2, scale), average.times(reach_to(range, i)))
  columns.weight_is_average(column, degree, i, range.reach())
  balls.holds_equal(
    ball(value, 2, scale),
    average.times(reach_to(range, i)),
    column.weight(degree, i),
  )
}

fn pascal(n: Int, k: Int) -> Int {
  if k == 0 { 1 } else { pascal(n - 1, k - 1) * n / k }
}

const binomials = List.filled_by(max_terms, n => List.filled_by(n + 1, k => pascal(n, k)))

inline fn choose(n: Degree, k: Degree) -> Int {
  claim result == binomial(n, k)

  binomials[n][k]
}
