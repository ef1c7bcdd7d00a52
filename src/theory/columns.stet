// A Bernstein coefficient is the sum of each term times a weight, which depends only on the range
// and the degree.
import big { power }
import ../meaning { Fraction, Interval }
import ./algebra { term }
import ./arithmetic
import ./blends { Mix, coefficient_between }
import ./forms { factorial, form, weighted }
import ./fractions
import ./margins { whole_margin }

// Coefficient j, over the readings from low * unit to high * unit.
pub spec data Column { low: Int, high: Int, unit: Fraction, j: Int }

pub spec fn Column.readings(self) -> Interval {
  Interval { low: @low * @unit.top, high: @high * @unit.top, scale: @unit.bottom }
}

// The column's first j ends are the high one, and the rest are the low one.
pub spec fn Column.end(self, count: Int) -> Int {
  if count <= @j { @high } else { @low }
}

// The sum of all the products of i ends, out of the first `count`.
pub spec fn Column.products(self, count: Int, i: Int) -> Int {
  if i < 0 or i > count { return 0 }
  if i == 0 { return 1 }
  @products(count - 1, i) + @products(count - 1, i - 1) * @end(count)
}

spec fn Column.share(self, count: Int, i: Int) -> Int {
  opaque
  @products(count, i) * power(@unit.top, i) * power(@unit.bottom, count - i)
}

// The coefficient of x^i.
pub spec fn Column.weight(self, degree: Int, i: Int) -> Fraction {
  opaque

  claim result.bottom == @bottom(degree)

  Fraction {
    top: @share(degree, i) * factorial(i) * factorial(degree - i),
    bottom: @bottom(degree),
  }
}

pub spec fn Column.bottom(self, degree: Int) -> Int {
  claim result > 0

  factorial(degree) * power(@unit.bottom, degree)
}

pub proof fn weight_is_average(column: Column, degree: Int, i: Int, reach: Int) {
  require 0 <= i <= degree, reach > 0

  average = Fraction {
    top: column.products(degree, i),
    bottom: power(reach, i) * forms.binomial(degree, i),
  }

  size = Fraction { top: power(reach * column.unit.top, i), bottom: power(column.unit.bottom, i) }
  claim average.times(size).equals(column.weight(degree, i))

  arithmetic.bases_multiply(reach, column.unit.top, i)
  big.exponents_add(column.unit.bottom, i, degree - i)
  forms.binomial_by_factorials(degree, i)
  (top, bottom) = (
    column.products(degree, i) * power(column.unit.top, i),
    forms.binomial(degree, i) * size.bottom,
  )
  spare = power(column.unit.bottom, degree - i) * factorial(i) * factorial(degree - i)
  prove column.weight(degree, i).top == top * spare by { unfold column.weight(degree, i) }

  fractions.both_reduce(
    top,
    bottom,
    power(reach, i),
    average.times(size),
    spare,
    column.weight(degree, i),
  )
}

// The sum of the first `count` terms times their weights, over `bottom`.
pub spec fn Column.total(self, terms: [Int], degree: Int, count: Int) -> Int {
  if count <= 0 { return 0 }
  @total(terms, degree, count - 1) + term(terms, count - 1) * @weight(degree, count - 1).top
}

pub proof fn total_is_form(column: Column, terms: [Int]) {
  require 0 <= column.j < terms.size
  claim form(terms, column.readings())[column.j] == column.total(terms, terms.size - 1, terms.size)

  coefficient_by_shares(column, weighted(terms), column.j)
  total_by_shares(column, terms, terms.size)
}

pub proof fn total_of_margin(column: Column, high: [Int], low: [Int], tolerance: Int, count: Int) {
  margin = whole_margin(high, low, tolerance)
  degree = margin.size - 1

  require 0 < count <= margin.size

  claim column.total(margin, degree, count)
    == tolerance * column.bottom(degree)
      - column.total(high, degree, count)
      + column.total(low, degree, count)

  first_weight(column, degree)
  if count > 1 { total_of_margin(column, high, low, tolerance, count - 1) }
}

pub proof fn first_weight(column: Column, degree: Int) {
  require degree >= 0
  claim column.weight(degree, 0).top == column.bottom(degree)
}

spec fn Column.shares(self, values: [Int], count: Int) -> Int {
  if count <= 0 { return 0 }
  @shares(values, count - 1) + term(values, count - 1) * @share(values.size - 1, count - 1)
}

proof fn total_by_shares(column: Column, terms: [Int], count: Int) {
  require 0 <= count <= terms.size
  claim column.total(terms, terms.size - 1, count) == column.shares(weighted(terms), count)

  if count == 0 { return }
  total_by_shares(column, terms, count - 1)
  unfold column.weight(terms.size - 1, count - 1)
}

proof fn coefficient_by_shares(column: Column, values: [Int], k: Int) {
  (readings, degree) = (column.readings(), values.size - 1)
  (from, to) =
    (Mix { u: readings.scale, v: readings.low }, Mix { u: readings.scale, v: readings.high })

  require values.size > 0, k == min(column.j, degree)
  decreases values.size

  claim coefficient_between(values, from, to, k) == column.shares(values, values.size)

  if degree == 0 { return }
  coefficient_by_shares(column, values[..degree], min(k, degree - 1))
  coefficient_by_shares(column, values[1..], min(k, degree - 1))
  one_more_end(column, values, values.size)
}

proof fn one_more_end(column: Column, values: [Int], count: Int) {
  degree = values.size - 1

  require degree > 0, 0 <= count <= values.size

  claim column.shares(values, count)
    == column.unit.bottom * column.shares(values[..degree], count)
      + column.end(degree) * column.unit.top * column.shares(values[1..], count - 1)

  if count == 0 { return }
  one_more_end(column, values, count - 1)
  next_share(column, degree, count - 1)
}

proof fn next_share(column: Column, count: Int, i: Int) {
  require count > 0, 0 <= i <= count
  claim column.share(count, i)
    == column.unit.bottom * column.share(count - 1, i)
      + column.end(count) * column.unit.top * column.share(count - 1, i - 1)
  claim column.share(count - 1, -1) == 0 and column.share(count - 1, count) == 0
}
