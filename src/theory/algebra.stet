// How a polynomial's values follow from its terms.
import big { power }
import ../meaning { cleared }
import ./arithmetic { bases_multiply, power_of_one }

pub proof fn common_factor(terms: [Int], top: Int, bottom: Int, factor: Int) {
  claim cleared(terms, top * factor, bottom * factor)
    == cleared(terms, top, bottom) * power(factor, terms.size - 1)

  if terms.size > 1 {
    common_factor(terms[1..], top, bottom, factor)
    bases_multiply(bottom, factor, terms.size - 1)
  }
}

pub proof fn value_of_zeros(terms: [Int], top: Int, bottom: Int) {
  require every i in 0..terms.size { terms[i] == 0 }
  claim cleared(terms, top, bottom) == 0

  if terms.size > 0 { value_of_zeros(terms[1..], top, bottom) }
}

// The remainder on dividing by x - root, and then the quotient's terms.
pub spec fn divided(terms: [Int], root: Int, bottom: Int) -> [Int] {
  claim result.size == terms.size
  claim every i in 0..terms.size { result[i] == cleared(terms[i..], root, bottom) }

  if terms.is_empty() { return [] }
  [cleared(terms, root, bottom)] + divided(terms[1..], root, bottom)
}

pub proof fn division(terms: [Int], root: Int, unit: Int, top: Int, bottom: Int) {
  require terms.size > 0
  claim cleared(terms, top, unit * bottom)
    == cleared(terms, root, unit) * power(bottom, terms.size - 1)
      + (top - root * bottom) * cleared(divided(terms[1..], root, unit), top, bottom)

  if terms.size > 1 {
    division(terms[1..], root, unit, top, bottom)
    bases_multiply(unit, bottom, terms.size - 1)
  }
}

// A polynomial that has one value at more readings than its degree is a constant.
pub proof fn level_is_constant(terms: [Int], first: Int, bottom: Int, value: Int) {
  require bottom > 0
  require every top in first..first + terms.size { cleared(terms, top, bottom) == value }
  decreases terms.size
  claim every i in 1..terms.size { terms[i] == 0 }

  if terms.size <= 1 { return }
  quotient = divided(terms[1..], first, bottom)
  prove every top in first + 1..first + terms.size { cleared(quotient, top, 1) == 0 } by {
    division(terms, first, bottom, top, 1)
    power_of_one(terms.size - 1)
  }

  level_is_constant(quotient, first + 1, 1, 0)
  value_of_zeros(quotient[1..], first + 1, 1)
  zero_if_divided_is(terms[1..], first, bottom)
}

proof fn zero_if_divided_is(terms: [Int], root: Int, bottom: Int) {
  require bottom > 0, every i in 0..terms.size { divided(terms, root, bottom)[i] == 0 }
  claim every i in 0..terms.size { terms[i] == 0 }

  if terms.is_empty() { return }
  zero_if_divided_is(terms[1..], root, bottom)
}

// The terms past the last are zeros.
pub spec fn term(terms: [Int], i: Int) -> Int {
  if 0 <= i < terms.size { terms[i] } else { 0 }
}

pub proof fn linear(sum: [Int], p: Int, a: [Int], q: Int, b: [Int], top: Int, bottom: Int) {
  require a.size <= sum.size, b.size <= sum.size
  require every i in 0..sum.size { sum[i] == p * term(a, i) + q * term(b, i) }
  decreases sum.size
  claim cleared(sum, top, bottom)
    == p * cleared(a, top, bottom) * power(bottom, sum.size - a.size)
      + q * cleared(b, top, bottom) * power(bottom, sum.size - b.size)

  if sum.is_empty() { return }

  linear(sum[1..], p, rest_of(a), q, rest_of(b), top, bottom)
  padded_value(a, sum.size, top, bottom)
  padded_value(b, sum.size, top, bottom)
}

spec fn rest_of(terms: [Int]) -> [Int] { terms[min(1, terms.size)..] }

proof fn padded_value(terms: [Int], size: Int, top: Int, bottom: Int) {
  require size > 0, terms.size <= size
  claim cleared(terms, top, bottom) * power(bottom, size - terms.size)
    == term(terms, 0) * power(bottom, size - 1)
      + top * cleared(rest_of(terms), top, bottom) * power(bottom, size - 1 - rest_of(terms).size)

  if terms.size > 0 { big.exponents_add(bottom, terms.size - 1, size - terms.size) }
}

pub proof fn equal_by_values(a: [Int], b: [Int]) {
  require a.size == b.size, every top in 0..a.size { cleared(a, top, 1) == cleared(b, top, 1) }
  claim a == b

  if a.is_empty() { return }
  gap = range_list(0, a.size).map(i => a[i] - b[i])
  prove every top in 0..a.size { cleared(gap, top, 1) == 0 } by { linear(gap, 1, a, -1, b, top, 1) }
  level_is_constant(gap, 0, 1, 0)
}

// Changes the units of the readings by p / q, and of the values by a_unit / b_unit.
pub proof fn change_units(
  a: [Int],
  a_unit: Int,
  b: [Int],
  b_unit: Int,
  p: Int,
  q: Int,
  top: Int,
  bottom: Int,
) {
  require a.size == b.size
  require every i in 0..a.size {
    a[i] * a_unit * power(p, i) * power(q, a.size - 1 - i) == b[i] * b_unit
  }

  decreases a.size
  claim cleared(a, p * top, q * bottom) * a_unit == cleared(b, top, bottom) * b_unit

  if a.is_empty() { return }

  change_units(a[1..], a_unit * p, b[1..], b_unit, p, q, top, bottom)
  bases_multiply(q, bottom, a.size - 1)
  prove a[0] * a_unit * power(q, a.size - 1) == b[0] * b_unit
}

// The terms of polynomial(factor * x).
pub spec fn stretched(terms: [Int], factor: Int) -> [Int] {
  opaque

  claim result.size == terms.size
  claim every i in 0..terms.size { result[i] == terms[i] * power(factor, i) }

  range_list(0, terms.size).map(i => terms[i] * power(factor, i))
}

pub proof fn stretched_value(terms: [Int], factor: Int, top: Int, bottom: Int) {
  claim cleared(stretched(terms, factor), top, bottom) == cleared(terms, factor * top, bottom)

  change_units(terms, 1, stretched(terms, factor), 1, factor, 1, top, bottom)
}

// The terms of polynomial(origin + x).
pub spec fn moved(terms: [Int], origin: Int) -> [Int] {
  decreases terms.size
  claim result.size == terms.size

  if terms.size <= 1 { return terms }
  parts = divided(terms, origin, 1)
  [parts[0]] + moved(parts[1..], origin)
}

pub proof fn moved_value(terms: [Int], origin: Int, top: Int, bottom: Int) {
  decreases terms.size
  claim cleared(moved(terms, origin), top, bottom) == cleared(terms, top + origin * bottom, bottom)

  if terms.size <= 1 { return }
  quotient = divided(terms[1..], origin, 1)
  prove divided(terms, origin, 1)[1..] == quotient
  moved_value(quotient, origin, top, bottom)
  division(terms, origin, 1, top + origin * bottom, bottom)
}

pub proof fn not_moved(terms: [Int]) {
  claim moved(terms, 0) == terms

  prove every top in 0..terms.size { cleared(moved(terms, 0), top, 1) == cleared(terms, top, 1) }

  equal_by_values(moved(terms, 0), terms)
}

// The terms after that many of the divisions that move the origin, each done in place.
pub spec fn partly_moved(terms: [Int], origin: Int, done: Int) -> [Int] {
  claim result.size == terms.size

  if done <= 0 or done > terms.size { return terms }
  before = partly_moved(terms, origin, done - 1)
  before[..done - 1] + divided(before[done - 1..], origin, 1)
}

pub proof fn one_more_division(terms: [Int], origin: Int, done: Int) {
  require 0 <= done < terms.size

  (before, after) = (partly_moved(terms, origin, done), partly_moved(terms, origin, done + 1))
  degree = terms.size - 1
  claim every i in 0..done { after[i] == before[i] }
  claim every i in done..degree { after[i] == before[i] + after[i + 1] * origin }
  claim after[degree] == before[degree]

  prove every i in done..terms.size { after[i] == cleared(before[i..], origin, 1) } by {
    prove before[done..][i - done..] == before[i..]
  }

  prove every i in done..degree { after[i] == before[i] + after[i + 1] * origin } by {
    power_of_one(degree - i)
    prove before[i..][1..] == before[i + 1..]
  }
}

pub proof fn divisions_move(terms: [Int], origin: Int, done: Int) {
  require 0 <= done < terms.size

  now = partly_moved(terms, origin, done)
  claim now[..done] + moved(now[done..], origin) == moved(terms, origin)
  claim if done == terms.size - 1 { now == moved(terms, origin) }

  if done == 0 { return }
  divisions_move(terms, origin, done - 1)
}

pub proof fn moved_in_a_mirror(terms: [Int], origin: Int) {
  image = moved(stretched(terms, -1), -origin)
  claim stretched(image, -1) == moved(terms, origin)

  prove every top in 0..terms.size {
    cleared(stretched(image, -1), top, 1) == cleared(moved(terms, origin), top, 1)
  } by {
    moved_value(stretched(terms, -1), -origin, -top, 1)
    stretched_value(terms, -1, -top - origin, 1)
  }

  equal_by_values(stretched(image, -1), moved(terms, origin))
}
