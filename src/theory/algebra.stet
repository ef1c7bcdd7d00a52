// How a polynomial's values follow from its terms.
import big { power }
import ../meaning { cleared }
import ./arithmetic { bases_multiply, keeps_order, power_of_one }

pub proof fn common_factor(terms: [Int], top: Int, bottom: Int, factor: Int) {
  claim cleared(terms, top * factor, bottom * factor)
    == cleared(terms, top, bottom) * power(factor, terms.size - 1)

  if terms.size > 1 {
    common_factor(terms[1..], top, bottom, factor)
    bases_multiply(bottom, factor, terms.size - 1)
  }
}

pub proof fn value_of_zeros(terms: [Int], top: Int, bottom: Int) {
  require every i in 0..terms.size { terms[i] == 0 }
  claim cleared(terms, top, bottom) == 0

  if terms.size > 0 { value_of_zeros(terms[1..], top, bottom) }
}

// The remainder on dividing by x - root, and then the quotient's terms.
pub spec fn divided(terms: [Int], root: Int, bottom: Int) -> [Int] {
  claim result.size == terms.size
  claim every i in 0..terms.size { result[i] == cleared(terms[i..], root, bottom) }

  if terms.is_empty() { return [] }
  [cleared(terms, root, bottom)] + divided(terms[1..], root, bottom)
}

pub proof fn division(terms: [Int], root: Int, unit: Int, top: Int, bottom: Int) {
  require terms.size > 0
  claim cleared(terms, top, unit * bottom)
    == cleared(terms, root, unit) * power(bottom, terms.size - 1)
      + (top - root * bottom) * cleared(divided(terms[1..], root, unit), top, bottom)

  if terms.size > 1 {
    division(terms[1..], root, unit, top, bottom)
    bases_multiply(unit, bottom, terms.size - 1)
    prove divided(terms[1..], root, unit)[1..] == divided(terms[1..][1..], root, unit)
  }
}

// A polynomial that has one value at more readings than its degree is a constant.
pub proof fn level_is_constant(terms: [Int], first: Int, bottom: Int, value: Int) {
  require bottom > 0
  require every top in first..first + terms.size { cleared(terms, top, bottom) == value }
  decreases terms.size
  claim every i in 1..terms.size { terms[i] == 0 }

  if terms.size <= 1 { return }
  quotient = divided(terms[1..], first, bottom)
  prove cleared(terms, first, bottom) == value
  prove every top in first + 1..first + terms.size { cleared(quotient, top, 1) == 0 } by {
    division(terms, first, bottom, top, 1)
    power_of_one(terms.size - 1)
    keeps_order(cleared(quotient, top, 1), 0, top - first)
  }

  level_is_constant(quotient, first + 1, 1, 0)
  value_of_zeros(quotient[1..], first + 1, 1)
  power_of_one(quotient.size - 1)
  prove cleared(quotient, first + 1, 1) == 0
  prove quotient[0] == 0
  zero_if_divided_is(terms[1..], first, bottom)
}

proof fn zero_if_divided_is(terms: [Int], root: Int, bottom: Int) {
  require bottom > 0, every i in 0..terms.size { divided(terms, root, bottom)[i] == 0 }
  claim every i in 0..terms.size { terms[i] == 0 }

  if terms.is_empty() { return }
  prove divided(terms, root, bottom)[1..] == divided(terms[1..], root, bottom)
  zero_if_divided_is(terms[1..], root, bottom)
  value_of_zeros(terms[1..], root, bottom)
  prove divided(terms, root, bottom)[0] == 0
  keeps_order(terms[0], 0, power(bottom, terms.size - 1))
}

// The terms past the last are zeros.
pub spec fn term(terms: [Int], i: Int) -> Int {
  if 0 <= i < terms.size { terms[i] } else { 0 }
}

pub proof fn linear(sum: [Int], p: Int, a: [Int], q: Int, b: [Int], top: Int, bottom: Int) {
  require a.size <= sum.size, b.size <= sum.size
  require every i in 0..sum.size { sum[i] == p * term(a, i) + q * term(b, i) }
  decreases sum.size
  claim cleared(sum, top, bottom)
    == p * cleared(a, top, bottom) * power(bottom, sum.size - a.size)
      + q * cleared(b, top, bottom) * power(bottom, sum.size - b.size)

  if sum.is_empty() { return }
  prove every i in 0..sum.size - 1 {
    sum[1..][i] == p * term(rest_of(a), i) + q * term(rest_of(b), i)
  } by {
    prove term(rest_of(a), i) == term(a, i + 1), term(rest_of(b), i) == term(b, i + 1)
  }

  linear(sum[1..], p, rest_of(a), q, rest_of(b), top, bottom)
  padded_value(a, sum.size, top, bottom)
  padded_value(b, sum.size, top, bottom)
  prove sum[0] == p * term(a, 0) + q * term(b, 0)
}

spec fn rest_of(terms: [Int]) -> [Int] { terms[min(1, terms.size)..] }

proof fn padded_value(terms: [Int], size: Int, top: Int, bottom: Int) {
  require size > 0, terms.size <= size
  claim cleared(terms, top, bottom) * power(bottom, size - terms.size)
    == term(terms, 0) * power(bottom, size - 1)
      + top * cleared(rest_of(terms), top, bottom) * power(bottom, size - 1 - rest_of(terms).size)

  if terms.size > 0 { big.exponents_add(bottom, terms.size - 1, size - terms.size) }
}
