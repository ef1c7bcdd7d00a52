// Facts about whole numbers that the other proofs share.
import big { power }

pub spec fn is_within(value: Int, limit: Int) -> Bool { -limit <= value <= limit }

pub proof fn product_is_within(a: Int, a_limit: Int, b: Int, b_limit: Int) {
  require is_within(a, a_limit), is_within(b, b_limit)
  claim is_within(a * b, a_limit * b_limit)
}

pub proof fn keeps_order(a: Int, b: Int, factor: Int) {
  require factor > 0
  claim (a < b) == (a * factor < b * factor), (b < a) == (b * factor < a * factor)
}

pub proof fn bases_multiply(a: Int, b: Int, n: Int) {
  claim power(a * b, n) == power(a, n) * power(b, n)

  if n > 0 { bases_multiply(a, b, n - 1) }
}

pub proof fn power_of_one(n: Int) { claim power(1, n) == 1 }

pub proof fn exponents_multiply(base: Int, m: Int, n: Int) {
  require m >= 0, n >= 0
  claim power(power(base, m), n) == power(base, n * m)

  if n == 0 { return }
  exponents_multiply(base, m, n - 1)
  big.exponents_add(base, (n - 1) * m, m)
}
