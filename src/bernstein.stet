// Rewrites a polynomial in Bernstein form.
//
// With t going from 0 to 1 across a range, a polynomial of degree n is the sum of
// b[i] * C(n, i) * t^i * (1 - t)^(n - i). Those weights are never negative and add up to 1, so the
// polynomial stays between the least and the greatest b[i]. It equals b[0] at the range's low end,
// and b[n] at its high end.
import big { Integer }
import ./exact { ten_to }
import ./polynomial { Polynomial }
import ./range { Range }

// Returns each b[i] times the same positive factor, which makes them whole and keeps their signs.
pub fn coefficients(polynomial: Polynomial, range: Range) -> List<Integer> {
  var terms = across(polynomial, range)
  degree = polynomial.degree()

  // b[i] is the sum of terms[j] * C(i, j) / C(n, j). Multiplying by n! turns that division into a
  // multiplication by j! * (n - j)!.
  var factorial = Integer.from_int(1)
  for j in 2..=degree {
    factorial = factorial.mul_int(j)
    terms[j] = terms[j].mul(factorial)
    terms[degree - j] = terms[degree - j].mul(factorial)
  }

  // Adding neighbors, as in Pascal's triangle, supplies each C(i, j).
  for row in 1..=degree {
    for i in reverse row..=degree { terms[i] = terms[i].add(terms[i - 1]) }
  }

  terms
}

// Returns the coefficients of polynomial(low + width * t) in powers of t, times a power of ten.
fn across(polynomial: Polynomial, range: Range) -> List<Integer> {
  places = max(range.low.places, range.high.places)
  low = range.low.digits_at(places)
  width = range.width().digits_at(places)
  degree = polynomial.degree()

  // Count readings in units of their last decimal place, so that low and width are whole.
  var terms = copy polynomial.terms
  terms.reverse()
  scale_by_powers(edit terms, ten_to(places))
  terms.reverse()

  // Move the origin to low, by repeating Horner's rule.
  if not low.is_zero() {
    for done in 0..degree {
      for i in reverse done..degree { terms[i] = terms[i].add(terms[i + 1].mul(low)) }
    }
  }

  scale_by_powers(edit terms, width)
  terms
}

// Multiplies terms[i] by base^i.
fn scale_by_powers(edit terms: [Integer], base: Integer) {
  var scale = Integer.from_int(1)
  for i in 1..terms.size {
    scale = scale.mul(base)
    terms[i] = terms[i].mul(scale)
  }
}
