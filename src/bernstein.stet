// Rewrites a polynomial in Bernstein form.
//
// With t going from 0 to 1 across a range, a polynomial of degree n is the sum of
// b[i] * C(n, i) * t^i * (1 - t)^(n - i). Those weights are never negative and add up to 1, so the
// polynomial stays between the least and the greatest b[i]. It equals b[0] at the range's low end,
// and b[n] at its high end.
import big { Integer, power }
import ./exact { ten_to, values_of }
import ./polynomial { Polynomial }
import ./range { Range }
import ./theory/algebra { moved, partly_moved, stretched }
import ./theory/blends { triangle }
import ./theory/forms { weighted }

// Returns each b[i] times the same positive factor, which makes them whole and keeps their signs.
pub fn coefficients(polynomial: Polynomial, range: Range) -> List<Integer> {
  claim values_of(result) == forms.form(polynomial.exact().terms, range.interval())

  places = max(range.low.places, range.high.places)
  low = range.low.digits_at(places)

  // Count readings in units of their last decimal place, so that the range's ends are whole.
  var terms = copy polynomial.terms
  terms.reverse()
  scale_by_powers(edit terms, ten_to(places))
  terms.reverse()
  spec whole = values_of(terms)

  // Rewrite it in powers of t.
  move_origin(edit terms, low)
  scale_by_powers(edit terms, range.high.digits_at(places).sub(low))

  weigh(edit terms)
  add_neighbors(edit terms)
  proof forms.left_edge_is_form(values_of(terms), whole, polynomial.exact().terms, range.interval())
  terms
}

// Multiplies terms[i] by base^i.
fn scale_by_powers(edit terms: [Integer], base: Integer) {
  claim values_of(terms) == stretched(values_of(old terms), base.value())

  var scale = Integer.from_int(1)
  prove every k in 0..terms.size { power(1, k) == 1 }
  if base == scale { return }

  for i in 1..terms.size {
    invariant scale.value() == power(base.value(), i - 1)
    invariant every k in 0..terms.size {
      terms[k].value() == (old terms)[k].value() * if k < i { power(base.value(), k) } else { 1 }
    }

    scale = scale.mul(base)
    terms[i] = terms[i].mul(scale)
  }
}

// Repeats Horner's rule.
fn move_origin(edit terms: [Integer], origin: Integer) {
  require terms.size > 0
  spec given = values_of(old terms)
  claim values_of(terms) == moved(given, origin.value())

  proof algebra.not_moved(given)
  if origin.is_zero() { return }

  degree = terms.size - 1
  for done in 0..degree {
    proof algebra.one_more_division(given, origin.value(), done)
    spec before = partly_moved(given, origin.value(), done)
    spec after = partly_moved(given, origin.value(), done + 1)
    for i in reverse done..degree {
      invariant every k in 0..terms.size {
        terms[k].value() == if k < i { before[k] } else { after[k] }
      }

      terms[i] = terms[i].add(terms[i + 1].mul(origin))
    }
  }

  proof algebra.divisions_move(given, origin.value(), degree)
}

// b[i] is the sum of terms[j] * C(i, j) / C(n, j). Multiplying by n! turns that division into a
// multiplication by j! * (n - j)!.
fn weigh(edit terms: [Integer]) {
  claim values_of(terms) == weighted(values_of(old terms))

  degree = terms.size - 1
  var factorial = Integer.from_int(1)
  for j in 2..terms.size {
    invariant factorial.value() == forms.factorial(j - 1)
    invariant every k in 0..terms.size {
      terms[k].value()
        == (old terms)[k].value() * factorial_below(k, j) * factorial_below(degree - k, j)
    }

    factorial = factorial.mul_int(j)
    terms[j] = terms[j].mul(factorial)
    terms[degree - j] = terms[degree - j].mul(factorial)
  }
}

spec fn factorial_below(n: Int, end: Int) -> Int {
  if n < end { forms.factorial(n) } else { 1 }
}

// Adding neighbors, as in Pascal's triangle, supplies each C(i, j).
fn add_neighbors(edit terms: [Integer]) {
  spec given = values_of(old terms)
  claim every k in 0..terms.size { terms[k].value() == triangle(given, k, 0) }

  for row in 1..terms.size {
    for i in reverse row..terms.size {
      invariant every k in 0..terms.size {
        terms[k].value() == blends.kept_left(given, if k < i { row - 1 } else { row }, k)
      }

      terms[i] = terms[i].add(terms[i - 1])
    }
  }
}
