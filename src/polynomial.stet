// Polynomials with exact decimal coefficients.
import big { Integer, power }
import ./exact { Number, ten_to, values_of }
import ./meaning { Curve, cleared }
import ./theory/algebra
import ./theory/margins { is_difference }
import ./theory/slope { slope_of }

// The coefficient of x^i is terms[i] / 10^places.
pub data Polynomial { terms: List<Integer>, places: Size } where terms.size > 0

pub spec fn Polynomial.exact(self) -> Curve {
  Curve { terms: values_of(@terms), scale: power(10, @places) }
}

// Whether y is exactly the polynomial's value at x.
pub spec fn Polynomial.gives(self, x: Number, y: Number) -> Bool {
  y.fraction() == @exact().at(x.fraction())
}

// The constant comes first.
pub fn Polynomial.of(coefficients: [Number]) -> Polynomial {
  require coefficients.size > 0
  claim result.terms.size == coefficients.size
  claim every i, given in coefficients {
    result.terms[i].value() * given.denominator() == given.numerator() * power(10, result.places)
  }

  var places: Size = 0
  for given in coefficients { places = max(places, given.places) }
  Polynomial { terms: coefficients.map(given => given.digits_at(places)), places }
}

pub fn Polynomial.constant(value: Number) -> Polynomial {
  claim result.exact() == margins.constant(value.fraction())

  Polynomial { terms: [value.digits], places: value.places }
}

pub fn Polynomial.degree(self) -> Size { @terms.size - 1 }

pub fn Polynomial.at(self, x: Number) -> Number {
  claim @gives(x, result)

  bottom = ten_to(x.places)
  var digits = @terms[@degree()], scale = Integer.from_int(1), places = @places
  for i in reverse 0..@degree() {
    invariant digits.value() == cleared(values_of(@terms)[i..], x.numerator(), x.denominator())
    invariant scale.value() == power(x.denominator(), @degree() - i)
    invariant power(10, places) == power(10, @places) * scale.value()

    proof big.exponents_add(10, places, x.places)
    scale = scale.mul(bottom)
    digits = digits.mul(x.digits).add(@terms[i].mul(scale))
    places += x.places
  }

  Number { digits, places }
}

pub fn Polynomial.derivative(self) -> Polynomial {
  claim if @degree() > 0 { result.exact().terms == slope_of(@exact().terms) }

  if @degree() == 0 { return Polynomial.constant(Number.whole(0)) }
  terms = List.filled_by(@degree(), i => @terms[i + 1].mul_int(i + 1))
  Polynomial { terms, places: @places }
}

pub fn Polynomial.percent(self, percent: Number) -> Polynomial {
  claim margins.is_percent(result.exact(), percent.fraction(), @exact())

  share = Polynomial {
    terms: @terms.map(term => term.mul(percent.digits)),
    places: @places + percent.places + 2,
  }

  proof {
    big.exponents_add(10, @places, percent.places)
    margins.percent_by_terms(share.exact(), percent.fraction(), @exact())
  }

  share
}

pub fn Polynomial.sub(self, other: Polynomial) -> Polynomial {
  claim is_difference(result.exact(), @exact(), other.exact())

  places = max(@places, other.places)
  own_scale = ten_to(places - @places)
  other_scale = ten_to(places - other.places)

  var terms = @terms.map(term => term.mul(own_scale))
  terms.grow_to(other.terms.size, Integer.from_int(0))
  for i, term in other.terms {
    invariant every k in 0..terms.size {
      terms[k].value()
        == own_scale.value() * algebra.term(@exact().terms, k)
          - if k < i { other_scale.value() * other.terms[k].value() } else { 0 }
    }

    terms[i] = terms[i].sub(term.mul(other_scale))
  }

  gap = Polynomial { terms, places }
  proof {
    big.exponents_add(10, places - @places, @places)
    big.exponents_add(10, places - other.places, other.places)
    margins.difference_by_terms(
      gap.exact(),
      own_scale.value(),
      @exact(),
      other_scale.value(),
      other.exact(),
    )
  }

  gap
}
