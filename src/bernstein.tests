import ./exact { Number }
import ./helpers { between, curve }

fn form(polynomial: Str, low: Str, high: Str) -> Text {
  coefficients(curve(polynomial), between(low, high)).map(b => "{b}").join(" ")
}

// Each result is n! times the true coefficients.
test form {
  "-7", "0", "1"      => "-7"
  "1 2", "3", "5"     => "7 11"
  "0 0 1", "-1", "1"  => "2 -2 2"
  "0 1 0 0", "0", "3" => "0 6 12 18"
}

fn choose(n: Int, k: Int) -> Int {
  if k == 0 { 1 } else { choose(n - 1, k - 1) * n / k }
}

type Terms = List<Int> where 1 <= it.size <= 10
type Places = Int where 0 <= it <= 3

// Two polynomials of degree 9 or less that agree at 11 points are the same.
test "the Bernstein form has the polynomial's value at every tenth of the range" (
  terms: Terms,
  places: Places,
  start: (i32, Places),
  length: (u32, Places),
) {
  polynomial = Polynomial { terms: terms.map(term => Integer.from_int(term)), places }
  low = Number { digits: Integer.from_int(start.0), places: start.1 }
  width = Number { digits: Integer.from_int(Int(length.0) + 1), places: length.1 }
  bounds = coefficients(polynomial, Range { low, high: low.add(width) })

  degree = terms.size - 1
  var factorial = 1
  for i in 1..=degree { factorial *= i }
  scale_places = places + degree * max(low.places, width.places)

  for tenths in 0..=10 {
    var sum = Integer.from_int(0)
    for i, b in bounds {
      sum = sum.add(b.mul_int(choose(degree, i) * tenths.pow(i) * (10 - tenths).pow(degree - i)))
    }

    offset = Number { digits: width.digits.mul_int(tenths), places: width.places + 1 }
    value = polynomial.at(low.add(offset))
    scaled = Number { digits: value.digits.mul_int(factorial), places: value.places }
    expect Number { digits: sum, places: scale_places + degree }.compare(scaled) == 0
  }
}
