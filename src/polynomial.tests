import ./helpers { curve, number }

fn value(coefficients: Str, x: Str) -> Text { "{curve(coefficients).at(number(x))}" }

test value {
  "7", "123.4"           => "7"
  "1 2 3", "0"           => "1"
  "1 2 3", "-2"          => "9"
  "0.5 -0.25 1e-3", "10" => "-1.9"
  "0 0 0 1", "0.1"       => "0.001"
}

test "a derivative, worked by hand" {
  expect curve("5 1.5 -2 0.25").derivative() == curve("1.5 -4 0.75")
  expect curve("5").derivative() == curve("0")
}

test "subtracting polynomials subtracts their values" (
  a: ([i16; 3], u8),
  b: (List<i16>, u8),
  x: (i16, u8),
) {
  first = Polynomial { terms: a.0.map(term => Integer.from_int(term)), places: a.1 % 4 }
  second = Polynomial { terms: (b.0 + [1]).map(term => Integer.from_int(term)), places: b.1 % 4 }
  reading = Number { digits: Integer.from_int(x.0), places: x.1 % 4 }
  expect first.sub(second).at(reading).compare(first.at(reading).sub(second.at(reading))) == 0
}
