import ./helpers { number }

fn reprinted(text: Str) -> Text? { Number.parse(text).map(parsed => "{parsed}") }

test reprinted {
  "12"       => "12"
  "+1200"    => "1200"
  "-0.50"    => "-0.5"
  "-0.000"   => "0"
  ".5"       => "0.5"
  "-.5"      => "-0.5"
  "5."       => "5"
  "1.25E-07" => "0.000000125"
  "1.25e+1"  => "12.5"
  "-1.25e4"  => "-12500"
}

test "anything else isn't a number" {
  text = each(
    "",
    "-",
    ".",
    "-.",
    ".-5",
    "1.-5",
    "--1",
    "1.2.3",
    "1,5",
    "1_000",
    " 1",
    "0x10",
    "nan",
    "inf",
    "e5",
    "1e",
    "1e+",
    "1e1.5",
    "1e2e3",
    "1e2E3",
    "1e1000",
    "1e-1000",
    "٣",
  )
  expect Number.parse(text) is none
}

test "no digit is lost from a long number" {
  long = "-{"123456789".repeat(700)}.{"0".repeat(100)}1"
  expect reprinted(long) == long
  expect reprinted("1e999") == "1{"0".repeat(999)}"
  expect reprinted("1e-999") == "0.{"0".repeat(998)}1"
}

test "what's printed reads back as the same number" (digits: Int, places: u8) {
  original = Number { digits: Integer.from_int(digits), places }
  expect number("{original}").compare(original) == 0
}

test "sums and differences are exact" {
  expect "{number("0.1").add(number("0.2"))}" == "0.3"
  expect "{number("1e20").add(number("-1e-3"))}" == "99999999999999999999.999"
  expect "{number("0.25").sub(number("3"))}" == "-2.75"
}

test "comparing ignores the count of places" {
  expect number("1.5").compare(number("1.500")) == 0
  expect number("-2").compare(number("-1.999")) == -1
  expect number("0.1").compare(number("0.09")) == 1
}

test "rounding to a power of ten" {
  expect "{number("-1.26").rounded(-1, :floor)}" == "-1.3"
  expect "{number("-1.26").rounded(-1, :ceiling)}" == "-1.2"
  expect "{number("1260").rounded(2, :half_even)}" == "1300"
  expect "{number("1.26").rounded(-5, :floor)}" == "1.26"
  expect number("345").leading_exponent() == 2 and number("0.0070").leading_exponent() == -3
}
