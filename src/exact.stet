// Decimal numbers of any length. Their arithmetic never rounds.
import big { Integer, Nat, power }
import ./meaning { Fraction, scientific }
import ./spelling {
  after_sign, are_digits, byte_at, is_number_at, number_at, signed_digits_in, word_end,
}
import ./theory/arithmetic { keeps_order }

// The number digits / 10^places. Since 1.5 and 1.50 have different fields, use `compare` and not
// ==.
pub data Number { digits: Integer, places: Size }

// An exponent has at most three digits. That covers every float, and keeps a few bytes of input
// from standing for a number that fills the memory.
const max_exponent_digits = 3

pub spec fn Number.numerator(self) -> Int { @digits.value() }

pub spec fn Number.denominator(self) -> Int {
  claim result > 0

  power(10, @places)
}

pub spec fn Number.fraction(self) -> Fraction {
  Fraction { top: @numerator(), bottom: @denominator() }
}

pub spec fn values_of(numbers: [Integer]) -> [Int] {
  opaque

  claim result.size == numbers.size
  claim every i in 0..numbers.size { result[i] == numbers[i].value() }

  numbers.map(number => number.value())
}

pub spec fn Number.is_below(self, other: Number) -> Bool {
  @numerator() * other.denominator() < other.numerator() * @denominator()
}

pub spec fn Number.is_difference(self, a: Number, b: Number) -> Bool {
  @numerator() * (a.denominator() * b.denominator())
    == (a.numerator() * b.denominator() - b.numerator() * a.denominator()) * @denominator()
}

pub fn ten_to(exponent: Size) -> Integer {
  claim result.value() == power(10, exponent)

  Integer.from_int(10).pow(exponent)
}

pub fn Number.whole(n: Int) -> Number { Number { digits: Integer.from_int(n), places: 0 } }

// Returns digits * 10^exponent.
pub fn Number.scientific(take digits: Integer, exponent: Int) -> Number {
  claim result.fraction() == scientific((old digits).value(), exponent)

  if exponent <= 0 { return Number { digits, places: -exponent } }
  Number { digits: digits.mul(ten_to(exponent)), places: 0 }
}

// Reads a number such as 12, -0.5, .5 or 1.25E-07.
pub fn Number.parse(text: Str) -> Number? {
  claim (result is not none) == (is_number_at(text, 0) and word_end(text, 0) == text.size)
  claim if result is some(number) { number.fraction() == number_at(text, 0) }

  first = skip_sign(text, 0)
  point = skip_digits(text, first)
  after_point = if text.get(point) == '.' { point + 1 } else { point }
  end = skip_digits(text, after_point)
  proof spelling.whole_word(text, point, end)

  exponent = if end == text.size { 0 } else { try parse_exponent(text, end) }
  digits = "{text[first..point]}{text[after_point..end]}"
  proof spelling.digits_around_point(text, point, after_point, end)
  magnitude = try Nat.parse_decimal(digits, digits.size)
  Number.scientific(
    Integer.from_sign_and_magnitude(text[0] == '-', magnitude),
    exponent - (end - after_point),
  )
}

fn skip_sign(text: [u8], at: Size) -> Size {
  claim result == after_sign(text, at)

  if text.get(at) is some('+' | '-') { at + 1 } else { at }
}

fn skip_digits(text: [u8], at: Size) -> Size {
  claim at <= result <= max(at, text.size)
    and are_digits(text, at, result)
    and not byte_at(text, result).is_digit()

  var end = at
  while end < text.size and text[end].is_digit() { end += 1 }
  end
}

// Takes where its e should be. It has to be the rest of the text.
fn parse_exponent(text: [u8], at: Size) -> Int? {
  require at < text.size
  claim (result is not none) == spelling.is_exponent(text, at, text.size)
  claim if result is some(exponent) { exponent == signed_digits_in(text, at + 1, text.size) }

  first = skip_sign(text, at + 1)
  if text[at] is not 'e' | 'E' or skip_digits(text, first) < text.size { return none }
  if not (1 <= text.size - first <= max_exponent_digits) { return none }
  text[at + 1..].to_int()
}

pub Number is Shown {
  // Writes every digit, apart from zeros at the end of the fraction.
  fn text(self) -> Text {
    padded = @digits.magnitude.decimal().pad_start(@places + 1, '0')
    point = padded.size - @places
    var end = padded.size
    while end > point and padded[end - 1] == '0' { end -= 1 }

    sign = if @digits.negative { "-" } else { "" }
    if end == point {
      "{sign}{padded[..point]}"
    } else {
      "{sign}{padded[..point]}.{padded[point..end]}"
    }
  }
}

// Returns the digits that this number has when it's written with that many places.
pub fn Number.digits_at(self, places: Size) -> Integer {
  require places >= @places
  claim result.value() * @denominator() == @numerator() * power(10, places)
  claim result.value() == @numerator() * power(10, places - @places)

  proof big.exponents_add(10, places - @places, @places)
  if places == @places { @digits } else { @digits.mul(ten_to(places - @places)) }
}

pub fn Number.sub(self, other: Number) -> Number {
  claim result.is_difference(self, other)

  places = max(@places, other.places)
  Number { digits: @digits_at(places).sub(other.digits_at(places)), places }
}

pub fn Number.add(self, other: Number) -> Number {
  claim other.is_difference(result, self)

  places = max(@places, other.places)
  Number { digits: @digits_at(places).add(other.digits_at(places)), places }
}

pub fn Number.neg(self) -> Number { Number { digits: @digits.neg(), places: @places } }

pub fn Number.abs(self) -> Number {
  claim result.fraction() == @fraction().abs()

  Number { digits: @digits.abs(), places: @places }
}

pub fn Number.percent_of(self, whole: Number) -> Number {
  claim result.fraction() == @fraction().percent_of(whole.fraction())

  proof big.exponents_add(10, @places, whole.places)
  Number { digits: @digits.mul(whole.digits), places: @places + whole.places + 2 }
}

// Returns -1, 0 or 1, as this number is below, equal to or above the other.
pub fn Number.compare(self, other: Number) -> Int {
  claim (result < 0) == @is_below(other)
  claim (result > 0) == other.is_below(self)

  @sub(other).digits.sign()
}

// Returns the power of ten of the first digit, which is 2 for 345 and -3 for 0.007.
pub fn Number.leading_exponent(self) -> Int { @digits.magnitude.decimal().size - 1 - @places }

// Rounds to a multiple of 10^exponent. This is for what's printed, and no verdict rests on it.
pub fn Number.rounded(self, exponent: Int, rounding: Round) -> Number {
  claim if rounding is :floor { not @is_below(result) }
  claim if rounding is :ceiling { not result.is_below(self) }

  dropped = @places + exponent
  if dropped <= 0 { return self }
  digits = @digits.div_rounded(ten_to(dropped), rounding) else panic("a power of ten isn't zero")
  proof if exponent <= 0 {
    big.exponents_add(10, dropped, -exponent)
  } else {
    big.exponents_add(10, @places, exponent)
  }

  proof keeps_order(digits.value() * power(10, dropped), @numerator(), power(10, -exponent))
  Number.scientific(digits, exponent)
}
