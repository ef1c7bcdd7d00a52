// Decimal numbers whose digits fit in a machine word, as those of a fitted curve nearly always do.
import big { power }
import ./meaning { Curve, Fraction, Interval, scientific }
import ./spelling { digits_in, is_number_at, number_at, point_of, word_end }
import ./theory/fractions

pub const digits_limit = 1_000_000_000_000_000_000

// This is enough for every float.
pub const max_exponent = 350

pub type Exponent = Int where -max_exponent <= it <= max_exponent

// The screen and the short code can't be sure of the general code's report for a sensor. A number
// may be too long, the tolerance may have a percentage, a search may be unsure, or a reading may
// not fit --places.
pub data NeedsGeneralCode {}

// Exactly digits * 10^exponent.
pub data Short { digits: Int where -digits_limit < it < digits_limit, exponent: Exponent }

pub spec fn Short.fraction(self) -> Fraction { scientific(@digits, @exponent) }

// Every short number is whole when it's multiplied by 10^max_exponent.
pub spec fn Short.scaled(self) -> Int { @digits * power(10, @exponent + max_exponent) }

// The constant comes first.
pub spec fn curve_of(coefficients: [Short]) -> Curve {
  opaque

  claim result.terms.size == coefficients.size and result.scale == power(10, max_exponent)
  claim every i in 0..coefficients.size { result.terms[i] == coefficients[i].scaled() }

  Curve { terms: coefficients.map(number => number.scaled()), scale: power(10, max_exponent) }
}

pub fn Short.of(digits: Int, exponent: Int) -> Short? {
  if not (-digits_limit < digits < digits_limit) { return none }
  Short { digits, exponent: try Exponent.of(exponent) }
}

// Passes over spaces, tabs and the like, but not a line feed, in a line with no control characters.
pub inline fn skip_blanks(bytes: [u8], start: Int) -> Int {
  claim result == spelling.after_blanks(bytes, start)

  var at = start
  while bytes[at] <= ' ' and bytes[at] != '\n' { at += 1 }

  at
}

// If a number is written there, this is its exact value or else none.
pub spec fn is_read(number: Short?, text: [u8], at: Int) -> Bool {
  opaque
  if number is some(known) and is_number_at(text, at) {
    known.fraction().equals(number_at(text, at))
  } else {
    true
  }
}

// Reads a word of a batch that's known to be a number, and returns where it ends. The number is
// none if it isn't short. Given any other word, this returns nonsense, but doesn't panic.
pub fn read(bytes: [u8], at: Size) -> (Short?, Size) {
  require at < bytes.size, bytes[bytes.size - 1] == '\n'
  claim is_read(result.0, bytes, at)
    and result.1 == word_end(bytes, spelling.mantissa_end(bytes, at))

  spec point = point_of(bytes, at)
  var end = at, digits = 0, zeros = 0, places = 0, past_point = false, fits = true
  while '+' <= bytes[end] <= '9' {
    invariant at <= end and spelling.mantissa_end(bytes, end) == spelling.mantissa_end(bytes, at)
    invariant past_point == (point < end) and places == max(end - point - 1, 0)
    invariant digits >= 0
      and zeros >= 0
      and (not fits or digits * power(10, zeros) == digits_in(bytes, at, end))

    byte = bytes[end]
    end += 1
    places += Int(past_point)
    if byte == '.' { past_point = true }
    if byte == '0' and digits > 0 { zeros += 1 }
    if byte <= '0' { continue }

    fits = fits and zeros < 18 and digits < tens[17 - zeros]
    prove if fits { tens[zeros + 1] == power(10, zeros + 1) }
    if fits { digits = digits * tens[zeros + 1] + (byte - '0') }
    zeros = 0
  }

  mantissa_end = end
  while bytes[end] > ' ' {
    invariant mantissa_end <= end and word_end(bytes, end) == word_end(bytes, mantissa_end)

    end += 1
  }

  written = if end == mantissa_end {
    0
  } else {
    proof if is_number_at(bytes, at) { spelling.exponent_as_std_reads_it(bytes, mantissa_end, end) }
    bytes[mantissa_end + 1..end].to_int() else return (none, end)
  }

  if not fits or not (-1000 < written < 1000) { return (none, end) }
  if bytes[at] == '-' { digits = -digits }
  prove if is_number_at(bytes, at) {
    number_at(bytes, at) == scientific(digits * power(10, zeros), written - places)
  }

  proof fractions.more_zeros(digits, written + zeros - places, written - places)
  (Short.of(digits, written + zeros - places), end)
}

pub const tens = powers_of_ten(19)

fn powers_of_ten(count: Size) -> List<Int> {
  claim result.size == count and every n in 0..count { result[n] == power(10, n) }

  var powers = List<Int>()
  for n in 0..count {
    powers.push(if n == 0 { 1 } else { 10 * powers[n - 1] })
  }

  powers
}

// Returns the digits that this number has at a lower exponent, if they're short.
pub fn Short.digits_at(self, exponent: Int) -> Int? {
  require exponent <= @exponent
  claim if result is some(digits) { scientific(digits, exponent).equals(@fraction()) }

  proof fractions.more_zeros(@digits, @exponent, exponent)
  if @digits == 0 { return 0 }
  added = @exponent - exponent
  if added >= 18 or @digits.abs() >= tens[18 - added] { return none }
  @digits * tens[added]
}

// Whether it's written with at most that many decimal places.
pub fn Short.fits(self, places: Size) -> Bool {
  extra = -@exponent - places
  extra <= 0 or @digits == 0 or (extra < tens.size and @digits % tens[extra] == 0)
}

// A range from low * 10^exponent to high * 10^exponent.
pub data ShortRange { low: Int, high: Int, exponent: Exponent }
  where -digits_limit < low < high < digits_limit

pub spec fn ShortRange.interval(self) -> Interval {
  unit = scientific(1, @exponent)
  Interval { low: @low * unit.top, high: @high * unit.top, scale: unit.bottom }
}

// The same readings, counted in units of 10^exponent.
pub spec fn ShortRange.counted(self) -> Interval { Interval { low: @low, high: @high, scale: 1 } }

pub spec fn ShortRange.has_ends(self, low: Fraction, high: Fraction) -> Bool {
  scientific(@low, @exponent).equals(low) and scientific(@high, @exponent).equals(high)
}

pub spec fn ShortRange.holds(self, reading: Short) -> Bool { @interval().has(reading.fraction()) }

// Returns none if the ends are in the wrong order, or have too many digits between them.
pub fn ShortRange.of(low: Short, high: Short) -> ShortRange? {
  claim if result is some(range) { range.has_ends(low.fraction(), high.fraction()) }

  exponent = min(low.exponent, high.exponent)
  ends = (try low.digits_at(exponent), try high.digits_at(exponent))
  if ends.0 < ends.1 { ShortRange { low: ends.0, high: ends.1, exponent } } else { none }
}

// The larger of the ends' magnitudes.
pub fn ShortRange.reach(self) -> Int { max(-@low, @high) }

// Returns the reading in the range that's nearest to this one, which is in the same units.
pub fn ShortRange.nearest(self, reading: Int) -> Int { reading.clamp(@low, @high) }

pub const max_terms = 16
pub type Degree = Int where 0 <= it < max_terms
