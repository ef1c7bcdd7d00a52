// Reads the sensors of a batch that's known to have no mistake, without allocating.
import masks
import ./input { Span }
import ./ranges { Ranges, Slot }
import ./screen { Estimates }
import ./short { Degree, Short, max_terms, skip_blanks }

const zero = Short { digits: 0, exponent: 0 }

// The coefficients are terms[..=degree].
pub data Curve {
  terms: [Short; max_terms] = [zero; max_terms],
  degree: Degree = 0,
  estimates: Estimates = Estimates(),
}

pub inline fn Curve.coefficients(self) -> [Short] { @terms[..@degree + 1] }

// One of these is filled in again for each sensor. Its spans are in the batch.
pub data ShortSensor {
  name: Span = Span { start: 0, end: 0 },
  range: Slot = 0,
  curve: Curve = Curve {},
  has_baseline: Bool = false,
  previous: Curve = Curve {},
  tolerance: Short = zero,
  tolerance_word: Span = Span { start: 0, end: 0 },
  fits: Bool = true,  // If it's false, a curve or the tolerance was too long to keep here.
}

// Passes over blank lines and comments. Returns where a keyword starts, or else `end`.
pub inline fn next_keyword(bytes: [u8], start: Size, end: Size) -> Size {
  var at = start
  while at < end {
    if bytes[at] > '#' { return at }
    at = if bytes[at] == '#' { line_end(bytes, at) } else { at + 1 }
  }

  end
}

pub inline fn line_end(bytes: [u8], at: Size) -> Size {
  line = bytes[at..at + 32]
  line_feeds = masks.bitmask_x32(k => line[k] == '\n')
  at + if line_feeds != 0 { line_feeds.trailing_zeros() } else { bytes[at..].find_or_end('\n') }
}

// Reads the sensor that begins at `start`. Returns where the next one does, or else `end`.
pub inline fn ShortSensor.read(
  edit self,
  edit ranges: Ranges,
  bytes: [u8],
  start: Size,
  end: Size,
) -> Size {
  var at = line_end(bytes, start), name_end = at
  while bytes[name_end - 1] <= ' ' { name_end -= 1 }
  @name = Span { start: skip_blanks(bytes, start + "sensor".size), end: name_end }
  @has_baseline = false
  @fits = true

  loop {
    at = next_keyword(bytes, at, end)
    first_letter = bytes[at]
    if first_letter == 'c' {
      at = read_curve(edit @curve, edit @fits, bytes, at + "curve".size)
    } else if first_letter == 'p' {
      at = read_curve(edit @previous, edit @fits, bytes, at + "previous".size)
    } else if first_letter == 'r' {
      (@range, at) = ranges.find(bytes, at + "range".size)
    } else if first_letter == 't' {
      at = @read_tolerance(bytes, skip_blanks(bytes, at + "tolerance".size))
    } else {
      return at
    }
  }
}

inline fn read_curve(edit curve: Curve, edit fits: Bool, bytes: [u8], start: Size) -> Size {
  curve.estimates = Estimates()
  var at = skip_blanks(bytes, start)
  for power in 0..max_terms {
    (some(coefficient), end) = short.read(bytes, at) else break
    curve.terms[power] = coefficient
    curve.estimates.set(power, coefficient)

    at = end + 1
    if bytes[end] == ' ' and bytes[at] > ' ' { continue }
    at = skip_blanks(bytes, end)
    if bytes[at] == '\n' {
      curve.degree = power
      return at
    }
  }

  fits = false
  line_end(bytes, at)
}

inline fn ShortSensor.read_tolerance(edit self, bytes: [u8], start: Size) -> Size {
  (number, end) = short.read(bytes, start)
  if number is some(tolerance) { @tolerance = tolerance } else { @fits = false }
  @tolerance_word = Span { start, end }
  @has_baseline = true
  end
}
