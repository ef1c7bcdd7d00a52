// What the claims mean by the number that's written at some position in a text.
import ./meaning { Fraction, scientific }

// There are only line feeds around a text.
pub spec fn byte_at(text: [u8], at: Int) -> u8 {
  if 0 <= at < text.size { text[at] } else { '\n' }
}

pub spec fn after_blanks(text: [u8], at: Int) -> Int {
  decreases text.size - at

  if byte_at(text, at) <= ' ' and byte_at(text, at) != '\n' {
    after_blanks(text, at + 1)
  } else {
    at
  }
}

pub spec fn word_end(text: [u8], at: Int) -> Int {
  decreases text.size - at
  claim at <= result
    and byte_at(text, result) <= ' '
    and every i in at..result { byte_at(text, i) > ' ' }

  if byte_at(text, at) <= ' ' { at } else { word_end(text, at + 1) }
}

// Where the sign, the digits and the point end.
pub spec fn mantissa_end(text: [u8], at: Int) -> Int {
  decreases text.size - at
  claim at <= result and not ('+' <= byte_at(text, result) <= '9')
  claim every i in at..result { '+' <= byte_at(text, i) <= '9' }

  if '+' <= byte_at(text, at) <= '9' { mantissa_end(text, at + 1) } else { at }
}

// This is the mantissa's end if there's no point.
pub spec fn point_of(text: [u8], at: Int) -> Int {
  decreases text.size - at
  claim at <= result <= mantissa_end(text, at) and every i in at..result { byte_at(text, i) != '.' }
  claim result == mantissa_end(text, at) or byte_at(text, result) == '.'

  if '+' <= byte_at(text, at) <= '9' and byte_at(text, at) != '.' {
    point_of(text, at + 1)
  } else {
    at
  }
}

pub spec fn after_sign(text: [u8], at: Int) -> Int {
  if byte_at(text, at) is '+' | '-' { at + 1 } else { at }
}

pub spec fn are_digits(text: [u8], from: Int, to: Int) -> Bool {
  every i in from..to { '0' <= byte_at(text, i) <= '9' }
}

// Whether the word is like 12, -0.5, .5 or 1.25E-07, with an exponent of three digits at most.
pub spec fn is_number_at(text: [u8], at: Int) -> Bool {
  opaque
  (first, point, end) = (after_sign(text, at), point_of(text, at), mantissa_end(text, at))
  stop = word_end(text, end)
  are_digits(text, first, point)
    and are_digits(text, point + 1, end)
    and (first < point or point + 1 < end)
    and (stop == end or is_exponent(text, end, stop))
    and byte_at(text, stop).is_space()
}

pub spec fn is_exponent(text: [u8], from: Int, to: Int) -> Bool {
  first = after_sign(text, from + 1)
  byte_at(text, from) is 'e' | 'E' and 1 <= to - first <= 3 and are_digits(text, first, to)
}

// The whole number that the digits spell, if any other bytes among them are left out.
pub spec fn digits_in(text: [u8], from: Int, to: Int) -> Int {
  decreases to - from
  claim result >= 0

  if to <= from { return 0 }
  (earlier, last) = (digits_in(text, from, to - 1), byte_at(text, to - 1))
  if '0' <= last <= '9' { 10 * earlier + (last - '0') } else { earlier }
}

pub spec fn signed_digits_in(text: [u8], from: Int, to: Int) -> Int {
  if byte_at(text, from) == '-' { -digits_in(text, from, to) } else { digits_in(text, from, to) }
}

pub spec fn number_at(text: [u8], at: Int) -> Fraction {
  opaque
  end = mantissa_end(text, at)
  places = max(end - point_of(text, at) - 1, 0)
  exponent = signed_digits_in(text, end + 1, word_end(text, end))
  scientific(signed_digits_in(text, at, end), exponent - places)
}

// Whether there are only blanks before this byte on its line, in a text that starts at `first`.
pub spec fn is_after_indent(text: [u8], first: Int, at: Int) -> Bool {
  decreases at - first

  before = byte_at(text, at - 1)
  at <= first or before == '\n' or (before.is_space() and is_after_indent(text, first, at - 1))
}

// Where the first word of each line starts.
pub spec fn line_starts(text: [u8], first: Int, to: Int) -> [Int] {
  decreases to - first
  claim every j in 0..result.size {
    first <= result[j] < to and every i in 0..j { result[i] < result[j] }
  }

  if to <= first { return [] }
  earlier = line_starts(text, first, to - 1)
  if is_after_indent(text, first, to - 1) and not byte_at(text, to - 1).is_space() {
    earlier + [to - 1]
  } else {
    earlier
  }
}

pub spec fn starts_like_number(text: [u8], at: Int) -> Bool {
  byte_at(text, at - 1) <= ' ' and '+' <= byte_at(text, at) <= '9'
}

// Where each word starts that may be a number.
pub spec fn number_starts(text: [u8], from: Int, to: Int) -> [Int] {
  decreases to - from
  claim every i in 0..result.size {
    from <= result[i] < to and starts_like_number(text, result[i])
  }

  if to <= from { return [] }
  earlier = number_starts(text, from, to - 1)
  if starts_like_number(text, to - 1) { earlier + [to - 1] } else { earlier }
}

pub proof fn starts_in_two(text: [u8], from: Int, middle: Int, to: Int) {
  require from <= middle <= to
  decreases to - middle
  claim number_starts(text, from, to)
    == number_starts(text, from, middle) + number_starts(text, middle, to)

  if middle < to { starts_in_two(text, from, middle, to - 1) }
}

pub proof fn digits_as_std_reads_them(text: [u8], from: Int, to: Int) {
  require 0 <= from <= to <= text.size, are_digits(text, from, to)
  decreases to - from
  claim value_of_digits(text[from..to], 10) == digits_in(text, from, to)

  if from == to { return }
  digits_as_std_reads_them(text, from, to - 1)
}

pub proof fn exponent_as_std_reads_it(text: [u8], end: Int, stop: Int) {
  require is_exponent(text, end, stop), 0 <= end < stop <= text.size
  claim parsed_int(text[end + 1..stop]) == signed_digits_in(text, end + 1, stop)
  claim digits_in(text, end + 1, stop) < 10_000
}

// Whether these are where a reader would be after the whole digits, and after any fraction.
pub spec fn are_stops(text: [u8], at: Int, point: Int, end: Int) -> Bool {
  after_sign(text, at) <= point
    and are_digits(text, after_sign(text, at), point)
    and not byte_at(text, end).is_digit()
    and if byte_at(text, point) == '.' {
      point < end and are_digits(text, point + 1, end)
    } else {
      end == point
    }
}

pub proof fn whole_word(text: [u8], point: Int, end: Int) {
  ends_well = end == text.size or is_exponent(text, end, text.size)

  require are_stops(text, 0, point, end), end <= text.size

  claim (is_number_at(text, 0) and word_end(text, 0) == text.size)
    == (ends_well and (after_sign(text, 0) < point or point + 1 < end))
  claim if ends_well {
    number_at(text, 0) == scientific(
      signed_digits_in(text, 0, end),
      signed_digits_in(text, end + 1, text.size) - max(end - point - 1, 0),
    )
  }
}

pub proof fn digits_around_point(text: [u8], point: Int, after_point: Int, end: Int) {
  first = after_sign(text, 0)

  require first <= point <= after_point <= end <= text.size,
    are_digits(text, first, point),
    are_digits(text, after_point, end)
  require after_point == point or (after_point == point + 1 and byte_at(text, point) == '.')

  digits = text[first..point] + text[after_point..end]

  decreases end - after_point

  claim value_of_digits(digits, 10) == digits_in(text, 0, end)
  claim every byte in digits { '0' <= byte <= '9' }

  if end > after_point {
    digits_around_point(text, point, after_point, end - 1)
  } else {
    digits_as_std_reads_them(text, first, point)
    prove every to in first..point + 1 { digits_in(text, 0, to) == digits_in(text, first, to) }
  }
}
