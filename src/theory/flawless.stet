// A word is a number if each of its bytes, and the space before it, gets on with its neighbors.
import ../spelling { after_sign, are_digits, byte_at, is_number_at, word_end }

pub type Kind = digit | space | point | sign | letter_e | foreign

pub spec fn kind_of(byte: u8) -> Kind {
  match byte {
    '0'..='9' => :digit
    '.' => :point
    '+' | '-' => :sign
    'e' | 'E' => :letter_e
    else => if byte.is_space() { :space } else { :foreign }
  }
}

pub spec fn kind_at(text: [u8], at: Int) -> Kind {
  opaque
  kind_of(byte_at(text, at))
}

// Whether the rest of the word is one to three digits.
pub spec fn ends_exponent(text: [u8], at: Int) -> Bool {
  third = kind_at(text, at + 2) is :digit and kind_at(text, at + 3) is :space
  second = kind_at(text, at + 1) is :digit and (kind_at(text, at + 2) is :space or third)
  kind_at(text, at) is :digit and (kind_at(text, at + 1) is :space or second)
}

pub spec fn suits_next(text: [u8], at: Int) -> Bool {
  (this, next) = (kind_at(text, at), kind_at(text, at + 1))
  this is not :foreign
    and (next is not :sign or this is :space | :letter_e)
    and (this is not :sign or next is :digit | :point)
    and (next is not :letter_e or this is :digit | :point)
    and (next is not :point or this is :digit or kind_at(text, at + 2) is :digit)
    and (this is not :letter_e
      or ends_exponent(text, at + 1)
      or (next is :sign and ends_exponent(text, at + 2)))
}

// Whether only digits have come since a point, looking back no further than `from`.
pub spec fn is_after_point(text: [u8], from: Int, at: Int) -> Bool {
  decreases at - from

  before = kind_at(text, at - 1)
  at > from and (before is :point or (before is :digit and is_after_point(text, from, at - 1)))
}

// The search for a second point only looks back one block, so no block may be all digits.
pub spec fn is_flawless(text: [u8], at: Int) -> Bool {
  opaque
  suits_next(text, at)
    and not (kind_at(text, at) is :point and is_after_point(text, at / 64 * 64 - 64, at))
    and not (at % 64 == 0 and every i in at..at + 64 { kind_at(text, i) is :digit })
}

pub spec fn is_word(text: [u8], start: Int, end: Int) -> Bool {
  start < end
    and byte_at(text, start - 1).is_space()
    and byte_at(text, end).is_space()
    and every i in start..end { not byte_at(text, i).is_space() }
}

// Each word that starts after `from`, and ends by `to`, is a number.
pub spec fn are_numbers(text: [u8], from: Int, to: Int) -> Bool {
  opaque
  every start in from + 1..to {
    every end in start..to + 1 {
      if is_word(text, start, end) { is_number_at(text, start) and word_end(text, start) == end }
    }
  }
}

pub proof fn flawless_words(text: [u8], from: Int, to: Int) {
  require from >= 0, every at in from..to { is_flawless(text, at) }
  claim are_numbers(text, from, to)

  prove every start in from + 1..to {
    every end in start..to + 1 {
      if is_word(text, start, end) { is_number_at(text, start) and word_end(text, start) == end }
    }
  } by {
    flawless_word(text, start, end)
  }
}

spec fn after_digits(text: [u8], at: Int) -> Int {
  decreases text.size - at
  claim at <= result and are_digits(text, at, result) and not byte_at(text, result).is_digit()

  if byte_at(text, at).is_digit() { after_digits(text, at + 1) } else { at }
}

proof fn flawless_word(text: [u8], start: Int, stop: Int) {
  require start > 0,
    is_word(text, start, stop),
    every at in start - 1..stop { is_flawless(text, at) }
  claim is_number_at(text, start) and word_end(text, start) == stop

  first = after_sign(text, start)
  point = after_digits(text, first)
  end = if byte_at(text, point) == '.' { after_digits(text, point + 1) } else { point }

  // There's a digit, and then either a space or an exponent.
  prove is_flawless(text, point - 1), is_flawless(text, end - 1)
  prove suits_next(text, point - 1), suits_next(text, end - 1)
  prove if end < stop { is_flawless(text, end) and suits_next(text, end) }
  if point < end < stop { no_second_point(text, point, end) }
}

proof fn no_second_point(text: [u8], point: Int, end: Int) {
  require 0 <= point < end, byte_at(text, point) == '.', are_digits(text, point + 1, end)
  require every at in point..end + 1 { is_flawless(text, at) }
  claim byte_at(text, end) != '.'
}
