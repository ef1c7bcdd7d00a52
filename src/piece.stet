// A reusable buffer for the Bernstein coefficients of one piece of a range.
import big { Integer, power }
import ./exact { values_of }
import ./limbs
import ./theory/blends { triangle }
import ./theory/halves { all_have_bits, has_bits, lower_half, upper_half }
import ./theory/packing { keeps_others, number_at, numbers_in }
import ./theory/twos_complement { fits }

// The coefficients lie end to end in `words`, each `width()` limbs long. Any words after them are
// left over from an earlier use.
pub type Piece { words: List<u64> = [0], degree: Size = 0, bits: Size = 0 }
  claim (@degree + 1) * (@bits / 64 + 1) <= @words.size
  claim all_have_bits(numbers_in(@words, @bits / 64 + 1, @degree + 1), @bits)

pub fn Piece.new() -> Piece { Piece {} }

fn Piece.width(self) -> Size { limbs.width_for(@bits) }

pub spec fn Piece.coefficients(self) -> [Int] { numbers_in(@words, @bits / 64 + 1, @degree + 1) }

// The buffer only allocates if it has never been this large.
fn make_room(edit words: List<u64>, degree: Size, width: Size) {
  words.grow_to((degree + 1) * width, 0)
}

pub fn Piece.load(edit self, coefficients: [Integer]) {
  require coefficients.size > 0
  claim @coefficients() == values_of(coefficients)

  @degree = coefficients.size - 1
  @bits = most_bits(coefficients)
  width = limbs.width_for(@bits)
  make_room(edit @words, @degree, width)
  for i, value in coefficients {
    invariant every k in 0..i { number_at(@words, width, k) == coefficients[k].value() }

    limbs.store(edit @words[i * width..(i + 1) * width], value)
  }
}

fn most_bits(numbers: [Integer]) -> Size {
  claim every k in 0..numbers.size { has_bits(numbers[k].value(), result) } by {
    big.power_of_two_is_monotonic(numbers[k].magnitude.bit_length(), result)
  }

  var bits: Size = 0
  for number in numbers { bits = max(bits, number.magnitude.bit_length()) }

  bits
}

fn Piece.is_negative(self, i: Size) -> Bool {
  proved require i <= @degree
  claim result == (@coefficients()[i] < 0)

  limbs.is_negative(@words[i * @width()..(i + 1) * @width()])
}

// The first and last coefficients have the polynomial's own signs at the piece's ends.
pub fn Piece.starts_negative(self) -> Bool { @is_negative(0) }
pub fn Piece.ends_negative(self) -> Bool { @is_negative(@degree) }

// Whether the polynomial might be negative somewhere in the piece.
pub fn Piece.is_doubtful(self) -> Bool {
  claim result == any value in @coefficients() { value < 0 }

  for i in 0..@degree + 1 {
    if @is_negative(i) { return true }
  }

  false
}

// Puts the lower half of this piece in `lower`, and keeps the upper half. Both come out multiplied
// by 2^degree, so nothing is divided and no bit is dropped.
pub fn Piece.halve(edit self, edit lower: Piece) {
  spec whole = (old self).coefficients()
  claim @coefficients() == upper_half(whole) and lower.coefficients() == lower_half(whole)

  (narrow, wide) = (@width(), limbs.width_for(@bits + @degree))
  widen(edit @words, @degree, narrow, wide)
  make_room(edit lower.words, @degree, wide)
  proof packing.enough_room(whole, @bits, wide)
  split(edit @words, edit lower.words, @degree, wide)

  proof halves.halves_have_bits(whole, @bits)
  @bits += @degree
  (lower.degree, lower.bits) = (@degree, @bits)
}

fn widen(edit words: List<u64>, degree: Size, narrow: Size, wide: Size) {
  proved require 0 < narrow <= wide, (degree + 1) * narrow <= words.size
  claim (degree + 1) * wide <= words.size
  claim numbers_in(words, wide, degree + 1) == numbers_in(old words, narrow, degree + 1)

  make_room(edit words, degree, wide)
  if wide == narrow { return }

  // Going backward, no coefficient is overwritten before it has been moved.
  for i in reverse 0..degree + 1 {
    invariant every k in 0..i {
      number_at(words, narrow, k) == number_at(old words, narrow, k)
    }

    invariant every k in i..degree + 1 {
      number_at(words, wide, k) == number_at(old words, narrow, k)
    }

    spec before = words
    words.copy_items(i * narrow, i * wide, narrow)
    limbs.extend_sign(edit words[i * wide..(i + 1) * wide], narrow)
    proof packing.one_is_edited(words, before, wide, i)
    proof packing.start_is_kept(words, before, narrow, i)
  }
}

// De Casteljau's triangle, with sums in place of averages. Each row overwrites the one before,
// apart from its last entry, so `upper` ends up holding the triangle's right edge. Its left edge is
// the lower half. Row r is 2^r times too large, so shifts bring both edges up to the last row's
// scale.
fn split(edit upper: [u64], edit lower: [u64], degree: Size, width: Size) {
  spec whole = numbers_in(old upper, width, degree + 1)
  proved require packing.has_room_to_halve(whole, width)
  claim numbers_in(upper, width, degree + 1) == upper_half(whole)
  claim numbers_in(lower, width, degree + 1) == lower_half(whole)
  claim never allocates

  // The narrow widths each get a copy, in which the loops over limbs are unrolled.
  match width {
    1 => split_rows(edit upper, edit lower, degree, 1)
    2 => split_rows(edit upper, edit lower, degree, 2)
    3 => split_rows(edit upper, edit lower, degree, 3)
    4 => split_rows(edit upper, edit lower, degree, 4)
    5 => split_rows(edit upper, edit lower, degree, 5)
    6 => split_rows(edit upper, edit lower, degree, 6)
    else => split_rows(edit upper, edit lower, degree, width)
  }
}

inline fn split_rows(edit upper: [u64], edit lower: [u64], degree: Size, width: Size) {
  spec whole = numbers_in(old upper, width, degree + 1)
  proved require packing.has_room_to_halve(whole, width)
  claim numbers_in(upper, width, degree + 1) == upper_half(whole)
  claim numbers_in(lower, width, degree + 1) == lower_half(whole)

  for row in 0..degree + 1 {
    invariant every k in 0..row { number_at(lower, width, k) == lower_half(whole)[k] }
    invariant every k in 0..degree + 1 { number_at(upper, width, k) == kept_right(whole, row, k) }

    remaining = degree - row
    prove number_at(upper, width, 0) == triangle(whole, row, 0)
    spec before = lower
    lower[row * width..(row + 1) * width].copy_from(upper[..width])
    prove lower[row * width..(row + 1) * width] == upper[..width]
    proof packing.one_is_edited(lower, before, width, row)
    proof packing.one_is_edited(upper, upper, width, 0)
    shift_number(edit lower, width, row, remaining)

    for i in 0..remaining {
      invariant every k in 0..degree + 1 {
        number_at(upper, width, k) == kept_right(whole, if k < i { row + 1 } else { row }, k)
      }

      prove fits(triangle(whole, row + 1, i), width)
      add_next_number(edit upper, width, i)
    }

    prove fits(upper_half(whole)[remaining], width)
    shift_number(edit upper, width, remaining, remaining)
  }
}

// Entry k of a buffer that has a row of the triangle, and then the finished end of the upper half.
spec fn kept_right(whole: [Int], row: Int, k: Int) -> Int {
  if k < whole.size - row { triangle(whole, row, k) } else { upper_half(whole).get(k) else 0 }
}

inline fn add_next_number(edit words: [u64], width: Size, i: Size) {
  spec sum = number_at(old words, width, i) + number_at(old words, width, i + 1)
  proved require fits(sum, width)
  claim number_at(words, width, i) == sum and keeps_others(words, old words, width, i)

  next = (i + 1) * width
  limbs.add(edit words[next - width..next], words[next..next + width])
}

inline fn shift_number(edit words: [u64], width: Size, i: Size, bits: Size) {
  spec shifted = number_at(old words, width, i) * power(2, bits)
  proved require fits(shifted, width)
  claim number_at(words, width, i) == shifted and keeps_others(words, old words, width, i)

  limbs.shift_left(edit words[i * width..(i + 1) * width], bits)
}
