// A reusable buffer for the Bernstein coefficients of one piece of a range.
import big { Integer }
import ./limbs

// The coefficients lie end to end in `words`, each `width()` limbs long. Any words after them are
// left over from an earlier use.
pub type Piece {
  words: List<u64> = [0],
  degree: Size = 0,
  bits: Size = 0,  // No coefficient's magnitude has more bits than this.
}

pub fn Piece.new() -> Piece { Piece {} }

fn Piece.width(self) -> Size { limbs.width_for(@bits) }

// Sets the layout. The buffer only allocates if it has never been this large.
fn Piece.shape(edit self, degree: Size, bits: Size) {
  @degree = degree
  @bits = bits
  @words.grow_to((degree + 1) * @width(), 0)
}

pub fn Piece.load(edit self, coefficients: [Integer]) {
  require coefficients.size > 0

  var bits: Size = 0
  for value in coefficients { bits = max(bits, value.magnitude.bit_length()) }
  @shape(coefficients.size - 1, bits)

  width = @width()
  for i, value in coefficients { limbs.store(edit @words[i * width..(i + 1) * width], value) }
}

fn Piece.is_negative(self, i: Size) -> Bool {
  limbs.is_negative(@words[i * @width()..(i + 1) * @width()])
}

// The first and last coefficients have the polynomial's own signs at the piece's ends.
pub fn Piece.starts_negative(self) -> Bool { @is_negative(0) }
pub fn Piece.ends_negative(self) -> Bool { @is_negative(@degree) }

// Whether the polynomial might be negative somewhere in the piece.
pub fn Piece.is_doubtful(self) -> Bool {
  for i in 0..=@degree {
    if @is_negative(i) { return true }
  }

  false
}

// Puts the lower half of this piece in `lower`, and keeps the upper half. Both come out multiplied
// by 2^degree, so nothing is divided and no bit is dropped.
pub fn Piece.halve(edit self, edit lower: Piece) {
  @widen(@bits + @degree)
  lower.shape(@degree, @bits)
  split(edit @words, edit lower.words, @degree, @width())
}

fn Piece.widen(edit self, bits: Size) {
  narrow = @width()
  @shape(@degree, bits)
  wide = @width()
  if wide == narrow { return }

  // Going backward, no coefficient is overwritten before it has been moved.
  for i in reverse 0..@degree + 1 {
    @words.copy_items(i * narrow, i * wide, narrow)
    limbs.extend_sign(edit @words[i * wide..(i + 1) * wide], narrow)
  }
}

// De Casteljau's triangle, with sums in place of averages. Each row overwrites the one before,
// apart from its last entry, so `upper` ends up holding the triangle's right edge. Its left edge is
// the lower half. Row r is 2^r times too large, so shifts bring both edges up to the last row's
// scale.
fn split(edit upper: [u64], edit lower: [u64], degree: Size, width: Size) {
  claim never allocates

  // The narrow widths each get a copy, in which the loops over limbs are unrolled.
  match width {
    1 => split_rows(edit upper, edit lower, degree, 1)
    2 => split_rows(edit upper, edit lower, degree, 2)
    3 => split_rows(edit upper, edit lower, degree, 3)
    4 => split_rows(edit upper, edit lower, degree, 4)
    5 => split_rows(edit upper, edit lower, degree, 5)
    6 => split_rows(edit upper, edit lower, degree, 6)
    else => split_rows(edit upper, edit lower, degree, width)
  }
}

inline fn split_rows(edit upper: [u64], edit lower: [u64], degree: Size, width: Size) {
  for row in 0..=degree {
    remaining = degree - row
    edit first = lower[row * width..(row + 1) * width]
    first.copy_from(upper[..width])
    limbs.shift_left(edit first, remaining)

    for i in 0..remaining {
      next = (i + 1) * width
      limbs.add(edit upper[next - width..next], upper[next..next + width])
    }

    limbs.shift_left(edit upper[remaining * width..(remaining + 1) * width], remaining)
  }
}
