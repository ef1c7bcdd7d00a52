// What's gathered about a word, and why that gives the number that's written.
part of numbers

spec data Word {
  row: List<u8>,
  first_byte: u8,
  size: u8,
  point: u8,
  next_byte: u8,
  exponent_bytes: u32,
}

spec fn Run.word(self, i: Int) -> Word {
  require 0 <= i < run_words

  Word {
    row: @rows[32 * i..32 * i + 32],
    first_byte: @first_bytes[i],
    size: @sizes[i],
    point: @points[i],
    next_byte: @next_bytes[i],
    exponent_bytes: @exponent_bytes[i],
  }
}

spec fn Word.exponent(self) -> Int {
  places = max(Int(@size) - @point - 1, 0)
  if @next_byte > '9' { written_exponent(@exponent_bytes) - places } else { -places }
}

spec fn Word.magnitude(self) -> Int {
  opaque
  row_value(@row, 0, 32)
}

spec fn Word.number(self) -> Short? {
  opaque
  digits = if @first_byte == '-' { -@magnitude() } else { @magnitude() }
  if @size == 32 or not is_within(digits, short.digits_limit - 1) {
    none
  } else {
    Short.of(digits, @exponent())
  }
}

// `high` is 100 if the digits aren't short.
spec fn is_magnitude(word: Word, magnitude: u64, high: u32) -> Bool {
  word.magnitude() >= 0
    and if word.magnitude() < short.digits_limit {
      high != 100 and magnitude == word.magnitude()
    } else {
      high == 100
    }
}

// Where byte k of the row comes from, counting from the word's start.
spec fn source(size: Int, point: Int, k: Int) -> Int {
  if point < size and size - 32 + k <= point { size - 33 + k } else { size - 32 + k }
}

spec fn row_byte(text: [u8], at: Int, size: Int, point: Int, k: Int) -> Int {
  if k < 32 - size {
    0
  } else {
    max(Int(byte_at(text, at + source(size, point, k))) - '0', 0)
  }
}

spec fn is_row(row: [u8], size: Int, point: Int, text: [u8], at: Int) -> Bool {
  row.size == 32 and every k in 0..32 { row[k] == row_byte(text, at, size, point, k) }
}

spec fn four_bytes(text: [u8], at: Int) -> Int {
  byte_at(text, at)
    + 0x100 * Int(byte_at(text, at + 1))
    + 0x1_0000 * Int(byte_at(text, at + 2))
    + 0x100_0000 * Int(byte_at(text, at + 3))
}

spec fn Word.is_at(self, text: [u8], at: Int) -> Bool {
  @size == min(mantissa_end(text, at) - at, 32)
    and min(@point, @size) == min(point_of(text, at) - at, 32)
    and is_row(@row, @size, @point, text, at)
    and byte_at(text, at - 1) <= ' '
    and @first_byte == byte_at(text, at)
    and @next_byte == byte_at(text, at + @size)
    and @exponent_bytes == four_bytes(text, at + @size + 1)
}

proof fn word_is_read(word: Word, text: [u8], at: Int) {
  require word.is_at(text, at)
  claim is_read(word.number(), text, at)

  if word.size == 32 or not is_number_at(text, at) { return }
  end = at + word.size
  row_has_digits(word, text, at, 32)
  if word_end(text, end) > end {
    exponent_is_read(word.exponent_bytes, text, end + 1, word_end(text, end))
  }
}

proof fn row_has_digits(word: Word, text: [u8], at: Int, count: Int) {
  require word.is_at(text, at), word.size < 32, is_number_at(text, at), 0 <= count <= 32
  claim row_value(word.row, 0, count)
    == digits_in(text, at, at + source(word.size, word.point, count))

  if count == 0 { return }
  row_has_digits(word, text, at, count - 1)
}

proof fn exponent_is_read(bytes: u32, text: [u8], at: Int, end: Int) {
  first = spelling.after_sign(text, at)

  require bytes == four_bytes(text, at), 1 <= end - first <= 3
  require spelling.are_digits(text, first, end), byte_at(text, end) & 0x10 == 0

  claim written_exponent(bytes) == signed_digits_in(text, at, end)

  (a, b, c, d) =
    (byte_at(text, at), byte_at(text, at + 1), byte_at(text, at + 2), byte_at(text, at + 3))
  exponent_by_bytes(bytes, a, b, c, d)
  prove written_exponent(bytes) == signed_digits_in(text, at, end) by {
    unfold digits_in(text, at, end) 5
  }
}

spec fn up_to_three_digits(a: u8, b: u8, c: u8) -> Int {
  if b & 0x10 == 0 { return a & 15 }
  two = 10 * Int(a & 15) + (b & 15)
  if c & 0x10 == 0 { two } else { 10 * two + (c & 15) }
}

proof fn exponent_by_bytes(bytes: u32, a: u8, b: u8, c: u8, d: u8) {
  value = if a & 0x10 == 0 { up_to_three_digits(b, c, d) } else { up_to_three_digits(a, b, c) }

  require bytes == a + 0x100 * Int(b) + 0x1_0000 * Int(c) + 0x100_0000 * Int(d)

  claim written_exponent(bytes) == if a == '-' { -value } else { value } by bits
}

proof fn marked_starts(bits: u64, text: [u8], start: Int, count: Int) {
  require marks(bits, text, start), 0 <= count <= 64
  claim set_bits(bits, start, count) == number_starts(text, start, start + count)

  if count > 0 { marked_starts(bits, text, start, count - 1) }
}

proof fn index_counts_starts(numbers: Numbers, text: [u8], origin: Int, at: Int, end: Int) {
  require are_blocks(numbers.starts, text, origin, end),
    origin <= at < end,
    origin % 64 == 0,
    end % 64 == 0
  claim numbers.index_at(at) == number_starts(text, origin, at).size

  (bits, start) = (numbers.starts[at / 64].bits, at / 64 * 64)
  marked_starts(bits, text, start, at % 64)
  bit_lists.count_of_bits(bits, start, at % 64)
  starts_in_two(text, origin, start, at)
}

proof fn line_is_read(
  numbers: Numbers,
  text: [u8],
  origin: Int,
  first: Int,
  last: Int,
  end: Int,
  count: Int,
) {
  require numbers.have_read(text, origin, end, count), origin <= first <= last < end, end % 64 == 0
  claim numbers.have_line(text, first, last)

  index_counts_starts(numbers, text, origin, first, end)
  starts_in_two(text, origin, first, last)
  starts_in_two(text, origin, last, end)
}
