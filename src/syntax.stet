// Confirms quickly that a batch has no mistake. If there's any doubt, sensors.parse decides.
//
// Every word is first tested as if it were a number, 64 bytes at a time and with a bit for each
// byte. A line of numbers then takes one search, for the next bit that's set.
import masks
import ./batch { Batch, margin }
import ./ranges { Ranges }
import ./scan { line_end, next_stop }
import ./sensors
import ./short { skip_blanks }

// The bytes of each kind, in a run of blocks of 64. It includes the block on each side of the run.
const run_size = 32
type Bits = [u64; run_size + 2]

type Kinds {
  digits: Bits,
  spaces: Bits,
  line_feeds: Bits,
  points: Bits,
  signs: Bits,
  letters_e: Bits,
}

pub type Validator {
  ranges: Ranges = Ranges(),

  // A bit for each byte of the batch. It's set at each line feed, and somewhere in each word that
  // isn't a number, or in the space before that word.
  stops: List<u8> = [],
}

pub fn Validator.new() -> Validator { Validator {} }

// The space, tab, line feed, form feed and carriage return, each in the place of its low four bits.
const spaces: [u8; 16] = [' ', 0, 0, 0, 0, 0, 0, 0, 0, '\t', '\n', 0, 12, '\r', 0, 0]

inline fn Kinds.classify(edit self, i: Size, block: [u8]) {
  @digits[i] = masks.bitmask_x64(k => block[k] -% '0' < 10)
  @spaces[i] = masks.bitmask_x64(k => block[k] == spaces[Int(block[k] & 15)])
  @line_feeds[i] = masks.bitmask_x64(k => block[k] == '\n')
  @points[i] = masks.bitmask_x64(k => block[k] == '.')
  @signs[i] = masks.bitmask_x64(k => (block[k] -% '+') & ~u8(2) == 0)  // + and - are 2 apart.
  @letters_e[i] = masks.bitmask_x64(k => block[k] | 0x20 == 'e')
}

// For each byte of block i, returns the bit of the one that's n bytes ahead of it.
inline fn ahead(bits: Bits, i: Size, n: Size) -> u64 { (bits[i] >> n) | (bits[i + 1] <<% (64 - n)) }

inline fn Kinds.stops(self, i: Size) -> u64 {
  (digit, space, point, sign, e) = (@digits[i], @spaces[i], @points[i], @signs[i], @letters_e[i])
  (next_digit, next_point, next_sign) =
    (ahead(@digits, i, 1), ahead(@points, i, 1), ahead(@signs, i, 1))

  foreign = ~(digit | space | point | sign | e)
  misplaced_sign = (next_sign & ~(space | e)) | (sign & ~(next_digit | next_point))
  misplaced_e = ahead(@letters_e, i, 1) & ~(digit | point)
  lone_point = next_point & ~digit & ~ahead(@digits, i, 2)
  bad_exponent = e & ~(@exponent_ahead(i, 1) | (next_sign & @exponent_ahead(i, 2)))

  // Adding a bit just after each point carries it across the digits that follow.
  before = @digits[i - 1]
  carried_in = (@points[i - 1] >> 63) | u64(before +% (@points[i - 1] <<% 1) < before)
  second_point = (digit +% (point <<% 1) +% carried_in) & point

  // That carry can't cross a whole block, so so long a number is left in doubt.
  too_long = u64(digit == u64.max_value())

  foreign
    | misplaced_sign
    | misplaced_e
    | lone_point
    | bad_exponent
    | second_point
    | too_long
    | @line_feeds[i]
}

// Whether the rest of the word, from n bytes ahead, is one to three digits.
inline fn Kinds.exponent_ahead(self, i: Size, n: Size) -> u64 {
  third = ahead(@digits, i, n + 2) & ahead(@spaces, i, n + 3)
  second = ahead(@digits, i, n + 1) & (ahead(@spaces, i, n + 2) | third)
  ahead(@digits, i, n) & (ahead(@spaces, i, n + 1) | second)
}

// Covers the text, and two blocks of the margin after it.
simd fn Validator.find_stops(edit self, batch: Batch) {
  blocks = batch.end() / 64 + 3
  @stops.grow_to(8 * (blocks + run_size), 0)

  empty: Bits = [0; run_size + 2]
  var kinds = Kinds {
    digits: empty,
    spaces: empty,
    line_feeds: empty,
    points: empty,
    signs: empty,
    letters_e: empty,
  }

  for first in margin / 64..blocks by run_size {
    count = min(run_size, blocks - first)
    text = batch.bytes[64 * (first - 1)..64 * (first + count + 1)]
    for i in 0..count + 2 { kinds.classify(i, text[64 * i..64 * i + 64]) }

    edit stops = @stops[8 * first..8 * (first + run_size)]
    for i in 0..run_size { stops.store_le64(8 * i, kinds.stops(i + 1)) }
  }
}

// Passes over blank lines and comments. Returns where something else starts, or else `end`.
inline fn next_line(bytes: [u8], start: Size, end: Size) -> Size {
  var at = start
  while at < end {
    byte = bytes[at]
    if byte > '#' { return at }
    if byte == ' ' or byte == '\n' or byte == '\r' or byte == '\t' {
      at += 1
    } else if byte == '#' {
      at = line_end(bytes, at)
    } else {
      return at
    }
  }

  end
}

inline fn has_keyword(bytes: [u8], at: Size, keyword: [u8]) -> Bool {
  bytes[at..at + keyword.size] == keyword and bytes[at + keyword.size] is ' ' | '\t'
}

// Each of these takes where a line starts, and returns where it ends, or none if it's in doubt.

inline fn sensor_line_end(bytes: [u8], start: Size) -> Size? {
  if not has_keyword(bytes, start, "sensor") { return none }

  name = bytes[start + "sensor ".size..][..33]
  size = masks.bitmask_x32(k => name[k] -% ' ' > '~' - ' ').trailing_zeros()
  end = start + "sensor ".size + size
  if size > 0 and name[0] != ' ' {
    if name[size] == '\n' { return end }
    if name[size] == '\r' and bytes[end + 1] == '\n' { return end + 1 }
  }

  long_end = line_end(bytes, start)
  if sensors.is_name(bytes[start + "sensor".size..long_end]) { long_end } else { none }
}

inline fn numbers_end(bytes: [u8], stops: [u8], start: Size, keyword: [u8]) -> Size? {
  if not has_keyword(bytes, start, keyword) { return none }

  blank = start + keyword.size
  end = next_stop(stops, blank)
  if bytes[end] == '\n' and skip_blanks(bytes, blank + 1) < end { end } else { none }
}

inline fn range_end(edit ranges: Ranges, bytes: [u8], stops: [u8], start: Size) -> Size? {
  end = try numbers_end(bytes, stops, start, "range")
  (slot, _) = ranges.find(bytes, start + "range".size)
  if ranges.at(slot).range is none { none } else { end }
}

inline fn tolerance_end(bytes: [u8], stops: [u8], start: Size) -> Size? {
  end = try numbers_end(bytes, stops, start, "tolerance")
  first = skip_blanks(bytes, start + "tolerance ".size)
  word = bytes[first..][..32]
  size = masks.bitmask_x32(k => word[k] <= ' ').trailing_zeros()
  if word[0] != '-' and skip_blanks(bytes, first + size) == end { end } else { none }
}

// A sensor's lines have a bit each.
const has_range = 1
const has_curve = 2
const has_previous = 4
const has_tolerance = 8

// Returns where the next sensor should start, or none if this one is in doubt.
inline fn sensor_end(
  edit ranges: Ranges,
  bytes: [u8],
  stops: [u8],
  start: Size,
  end: Size,
) -> Size? {
  var at = try sensor_line_end(bytes, start), seen = 0
  loop {
    at = next_line(bytes, at + 1, end)
    first_letter = bytes[at]
    var line = 0
    if first_letter == 'c' {
      (line, at) = (has_curve, try numbers_end(bytes, stops, at, "curve"))
    } else if first_letter == 'p' {
      (line, at) = (has_previous, try numbers_end(bytes, stops, at, "previous"))
    } else if first_letter == 'r' {
      (line, at) = (has_range, try range_end(edit ranges, bytes, stops, at))
    } else if first_letter == 't' {
      (line, at) = (has_tolerance, try tolerance_end(bytes, stops, at))
    } else {
      break
    }

    if seen & line != 0 { return none }
    seen |= line
  }

  first_calibration = has_range | has_curve
  if seen == first_calibration | has_previous | has_tolerance or seen == first_calibration {
    at
  } else {
    none
  }
}

pub simd fn Validator.is_surely_valid(edit self, batch: Batch) -> Bool {
  @find_stops(batch)
  end = batch.end()
  var at = next_line(batch.bytes, batch.first_line(), end)
  loop {
    at = sensor_end(edit @ranges, batch.bytes, @stops, at, end) else return false
    if at == end { return true }
  }
}
