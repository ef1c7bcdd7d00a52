// Confirms quickly that a batch has no mistake. If there's any doubt, sensors.parse decides.
//
// Every word is first tested as if it were a number, 64 bytes at a time and with a bit for each
// byte. A line of numbers is then right if the only bits that are set in it are its keyword's.
import masks
import ./batch { Batch, margin }
import ./lines { Block, count_before, line_end }
import ./ranges { Ranges }
import ./sensors
import ./short { skip_blanks }

// The bytes of each kind, in a run of blocks of 64. It includes the block on each side of the run.
const run_size = 32
type Bits = [u64; run_size + 2]

type Kinds { digits: Bits, spaces: Bits, points: Bits, signs: Bits, letters_e: Bits }

pub type Validator {
  ranges: Ranges = Ranges(),

  // A bit is set somewhere in each word that isn't a number, or in the space before that word. It's
  // set at every letter of a keyword.
  flaws: List<Block> = [],
}

pub fn Validator.new() -> Validator { Validator {} }

inline fn Kinds.classify(edit self, i: Size, block: [u8]) {
  @digits[i] = masks.bitmask_x64(k => block[k] -% '0' < 10)
  @spaces[i] = lines.spaces_in(block)
  @points[i] = masks.bitmask_x64(k => block[k] == '.')
  @signs[i] = masks.bitmask_x64(k => (block[k] -% '+') & ~u8(2) == 0)  // + and - are 2 apart.
  @letters_e[i] = masks.bitmask_x64(k => block[k] | 0x20 == 'e')
}

// For each byte of block i, returns the bit of the one that's n bytes ahead of it.
inline fn ahead(bits: Bits, i: Size, n: Size) -> u64 { (bits[i] >> n) | (bits[i + 1] <<% (64 - n)) }

inline fn Kinds.flaws(self, i: Size) -> u64 {
  (digit, space, point, sign, e) = (@digits[i], @spaces[i], @points[i], @signs[i], @letters_e[i])
  (next_digit, next_point, next_sign) =
    (ahead(@digits, i, 1), ahead(@points, i, 1), ahead(@signs, i, 1))

  foreign = ~(digit | space | point | sign | e)
  misplaced_sign = (next_sign & ~(space | e)) | (sign & ~(next_digit | next_point))
  misplaced_e = ahead(@letters_e, i, 1) & ~(digit | point)
  lone_point = next_point & ~digit & ~ahead(@digits, i, 2)
  bad_exponent = e & ~(@exponent_ahead(i, 1) | (next_sign & @exponent_ahead(i, 2)))

  // Adding a bit just after each point carries it across the digits that follow.
  before = @digits[i - 1]
  carried_in = (@points[i - 1] >> 63) | u64(before +% (@points[i - 1] <<% 1) < before)
  second_point = (digit +% (point <<% 1) +% carried_in) & point

  // That carry can't cross a whole block, so so long a number is left in doubt.
  too_long = u64(digit == u64.max_value())

  foreign | misplaced_sign | misplaced_e | lone_point | bad_exponent | second_point | too_long
}

// Whether the rest of the word, from n bytes ahead, is one to three digits.
inline fn Kinds.exponent_ahead(self, i: Size, n: Size) -> u64 {
  third = ahead(@digits, i, n + 2) & ahead(@spaces, i, n + 3)
  second = ahead(@digits, i, n + 1) & (ahead(@spaces, i, n + 2) | third)
  ahead(@digits, i, n) & (ahead(@spaces, i, n + 1) | second)
}

simd fn Validator.find_flaws(edit self, batch: Batch) {
  @flaws.grow_to(batch.bytes.size / 64, Block { bits: 0, earlier: 0 })

  empty: Bits = [0; run_size + 2]
  var kinds = Kinds { digits: empty, spaces: empty, points: empty, signs: empty, letters_e: empty }

  var earlier: Size = 0
  for start in margin..=batch.end() by 64 * run_size {
    around = batch.bytes[start - 64..][..64 * (run_size + 2)]
    for i in 0..run_size + 2 { kinds.classify(i, around[64 * i..64 * i + 64]) }

    var flaws = [u64(0); run_size], count = 0
    for i in 0..run_size { flaws[i] = kinds.flaws(i + 1) }

    edit blocks = @flaws[start / 64..][..run_size]
    for i in 0..run_size {
      blocks[i] = Block { bits: flaws[i], earlier: earlier + count }
      count += flaws[i].count_ones()
    }

    earlier += count
  }
}

inline fn has_keyword(line: [u8], keyword: [u8]) -> Bool {
  line[..keyword.size] == keyword and line[keyword.size] is ' ' | '\t'
}

inline fn is_sensor_line(bytes: [u8], start: Size) -> Bool {
  line = bytes[start..start + 48]
  if not has_keyword(line, "sensor") { return false }

  name = line["sensor ".size..]
  size = masks.bitmask_x32(k => name[k] -% ' ' > '~' - ' ').trailing_zeros()
  is_plain =
    size > 0 and name[0] != ' ' and (name[size] == '\n' or name[size..size + 2] == "\r\n".bytes)
  is_plain or sensors.is_name(bytes[start + "sensor".size..line_end(bytes, start)])
}

// Whether the line is that keyword and then at least one number.
inline fn has_numbers(bytes: [u8], start: Size, keyword: [u8], flaws: Int) -> Bool {
  line = bytes[start..start + 48]
  has_keyword(line, keyword)
    and flaws == keyword.size
    and (line[keyword.size + 1] > ' ' or bytes[skip_blanks(bytes, start + keyword.size)] != '\n')
}

// Takes where the line's numbers are.
inline fn is_tolerance(bytes: [u8], start: Int) -> Bool {
  first = skip_blanks(bytes, start)
  word = bytes[first..first + 32]
  size = masks.bitmask_x32(k => word[k] <= ' ').trailing_zeros()
  word[0] != '-' and bytes[skip_blanks(bytes, first + size)] == '\n'
}

// A sensor's lines have a bit each.
const sensor_line = 1
const range_line = 2
const curve_line = 4
const previous_line = 8
const tolerance_line = 16

inline fn is_complete(seen: Int) -> Bool {
  first_calibration = sensor_line | range_line | curve_line
  seen == first_calibration | previous_line | tolerance_line or seen == first_calibration
}

pub simd fn Validator.is_surely_valid(edit self, batch: Batch) -> Bool {
  @find_flaws(batch)
  (bytes, bounds, blocks) = (batch.bytes[..], batch.lines.bounds(), @flaws[..])

  var seen = 0, earlier = count_before(blocks, bounds[0])
  for i in 0..bounds.size - 1 {
    start = bounds[i]
    later = count_before(blocks, bounds[i + 1])
    flaws = later - earlier
    earlier = later

    first_letter = bytes[start]
    var line = 0
    if first_letter == 's' {
      if not is_sensor_line(bytes, start) or not (seen == 0 or is_complete(seen)) { return false }
      (line, seen) = (sensor_line, 0)
    } else if first_letter == 'c' and has_numbers(bytes, start, "curve", flaws) {
      line = curve_line
    } else if first_letter == 'p' and has_numbers(bytes, start, "previous", flaws) {
      line = previous_line
    } else if first_letter == 'r' and has_numbers(bytes, start, "range", flaws) {
      if @ranges.at(@ranges.find(bytes, start + "range".size)).range is none { return false }
      line = range_line
    } else if first_letter == 't' and has_numbers(bytes, start, "tolerance", flaws) {
      if not is_tolerance(bytes, start + "tolerance ".size) { return false }
      line = tolerance_line
    } else if first_letter != '#' {
      return false
    }

    if seen & line != 0 { return false }
    seen |= line
  }

  is_complete(seen)
}
