// Confirms quickly that a batch has no mistake. If there's any doubt, sensors.parse decides.
//
// Every word is first tested as if it were a number, 64 bytes at a time and with a bit for each
// byte. A line of numbers is then right if the only bits that are set in it are its keyword's.
part syntax_masks

import masks
import ./batch { Batch, margin }
import ./lines { Block, count_before, line_end }
import ./range_cache { RangeCache }
import ./sensors
import ./short { skip_blanks }
import ./spelling { byte_at }
import ./theory/bit_lists
import ./theory/flawless {
  Kind, are_numbers, is_after_point, is_flawless, kind_at, kind_of, suits_next,
}

// The bytes of each kind, in a run of blocks of 64. It includes the block on each side of the run.
const run_size = 32
type Bits = [u64; run_size + 2]

type Kinds { digits: Bits, spaces: Bits, points: Bits, signs: Bits, letters_e: Bits }

pub type Validator {
  range_cache: RangeCache = RangeCache(),

  // A bit is set somewhere in each word that isn't a number, or in the space before that word. It's
  // set at every letter of a keyword.
  flaws: List<Block> = [],
}

pub fn Validator.new() -> Validator { Validator {} }

inline fn Kinds.classify(edit self, i: Size, block: [u8], location: ProofOnly<MaskLocation>) {
  spec start = location.start + 64 * i
  proved require @are_of(location, i), block.size == 64
  proved require every k in 0..64 { block[k] == byte_at(location.text, start + k) }
  claim @are_of(location, i + 1)

  prove every k in 0..64 { kind_at(location.text, start + k) == kind_of(block[k]) }
  @digits[i] = bytes_of(:digit, block)
  @spaces[i] = bytes_of(:space, block)
  @points[i] = bytes_of(:point, block)
  @signs[i] = bytes_of(:sign, block)
  @letters_e[i] = bytes_of(:letter_e, block)
}

inline fn bytes_of(kind: Kind, block: [u8]) -> u64 {
  require block.size == 64, kind is not :foreign
  claim every k in 0..64 { has_bit(result, k) == (kind_of(block[k]) == kind) }

  match kind {
    :digit => masks.bitmask_x64(k => block[k] -% '0' < 10)
    :space => lines.spaces_in(block)
    :point => masks.bitmask_x64(k => block[k] == '.')
    :sign => masks.bitmask_x64(k => (block[k] -% '+') & ~u8(2) == 0)  // + and - are 2 apart.
    :letter_e => masks.bitmask_x64(k => block[k] | 0x20 == 'e')
    :foreign => never
  }
}

// For each byte of block i, returns the bit of the one that's n bytes ahead of it.
inline fn ahead(bits: Bits, i: Size, n: Size) -> u64 { (bits[i] >> n) | (bits[i + 1] <<% (64 - n)) }

inline fn Kinds.flaws(self, i: Size, location: ProofOnly<MaskLocation>) -> u64 {
  spec start = location.start + 64 * i
  proved require @are_of(location, run_size + 2),
    0 < i <= run_size,
    location.start >= 0,
    location.start % 64 == 0
  claim shows_flaws(result, location.text, start)

  carried_in = carried_out(@digits[i - 1], @points[i - 1])
  second_point = second_points(@digits[i], @points[i], carried_in)
  proof {
    points_in_block(@digits[i - 1], @points[i - 1], 0, location.text, start - 64, start - 64)
    points_in_block(@digits[i], @points[i], carried_in, location.text, start - 64, start)
  }

  // That carry can't cross a whole block, so so long a number is left in doubt.
  too_long = u64(@digits[i] == u64.max_value())
  prove too_long == 1 or any k in 0..64 { not has_bit(@digits[i], k) } by bits

  misfits = @misfits(i, location)
  flaws = misfits | second_point | too_long

  flaws
}

// Adding a bit just after each point carries it across the digits that follow.
inline fn second_points(digits: u64, points: u64, carry: u64) -> u64 {
  (digits +% (points <<% 1) +% carry) & points
}

inline fn carried_out(digits: u64, points: u64) -> u64 {
  (points >> 63) | u64(digits +% (points <<% 1) < digits)
}

// The bytes that don't suit those just after them.
inline fn Kinds.misfits(self, i: Size, location: ProofOnly<MaskLocation>) -> u64 {
  proved require @are_of(location, run_size + 2), i <= run_size
  claim every k in 0..64 {
    has_bit(result, k) or suits_next(location.text, location.start + 64 * i + k)
  } by {
    look_ahead(@digits, :digit, location, i, k)
    look_ahead(@spaces, :space, location, i, k)
    look_ahead(@points, :point, location, i, k)
    look_ahead(@signs, :sign, location, i, k)
    look_ahead(@letters_e, :letter_e, location, i, k)
  }

  (digit, space, point, sign, e) = (@digits[i], @spaces[i], @points[i], @signs[i], @letters_e[i])
  (next_digit, next_point, next_sign) =
    (ahead(@digits, i, 1), ahead(@points, i, 1), ahead(@signs, i, 1))

  foreign = ~(digit | space | point | sign | e)
  misplaced_sign = (next_sign & ~(space | e)) | (sign & ~(next_digit | next_point))
  misplaced_e = ahead(@letters_e, i, 1) & ~(digit | point)
  lone_point = next_point & ~digit & ~ahead(@digits, i, 2)
  bad_exponent = e & ~(@exponent_ahead(i, 1) | (next_sign & @exponent_ahead(i, 2)))
  foreign | misplaced_sign | misplaced_e | lone_point | bad_exponent
}

// Whether the rest of the word, from n bytes ahead, is one to three digits.
inline fn Kinds.exponent_ahead(self, i: Size, n: Size) -> u64 {
  third = ahead(@digits, i, n + 2) & ahead(@spaces, i, n + 3)
  second = ahead(@digits, i, n + 1) & (ahead(@spaces, i, n + 2) | third)
  ahead(@digits, i, n) & (ahead(@spaces, i, n + 1) | second)
}

simd fn Validator.find_flaws(edit self, batch: Batch) {
  claim counts_flaws(@flaws, batch.bytes, batch.end())

  @flaws.grow_to(batch.bytes.size / 64, Block { bits: 0, earlier: 0 })

  empty: Bits = [0; run_size + 2]
  var kinds = Kinds { digits: empty, spaces: empty, points: empty, signs: empty, letters_e: empty }

  var earlier: Size = 0, first = margin / 64
  while 64 * first <= batch.end() {
    invariant first == margin / 64 or earlier == flaws_through(@flaws[first - 1])

    around = batch.bytes[64 * first - 64..][..64 * (run_size + 2)]
    location: ProofOnly<MaskLocation> =
      proof_only(MaskLocation { text: batch.bytes, start: 64 * first - 64 })
    for i in 0..run_size + 2 { kinds.classify(i, around[64 * i..64 * i + 64], location) }

    var flaws = [u64(0); run_size], count = 0
    for i in 0..run_size {
      invariant every j in 0..i { shows_flaws(flaws[j], batch.bytes, 64 * (first + j)) }

      flaws[i] = kinds.flaws(i + 1, location)
    }

    edit blocks = @flaws[first..][..run_size]
    for i in 0..run_size {
      invariant every j in 0..i { blocks[j].bits == flaws[j] }
      invariant every j in 0..i {
        blocks[j].earlier == if j == 0 { earlier } else { flaws_through(blocks[j - 1]) }
      }

      invariant earlier + count == if i == 0 { earlier } else { flaws_through(blocks[i - 1]) }

      blocks[i] = Block { bits: flaws[i], earlier: earlier + count }
      count += flaws[i].count_ones()
    }

    earlier += count
    first += run_size
  }

  prove every at in margin..batch.end() {
    flaws_before(@flaws, at + 1) >= flaws_before(@flaws, at) + Int(not is_flawless(batch.bytes, at))
  } by {
    flaw_is_counted(@flaws, batch.bytes, first, at)
  }
}

spec fn begins_with(text: [u8], start: Int, keyword: [u8]) -> Bool {
  opaque
  (every i in 0..keyword.size { byte_at(text, start + i) == keyword[i] })
    and byte_at(text, start + keyword.size) is ' ' | '\t'
}

spec fn is_line_of_numbers(text: [u8], start: Int, end: Int, keyword: [u8]) -> Bool {
  begins_with(text, start, keyword) and are_numbers(text, start + keyword.size, end)
}

spec fn is_well_formed(text: [u8], start: Int, end: Int) -> Bool {
  byte_at(text, start) == '#'
    or begins_with(text, start, "sensor")
    or is_line_of_numbers(text, start, end, "range")
    or is_line_of_numbers(text, start, end, "curve")
    or is_line_of_numbers(text, start, end, "previous")
    or is_line_of_numbers(text, start, end, "tolerance")
}

inline fn has_keyword(line: [u8], keyword: [u8]) -> Bool {
  line[..keyword.size] == keyword and line[keyword.size] is ' ' | '\t'
}

inline fn is_sensor_line(bytes: [u8], start: Size) -> Bool {
  claim if result { begins_with(bytes, start, "sensor") }

  line = bytes[start..start + 48]
  if not has_keyword(line, "sensor") { return false }

  name = line["sensor ".size..]
  size = masks.bitmask_x32(k => name[k] -% ' ' > '~' - ' ').trailing_zeros()
  is_printable =
    size > 0 and name[0] != ' ' and (name[size] == '\n' or name[size..size + 2] == "\r\n".bytes)
  is_printable or sensors.is_name(bytes[start + "sensor".size..line_end(bytes, start)])
}

// Whether the line is that keyword and then at least one number.
inline fn has_numbers(bytes: [u8], start: Size, keyword: [u8], flaws: Int) -> Bool {
  claim if result { begins_with(bytes, start, keyword) and flaws == keyword.size }

  line = bytes[start..start + 48]
  has_keyword(line, keyword)
    and flaws == keyword.size
    and (line[keyword.size + 1] > ' ' or bytes[skip_blanks(bytes, start + keyword.size)] != '\n')
}

// Takes where the line's numbers are.
inline fn is_tolerance(bytes: [u8], start: Int) -> Bool {
  first = skip_blanks(bytes, start)
  word = bytes[first..first + 32]
  size = masks.bitmask_x32(k => word[k] <= ' ').trailing_zeros()
  word[0] != '-' and bytes[skip_blanks(bytes, first + size)] == '\n'
}

// A sensor's lines have a bit each.
const sensor_line = 1
const range_line = 2
const curve_line = 4
const previous_line = 8
const tolerance_line = 16

inline fn is_complete(seen: Int) -> Bool {
  first_calibration = sensor_line | range_line | curve_line
  seen == first_calibration | previous_line | tolerance_line or seen == first_calibration
}

pub simd fn Validator.is_surely_valid(edit self, batch: Batch) -> Bool {
  spec starts = batch.lines.bounds()
  claim if result {
    every line in 0..starts.size - 1 { is_well_formed(batch.bytes, starts[line], starts[line + 1]) }
  }

  @find_flaws(batch)
  (bytes, bounds, blocks) = (batch.bytes[..], batch.lines.bounds(), @flaws[..])

  var seen = 0, earlier = count_before(blocks, bounds[0])
  for i in 0..bounds.size - 1 {
    invariant earlier == flaws_before(blocks, bounds[i])
    invariant every j in 0..i { is_well_formed(bytes, bounds[j], bounds[j + 1]) }

    proof {
      line_of_numbers(blocks, bytes, batch.end(), bounds[i], bounds[i + 1], "range")
      line_of_numbers(blocks, bytes, batch.end(), bounds[i], bounds[i + 1], "curve")
      line_of_numbers(blocks, bytes, batch.end(), bounds[i], bounds[i + 1], "previous")
      line_of_numbers(blocks, bytes, batch.end(), bounds[i], bounds[i + 1], "tolerance")
    }

    start = bounds[i]
    later = count_before(blocks, bounds[i + 1])
    flaws = later - earlier
    earlier = later

    first_letter = bytes[start]
    var line = 0
    if first_letter == 's' {
      if not is_sensor_line(bytes, start) or not (seen == 0 or is_complete(seen)) { return false }
      (line, seen) = (sensor_line, 0)
    } else if first_letter == 'c' and has_numbers(bytes, start, "curve", flaws) {
      line = curve_line
    } else if first_letter == 'p' and has_numbers(bytes, start, "previous", flaws) {
      line = previous_line
    } else if first_letter == 'r' and has_numbers(bytes, start, "range", flaws) {
      if @range_cache.at(@range_cache.find(bytes, start + "range".size)).range is none {
        return false
      }

      line = range_line
    } else if first_letter == 't' and has_numbers(bytes, start, "tolerance", flaws) {
      if not is_tolerance(bytes, start + "tolerance ".size) { return false }
      line = tolerance_line
    } else if first_letter != '#'
        or sensors.problem_with_comment(bytes[start..line_end(bytes, start)]) is not none {
      return false
    }

    if seen & line != 0 { return false }
    seen |= line
  }

  is_complete(seen)
}
