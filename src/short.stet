// Decimal numbers whose digits fit in a machine word, as those of a fitted curve nearly always do.
import masks

pub const digits_limit = 1_000_000_000_000_000_000

// This is enough for every float.
pub const max_exponent = 350

pub type Exponent = Int where -max_exponent <= it <= max_exponent

// Exactly digits * 10^exponent.
pub data Short { digits: Int where -digits_limit < it < digits_limit, exponent: Exponent }

pub fn Short.of(digits: Int, exponent: Int) -> Short? {
  if not (-digits_limit < digits < digits_limit) { return none }
  Short { digits, exponent: try Exponent.of(exponent) }
}

// Passes over spaces, tabs and the like, but not a line feed, in a line with no control characters.
pub inline fn skip_blanks(bytes: [u8], start: Size) -> Size {
  var at = start
  while bytes[at] <= ' ' and bytes[at] != '\n' { at += 1 }
  at
}

// Loading 32 bytes from position n keeps the last n lanes of a vector.
const last_lanes = List.filled(32, u8(0)) + List.filled(32, u8(0xff))

// Reads a word that's known to be a number, and returns where it ends. The number is none if it
// isn't short. The word has to be in a batch, since this looks at the 33 bytes on each side of
// `at`.
//
// Lengths, signs and exponents vary at random, so none of them takes a branch.
pub inline fn read(bytes: [u8], at: Size) -> (Short?, Size) {
  around = bytes[at - 33..at + 33]
  word = around[33..]
  spaces = masks.bitmask_x32(k => i8.wrap(word[k]) < '!')
  if spaces == 0 { return read_long(bytes, at) }

  size = spaces.trailing_zeros()
  mantissa_size = (spaces | masks.bitmask_x32(k => i8.wrap(word[k]) > '9')).trailing_zeros()
  point = masks.bitmask_x32(k => word[k] == '.').trailing_zeros()
  places = max(mantissa_size - point - 1, 0)
  has_point = Int(point < mantissa_size)

  // Line the digits up at the end of a vector, and move those before the point over it.
  unmoved = last_lanes[if has_point == 1 { places } else { 32 }..][..32]
  kept = last_lanes[mantissa_size - has_point..][..32]
  source = around[mantissa_size..][..33]
  var row = [u8(0); 32]
  for k in 0..32 {
    byte = (source[k + 1] & unmoved[k]) | (source[k] & ~unmoved[k])
    row[k] = byte.saturating_sub('0') & kept[k]  // A sign comes before '0', so it adds nothing.
  }

  eights = groups_of_eight(row)
  if (eights[0] << 7) + eights[1] >= 100 { return read_long(bytes, at) }

  magnitude = Int(eights[1]) * 10_000_000_000_000_000 + Int(eights[2] * 100_000_000 + eights[3])
  exponent =
    written_exponent(around.load_le32(29 + size), word[mantissa_size + 1], size - mantissa_size)
  (Short.of(with_sign(magnitude, word[0]), exponent - places), at + size)
}

inline fn with_sign(magnitude: Int, sign: u8) -> Int {
  flip = -Int(sign == '-')
  (magnitude ^ flip) - flip
}

// Returns the value of each eight digits.
inline fn groups_of_eight(digits: [u8; 32]) -> [u64; 4] {
  var twos = [u16(0); 16], fours = [i32(0); 8], eights = [u64(0); 4]
  for k in 0..16 { twos[k] = (digits.load_le16(2 * k) *% (10 * 256 + 1)) >> 8 }
  for k in 0..8 {
    fours[k] = i32(i16.wrap(twos[2 * k])) * 100 + i32(i16.wrap(twos[2 * k + 1]))
  }

  for k in 0..4 {
    eights[k] = u64(u32.wrap(fours[2 * k])) * 10_000 + u64(u32.wrap(fours[2 * k + 1]))
  }

  eights
}

// Takes a word's last four bytes, the byte after its e, and the size from the e on, which may be 0.
inline fn written_exponent(last_bytes: u32, sign: u8, size: Int) -> Int {
  count = max(size - 1 - Int(sign < '0'), 0)
  digits = Int(last_bytes & 0x0f0f_0f00) & (-0x1_0000_0000 >> (8 * count))

  // The product adds up 100, 10 and 1 times the three digits, in bits 32 to 41.
  outer = (((digits & 0xff00_ff00) * ((100 << 24) + (1 << 8))) >> 32) & 0x3ff
  with_sign(outer + 10 * ((digits >> 16) & 0xf), sign)
}

// Like `read`, a byte at a time. A number with many zeros at either end may still be short.
fn read_long(bytes: [u8], at: Size) -> (Short?, Size) {
  var end = at, digits = 0, zeros = 0, places = 0, past_point = false, fits = true
  while '+' <= bytes[end] <= '9' {
    byte = bytes[end]
    end += 1
    places += Int(past_point)
    if byte == '.' { past_point = true }
    if byte == '0' and digits > 0 { zeros += 1 }
    if byte <= '0' { continue }

    fits = fits and zeros < 18 and digits < tens[17 - zeros]
    if fits { digits = digits * tens[zeros + 1] + (byte - '0') }
    zeros = 0
  }

  mantissa_end = end
  while bytes[end] > ' ' { end += 1 }
  exponent = written_exponent(bytes.load_le32(end - 4), bytes[mantissa_end + 1], end - mantissa_end)
  (
    if fits {
      Short.of(with_sign(digits, bytes[at]), exponent + zeros - places)
    } else {
      none
    },
    end,
  )
}

pub const tens = List.filled_by(19, n => 10.pow(n))

// Returns the digits that this number has at a lower exponent, if they're short.
pub fn Short.digits_at(self, exponent: Int) -> Int? {
  require exponent <= @exponent

  if @digits == 0 { return 0 }
  added = @exponent - exponent
  if added >= 18 or @digits.abs() >= tens[18 - added] { return none }
  @digits * tens[added]
}

// A range from low * 10^exponent to high * 10^exponent.
pub data ShortRange { low: Int, high: Int, exponent: Exponent }
  where -digits_limit < low < high < digits_limit

// Returns none if the ends are in the wrong order, or have too many digits between them.
pub fn ShortRange.of(low: Short, high: Short) -> ShortRange? {
  exponent = min(low.exponent, high.exponent)
  ends = (try low.digits_at(exponent), try high.digits_at(exponent))
  if ends.0 < ends.1 { ShortRange { low: ends.0, high: ends.1, exponent } } else { none }
}

// The larger of the ends' magnitudes.
pub fn ShortRange.reach(self) -> Int { max(-@low, @high) }

// Returns the reading in the range that's nearest to this one, which is in the same units.
pub fn ShortRange.nearest(self, reading: Int) -> Int { reading.clamp(@low, @high) }

pub const max_terms = 16
pub type Degree = Int where 0 <= it < max_terms
