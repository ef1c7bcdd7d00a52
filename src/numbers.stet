// Reads the numbers in a batch, many at a time.
//
// Lengths, signs and exponents vary at random, so a parser that branched on them would mostly be
// waiting. This goes through a run of the text in stages, each of them a loop with no such branch.
// It takes any word that starts like a number, even in a name or a comment, where nothing uses it.
import masks
import cpu/simd
import cpu/simd512
import ./batch { Batch }
import ./estimates { Estimates, estimate }
import ./lines { Block }
import ./short { Short, max_exponent, max_terms }

// The run's blocks are 64 bytes each.
const run_blocks = 32
const run_bytes = 64 * run_blocks

// A word and the space after it take two bytes, and a stage may go a little past the last word.
const run_words = run_bytes / 2 + lanes
const lanes = 16

// The exponent of a number that isn't short.
const too_long: i32 = 10_000

pub type Numbers {
  starts: List<Block> = [],  // A bit for each byte that starts a number.

  // For each number. A curve's worth of left-over entries comes after the last.
  digits: List<Int> = [],
  exponents: List<i32> = [],
  mantissas: List<i32> = [],
  scales: List<i32> = [],

  run: Box<Run> = Box.of(Run {}),
}

type Offset = u16 where it <= run_bytes

// What the stages find out about each word of a run.
type Run {
  offsets: [Offset; run_words] = [0; run_words],
  // The mantissa's digits, at the end of 32 bytes.
  rows: [u8; 32 * run_words] = [0; 32 * run_words],
  first_bytes: [u8; run_words] = [0; run_words],
  sizes: [u8; run_words] = [0; run_words],            // Of the mantissa, up to 32.
  points: [u8; run_words] = [0; run_words],           // Where the next point is, up to 32.
  next_bytes: [u8; run_words] = [0; run_words],       // After the mantissa, which may be an e.
  exponent_bytes: [u32; run_words] = [0; run_words],  // The four after that.
}

pub fn Numbers.new() -> Numbers { Numbers {} }

// Returns how many of the numbers start before this byte of the batch.
pub inline fn Numbers.count_before(self, at: Size) -> Int { lines.count_before(@starts, at) }

pub spec fn Numbers.number(self, index: Int) -> Short? {
  Short.of(try @digits.get(index), try @exponents.get(index))
}

pub inline fn Numbers.short(self, index: Int) -> Short? {
  Short.of(@digits[index], @exponents[index])
}

// The estimates of the numbers from this one on.
pub inline fn Numbers.estimates(self, first: Int) -> Estimates {
  Estimates {
    mantissas: @mantissas[first..first + max_terms],
    scales: @scales[first..first + max_terms],
    numbers: proof_only(range_list(first, first + max_terms).map(index => @number(index))),
  }
}

// Forgets any earlier numbers, and reads those from `from` to `to` in the batch, and a few around
// them.
pub simd fn Numbers.read(edit self, batch: Batch, from: Size, to: Size) {
  simd512.enable()
  simd.enable_gathers()

  @starts.grow_to(batch.bytes.size / 64, Block { bits: 0, earlier: 0 })

  var count: Size = 0
  for start in from.round_down(64)..=to by run_bytes {
    around = batch.bytes[start - 64..][..64 + run_bytes + 64]
    found = @find_words(around, start / 64, count)
    for i in 0..found { @run.gather(around, i) }

    if @digits.size < count + found + lanes + max_terms { @grow_to(count + run_words + max_terms) }
    for first in 0..found by lanes {
      if @convert(first, count + first) { continue }
      for i in first..min(first + lanes, found) {
        if @exponents[count + i] == too_long {
          @reread(count + i, batch.bytes, start + @run.offsets[i])
        }
      }
    }

    count += found
  }
}

fn Numbers.grow_to(edit self, size: Size) {
  @digits.grow_to(size, 0)
  @exponents.grow_to(size, 0)
  @mantissas.grow_to(size, 0)
  @scales.grow_to(size, 0)
}

// `around` is the run with a block on each side. Returns how many words it has.
inline fn Numbers.find_words(edit self, around: [u8], first_block: Size, earlier: Size) -> Int {
  edit blocks = @starts[first_block..][..run_blocks]
  edit offsets = @run.offsets

  var found = 0
  for i in 0..run_blocks {
    block = around[64 * i + 63..][..65]  // It starts a byte early.
    var starts =
      masks.bitmask_x64(k => block[k] <= ' ') & masks.bitmask_x64(k => is_in_mantissa(block[k + 1]))
    blocks[i] = Block { bits: starts, earlier: earlier + found }

    // Writing eight at a time, whether they're there or not, is quicker than testing for each.
    var next = found
    found += starts.count_ones()
    loop {
      edit eight = offsets[next..next + 8]
      for k in 0..8 {
        eight[k] = u16(64 * i + starts.trailing_zeros())
        starts = masks.clear_first_set_bit(starts)
      }

      if starts == 0 { break }
      next += 8
    }
  }

  found
}

inline fn is_in_mantissa(byte: u8) -> Bool { byte -% '+' <= '9' - '+' }

// Row n keeps the last n of 32 bytes.
const last_bytes = mask_rows<33>(n => n)

// Row 32 + size - point keeps the digits after the point, or all of them if the point isn't there.
const unmoved_bytes = mask_rows<65>(n => if n > 32 { n - 33 } else { 32 })

fn mask_rows<count>(kept: fn(Int) -> Int) -> [[u8; 32]; count] {
  var rows = [[u8(0); 32]; count]
  for n in 0..count { rows[n][32 - kept(n)..].fill(0xff) }
  rows
}

inline fn Run.gather(edit self, around: [u8], i: Size) {
  at = 64 + Int(@offsets[i])
  size = (~masks.bitmask_x32(k => is_in_mantissa(around[at + k]))).trailing_zeros()
  point = masks.bitmask_x32(k => around[at + k] == '.').trailing_zeros()
  end = at + size

  // The digits before the point move over it. That brings in a space, which counts as 0 as a sign
  // does.
  unmoved = unmoved_bytes[32 + size - point]
  kept = last_bytes[size]
  var row = [u8(0); 32]
  for k in 0..32 {
    byte = (around[end - 32 + k] & unmoved[k]) | (around[end - 33 + k] & ~unmoved[k])
    row[k] = byte.saturating_sub('0') & kept[k]
  }

  @rows[32 * i..32 * i + 32].copy_from(row)
  @first_bytes[i] = around[at]
  @sizes[i] = u8(size)
  @points[i] = u8(point)
  @next_bytes[i] = around[end]
  @exponent_bytes[i] = around.load_le32(end + 1)
}

// Works out the run's words from `first` on, one in each lane. Returns whether they were all short.
//
// A digit is at most 9, so nothing here overflows, and a guard would stop it from being vectorized.
inline fn Numbers.convert(edit self, first: Size, to: Size) -> Bool {
  require first + lanes <= run_words

  run = @run
  sixteens = groups_of_sixteen(run.rows[32 * first..][..32 * lanes])

  var magnitudes = [u64(0); lanes], highs = [u32(0); lanes]
  for k in 0..lanes {
    high = min(sixteens[2 * k], 100)
    highs[k] = u32(high)
    magnitudes[k] = high * 10_000_000_000_000_000 +% sixteens[2 * k + 1]
  }

  var exponents = [i32(0); lanes], flips = [i32(0); lanes], long_ones: u32 = 0
  for k in 0..lanes {
    size = i32(run.sizes[first + k])
    places = max(size - run.points[first + k] - 1, 0)
    written = if run.next_bytes[first + k] > '9' {
      written_exponent(run.exponent_bytes[first + k])
    } else {
      0
    }

    exponent = written -% places
    is_long =
      (size == 32) | (highs[k] == 100) | (u32.wrap(exponent +% max_exponent) > 2 * max_exponent)
    exponents[k] = if is_long { too_long } else { exponent }
    flips[k] = if run.first_bytes[first + k] == '-' { -1 } else { 0 }
    long_ones |= u32(is_long)
  }

  var digits = [0; lanes]
  for k in 0..lanes { digits[k] = (Int.wrap(magnitudes[k]) ^ flips[k]) -% flips[k] }

  var mantissas = [i32(0); lanes], scales = [i32(0); lanes]
  for k in 0..lanes {
    (mantissas[k], scales[k]) = estimate(magnitudes[k], flips[k], exponents[k])
  }

  @digits[to..to + lanes].copy_from(digits)
  @exponents[to..to + lanes].copy_from(exponents)
  @mantissas[to..to + lanes].copy_from(mantissas)
  @scales[to..to + lanes].copy_from(scales)
  long_ones == 0
}

// Returns the value of each sixteen digits.
inline fn groups_of_sixteen(digits: [u8]) -> [u64; 2 * lanes] {
  var fours = [i16(0); 8 * lanes]
  for part in 0..lanes / 2 {
    var twos = [i16(0); 32]
    for k in 0..32 {
      twos[k] = i16.wrap((digits.load_le16(64 * part + 2 * k) *% (10 * 256 + 1)) >> 8)
    }

    for k in 0..16 {
      fours[16 * part + k] = i16.wrap(i32(twos[2 * k]) * 100 + i32(twos[2 * k + 1]))
    }
  }

  var sixteens = [u64(0); 2 * lanes]
  for part in 0..lanes / 4 {
    var eights = [u32(0); 16]
    for k in 0..16 {
      eights[k] =
        u32.wrap(i32(fours[32 * part + 2 * k]) * 10_000 + i32(fours[32 * part + 2 * k + 1]))
    }

    for k in 0..8 {
      sixteens[8 * part + k] = u64(eights[2 * k]) * 100_000_000 + eights[2 * k + 1]
    }
  }

  sixteens
}

// Takes the four bytes after an e. Of the bytes that can be there, only a digit has bit 4 set.
inline fn written_exponent(bytes: u32) -> i32 {
  digits = if bytes & 0x10 == 0 { bytes >> 8 } else { bytes }
  one = digits & 15
  two = 10 * one + ((digits >> 8) & 15)
  three = 10 * two + ((digits >> 16) & 15)
  value = i32(
    if digits & 0x10_1000 == 0x10_1000 { three } else if digits & 0x1000 != 0 { two } else { one }
  )
  if bytes & 0xff == '-' { -value } else { value }
}

// A number with many zeros at either end may still be short.
fn Numbers.reread(edit self, index: Size, bytes: [u8], at: Size) {
  (number, _) = short.read(bytes, at)
  if number is some(Short { digits, exponent }) {
    (@digits[index], @exponents[index]) = (digits, i32(exponent))
    (@mantissas[index], @scales[index]) =
      estimate(u64(digits.abs()), i32(digits >> 63), i32(exponent))
  }
}
