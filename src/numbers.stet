// Reads the numbers in a batch, many at a time.
//
// Lengths, signs and exponents vary at random, so a parser that branched on them would mostly be
// waiting. This goes through a run of the text in stages, each of them a loop with no such branch.
// It takes any word that starts like a number, even in a name or a comment, where nothing uses it.
part number_words

import masks
import cpu/simd
import cpu/simd512
import ./batch { Batch }
import ./estimates { Estimates, estimate, is_estimate }
import ./lines { Block }
import ./short { Short, is_read, max_exponent, max_terms }
import ./spelling {
  byte_at, digits_in, is_number_at, mantissa_end, number_starts, point_of, signed_digits_in,
  starts_in_two, starts_like_number, word_end,
}
import ./theory/arithmetic { is_within }
import ./theory/bit_lists { set_bits }
import ./theory/digit_rows { are_digits, group, row_value }

// The run's blocks are 64 bytes each.
const run_blocks = 32
const run_bytes = 64 * run_blocks

// A word and the space after it take two bytes, and a stage may go a little past the last word.
const run_words = run_bytes / 2 + lanes
const lanes = 16

// The exponent of a number that isn't short.
const too_long: i32 = 10_000

pub type Numbers {
  starts: List<Block> = [],  // A bit for each byte that starts a number.

  // For each number. A curve's worth of left-over entries comes after the last.
  digits: List<Int> = [],
  exponents: List<i32> = [],
  mantissas: List<i32> = [],
  scales: List<i32> = [],

  run: Box<Run> = Box.of(Run {}),
}
  claim @exponents.size == @digits.size,
    @mantissas.size == @digits.size,
    @scales.size == @digits.size
  claim every i in 0..@digits.size {
    is_entry(@digits[i], @exponents[i], @mantissas[i], @scales[i])
  }

spec fn is_entry(digits: Int, exponent: i32, mantissa: i32, scale: i32) -> Bool {
  opaque
  is_estimate(mantissa, scale, Short.of(digits, exponent))
}

type Offset = u16 where it <= run_bytes

// What the stages find out about each word of a run.
type Run {
  offsets: [Offset; run_words] = [0; run_words],
  // The mantissa's digits, at the end of 32 bytes.
  rows: [u8; 32 * run_words] = [0; 32 * run_words],
  first_bytes: [u8; run_words] = [0; run_words],
  sizes: [u8; run_words] = [0; run_words],            // Of the mantissa, up to 32.
  points: [u8; run_words] = [0; run_words],           // Where the next point is, up to 32.
  next_bytes: [u8; run_words] = [0; run_words],       // After the mantissa, which may be an e.
  exponent_bytes: [u32; run_words] = [0; run_words],  // The four after that.
}
  claim are_digits(@rows)

// Where a run starts in a batch's bytes.
spec data RunLocation { text: List<u8>, start: Int }

// `around` is the run with a block on each side.
spec fn RunLocation.shows(self, around: [u8]) -> Bool {
  every k in 0..around.size { around[k] == byte_at(@text, @start - 64 + k) }
}

pub fn Numbers.new() -> Numbers { Numbers {} }

// Returns how many of the numbers start before this byte of the batch.
pub inline fn Numbers.count_before(self, at: Size) -> Int { lines.count_before(@starts, at) }

pub spec fn Numbers.number(self, index: Int) -> Short? {
  Short.of(try @digits.get(index), try @exponents.get(index))
}

pub inline fn Numbers.short(self, index: Int) -> Short? {
  claim result == @number(index)

  Short.of(@digits[index], @exponents[index])
}

// The estimates of the numbers from this one on.
pub inline fn Numbers.estimates(self, first: Int) -> Estimates {
  claim result.are_close() and every i in 0..max_terms { result.numbers[i] == @number(first + i) }

  Estimates {
    mantissas: @mantissas[first..first + max_terms],
    scales: @scales[first..first + max_terms],
    numbers: proof_only(range_list(first, first + max_terms).map(index => @number(index))),
  }
}

// The numbers that have been read are those of the words at these positions.
spec fn Numbers.are_at(self, text: [u8], positions: [Int], count: Int) -> Bool {
  count <= positions.size
    and count <= @digits.size
    and every i in 0..count { is_read(@number(i), text, positions[i]) }
}

// Whether it marks and counts the numbers that start in block i, going from `origin`.
spec fn is_block(block: Block, text: [u8], origin: Int, i: Int) -> Bool {
  opaque
  block.earlier == number_starts(text, origin, 64 * i).size and marks(block.bits, text, 64 * i)
}

spec fn marks(bits: u64, text: [u8], start: Int) -> Bool {
  every k in 0..64 { has_bit(bits, k) == starts_like_number(text, start + k) }
}

spec fn are_blocks(blocks: [Block], text: [u8], origin: Int, end: Int) -> Bool {
  0 <= origin and every i in origin / 64..end / 64 {
    i < blocks.size and is_block(blocks[i], text, origin, i)
  }
}

pub spec fn Numbers.index_at(self, at: Int) -> Int {
  block = @starts.get(at / 64) else return 0
  block.earlier + bit_lists.ones_below(block.bits, at % 64)
}

// Each word from `start` to `end` that's a number has been read, in order, unless it isn't short.
pub spec fn Numbers.have_line(self, text: [u8], start: Int, end: Int) -> Bool {
  opaque
  (first, positions) = (@index_at(start), number_starts(text, start, end))
  @index_at(end) == first + positions.size
    and every i in 0..positions.size { is_read(@number(first + i), text, positions[i]) }
}

// Forgets any earlier numbers, and reads those from `from` to `to` in the batch, and a few around
// them.
pub simd fn Numbers.read(edit self, batch: Batch, from: Size, to: Size) {
  claim every first in from..to + 1 {
    every last in first..to + 1 { @have_line(batch.bytes, first, last) }
  }

  simd512.enable()
  simd.enable_gathers()

  @starts.grow_to(batch.bytes.size / 64, Block { bits: 0, earlier: 0 })

  origin = from / 64 * 64
  var count: Size = 0, start = origin
  while start <= to {
    count += @read_run(batch.bytes, start, count, proof_only(origin))
    start += run_bytes
  }

  prove every first in from..to + 1 {
    every last in first..to + 1 { @have_line(batch.bytes, first, last) }
  } by {
    line_is_read(self, batch.bytes, origin, first, last, start, count)
  }
}

spec fn Numbers.have_read(self, text: [u8], origin: Int, end: Int, count: Int) -> Bool {
  positions = number_starts(text, origin, end)
  origin % 64 == 0
    and count == positions.size
    and @are_at(text, positions, count)
    and are_blocks(@starts, text, origin, end)
}

// Returns how many words the run has.
inline fn Numbers.read_run(
  edit self,
  bytes: [u8],
  start: Size,
  count: Size,
  origin: ProofOnly<Int>,
) -> Int {
  proved require origin <= start, start % 64 == 0, @have_read(bytes, origin, start, count)
  claim @have_read(bytes, origin, start + run_bytes, count + result)

  spec positions = number_starts(bytes, origin, start + run_bytes)
  proof starts_in_two(bytes, origin, start, start + run_bytes)

  around = bytes[start - 64..][..64 + run_bytes + 64]
  location: ProofOnly<RunLocation> = proof_only(RunLocation { text: bytes, start })
  found = find_words(
    edit @starts[start / 64..][..run_blocks],
    edit @run.offsets,
    around,
    count,
    location,
    origin,
  )
  @run.gather_all(around, found, location)

  if @digits.size < count + found + lanes + max_terms { @grow_to(count + run_words + max_terms) }
  var first = 0
  while first < found {
    invariant first >= 0 and @are_at(bytes, positions, count + min(first, found))

    are_short = @convert(first, count + first)
    end = min(first + lanes, found)
    if not are_short {
      for i in first..end {
        invariant @are_at(bytes, positions, count + end)

        if @exponents[count + i] == too_long { @reread(count + i, bytes, start + @run.offsets[i]) }
      }
    }

    first += lanes
  }

  found
}

fn Numbers.grow_to(edit self, size: Size) {
  claim @digits.size >= old @digits.size
    and every i in 0..old @digits.size { @number(i) == (old self).number(i) }

  @digits.grow_to(size, 0)
  @exponents.grow_to(size, 0)
  @mantissas.grow_to(size, 0)
  @scales.grow_to(size, 0)
}

// Returns how many words the run has.
inline fn find_words(
  edit blocks: [Block],
  edit offsets: [Offset],
  around: [u8],
  earlier: Size,
  location: ProofOnly<RunLocation>,
  origin: ProofOnly<Int>,
) -> Int {
  spec text = location.text
  spec start = location.start
  proved require location.shows(around),
    blocks.size == run_blocks,
    0 <= origin <= start,
    start % 64 == 0
  proved require earlier == number_starts(text, origin, start).size
  claim lists(offsets, result, start, number_starts(text, start, start + run_bytes))
  claim every i in 0..run_blocks { is_block(blocks[i], text, origin, start / 64 + i) }

  var found = 0
  for i in 0..run_blocks {
    invariant lists(offsets, found, start, number_starts(text, start, start + 64 * i))
    invariant every j in 0..i { is_block(blocks[j], text, origin, start / 64 + j) }

    spec at = start + 64 * i
    block = around[64 * i + 63..][..65]  // It starts a byte early.
    starts = word_starts(block)
    proof {
      starts_in_two(text, origin, start, at)
      starts_in_two(text, start, at, at + 64)
      marked_starts(starts, text, at, 64)
    }

    blocks[i] = Block { bits: starts, earlier: earlier + found }
    found += add_offsets(edit offsets, found, starts, 64 * i, location)
  }

  found
}

spec fn lists(offsets: [Offset], count: Int, start: Int, positions: [Int]) -> Bool {
  count == positions.size
    and count <= offsets.size
    and every i in 0..count { start + offsets[i] == positions[i] }
}

inline fn word_starts(block: [u8]) -> u64 {
  require block.size == 65
  claim every k in 0..64 {
    has_bit(result, k) == (block[k] <= ' ' and '+' <= block[k + 1] <= '9')
  }

  masks.bitmask_x64(k => block[k] <= ' ') & masks.bitmask_x64(k => is_in_mantissa(block[k + 1]))
}

// Adds one for each bit, after the `found` that are there, and returns how many that is. Writing
// eight at a time, whether they're there or not, is quicker than testing for each.
inline fn add_offsets(
  edit offsets: [Offset],
  found: Int,
  bits: u64,
  first: Int,
  location: ProofOnly<RunLocation>,
) -> Int {
  spec start = location.start
  spec positions = set_bits(bits, start + first, 64)
  proved require found >= 0
  claim result == positions.size and found + result <= offsets.size
  claim every i in 0..found { offsets[i] == (old offsets)[i] }
  claim every i in found..found + result { start + offsets[i] == positions[i - found] }

  proof bit_lists.count_of_bits(bits, start + first, 64)
  var next = found, left = bits
  loop {
    invariant found <= next
      and set_bits(left, start + first, 64) == positions[min(next - found, positions.size)..]
    invariant every i in found..min(next, found + positions.size) {
      i < offsets.size and start + offsets[i] == positions[i - found]
    }

    edit eight = offsets[next..next + 8]
    spec rest = set_bits(left, start + first, 64)
    for k in 0..8 {
      invariant set_bits(left, start + first, 64) == rest[min(k, rest.size)..]
      invariant every i in 0..min(k, rest.size) { start + eight[i] == rest[i] }

      proof bit_lists.first_bit(left, start + first, 64)
      eight[k] = u16(first + masks.first_set_bit(left))
      left = masks.clear_first_set_bit(left)
    }

    proof bit_lists.first_bit(left, start + first, 64)
    if left == 0 { return bits.count_ones() }
    next += 8
  }
}

inline fn is_in_mantissa(byte: u8) -> Bool { byte -% '+' <= '9' - '+' }

// Row n keeps the last n of 32 bytes.
const last_bytes = mask_rows<33>(n => n)

// Row 32 + size - point keeps the digits after the point, or all of them if the point isn't there.
const unmoved_bytes = mask_rows<65>(n => if n > 32 { n - 33 } else { 32 })

fn mask_rows<count>(kept: fn(Int) -> Int) -> [[u8; 32]; count] {
  var rows = [[u8(0); 32]; count]
  for n in 0..count { rows[n][32 - kept(n)..].fill(0xff) }
  rows
}

inline fn mask_of_last(size: Int) -> [u8; 32] {
  require 0 <= size <= 32
  claim every k in 0..32 {
    result[k] == if k < 32 - size { 0 } else { 0xff }
  }

  last_bytes[size]
}

inline fn mask_of_unmoved(n: Int) -> [u8; 32] {
  require 0 <= n <= 64
  claim every k in 0..32 {
    result[k] == if n > 32 and k < 65 - n { 0 } else { 0xff }
  }

  unmoved_bytes[n]
}

inline fn Run.gather_all(edit self, around: [u8], count: Int, location: ProofOnly<RunLocation>) {
  proved require location.shows(around), count <= run_words
  proved require every i in 0..count {
    starts_like_number(location.text, location.start + @offsets[i])
  }

  claim @offsets == old @offsets
  claim every i in 0..count {
    is_read(@word(i).number(), location.text, location.start + @offsets[i])
  }

  for i in 0..count {
    @gather(around, i, location)
    proof word_is_read(@word(i), location.text, location.start + @offsets[i])
  }
}

// The digits before the point move over it. That brings in a space, which counts as 0 as a sign
// does.
inline fn digit_row(around: [u8], at: Int, size: Int, point: Int) -> [u8; 32] {
  proved require 0 <= size <= 32, 0 <= point <= 32
  claim every k in 0..32 { result[k] == row_byte(around, at, size, point, k) }

  unmoved = mask_of_unmoved(32 + size - point)
  kept = mask_of_last(size)
  end = at + size
  var row = [u8(0); 32]
  for k in 0..32 {
    invariant every j in 0..k { row[j] == row_byte(around, at, size, point, j) }

    byte = (around[end - 32 + k] & unmoved[k]) | (around[end - 33 + k] & ~unmoved[k])
    prove byte == around[at + source(size, point, k)]
    row[k] = byte.saturating_sub('0') & kept[k]
  }

  row
}

// Returns the size of the mantissa, and where the next point is, both up to 32.
inline fn measure(around: [u8], at: Int) -> (Int, Int) {
  spec size = result.0
  spec point = result.1
  claim 0 <= at, at + 32 <= around.size, 0 <= size <= 32, 0 <= point <= 32
  claim every k in at..at + size { '+' <= around[k] <= '9' }
  claim size == 32 or not ('+' <= around[at + size] <= '9')
  claim every k in at..at + point { around[k] != '.' }
  claim point == 32 or around[at + point] == '.'

  word = around[at..at + 32]
  (
    (~masks.bitmask_x32(k => is_in_mantissa(word[k]))).trailing_zeros(),
    masks.bitmask_x32(k => word[k] == '.').trailing_zeros(),
  )
}

inline fn Run.gather(edit self, around: [u8], i: Size, location: ProofOnly<RunLocation>) {
  spec text = location.text
  proved require location.shows(around),
    i < run_words,
    starts_like_number(text, location.start + @offsets[i])
  claim @word(i).is_at(text, location.start + @offsets[i])
  claim every j in 0..i { @word(j) == (old self).word(j) }

  at = 64 + Int(@offsets[i])
  (size, point) = measure(around, at)
  row = digit_row(around, at, size, point)
  end = at + size

  @rows[32 * i..32 * i + 32].copy_from(row)
  @first_bytes[i] = around[at]
  @sizes[i] = u8(size)
  @points[i] = u8(point)
  @next_bytes[i] = around[end]
  @exponent_bytes[i] = around.load_le32(end + 1)
}

// Works out the run's words from `first` on, one in each lane. Returns whether they were all short.
//
// A digit is at most 9, so nothing here overflows, and a guard would stop it from being vectorized.
inline fn Numbers.convert(edit self, first: Size, to: Size) -> Bool {
  require first + lanes <= run_words
  claim to + lanes <= @digits.size and @digits.size == old @digits.size
  claim every i in to..to + lanes { @number(i) == @run.word(first + i - to).number() }
  claim every i in 0..to { @number(i) == (old self).number(i) }

  run = @run
  (magnitudes, highs) = run.magnitudes(first)

  var exponents = [i32(0); lanes], flips = [i32(0); lanes], long_ones: u32 = 0
  for k in 0..lanes {
    size = i32(run.sizes[first + k])
    places = max(size - run.points[first + k] - 1, 0)
    written = if run.next_bytes[first + k] > '9' {
      written_exponent(run.exponent_bytes[first + k])
    } else {
      0
    }

    exponent = written -% places
    is_long =
      (size == 32) | (highs[k] == 100) | (u32.wrap(exponent +% max_exponent) > 2 * max_exponent)
    exponents[k] = if is_long { too_long } else { exponent }
    flips[k] = if run.first_bytes[first + k] == '-' { -1 } else { 0 }
    long_ones |= u32(is_long)
  }

  var digits = [0; lanes]
  for k in 0..lanes { digits[k] = with_sign(magnitudes[k], flips[k]) }

  var mantissas = [i32(0); lanes], scales = [i32(0); lanes]
  for k in 0..lanes {
    invariant every j in 0..k { is_entry(digits[j], exponents[j], mantissas[j], scales[j]) }
    invariant every j in 0..k {
      Short.of(digits[j], exponents[j]) == run.word(first + j).number()
    }

    (mantissas[k], scales[k]) = estimate(magnitudes[k], flips[k], exponents[k])
  }

  @digits[to..to + lanes].copy_from(digits)
  @exponents[to..to + lanes].copy_from(exponents)
  @mantissas[to..to + lanes].copy_from(mantissas)
  @scales[to..to + lanes].copy_from(scales)
  long_ones == 0
}

inline fn with_sign(magnitude: u64, flip: i32) -> Int {
  claim if magnitude < short.digits_limit and -1 <= flip <= 0 {
    result == Int(magnitude) * (1 + 2 * flip)
  }

  (Int.wrap(magnitude) ^ flip) -% flip
}

// Also returns the value of each row's first sixteen digits, up to 100.
inline fn Run.magnitudes(self, first: Size) -> ([u64; lanes], [u32; lanes]) {
  require first + lanes <= run_words
  claim every k in 0..lanes { is_magnitude(@word(first + k), result.0[k], result.1[k]) }

  rows = @rows[32 * first..][..32 * lanes]
  sixteens = groups_of_sixteen(rows)

  var magnitudes = [u64(0); lanes], highs = [u32(0); lanes]
  for k in 0..lanes {
    proof {
      digit_rows.pair(rows, 16, k)
      digit_rows.value_of_slice(rows, 32 * k, 32, 32)
    }

    prove @word(first + k).magnitude() == group(rows, 32, k)
    high = min(sixteens[2 * k], 100)
    highs[k] = u32(high)
    magnitudes[k] = high * 10_000_000_000_000_000 +% sixteens[2 * k + 1]
  }

  (magnitudes, highs)
}

// Returns the value of each sixteen digits.
inline fn groups_of_sixteen(digits: [u8]) -> [u64; 2 * lanes] {
  proved require are_digits(digits)
  claim every j in 0..2 * lanes { result[j] == group(digits, 16, j) }

  fours = groups_of_four(digits)
  var sixteens = [u64(0); 2 * lanes]
  for part in 0..lanes / 4 {
    var eights = [u32(0); 16]
    for k in 0..16 {
      invariant every j in 0..k { eights[j] == group(digits, 8, 16 * part + j) }

      eights[k] =
        u32.wrap(i32(fours[32 * part + 2 * k]) * 10_000 + i32(fours[32 * part + 2 * k + 1]))
    }

    for k in 0..8 {
      invariant every j in 0..8 * part + k { sixteens[j] == group(digits, 16, j) }

      proof digit_rows.pair(digits, 8, 8 * part + k)
      sixteens[8 * part + k] = u64(eights[2 * k]) * 100_000_000 + eights[2 * k + 1]
    }
  }

  sixteens
}

inline fn groups_of_four(digits: [u8]) -> [i16; 8 * lanes] {
  proved require are_digits(digits)
  claim every j in 0..8 * lanes { result[j] == group(digits, 4, j) }

  var fours = [i16(0); 8 * lanes]
  for part in 0..lanes / 2 {
    var twos = [i16(0); 32]
    for k in 0..32 { twos[k] = two_digits(digits, 64 * part + 2 * k) }

    for k in 0..16 {
      fours[16 * part + k] = i16.wrap(i32(twos[2 * k]) * 100 + i32(twos[2 * k + 1]))
    }
  }

  fours
}

inline fn two_digits(digits: [u8], at: Int) -> i16 {
  proved require are_digits(digits)
  claim result == row_value(digits, at, 2)

  i16.wrap((digits.load_le16(at) *% (10 * 256 + 1)) >> 8)
}

// Takes the four bytes after an e. Of the bytes that can be there, only a digit has bit 4 set.
inline fn written_exponent(bytes: u32) -> i32 {
  claim is_within(result, 111 * 15)

  digits = if bytes & 0x10 == 0 { bytes >> 8 } else { bytes }
  one = digits & 15
  two = 10 * one + ((digits >> 8) & 15)
  three = 10 * two + ((digits >> 16) & 15)
  value = i32(
    if digits & 0x10_1000 == 0x10_1000 { three } else if digits & 0x1000 != 0 { two } else { one }
  )
  if bytes & 0xff == '-' { -value } else { value }
}

// A number with many zeros at either end may still be short.
fn Numbers.reread(edit self, index: Size, bytes: [u8], at: Size) {
  claim @digits.size == old @digits.size
  claim every i in 0..@digits.size {
    @number(i) == (old self).number(i) or (i == index and is_read(@number(i), bytes, at))
  }

  (number, _) = short.read(bytes, at)
  if number is some(Short { digits, exponent }) {
    (@digits[index], @exponents[index]) = (digits, i32(exponent))
    (@mantissas[index], @scales[index]) =
      estimate(u64(digits.abs()), i32(digits >> 63), i32(exponent))
  }
}
