// Lists where each line of a batch starts, after any blanks. Blank lines are left out.
//
// With this list, the work on one line needn't wait for the search for the end of the one before.
import masks
import cpu/simd512
import ./spelling { byte_at, is_after_indent, line_starts }
import ./theory/bit_lists { ones_below, set_bits }

pub type Lines { starts: List<Size> = [], count: Size = 0 }
  claim every j in 0..min(@count + 1, @starts.size) {
    every i in 0..j { @starts[i] <= @starts[j] }
  }

pub spec fn Lines.are_between(self, low: Int, high: Int) -> Bool {
  every i in 0..min(@count + 1, @starts.size) { low <= @starts[i] <= high }
}

pub fn Lines.new() -> Lines { Lines {} }

// Each line's start, and then the end of the text.
pub inline fn Lines.bounds(self) -> [Size] { @starts[..@count + 1] }

// The space, tab, line feed, form feed and carriage return, each in the place of its low four bits.
const spaces: [u8; 16] = [' ', 0, 0, 0, 0, 0, 0, 0, 0, '\t', '\n', 0, 12, '\r', 0, 0]

// Returns a bit for each of 64 bytes.
pub inline fn spaces_in(block: [u8]) -> u64 {
  require block.size == 64
  claim every k in 0..64 { has_bit(result, k) == block[k].is_space() }

  masks.bitmask_x64(k => block[k] == spaces[Int(block[k] & 15)])
}

const run_bytes = 2048

// Takes a batch's bytes, and where its first line starts and its last ends.
pub simd fn Lines.find(edit self, bytes: [u8], first: Size, end: Size) {
  proved require first <= end, every at in end..end + run_bytes { byte_at(bytes, at) == '\n' }
  claim @bounds() == line_starts(bytes, first, end) + [end]
  claim @are_between(first, end)

  simd512.enable()

  var count: Size = 0, carry: u64 = 1, start = first
  while start <= end {
    invariant first <= start <= end + run_bytes
      and carry == u64(is_after_indent(bytes, first, start))

    run = bytes[start..][..run_bytes]
    @starts.grow_to(count + run_bytes / 2 + 8, 0)
    edit starts = @starts[..]
    for i in 0..run_bytes / 64 {
      invariant lists(starts, count, line_starts(bytes, first, start + 64 * i))

      block = run[64 * i..][..64]
      blanks = spaces_in(block)
      line_feeds = masks.bitmask_x64(k => block[k] == '\n')
      proof one_block(bytes, first, start + 64 * i, blanks, line_feeds, carry)
      (firsts, carried_out) = first_words(blanks, line_feeds, carry)
      count += add_starts(edit starts, count, firsts, start + 64 * i)
      carry = carried_out
    }

    start += run_bytes
  }

  @count = count
  @starts[count] = end
}

spec fn lists(starts: [Size], count: Int, positions: [Int]) -> Bool {
  count == positions.size
    and count <= starts.size
    and every i in 0..count { starts[i] == positions[i] }
}

// Adding a bit at each line feed carries it across the blanks that follow. This also returns the
// carry into the next block.
inline fn first_words(blanks: u64, line_feeds: u64, carry: u64) -> (u64, u64) {
  sum = i128(blanks) + (line_feeds | carry)
  (u64.wrap(sum) & ~blanks, u64(sum >> 64))
}

// Adds one for each bit, after the `found` that are there, and returns how many that is. Writing
// four at a time, whether they're there or not, is quicker than testing for each.
inline fn add_starts(edit starts: [Size], found: Size, bits: u64, base: Size) -> Int {
  spec positions = set_bits(bits, base, 64)
  claim result == positions.size and found + result <= starts.size
  claim every i in 0..found { starts[i] == (old starts)[i] }
  claim every i in found..found + result { starts[i] == positions[i - found] }

  proof bit_lists.count_of_bits(bits, base, 64)
  var next = found, left = bits
  loop {
    invariant found <= next
      and set_bits(left, base, 64) == positions[min(next - found, positions.size)..]
    invariant every i in found..min(next, found + positions.size) {
      i < starts.size and starts[i] == positions[i - found]
    }

    edit four = starts[next..next + 4]
    spec rest = set_bits(left, base, 64)
    for k in 0..4 {
      invariant set_bits(left, base, 64) == rest[min(k, rest.size)..]
      invariant every i in 0..min(k, rest.size) { four[i] == rest[i] }

      proof bit_lists.first_bit(left, base, 64)
      four[k] = base + masks.first_set_bit(left)
      left = masks.clear_first_set_bit(left)
    }

    proof bit_lists.first_bit(left, base, 64)
    if left == 0 { return bits.count_ones() }
    next += 4
  }
}

proof fn one_block(text: [u8], first: Int, base: Int, blanks: u64, line_feeds: u64, carry: u64) {
  found = first_words(blanks, line_feeds, carry)

  require first <= base, carry == u64(is_after_indent(text, first, base))
  require every k in 0..64 { has_bit(blanks, k) == byte_at(text, base + k).is_space() }
  require every k in 0..64 { has_bit(line_feeds, k) == (byte_at(text, base + k) == '\n') }

  claim line_starts(text, first, base + 64)
    == line_starts(text, first, base) + set_bits(found.0, base, 64)
  claim found.1 == u64(is_after_indent(text, first, base + 64))

  carries_follow_blanks(blanks, line_feeds, carry)
  prove every k in 0..64 {
    has_bit(carries(blanks, line_feeds, carry), k) == is_after_indent(text, first, base + k)
  }

  prove every k in 0..65 {
    line_starts(text, first, base + k)
      == line_starts(text, first, base) + set_bits(found.0, base, k)
  }
}

// The carry into each bit of that sum.
spec fn carries(blanks: u64, line_feeds: u64, carry: u64) -> u64 {
  opaque
  added = line_feeds | carry
  ((blanks +% added) ^ blanks ^ added) | carry
}

proof fn carries_follow_blanks(blanks: u64, line_feeds: u64, carry: u64) {
  (into, found) = (carries(blanks, line_feeds, carry), first_words(blanks, line_feeds, carry))

  require carry <= 1, every k in 0..64 { has_bit(blanks, k) or not has_bit(line_feeds, k) }

  claim has_bit(into, 0) == (carry == 1)
  claim every k in 1..64 {
    has_bit(into, k)
      == (has_bit(line_feeds, k - 1) or (has_bit(blanks, k - 1) and has_bit(into, k - 1)))
  } by bits

  claim found.1
    == u64(has_bit(line_feeds, 63) or (has_bit(blanks, 63) and has_bit(into, 63))) by bits
  claim every k in 0..64 {
    has_bit(found.0, k) == (has_bit(into, k) and not has_bit(blanks, k))
  } by bits
}

// Returns where the line feed is. The line has to be in a batch.
pub inline fn line_end(bytes: [u8], at: Int) -> Int {
  claim result == at + bytes[at..].find_or_end('\n')

  line = bytes[at..at + 32]
  line_feeds = masks.bitmask_x32(k => line[k] == '\n')
  at + if line_feeds != 0 { line_feeds.trailing_zeros() } else { bytes[at..].find_or_end('\n') }
}

// A bit for each byte of a batch, and how many are set before each block of 64.
pub data Block { bits: u64, earlier: Size }

// Returns how many bits are set before this byte's.
pub inline fn count_before(blocks: [Block], at: Size) -> Int {
  claim at / 64 < blocks.size
    and result == blocks[at / 64].earlier + ones_below(blocks[at / 64].bits, at % 64)

  block = blocks[at >> 6]
  block.earlier + (block.bits & ~(u64.max_value() <<% (at & 63))).count_ones()
}
