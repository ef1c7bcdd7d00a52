// Lists where each line of a batch starts, after any blanks. Blank lines are left out.
//
// With this list, the work on one line needn't wait for the search for the end of the one before.
import masks
import cpu/simd512
import ./theory/bit_lists { ones_below }

pub type Lines { starts: List<Size> = [], count: Size = 0 }

pub spec fn are_in_order(bounds: [Size]) -> Bool {
  every j in 0..bounds.size {
    every i in 0..j { bounds[i] <= bounds[j] }
  }
}

pub fn Lines.new() -> Lines { Lines {} }

// Each line's start, and then the end of the text.
pub inline fn Lines.bounds(self) -> [Size] { @starts[..@count + 1] }

// The space, tab, line feed, form feed and carriage return, each in the place of its low four bits.
const spaces: [u8; 16] = [' ', 0, 0, 0, 0, 0, 0, 0, 0, '\t', '\n', 0, 12, '\r', 0, 0]

// Returns a bit for each of 64 bytes.
pub inline fn spaces_in(block: [u8]) -> u64 {
  masks.bitmask_x64(k => block[k] == spaces[Int(block[k] & 15)])
}

const run_bytes = 2048

// Takes a batch's bytes, and where its first line starts and its last ends.
pub simd fn Lines.find(edit self, bytes: [u8], first: Size, end: Size) {
  simd512.enable()

  var count: Size = 0, carry: u64 = 1
  for start in first..=end by run_bytes {
    run = bytes[start..][..run_bytes]
    @starts.grow_to(count + run_bytes / 2 + 8, 0)
    edit starts = @starts[count..][..run_bytes / 2 + 8]

    var found = 0
    for at in 0..run_bytes by 64 {
      // Adding a bit at each line feed carries it across the blanks that follow.
      block = run[at..at + 64]
      blanks = spaces_in(block)
      sum = i128(blanks) + (masks.bitmask_x64(k => block[k] == '\n') | carry)
      var firsts = u64.wrap(sum) & ~blanks
      carry = u64(sum >> 64)

      // Writing four at a time, whether they're there or not, is quicker than testing for each.
      var next = found
      found += firsts.count_ones()
      loop {
        edit four = starts[next..next + 4]
        for k in 0..4 {
          four[k] = start + at + firsts.trailing_zeros()
          firsts = masks.clear_first_set_bit(firsts)
        }

        if firsts == 0 { break }
        next += 4
      }
    }

    count += found
  }

  @count = count
  @starts[count] = end
}

// Returns where the line feed is. The line has to be in a batch.
pub inline fn line_end(bytes: [u8], at: Int) -> Int {
  claim result == at + bytes[at..].find_or_end('\n')

  line = bytes[at..at + 32]
  line_feeds = masks.bitmask_x32(k => line[k] == '\n')
  at + if line_feeds != 0 { line_feeds.trailing_zeros() } else { bytes[at..].find_or_end('\n') }
}

// A bit for each byte of a batch, and how many are set before each block of 64.
pub data Block { bits: u64, earlier: Size }

// Returns how many bits are set before this byte's.
pub inline fn count_before(blocks: [Block], at: Size) -> Int {
  claim at / 64 < blocks.size
    and result == blocks[at / 64].earlier + ones_below(blocks[at / 64].bits, at % 64)

  block = blocks[at >> 6]
  block.earlier + (block.bits & ~(u64.max_value() <<% (at & 63))).count_ones()
}
