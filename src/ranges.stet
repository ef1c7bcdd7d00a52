// Remembers what has been worked out about recent ranges, since many sensors share each one.
import hint
import masks
import ./output { Output, stride }
import ./screen { Weights }
import ./short { Degree, Short, ShortRange, max_terms }

const slot_count = 64
pub type Slot = Int where 0 <= it < slot_count

pub type KnownRange {
  line: [u8; 32] = [0; 32],                // What followed the keyword, and then any bytes.
  pub readonly range: ShortRange? = none,  // This is none if it's wrong, or just not short.
  words: Output = Output(),                // As the report gives it, with some bytes to spare.
  weights: List<Weights> = [],
  by_degree: [u8?; max_terms] = [none; max_terms],  // Positions in `weights`.
}

// A hash table that's emptied whenever it's half full.
pub type Ranges {
  slots: List<KnownRange> = List.filled(slot_count, KnownRange {}),
  in_use: u64 = 0,
}

pub fn Ranges.new() -> Ranges { Ranges {} }

pub fn Ranges.at(self, slot: Slot) -> edit KnownRange { @slots[slot] }

// Takes where a range line's keyword ends in a batch, and also returns where the line does. The
// slot is good until the next call. Each of the line's words has to be a number.
pub inline fn Ranges.find(edit self, bytes: [u8], at: Size) -> (Slot, Size) {
  line = bytes[at..at + 32]
  line_feeds = masks.bitmask_x32(k => line[k] == '\n')
  size = line_feeds.trailing_zeros()
  whole_line = line_feeds ^ (line_feeds -% 1)

  start = line.load_le64(0) & (u64.max_value() >> (56 - 8 * min(size, 7)))
  var slot: Slot = Int(((start +% u64(size)) *% 0x9e37_79b9_7f4a_7c15) >> 58)
  while (@in_use >> slot) & 1 == 1 {
    known = @slots[slot].line
    different = masks.bitmask_x32(k => line[k] != known[k])
    if different & whole_line == 0 and size < 32 { return (slot, at + size) }
    slot = (slot + 1) % slot_count
  }

  if @in_use.count_ones() >= slot_count / 2 {
    @in_use = 0
  } else if size < 32 {
    @in_use |= u64(1) << slot
  }

  (slot, @slots[slot].read(bytes, at))
}

// Returns where the line ends.
simd fn KnownRange.read(edit self, bytes: [u8], start: Size) -> Size {
  @line.copy_from(bytes[start..start + 32])
  @range = none
  @weights.clear()
  @by_degree.fill(none)

  var ends: [Short?; 2] = [none, none], count = 0, at = short.skip_blanks(bytes, start)
  while bytes[at] != '\n' {
    (number, end) = short.read(bytes, at)
    if count < 2 { ends[count] = number }
    count += 1
    at = short.skip_blanks(bytes, end)
  }

  if count == 2 and ends is [some(low), some(high)] {
    @range = ShortRange.of(low, high)
    @words.truncate(0)
    @words.add_short(low)
    @words.add(" to ")
    @words.add_short(high)
    @words.add([u8(0); stride])
  }

  at
}

pub inline fn KnownRange.write(self, edit output: Output) {
  output.add_start_of(@words.written(), @words.size() - stride)
}

pub inline fn KnownRange.weights(edit self, degree: Degree) -> edit Weights {
  position = @by_degree[degree] else @add_weights(degree)
  @weights[position]
}

fn KnownRange.add_weights(edit self, degree: Degree) -> u8 {
  hint.no_inline()
  position = u8(@weights.size)
  @weights.push(Weights(@range else panic("only a short range has weights"), degree))
  @by_degree[degree] = position
  position
}
