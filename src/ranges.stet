// Remembers what has been worked out about recent ranges, since many sensors share each one.
import masks
import ./output { Output, stride }
import ./short { Degree, Short, ShortRange, max_terms }
import ./weights { Weights }

const slot_count = 32
pub type Slot = Int where 0 <= it < slot_count

pub type KnownRange {
  line: [u8; 32] = [0; 32],                // What followed the keyword, and then any bytes.
  pub readonly range: ShortRange? = none,  // This is none if it's wrong, or just not short.
  words: Output = Output(),
  weights: List<Weights> = [],
  by_degree: [u8?; max_terms] = [none; max_terms],  // Positions in `weights`.
}

// A hash table that's emptied whenever its slots have all been used. It has far more buckets than
// slots, since a collision would cost a wrong guess of a branch on many of a range's sensors.
pub type Ranges {
  slots: List<KnownRange> = List.filled(slot_count, KnownRange {}),
  used: Size = 0,
  buckets: [u8; bucket_count] = [empty; bucket_count],
}

const bucket_bits = 10
const bucket_count = 1 << bucket_bits
const empty: u8 = 255

pub fn Ranges.new() -> Ranges { Ranges {} }

pub fn Ranges.at(self, slot: Slot) -> edit KnownRange { @slots[slot] }

// Takes where a range line's keyword ends in a batch. The slot is good until the next call. Each of
// the line's words has to be a number.
pub inline fn Ranges.find(edit self, bytes: [u8], at: Int) -> Slot {
  line = bytes[at..at + 32]
  line_feeds = masks.bitmask_x32(k => line[k] == '\n')
  whole_line = line_feeds ^ (line_feeds -% 1)

  start = line.load_le64(0) & (u64.max_value() >> (56 - 8 * min(line_feeds.trailing_zeros(), 7)))
  var bucket = Int(((start +% whole_line) *% 0x9e37_79b9_7f4a_7c15) >> (64 - bucket_bits))
  while Slot.of(@buckets[bucket]) is some(slot) {
    known = @slots[slot].line
    if masks.bitmask_x32(k => line[k] != known[k]) & whole_line == 0 { return slot }
    bucket = (bucket + 1) % bucket_count
  }

  @add(bytes, at, if line_feeds == 0 { none } else { bucket })
}

// A line that's too long to be compared has no bucket, so it's read again each time.
fn Ranges.add(edit self, bytes: [u8], at: Int, bucket: Int?) -> Slot {
  if @used == slot_count {
    @used = 0
    @buckets.fill(empty)
  }

  slot = Slot(@used)
  @slots[slot].read(bytes, at)
  if bucket is some(free) {
    @buckets[free] = u8(slot)
    @used += 1
  }

  slot
}

fn KnownRange.read(edit self, bytes: [u8], start: Int) {
  @line.copy_from(bytes[start..start + 32])
  @range = none
  @weights.clear()
  @by_degree.fill(none)

  var ends: [Short?; 2] = [none, none], count = 0, at = short.skip_blanks(bytes, start)
  while bytes[at] != '\n' {
    (number, end) = short.read(bytes, at)
    if count < 2 { ends[count] = number }
    count += 1
    at = short.skip_blanks(bytes, end)
  }

  if count == 2 and ends is [some(low), some(high)] {
    @range = ShortRange.of(low, high)
    @words.clear()
    @words.add_short(low)
    @words.add(" to ")
    @words.add_short(high)
    @words.add([u8(0); stride])
  }
}

// As the report gives it, and then `stride` bytes to spare.
pub inline fn KnownRange.words(self) -> [u8] { @words.written() }

pub inline fn KnownRange.weights(edit self, degree: Degree) -> edit Weights {
  position = @by_degree[degree] else @add_weights(degree)
  @weights[position]
}

fn KnownRange.add_weights(edit self, degree: Degree) -> u8 {
  position = u8(@weights.size)
  @weights.push(Weights(@range else panic("only a short range has weights"), degree))
  @by_degree[degree] = position
  position
}
