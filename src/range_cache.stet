// Remembers what has been worked out about recent ranges, since many sensors share each one.
import masks
import ./lines { line_end }
import ./output { Output, stride }
import ./short { Degree, ShortRange, max_terms }
import ./spelling { after_blanks, is_number_at, mantissa_end, number_at, word_end }
import ./weights { Weights }

const slot_count = 32
pub type Slot = Int where 0 <= it < slot_count

pub type KnownRange {
  line: [u8; 32] = [0; 32],                // What followed the keyword, and then any bytes.
  pub readonly range: ShortRange? = none,  // This is none if it's wrong, or just not short.
  words: Output = Output(),
  weights: List<Weights> = [],
  by_degree: [u8?; max_terms] = [none; max_terms],          // Positions in `weights`.
  pub readonly text: ProofOnly<List<u8>> = proof_only([]),  // All of the line, with its line feed.
}
  claim if @range is some(range) { is_written(range, @text) }
  claim every k in 0..min(@text.size, 32) { @line[k] == @text[k] }
  claim every degree in 0..max_terms {
    if @by_degree[degree] is some(i) {
      i < @weights.size and @weights[i].degree == degree and @range == @weights[i].range
    }
  }

// If the line's first two words are numbers, they're the range's ends.
pub spec fn is_written(range: ShortRange, line: [u8]) -> Bool {
  opaque
  low = after_blanks(line, 0)
  high = after_blanks(line, word_end(line, mantissa_end(line, low)))
  not (is_number_at(line, low) and is_number_at(line, high))
    or range.has_ends(number_at(line, low), number_at(line, high))
}

spec fn is_one_line(text: [u8]) -> Bool {
  text.size > 0 and every k in 0..text.size { (text[k] == '\n') == (k == text.size - 1) }
}

pub spec fn is_rest_of_line(text: [u8], bytes: [u8], at: Int) -> Bool {
  is_one_line(text)
    and 0 <= at
    and at + text.size <= bytes.size
    and every k in 0..text.size { text[k] == bytes[at + k] }
}

// A hash table that's emptied whenever its slots have all been used. It has far more buckets than
// slots, since a collision would cost a wrong guess of a branch on many of a range's sensors.
pub type RangeCache {
  slots: List<KnownRange> = List.filled(slot_count, KnownRange {}),
  used: Size = 0,
  buckets: [u8; bucket_count] = [empty; bucket_count],
}
  claim @slots.size == slot_count and @used <= slot_count
  claim every i in 0..bucket_count { @buckets[i] == empty or @buckets[i] < @used }
  claim every slot in 0..@used {
    is_one_line(@slots[slot].text) and @slots[slot].text.size <= 32
  }

const bucket_bits = 10
const bucket_count = 1 << bucket_bits
const empty: u8 = 255

pub fn RangeCache.new() -> RangeCache { RangeCache {} }

pub fn RangeCache.at(self, slot: Slot) -> edit KnownRange { @slots[slot] }

// Takes where a range line's keyword ends in a batch. The slot is good until the next call. Each of
// the line's words has to be a number.
pub inline fn RangeCache.find(edit self, bytes: [u8], at: Int) -> Slot {
  claim is_rest_of_line(@at(result).text, bytes, at)

  line = bytes[at..at + 32]
  line_feeds = masks.bitmask_x32(k => line[k] == '\n')
  whole_line = line_feeds ^ (line_feeds -% 1)

  start = line.load_le64(0) & (u64.max_value() >> (56 - 8 * min(line_feeds.trailing_zeros(), 7)))
  var bucket = Int(((start +% whole_line) *% 0x9e37_79b9_7f4a_7c15) >> (64 - bucket_bits))
  while Slot.of(@buckets[bucket]) is some(slot) {
    known = @slots[slot].line
    differences = masks.bitmask_x32(k => line[k] != known[k])
    if differences & whole_line == 0 {
      prove every k in 0..32 {
        k > line_feeds.trailing_zeros() or (differences >> k) & 1 == 0
      } by bits

      return slot
    }

    bucket = (bucket + 1) % bucket_count
  }

  @add(bytes, at, if line_feeds == 0 { none } else { bucket })
}

// A line that's too long to be compared has no bucket, so it's read again each time.
fn RangeCache.add(edit self, bytes: [u8], at: Int, bucket: Int?) -> Slot {
  proved require bucket is none or any k in 0..32 { bytes.get(at + k) == '\n' }
  claim is_rest_of_line(@at(result).text, bytes, at)

  if @used == slot_count {
    @used = 0
    @buckets.fill(empty)
  }

  slot = Slot(@used)
  @slots[slot].read(bytes, at)
  if bucket is some(free) {
    @buckets[free] = u8(slot)
    @used += 1
  }

  slot
}

fn KnownRange.read(edit self, bytes: [u8], start: Int) {
  claim is_rest_of_line(@text, bytes, start)

  line = bytes[start..=line_end(bytes, start)]
  @text = proof_only(line)
  @line.copy_from(bytes[start..start + 32])
  @range = none
  @weights.clear()
  @by_degree.fill(none)

  (first, first_end) = short.read(line, short.skip_blanks(line, 0))
  second_start = short.skip_blanks(line, first_end)
  (second, second_end) = short.read(line, second_start)
  has_two_words = second_start < second_end and line[short.skip_blanks(line, second_end)] == '\n'

  if has_two_words and first is some(low) and second is some(high) {
    @range = ShortRange.of(low, high)

    @words.clear()
    @words.add_short(low)
    @words.add(" to ")
    @words.add_short(high)
    @words.add([u8(0); stride])
  }
}

// As the report gives it, and then `stride` bytes to spare.
pub inline fn KnownRange.words(self) -> [u8] { @words.written() }

// Works out the weights for that degree, unless they're known already.
pub inline fn KnownRange.prepare(edit self, degree: Degree) {
  claim @range == old @range and @text == old @text

  if @by_degree[degree] is none { @add_weights(degree) }
}

fn KnownRange.add_weights(edit self, degree: Degree) {
  position = u8(@weights.size)
  @weights.push(Weights(@range else panic("only a short range has weights"), degree))
  @by_degree[degree] = position
}

pub inline fn KnownRange.weights(self, degree: Degree) -> read Weights {
  claim result.degree == degree and @range == result.range

  @weights[@by_degree[degree] else panic("the weights have been prepared")]
}
