// Finds the parts of each sensor in a batch that's known to have no mistake, without allocating.
import masks
import ./input { Span }
import ./numbers { Numbers }
import ./ranges { Ranges, Slot }
import ./short { skip_blanks }

// The name is a span of the batch's bytes, and each curve is a span of its numbers.
pub data Parts {
  name: Span,
  range: Slot = 0,
  curve: Span = Span { start: 0, end: 0 },
  previous: Span = Span { start: 0, end: 0 },  // This is empty for a first calibration.
  tolerance: Size = 0,                         // Which number it is.
  tolerance_start: Size = 0,                   // Where it's written.
}

// Passes over blank lines and comments. Returns where a keyword starts, or else `end`.
pub inline fn next_keyword(bytes: [u8], start: Size, end: Size) -> Size {
  var at = start
  while at < end {
    if bytes[at] > '#' { return at }
    at = if bytes[at] == '#' { line_end(bytes, at) } else { at + 1 }
  }

  end
}

pub inline fn line_end(bytes: [u8], at: Size) -> Size {
  line = bytes[at..at + 32]
  line_feeds = masks.bitmask_x32(k => line[k] == '\n')
  at + if line_feeds != 0 { line_feeds.trailing_zeros() } else { bytes[at..].find_or_end('\n') }
}

// Returns the first byte from `start` on whose bit is set. That's usually within 112 bytes, but
// which half it's in would be hard to predict.
pub inline fn next_stop(stops: [u8], start: Size) -> Size {
  var at = start
  loop {
    bits = stops[at >> 3..][..15]
    near = ((bits.load_le64(0) >> (at & 7)) | (1 << 56)).trailing_zeros()
    far = (bits.load_le64(7) >> (at & 7)).trailing_zeros()
    distance = near + (far & -Int(near == 56))
    if distance < 112 { return at + distance }
    at += 112
  }
}

// Reads the sensor that begins at `start`. Also returns where the next one does, or else `end`.
pub inline fn parts_at(
  edit ranges: Ranges,
  numbers: Numbers,
  bytes: [u8],
  start: Size,
  end: Size,
) -> (Parts, Size) {
  var at = line_end(bytes, start), name_end = at
  while bytes[name_end - 1] <= ' ' { name_end -= 1 }
  var parts = Parts {
    name: Span { start: skip_blanks(bytes, start + "sensor ".size), end: name_end },
  }

  loop {
    keyword = next_keyword(bytes, at + 1, end)
    first_letter = bytes[keyword]
    if first_letter == 'c' {
      at = next_stop(numbers.line_feeds, keyword)
      parts.curve = Span { start: numbers.count_before(keyword), end: numbers.count_before(at) }
    } else if first_letter == 'p' {
      at = next_stop(numbers.line_feeds, keyword)
      parts.previous = Span { start: numbers.count_before(keyword), end: numbers.count_before(at) }
    } else if first_letter == 'r' {
      (parts.range, at) = ranges.find(bytes, keyword + "range".size)
    } else if first_letter == 't' {
      at = line_end(bytes, keyword)
      parts.tolerance = numbers.count_before(keyword)
      parts.tolerance_start = skip_blanks(bytes, keyword + "tolerance ".size)
    } else {
      return (parts, keyword)
    }
  }
}
