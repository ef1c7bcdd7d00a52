// Finds the parts of each sensor in a batch that's known to have no mistake, without allocating.
import ./lines { line_end }
import ./numbers { Numbers }
import ./range_cache { RangeCache, Slot, is_rest_of_line }
import ./short { is_read, skip_blanks }
import ./spelling { number_starts }

// Some of a batch's bytes, or of its numbers.
pub data Part { first: Int, size: Int }

pub data Parts {
  name: Part,
  range: Slot = 0,
  curve: Part = Part { first: 0, size: 0 },
  previous: Part = Part { first: 0, size: 0 },  // This is empty for a first calibration.
  tolerance: Int = 0,                           // Which number it is.
  tolerance_start: Int = 0,                     // Where it's written.
  has_percentage: Bool = false,
}

// Of the lines that a batch can have, only a sensor's begins with an s.
pub spec fn begins_sensor(bytes: [u8], bounds: [Size], line: Int) -> Bool {
  0 <= line < bounds.size - 1 and bytes.get(bounds[line]) == 's'
}

pub spec fn sensors_before(bytes: [u8], bounds: [Size], line: Int) -> Int {
  if line <= 0 {
    0
  } else {
    sensors_before(bytes, bounds, line - 1) + Int(begins_sensor(bytes, bounds, line - 1))
  }
}

pub spec fn is_next_sensor(bytes: [u8], bounds: [Size], from: Int, line: Int) -> Bool {
  (line == bounds.size - 1 or begins_sensor(bytes, bounds, line))
    and (from >= bounds.size
      or sensors_before(bytes, bounds, line) == sensors_before(bytes, bounds, from))
}

// The last line after `first` and before `end` that begins with that letter.
spec fn line_of(letter: u8, bytes: [u8], bounds: [Size], first: Int, end: Int) -> Int? {
  decreases end - first
  claim if result is some(line) { first < line < end and 0 <= line < bounds.size - 1 }

  line = end - 1
  if line <= first { return none }
  if 0 <= line < bounds.size - 1 and bytes.get(bounds[line]) == letter { return line }
  line_of(letter, bytes, bounds, first, line)
}

// The part has one number for each that's written on the line. With no line, it's empty.
spec fn Part.is_line(self, numbers: Numbers, bytes: [u8], bounds: [Size], found: Int?) -> Bool {
  opaque
  line = found else return @size == 0
  positions = number_starts(bytes, bounds.get(line) else 0, bounds.get(line + 1) else 0)
  @size == positions.size
    and every i in 0..@size { is_read(numbers.number(@first + i), bytes, positions[i]) }
}

spec fn is_first_number(
  index: Int,
  numbers: Numbers,
  bytes: [u8],
  bounds: [Size],
  found: Int?,
) -> Bool {
  opaque
  line = found else return true
  positions = number_starts(bytes, bounds.get(line) else 0, bounds.get(line + 1) else 0)
  positions.is_empty() or is_read(numbers.number(index), bytes, positions[0])
}

spec fn has_percent_sign(bytes: [u8], bounds: [Size], found: Int?) -> Bool {
  line = found else return false
  any at in (bounds.get(line) else 0)..(bounds.get(line + 1) else 0) { bytes.get(at) == '%' }
}

// These parts hold what's written on the lines between `first` and `end`.
pub spec fn Parts.are_written(
  self,
  range_cache: RangeCache,
  numbers: Numbers,
  bytes: [u8],
  bounds: [Size],
  first: Int,
  end: Int,
) -> Bool {
  @curve.is_line(numbers, bytes, bounds, line_of('c', bytes, bounds, first, end))
    and @previous.is_line(numbers, bytes, bounds, line_of('p', bytes, bounds, first, end))
    and is_first_number(@tolerance, numbers, bytes, bounds, line_of('t', bytes, bounds, first, end))
    and @has_percentage == has_percent_sign(bytes, bounds, line_of('t', bytes, bounds, first, end))
    and if line_of('r', bytes, bounds, first, end) is some(line) {
      is_rest_of_line(range_cache.at(@range).text, bytes, bounds[line] + "range".size)
    } else {
      true
    }
}

// The numbers have been read for each of these lines.
pub spec fn are_read(numbers: Numbers, bytes: [u8], bounds: [Size], first: Int, end: Int) -> Bool {
  0 <= first
    and end < bounds.size
    and every line in first..end { numbers.have_line(bytes, bounds[line], bounds[line + 1]) }
}

// Returns the first line from that one on where a sensor begins, or else the number of lines.
pub fn sensor_from(bytes: [u8], bounds: [Size], first_line: Int) -> Int {
  claim is_next_sensor(bytes, bounds, first_line, result)
  claim result >= min(first_line, bounds.size - 1)

  for line in first_line..bounds.size - 1 {
    if bytes[bounds[line]] == 's' { return line }
  }

  bounds.size - 1
}

// Reads the sensor that begins on that line. Also returns the line on which the next one does, or
// else the number of lines.
pub inline fn parts_at(
  edit range_cache: RangeCache,
  numbers: Numbers,
  bytes: [u8],
  bounds: [Size],
  first_line: Int,
) -> (Parts, Int) {
  claim is_next_sensor(bytes, bounds, first_line + 1, result.1)
  claim every line in first_line + 1..result.1 { not begins_sensor(bytes, bounds, line) }
  claim result.1 > first_line or result.1 == bounds.size - 1
  claim if are_read(numbers, bytes, bounds, first_line, result.1) {
    result.0.are_written(range_cache, numbers, bytes, bounds, first_line, result.1)
  }

  name_start = skip_blanks(bytes, bounds[first_line] + "sensor ".size)
  var name_end = line_end(bytes, name_start)
  while bytes[name_end - 1] <= ' ' { name_end -= 1 }
  var parts = Parts { name: Part { first: name_start, size: name_end - name_start } }

  for line in first_line + 1..bounds.size - 1 {
    invariant if are_read(numbers, bytes, bounds, first_line, line) {
      parts.are_written(range_cache, numbers, bytes, bounds, first_line, line)
    }

    proof if numbers.have_line(bytes, bounds[line], bounds[line + 1]) {
      line_is_part(numbers, bytes, bounds, line)
    }

    start = bounds[line]
    first_letter = bytes[start]
    if first_letter == 'c' {
      parts.curve = numbers_between(numbers, start, bounds[line + 1])
    } else if first_letter == 'p' {
      parts.previous = numbers_between(numbers, start, bounds[line + 1])
    } else if first_letter == 'r' {
      parts.range = range_cache.find(bytes, start + "range".size)
    } else if first_letter == 't' {
      parts.tolerance = numbers.count_before(start)
      parts.tolerance_start = skip_blanks(bytes, start + "tolerance ".size)
      parts.has_percentage = bytes[start..bounds[line + 1]].has('%')
    } else if first_letter == 's' {
      return (parts, line)
    }
  }

  (parts, bounds.size - 1)
}

inline fn numbers_between(numbers: Numbers, start: Size, end: Size) -> Part {
  claim result.first == numbers.index_at(start)
    and result.size == numbers.index_at(end) - result.first

  first = numbers.count_before(start)
  Part { first, size: numbers.count_before(end) - first }
}

proof fn line_is_part(numbers: Numbers, bytes: [u8], bounds: [Size], line: Int) {
  require 0 <= line < bounds.size - 1, numbers.have_line(bytes, bounds[line], bounds[line + 1])

  (first, end) = (numbers.index_at(bounds[line]), numbers.index_at(bounds[line + 1]))
  claim is_first_number(first, numbers, bytes, bounds, line)
  claim every part: Part {
    if part.first == first and part.size == end - first {
      part.is_line(numbers, bytes, bounds, line)
    }
  }
}
