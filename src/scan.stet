// Finds the parts of each sensor in a batch that's known to have no mistake, without allocating.
import ./lines { line_end }
import ./numbers { Numbers }
import ./ranges { Ranges, Slot }
import ./short { skip_blanks }

// Some of a batch's bytes, or of its numbers.
pub data Part { first: Int, size: Int }

pub data Parts {
  name: Part,
  range: Slot = 0,
  curve: Part = Part { first: 0, size: 0 },
  previous: Part = Part { first: 0, size: 0 },  // This is empty for a first calibration.
  tolerance: Int = 0,                           // Which number it is.
  tolerance_start: Int = 0,                     // Where it's written.
}

// Of the lines that a batch can have, only a sensor's begins with an s.
pub spec fn begins_sensor(bytes: [u8], bounds: [Size], line: Int) -> Bool {
  0 <= line < bounds.size - 1 and bytes.get(bounds[line]) == 's'
}

pub spec fn sensors_before(bytes: [u8], bounds: [Size], line: Int) -> Int {
  if line <= 0 {
    0
  } else {
    sensors_before(bytes, bounds, line - 1) + Int(begins_sensor(bytes, bounds, line - 1))
  }
}

pub spec fn is_next_sensor(bytes: [u8], bounds: [Size], from: Int, line: Int) -> Bool {
  (line == bounds.size - 1 or begins_sensor(bytes, bounds, line))
    and (from >= bounds.size
      or sensors_before(bytes, bounds, line) == sensors_before(bytes, bounds, from))
}

// Returns the first line from that one on where a sensor begins, or else the number of lines.
pub fn sensor_from(bytes: [u8], bounds: [Size], first_line: Int) -> Int {
  claim is_next_sensor(bytes, bounds, first_line, result)

  for line in first_line..bounds.size - 1 {
    invariant sensors_before(bytes, bounds, line) == sensors_before(bytes, bounds, first_line)

    if bytes[bounds[line]] == 's' { return line }
  }

  bounds.size - 1
}

// Reads the sensor that begins on that line. Also returns the line on which the next one does, or
// else the number of lines.
pub inline fn parts_at(
  edit ranges: Ranges,
  numbers: Numbers,
  bytes: [u8],
  bounds: [Size],
  first_line: Int,
) -> (Parts, Int) {
  claim is_next_sensor(bytes, bounds, first_line + 1, result.1)

  name_start = skip_blanks(bytes, bounds[first_line] + "sensor ".size)
  var name_end = line_end(bytes, name_start)
  while bytes[name_end - 1] <= ' ' { name_end -= 1 }
  var parts = Parts { name: Part { first: name_start, size: name_end - name_start } }

  for line in first_line + 1..bounds.size - 1 {
    invariant sensors_before(bytes, bounds, line) == sensors_before(bytes, bounds, first_line + 1)

    start = bounds[line]
    first_letter = bytes[start]
    if first_letter == 'c' {
      parts.curve = numbers_between(numbers, start, bounds[line + 1])
    } else if first_letter == 'p' {
      parts.previous = numbers_between(numbers, start, bounds[line + 1])
    } else if first_letter == 'r' {
      parts.range = ranges.find(bytes, start + "range".size)
    } else if first_letter == 't' {
      parts.tolerance = numbers.count_before(start)
      parts.tolerance_start = skip_blanks(bytes, start + "tolerance ".size)
    } else if first_letter == 's' {
      return (parts, line)
    }
  }

  (parts, bounds.size - 1)
}

inline fn numbers_between(numbers: Numbers, start: Size, end: Size) -> Part {
  first = numbers.count_before(start)
  Part { first, size: numbers.count_before(end) - first }
}
