// Rows of digits, each a byte from 0 to 9, with the most significant first.
import big { power }

pub spec fn are_digits(row: [u8]) -> Bool {
  every k in 0..row.size { row[k] <= 9 }
}

pub spec fn row_value(row: [u8], from: Int, count: Int) -> Int {
  if count <= 0 {
    0
  } else {
    10 * row_value(row, from, count - 1) + (row.get(from + count - 1) else 0)
  }
}

// The value of group j, if they're taken that many at a time.
pub spec fn group(row: [u8], size: Int, j: Int) -> Int {
  opaque
  row_value(row, j * size, size)
}

proof fn join(row: [u8], from: Int, count: Int, more: Int) {
  require count >= 0, more >= 0, are_digits(row)
  claim row_value(row, from, count + more)
    == row_value(row, from, count) * power(10, more) + row_value(row, from + count, more)
  claim 0 <= row_value(row, from + count, more) < power(10, more)

  if more > 0 { join(row, from, count, more - 1) }
}

pub proof fn pair(row: [u8], size: Int, j: Int) {
  require size >= 0, are_digits(row)
  claim group(row, 2 * size, j)
    == group(row, size, 2 * j) * power(10, size) + group(row, size, 2 * j + 1)
  claim 0 <= group(row, size, 2 * j) < power(10, size),
    0 <= group(row, size, 2 * j + 1) < power(10, size)

  join(row, 2 * j * size, 0, size)
  join(row, 2 * j * size, size, size)
}

pub proof fn value_of_slice(row: [u8], from: Int, size: Int, count: Int) {
  require 0 <= from, 0 <= count <= size, from + size <= row.size
  claim row_value(row[from..from + size], 0, count) == row_value(row, from, count)

  if count > 0 { value_of_slice(row, from, size, count - 1) }
}
