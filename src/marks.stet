// UTF-8 byte-order marks. Joining files can leave them at the start of any line, where they're
// ignored. Anywhere else, a mark is an ordinary character.
import ./spelling { byte_at }

const mark: [u8; 3] = [0xef, 0xbb, 0xbf]
const line_feed_and_mark: [u8; 4] = ['\n', 0xef, 0xbb, 0xbf]

// Returns the line without the marks at its start.
pub fn strip(line: [u8]) -> [u8] {
  var at = 0
  while line[at..].starts_with(mark) { at += mark.size }
  line[at..]
}

// Whether a mark starts here, with nothing but marks before it on its line.
spec fn is_leading(text: [u8], at: Int) -> Bool {
  decreases at

  at >= 0
    and byte_at(text, at) == 0xef
    and byte_at(text, at + 1) == 0xbb
    and byte_at(text, at + 2) == 0xbf
    and (byte_at(text, at - 1) == '\n' or is_leading(text, at - 3))
}

spec fn is_ignored(text: [u8], at: Int) -> Bool {
  is_leading(text, at) or is_leading(text, at - 1) or is_leading(text, at - 2)
}

spec fn is_blanked_before(text: [u8], written: [u8], end: Int) -> Bool {
  text.size == written.size and every i in 0..text.size {
    text[i] == if i < end and is_ignored(written, i) { ' ' } else { written[i] }
  }
}

spec fn is_after_marks(text: [u8], at: Int) -> Bool {
  0 <= at <= text.size and (byte_at(text, at - 1) == '\n' or is_leading(text, at - 3))
}

// Turns the marks at the start of each line into an indent, and changes no other byte.
pub fn blank_out(edit text: [u8]) {
  claim is_blanked_before(text, old text, text.size)

  var at = 0
  while at < text.size {
    invariant at == text.size or is_after_marks(old text, at)
    invariant is_blanked_before(text, old text, at)

    if text[at..].starts_with(mark) {
      text[at..at + mark.size].fill(' ')
      at += mark.size
    } else {
      // Few lines have a mark, so this is quicker than going to each of them.
      found = text[at..].find_bytes(line_feed_and_mark)
      next = if found is some(distance) { at + distance + 1 } else { text.size }
      proof none_between(old text, at, next)
      at = next
    }
  }
}

// A run of marks begins after a line feed, so searching for that pair skips none of them.
proof fn none_between(text: [u8], from: Int, to: Int) {
  require is_after_marks(text, from), not is_leading(text, from), from <= to <= text.size
  require every i in 0..to - from - 1 { not appears_at(text[from..], line_feed_and_mark, i) }
  decreases to - from
  claim every i in from - 2..to { not is_leading(text, i) }

  if from < to { none_between(text, from, to - 1) }
}
