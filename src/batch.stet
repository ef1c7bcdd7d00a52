// A reusable buffer for a run of whole sensors from the calibration file.
import crc
import ./lines { Lines }
import ./spelling { line_starts }

// There are at least this many line feeds on each side of the text. They read as blank lines, so a
// scan can take 2 KB at a time without testing for either end.
pub const margin = 36 * 64

// The text is bytes[margin..end()]. Any bytes after the second margin are left over.
pub type Batch {
  pub readonly bytes: List<u8> = [],
  size: Size = 0,
  pub readonly lines: Lines = Lines(),
}
  claim @lines.are_between(margin, margin + @size)

pub fn Batch.new() -> Batch { Batch {} }

// Makes room for a text of that size, and has `fill` write it.
pub fn Batch.load<E>(edit self, size: Size, fill: fn(edit [u8]) fails E) {
  claim if succeeds {
    @lines.bounds() == line_starts(@bytes, @first_line(), @end()) + [@end()]
  }

  if @bytes.is_empty() { @bytes.reserve(2 * (size + margin)) }
  @bytes.grow_to(size + 2 * margin, '\n')
  @bytes[margin + size..size + 2 * margin].fill('\n')
  fill(edit @bytes[margin..margin + size])
  @size = size
  @lines.find(@bytes, margin + mark_size(@bytes[margin..margin + size]), margin + size)
}

pub fn Batch.end(self) -> Size { margin + @size }

pub fn Batch.text(self) -> [u8] { @bytes[margin..@end()] }

// Returns where the text starts, after any byte-order mark.
pub fn Batch.first_line(self) -> Size { margin + mark_size(@text()) }

fn mark_size(text: [u8]) -> Size {
  if text.starts_with("\u{feff}") { 3 } else { 0 }
}

pub fn Batch.checksum(self) -> u32 { crc.crc32c(0, @text()) }
