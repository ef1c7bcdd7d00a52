// A reusable buffer for a run of whole sensors from the calibration file.
import crc
import ./lines { Lines }
import ./marks
import ./spelling { line_starts }

// There are at least this many line feeds on each side of the text. They read as blank lines, so a
// scan can take 2 KB at a time without testing for either end.
pub const margin = 36 * 64

// The text is bytes[margin..end()]. Any bytes after the second margin are left over.
pub type Batch {
  pub readonly bytes: List<u8> = [],
  size: Size = 0,
  pub readonly lines: Lines = Lines(),
  pub readonly checksum: u32 = 0,  // Of the text as it was read, before its marks became spaces.
}
  claim @lines.are_between(margin, margin + @size)

pub fn Batch.new() -> Batch { Batch {} }

// Makes room for a text of that size, and has `fill` write it. Byte-order marks that start a line
// become spaces, so the code that scans a batch needn't know about them.
pub fn Batch.load<E>(edit self, size: Size, fill: fn(edit [u8]) fails E) {
  claim if succeeds {
    @lines.bounds() == line_starts(@bytes, margin, @end()) + [@end()]
  }

  if @bytes.is_empty() { @bytes.reserve(2 * (size + margin)) }
  @bytes.grow_to(size + 2 * margin, '\n')
  @bytes[margin + size..size + 2 * margin].fill('\n')
  fill(edit @bytes[margin..margin + size])
  @size = size
  @checksum = crc.crc32c(0, @bytes[margin..margin + size])
  marks.blank_out(edit @bytes[margin..margin + size])
  @lines.find(@bytes, margin, margin + size)
}

pub fn Batch.end(self) -> Size { margin + @size }

pub fn Batch.text(self) -> [u8] { @bytes[margin..@end()] }
