// The calibration file, which is read twice and in any order.
import io
import ./sensors

pub type Input =
  | on_disk(io.File, size: Size)  // The size that it had when it was opened.
  | in_memory(List<u8>)

// The bytes from `start` up to `end`.
pub data Span { start: Size, end: Size } where start <= end

pub fn Span.size(self) -> Size { @end - @start }

// A pipe can only be read once, so it's kept in memory. So is a file of up to `small` bytes, since
// some special files give a small size that isn't true. With no path, this reads standard input.
pub fn Input.open(path: Path?, small: Size) -> Input {
  file = try_file(path) else return :in_memory(io.reader_or_stdin(path).read_all())
  size = file.size()
  if size <= small { :in_memory(file.read_all()) } else { :on_disk(file, size) }
}

// Returns none for a pipe or a device, without opening it.
fn try_file(path: Path?) -> io.File? {
  named = path else return io.open_stdin()
  if io.stat(named)?.kind == :file { io.open(named) } else { none }
}

pub fn Input.size(self) -> Size {
  match self {
    :on_disk(_, size) => size
    :in_memory(bytes) => bytes.size
  }
}

// Whether these are its bytes. For a file on disk, every read has to have agreed with them.
pub spec fn Input.holds(self, contents: [u8]) -> Bool {
  match self {
    :on_disk(file, size) => contents.size == size and io.holds(file.name, contents)
    :in_memory(bytes) => contents == bytes
  }
}

pub fn Input.read(self, start: Size, edit into: [u8]) {
  match self {
    :on_disk(file, size) => {
      if file.read_at(start, edit into) < into.size { fail @changed() }

      // If the file has grown, what was just read may end in the middle of a sensor.
      if start + into.size == size and file.size() != size { fail @changed() }
    }
    :in_memory(bytes) => into.copy_from(bytes[start..start + into.size])
  }
}

pub fn Input.changed(self) -> io.Error {
  :on_disk(file, _) = self else panic("a file can't change once it's in memory")
  file.error(:changed)
}

// Returns at least `least` bytes, if there are that many, and ends just before a sensor. Each such
// batch is a calibration file by itself, and the first mistake in any is the whole file's first.
pub fn Input.batch_at(self, start: Size, least: Size) -> Span {
  claim if succeeds { result.start == start }

  // A long comment at the top mustn't become a batch with no sensors.
  first_sensor = if start == 0 { @sensor_after(0) } else { start }
  Span { start, end: @sensor_after(max(first_sensor, start + least - 1)) }
}

// Returns where the first sensor line after that offset starts, or the size if there's none.
fn Input.sensor_after(self, offset: Size) -> Size {
  if offset >= @size() { return @size() }

  var window = List<u8>(), wanted: Size = 1024
  while offset + window.size < @size() {
    window.grow_to(min(wanted, @size() - offset), 0)
    @read(offset, edit window)
    wanted *= 2

    var at = window.find_or_end('\n') + 1
    while at < window.size and window[at..].find('\n') is some(size) {
      if sensors.starts_sensor(window[at..at + size]) { return offset + at }
      at += size + 1
    }
  }

  @size()
}

// The input mustn't be empty.
pub fn Input.last_byte(self) -> u8 {
  var last = [u8(0)]
  @read(@size() - 1, edit last)
  last[0]
}

// Counts the line feeds before that offset.
pub fn Input.lines_before(self, offset: Size) -> Size {
  var buffer = List.filled(min(offset, 1 << 16), u8(0)), lines: Size = 0
  for start in 0..offset by 1 << 16 {
    buffer.truncate(offset - start)
    @read(start, edit buffer)
    lines += buffer.count(byte => byte == '\n')
  }

  lines
}
