import sim
import system { FakeDisk, FakeStdout }
import ./archives { any_sensor, close_sensor, odd_sensor, sensor_with_percentage }
import ./helpers { lab }
import ./models

with Stdout, Console = FakeStdout.new(), Fs, Disk, FileInfo, FileControl = FakeDisk.new()
with Workers = Pool { depth_limit: 8 }

// Returns the report, or else the mistake.
fn run_on(input: Input, batch_size: Size) -> Text {
  Stdout.out.clear()
  batches = validate(input, batch_size) catch e { return "{e}" }
  _ = print_report(input, batches)
  Stdout.out.utf8_lossy()
}

fn run(file: [u8], batch_size: Size) -> Text { run_on(:in_memory(copy file), batch_size) }

// Keeps the file in memory or on disk, and reads it in batches of any size.
fn run_somehow(file: [u8]) -> Text {
  io.save("lab", file)
  input = Input.open("lab", sim.one_of([0, file.size]))
  run_on(input, 1 + sim.one_of([0, Sim.below(file.size + 1), file.size]))
}

fn general_run(file: [u8]) -> Text {
  report = models.general_report(file, 8) catch e { return "{e}" }
  if file.ends_with("\n") { return report }
  "line {file.split('\n').count()}: this line has no line feed, so the file may be incomplete. "
    + "If it's whole, end the line."
}

// Returns a valid file, whose sensors may be settled in any of the three ways.
fn any_file() -> Text {
  made = List.filled_by(1 + Sim.below(3), _ => match Sim.below(5) {
    0 => close_sensor().text()
    1 => odd_sensor()
    2 => sensor_with_percentage()
    else => any_sensor().text()
  })

  sim.one_of(["", "# sensor\n", "\r\n"]) + made.join("")
}

// Starts some of its lines with one or more byte-order marks.
fn with_marks(file: [u8]) -> List<u8> {
  var marked = List<u8>()
  for at, byte in file {
    if at == 0 or file[at - 1] == '\n' {
      marked.extend("\u{feff}".repeat(sim.one_of([0, 0, 1, 1, 2, 30])))
    }

    marked.push(byte)
  }

  marked
}

// Batches and cores

test "the report doesn't depend on the size of a batch" {
  expect run(lab, each(1, 100, 300, 601, 602, 603)) == general_run(lab)
}

test "the summary adds up batches that each have several sensors of every status" {
  expect run(lab.repeat(7), 3 * lab.size)
    .ends_with("\n28 sensors: 7 passed, 14 failed, 7 undecided\n")
}

test "cores print in the file's order, and a lost write stops the report" {
  file = lab.repeat(3)
  expected = general_run(file)
  simulate(() => {
    printed = run(file, 1) catch _ {
      expect expected.bytes.starts_with(Stdout.out)
      return
    }

    expect printed == expected
  })
}

test "a comment or a line can be longer than any read" {
  long = "0".repeat(3000)
  file = "\u{feff}#{long}\n\nsensor A{long}\nrange 0 1\ncurve 0 {long}1\n#{long}\n"
    + "sensor B\nrange 0 1\ncurve 0 1\nsensor C\nrange 0 1\ncurve 0 1{each("\n", "")}"
  expect run(file, each(1, 2000)) == general_run(file)
}

// Which mistake is reported

test "a mistake's line is right when the lines before it are counted in several reads" {
  // Without a line above it, this sensor would share a batch with the next.
  first = "#\nsensor A\nrange 0 1\ncurve 0 1\n"
  blank_lines = (1 << 16) - first.size + each(-1, 0, 1)
  file = "{first}{"\n".repeat(blank_lines)}sensor B{"\n".repeat(200)}"
  expect run(file, 1) == "line {blank_lines + 5}: B has no range line"
}

fn any_line() -> List<u8> {
  if Sim.below(30) == 0 { return concat(["sensor ", [u8(0xb5)]]) }
  if Sim.below(3) > 0 { return copy "sensor A\nrange 0 1\ncurve 0 1".bytes }
  copy sim.one_of([
    "",
    "# sensor A",
    " sensor\tB",
    "sensors",
    "sensor",
    "\u{feff}",
    "range 0 1",
  ]).bytes
}

test "the first mistake is found, with its line, wherever the file is cut" (lines: u8, size: u8) {
  text = List.filled_by(lines % 12, _ => any_line()).join("\n".bytes)
  for ending in ["\n", ""] {
    file = concat([text, ending])
    expect run(file, Int(size) % 64 + 1) == general_run(file)
  }
}

test "a line that isn't UTF-8 outranks what the sensor before it lacks" {
  file = concat([lab, "sensor A\nsensor ", [u8(0xb5)], "\n", lab])
  expect run(file, 1) == "line 26: this isn't UTF-8 text"
}

// Damaged files

// Apart from the line feed, these are all that Unicode says must end a line.
const odd_endings: List<Text> = ["\r", "\u{b}", "\u{c}", "\u{85}", "\u{2028}", "\u{2029}"]

test "however a line is ended, it's read or else the file is refused" (_round: u8) {
  var lines = List<Text>()
  for line in lab.utf8_lossy().lines() {
    if Sim.below(2) == 0 {
      lines.push(" #{sim.one_of([" ", "x", "µ…"]).repeat(Sim.below(40))}")
    }

    lines.push(line)
  }

  // A stretch of the file was pasted in from elsewhere.
  (first, last) = (Sim.below(lines.size), Sim.below(lines.size))
  (usual, odd) = (sim.one_of(["\n", "\r\n", "\r\r\n"]), sim.one_of(odd_endings))
  var file = ""
  for i, line in lines {
    file.add(if first <= i < last { line + odd } else { line + usual })
  }

  printed = run(file, sim.one_of([1, file.size]))
  is_refused = printed.starts_with("line ")
  expect printed == general_run(lab) or (is_refused and first < last)
}

test "wherever a file is cut inside a line, it's refused and no sensor gets a verdict" (
  _round: u8,
) {
  file = any_file()
  expect run_somehow(file) == models.general_report(file, 8)
  for _ in 0..6 {
    cut = file.bytes[..sim.one_of([Sim.below(file.size), file.size - 1 - Sim.below(20)])]
    expect run_somehow(cut) == general_run(cut)
    expect cut.ends_with("\n") or Stdout.out.is_empty()
  }
}

test "wherever a file has zero bytes, it's refused at their line and no sensor gets a verdict" (
  _round: u8,
) {
  file = with_marks(any_file())
  for _ in 0..10 {
    at = Sim.below(file.size + 1)
    size = 1 + sim.one_of([0, Sim.below(100)])
    rest = sim.one_of([at, min(at + size, file.size)])  // They're inserted, or else overwrite.
    damaged = concat([file[..at], List.filled(size, u8(0)), file[rest..]])
    expect run_somehow(damaged).starts_with("line {file[..at].split('\n').count()}: ")
    expect Stdout.out.is_empty()
  }
}

// Joined files and byte-order marks

test "marks at the starts of lines change neither a report nor a mistake" (_round: u8) {
  file = any_file()
  at = Sim.below(file.size)
  stray = sim.one_of(["\u{feff}", " \u{feff}", "\r\u{feff}", "\n\u{fefe}", "\n", "#"])
  damaged = concat([file.bytes[..at], stray, file.bytes[at..]])
  for text in [file.bytes, damaged[..], damaged[..at + 1]] {
    expect run_somehow(with_marks(text)) == general_run(text)
    expect general_run(with_marks(text)) == general_run(text)
  }
}

// Leaves out the summary.
fn sensor_reports(file: [u8]) -> Text {
  printed = run_somehow(file)
  (reports, some(_)) = printed.trim_end().cut_last('\n') else panic("it was refused: {printed}")
  reports
}

test "joined files get the reports that they got alone" (_round: u8) {
  files = List.filled_by(2 + Sim.below(3), _ => sim.one_of(["", "\u{feff}"]) + any_file())
  alone = files.map(file => sensor_reports(file))
  expect sensor_reports(files.join("")) == alone.join("\n")
}

// Otherwise a folder of exports would be one batch, which is held whole and checked on one core.
test "a batch can begin at a sensor line that has marks" {
  file = "{"\u{feff}".repeat(each(1, 2, 400))}sensor A\nrange 0 1\ncurve 0 1\n"
  expect validate(:in_memory(concat(["#\n", file.repeat(5)])), 1).size == 5
}

// A file that changes during the run

// Overwrites the file at that offset, between the passes.
fn run_with_change(at: Size, written: Str) -> Text {
  io.save("lab", lab)
  input = Input.open("lab", 1)
  batches = validate(input, 1)
  file = io.open_to_write("lab")
  if written.is_empty() { file.resize(at) } else { file.write_at(at, written) }
  _ = print_report(input, batches) catch e { return "{e.reason.name}" }
  Stdout.out.utf8_lossy()
}

test "a file that changes between the passes gets no summary" {
  expect run_with_change(lab.size - 2, each("3", "x", "")) == "changed"
  expect not Stdout.out.contains("sensors:")
}

test "adding to a file between the passes changes it too" {
  expect run_with_change(lab.size, "sensor") == "changed"
}

test "a mark that replaces an indent between the passes is a change too" {
  io.save("lab", concat([lab, "   # The end\n"]))
  input = Input.open("lab", 1)
  batches = validate(input, 1)
  io.open_to_write("lab").write_at(lab.size, "\u{feff}")
  expect print_report(input, batches) fails io.Error { reason: :changed, .. }
}

// The whole curve, 25.4x - 20x², falls.
test "a curve that's still being written when the file is opened isn't passed" {
  start = "sensor A\nrange 0 2\ncurve 0 25.4"
  io.save("lab", start)
  input = Input.open("lab", 1)
  expect validate(input, 1) fails Invalid { line: some(3), .. }
  io.open_to_write("lab").write_at(start.size, " -20\n")
  expect validate(input, 1) fails io.Error { reason: :changed, .. }
}

// The whole sensor drifts too far.
test "a sensor whose last lines are written between the passes isn't passed" {
  start = "sensor A\nrange 0 2\ncurve 0 25.4\n"
  io.save("lab", start)
  input = Input.open("lab", 1)
  batches = validate(input, 1)
  io.open_to_write("lab").write_at(start.size, "previous 0 25\ntolerance 0.15\n")
  expect print_report(input, batches) fails io.Error { reason: :changed, .. }
  expect Stdout.out.is_empty()
}

test "whatever is cut from a file or added to it once it's open, a whole report is of all of it" (
  _round: u8,
) {
  at = sim.one_of([lab.size, Sim.below(lab.size)])
  removed = sim.one_of([0, Sim.below(lab.size - at + 1)])
  added = sim.one_of(["", "1", "\n", "sensor B\nrange 0 1\ncurve 0 -1\n"])
  edited = concat([lab[..at], added, lab[at + removed..]])

  Stdout.out.clear()
  io.save("lab", lab)
  input = Input.open("lab", 1)
  batches = validate(input, 1 + Sim.below(lab.size))
  file = io.open_to_write("lab")
  file.write_at(0, edited)
  file.resize(edited.size)

  _ = print_report(input, batches) catch e {
    expect e.reason is :changed and edited != lab and not Stdout.out.contains("sensors:")
    return
  }

  expect Stdout.out.utf8_lossy() == general_run(edited)
}
