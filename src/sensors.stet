// Reads a calibration file, which has a block like this for each sensor:
//
//   sensor LC-07
//   range 0 2
//   curve 0.02 250.1 -1.25
//   previous 0 250 -1.2
//   tolerance 0.5% or 0.25
import printf
import ./drift { Baseline }
import ./exact { Number }
import ./marks
import ./polynomial { Polynomial }
import ./range { Range }
import ./tolerance { Amount, Kind, Tolerance }

pub data Sensor { name: Text, range: Range, curve: Polynomial, baseline: Baseline? }

pub data Invalid { line: Size?, problem: Text }

pub Invalid is Shown {
  fn text(self) -> Text {
    if @line is some(line) { "line {line}: {@problem}" } else { @problem }
  }
}

// What a field's numbers have to be, as a message.
table Field | needs: Str {
  range     | "a range needs two readings, a low one and then a higher"
  curve     | "a curve needs at least one coefficient"
  previous  | "a curve needs at least one coefficient"
  tolerance | "a tolerance needs one number, which can't be negative"
}

// A sensor whose lines are still being read.
//
// Only the first mistake that's noticed is reported, so it matters when each one is. `add` notices
// a repeated line, a word that isn't a number, and any mistake in a tolerance that has "or" or %.
// `sensor` notices a missing line, and numbers that aren't what their field needs.
type Draft {
  name: Text,
  line: Size,
  field_lines: Map<Field, Size> = Map(),
  range: List<Number> = [],
  curve: List<Number> = [],
  previous: List<Number> = [],
  tolerance: Tolerance? = none,
}

pub fn parse(input: [u8]) -> List<Sensor> {
  // A file with nothing to check mustn't look like a pass.
  claim if succeeds { result.size > 0 }

  var sensors = List<Sensor>(), draft: Draft? = none, line: Size = 0
  for written in input.split('\n') {
    line += 1
    raw = marks.strip(written)
    if raw.trim_start().starts_with("#") {
      problem = problem_with_comment(raw) else continue
      fail Invalid { line, problem }
    }

    text = raw.trim().utf8() else fail Invalid { line, problem: "this isn't UTF-8 text" }
    words = text.words().list()
    keyword = words.first() else continue

    if keyword == "sensor" {
      if draft is some(finished) { sensors.push(finished.sensor()) }
      draft = Draft { name: parse_name(text[keyword.size..].trim(), line), line }
    } else {
      field = Field.from_name(keyword) else fail Invalid {
        line,
        problem: "expected sensor, range, curve, previous or tolerance, but found \"{keyword}\"",
      }

      edit current = draft else fail Invalid { line, problem: "a sensor line has to come first" }
      current.add(field, words[1..], line)
    }
  }

  last = draft else fail Invalid { line: none, problem: "there are no sensors to check" }
  sensors.push(last.sensor())
  sensors
}

// Whether `parse` would finish the sensor before this line, and begin another.
pub fn starts_sensor(line: [u8]) -> Bool {
  marks.strip(line).words().first() == "sensor".bytes and line.utf8() is not none
}

// An editor may show what follows one of these as a new line, so a comment mustn't swallow it.
const other_line_breaks: List<Text> = ["\r", "\u{b}", "\u{c}", "\u{85}", "\u{2028}", "\u{2029}"]

const printable = ascii_set_where(byte => byte is ' '..='~')

// Returns none if `parse` would accept this comment.
pub fn problem_with_comment(comment: [u8]) -> Text? {
  text = comment.trim()
  if text.skip(0, printable) == text.size { return none }  // Most are, and this test is quicker.

  // A broken copy leaves zeros, which may have replaced whole sensors.
  if text.has(0) {
    return "this comment has a zero byte, so the file may be damaged"
  }

  if other_line_breaks.any(line_break => text.contains(line_break)) {
    return "this comment has a line break that isn't LF or CR LF"
  }

  none
}

// Whether `parse` would accept this as the rest of a sensor line.
pub fn is_name(rest: [u8]) -> Bool {
  _ = parse_name(rest.trim().utf8() else return false, 0) catch _ { return false }
  true
}

// The report prints a name as it is, so one that could redraw the terminal is refused.
fn parse_name(name: Str, line: Size) -> Text {
  if name.is_empty() { fail Invalid { line, problem: "the sensor needs a name" } }
  if printf.replace_control_chars(name) != name {
    fail Invalid { line, problem: "the sensor's name has a control character" }
  }

  name
}

fn Draft.add(edit self, field: Field, words: [Str], line: Size) {
  if @field_lines.has(field) {
    fail Invalid { line, problem: "{@name} already has a {field} line" }
  }

  @field_lines[field] = line
  match field {
    :range => @range = parse_numbers(words, line)
    :curve => @curve = parse_numbers(words, line)
    :previous => @previous = parse_numbers(words, line)
    :tolerance => @tolerance = parse_tolerance(words, line)
  }
}

fn parse_numbers(words: [Str], line: Size) -> List<Number> {
  words.map(word => parse_number(word, line))
}

fn parse_number(word: Str, line: Size) -> Number {
  Number.parse(word) else fail Invalid {
    line,
    problem: "\"{word}\" isn't a number like -1.25 or 3.5e-07, with an exponent of 3 digits at most",
  }
}

// Returns none for a mistake that waits for the sensor's end.
fn parse_tolerance(words: [Str], line: Size) -> Tolerance? {
  amounts = parse_amounts(words, line) catch mistake {
    if words.any(word => word == "or" or word.has('%')) { fail mistake }

    // The line was meant to be one number, so it's refused as any other line of numbers is.
    _ = parse_numbers(words, line)
    return none
  }

  Tolerance { amounts }
}

fn parse_amounts(words: [Str], line: Size) -> List<Amount> {
  var amounts = List<Amount>()
  for between_ors in words.split_where(word => word == "or") {
    [word] = between_ors else fail Invalid {
      line,
      problem: "a tolerance needs amounts with one \"or\" between each two, as in 0.5% or 0.1",
    }

    amount = parse_amount(word, line)
    if amounts.any(earlier => earlier.kind == amount.kind) {
      fail Invalid {
        line,
        problem: "the tolerance already has an amount of the same kind as {word}",
      }
    }

    amounts.push(amount)
  }

  amounts
}

fn parse_amount(word: Str, line: Size) -> Amount {
  end = word.find_or_end('%')
  if Kind.all.first_where(kind => kind.suffix == word[end..]) is some(kind)
      and Number.parse(word[..end]) is some(number) {
    if number.digits.negative {
      fail Invalid { line, problem: "a tolerance can't be negative" }
    }

    return Amount { number, kind }
  }

  fail Invalid { line, problem: "\"{word}\" isn't an amount like 0.1, 0.5% or 0.02%FS" }
}

fn Draft.sensor(self) -> Sensor {
  range = range_of(@range) else fail @mistake_in(:range)
  curve = polynomial_of(@curve) else fail @mistake_in(:curve)
  if not @field_lines.has(:previous) and not @field_lines.has(:tolerance) {
    return Sensor { name: @name, range, curve, baseline: none }
  }

  previous = polynomial_of(@previous) else fail @mistake_in(:previous)
  tolerance = @tolerance else fail @mistake_in(:tolerance)
  Sensor { name: @name, range, curve, baseline: Baseline { previous, tolerance } }
}

// Takes a field that's missing, or whose numbers aren't what it needs.
fn Draft.mistake_in(self, field: Field) -> Invalid {
  if @field_lines.get(field) is some(line) { return Invalid { line, problem: field.needs } }
  Invalid { line: @line, problem: "{@name} has no {field} line" }
}

fn range_of(readings: [Number]) -> Range? {
  if readings is [low, high] and low.compare(high) < 0 { return Range { low, high } }
  none
}

fn polynomial_of(coefficients: [Number]) -> Polynomial? {
  if coefficients.is_empty() { none } else { Polynomial.of(coefficients) }
}
