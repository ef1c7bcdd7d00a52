// Checks the sensors of a batch, and writes their reports.
//
// Each sensor gets the first of three ways that can settle it, and the same report whichever does.
// The screen clears the checks that need no halving, and the short code halves in machine words.
// Both need short numbers and a tolerance that's only a force. The general code takes the rest.
import cpu/simd512
import ./batch { Batch }
import ./evidence { Dip, Excess }
import ./findings { Findings, examine, shorten }
import ./numbers { Numbers }
import ./output { Output }
import ./places { Places }
import ./range_cache { RangeCache }
import ./report
import ./scan { Part, Parts, sensors_before }
import ./screen
import ./search { Prover }
import ./sensors
import ./short { NeedsGeneralCode, Short, max_terms }
import ./short_checks { Curves }
import ./short_findings
import ./short_report
import ./short_search { ShortProver }
import ./tally { Status, Tally }

// The numbers are read for this many lines at a time, so that they don't take much room.
const lines_at_once = 1000

pub type Checker {
  numbers: Numbers = Numbers(),
  range_cache: RangeCache = RangeCache(),
  short_prover: ShortProver,
  prover: Prover,
  places: Places?,
  pub readonly handed_over: Size = 0,  // How many sensors have gone to the general code.
}

pub fn Checker.new(depth_limit: Size, places: Places?) -> Checker {
  Checker { short_prover: ShortProver(depth_limit), prover: Prover(depth_limit), places }
}

spec fn counts_each_status(tally: Tally) -> Bool {
  tally.passed == Checker.check_sensor.calls.count(call => call.result == :passed)
    and tally.failed == Checker.check_sensor.calls.count(call => call.result == :failed)
    and tally.undecided == Checker.check_sensor.calls.count(call => call.result == :undecided)
}

// Adds the batch's reports to the output. It has to have been validated.
pub simd fn Checker.check(edit self, batch: Batch, edit output: Output) -> Tally {
  claim counts_each_status(result)
  claim result.total()
    == sensors_before(batch.bytes, batch.lines.bounds(), batch.lines.bounds().size - 1)

  simd512.enable()

  bytes = batch.bytes[..]
  bounds = batch.lines.bounds()
  var tally = Tally {}, line = scan.sensor_from(bytes, bounds, 0)
  while line < bounds.size - 1 {
    invariant counts_each_status(tally) and tally.total() == sensors_before(bytes, bounds, line)
    invariant line == bounds.size - 1 or scan.begins_sensor(bytes, bounds, line)

    end = scan.sensor_from(bytes, bounds, line + lines_at_once)
    @numbers.read(batch, bounds[line], bounds[end])
    prove scan.are_read(@numbers, bytes, bounds, line, end)
    while line < end {
      invariant counts_each_status(tally) and tally.total() == sensors_before(bytes, bounds, line)
      invariant line == bounds.size - 1 or scan.begins_sensor(bytes, bounds, line)

      (parts, next) = scan.parts_at(edit @range_cache, @numbers, bytes, bounds, line)
      tally.count(@check_sensor(edit output, parts, bytes, bounds, line, next))
      line = next
    }
  }

  tally
}

// These say that a report was written for these parts, from findings that have this status.
spec fn was_reported_by_screen(parts: Parts, status: Status) -> Bool {
  status == :passed and short_report.describe_screen_pass(parts: parts) called
}

spec fn was_reported_by_short_code(parts: Parts, status: Status) -> Bool {
  any short_report.describe(parts: described, findings: found) returned _ {
    described == parts and found.status() == status
  }
}

spec fn was_reported_by_general_code(status: Status) -> Bool {
  any report.describe(findings: found) returned _ { found.status() == status }
}

// The sensor's lines go from `first` up to `end`.
inline fn Checker.check_sensor(
  edit self,
  edit output: Output,
  parts: Parts,
  bytes: [u8],
  bounds: [Size],
  first: Int,
  end: Int,
) -> Status {
  claim was_reported_by_screen(parts, result)
    or was_reported_by_short_code(parts, result)
    or was_reported_by_general_code(result)

  // What's checked is what was written.
  proved require parts.are_written(@range_cache, @numbers, bytes, bounds, first, end)
  claim before sensors.parse(text) { text == bytes[bounds[first]..bounds[end]] }

  @check_by_screen_first(edit output, parts, bytes) catch _ {
    @check_by_general_code(edit output, bytes[bounds[first]..bounds[end]])
  }
}

// Has the short code run any check that the screen doesn't clear. Writes nothing if it fails.
inline fn Checker.check_by_screen_first(
  edit self,
  edit output: Output,
  parts: Parts,
  bytes: [u8],
) -> Status {
  claim if succeeds {
    was_reported_by_screen(parts, result) or was_reported_by_short_code(parts, result)
  }

  edit known = @range_cache.at(parts.range)
  size = max(parts.curve.size, parts.previous.size)
  if known.range is none or size > max_terms or parts.has_percentage { fail NeedsGeneralCode {} }

  curve = @numbers.estimates(parts.curve.first)
  degree = parts.curve.size - 1
  known.prepare(degree)
  known.prepare(size - 1)
  rises = screen.surely_rises(known.weights(degree), curve)
  is_near = parts.previous.size == 0
    or screen.surely_near(
      known.weights(size - 1),
      [(curve, degree), (@numbers.estimates(parts.previous.first), parts.previous.size - 1)],
      @numbers.estimates(parts.tolerance),
    )

  proof {
    short_findings.same_numbers(@numbers, parts.curve, curve)
    if parts.previous.size > 0 {
      short_findings.same_numbers(
        @numbers,
        parts.previous,
        @numbers.estimates(parts.previous.first),
      )
    }
  }

  if not (rises & is_near) {
    return @check_by_short_code(edit output, parts, bytes, rises, is_near)
  }

  short_report.describe_screen_pass(edit output, parts, known, @numbers, bytes)
  :passed
}

// Runs whichever checks the screen didn't clear.
simd fn Checker.check_by_short_code(
  edit self,
  edit output: Output,
  parts: Parts,
  bytes: [u8],
  rises: Bool,
  is_near: Bool,
) -> Status {
  claim if succeeds { was_reported_by_short_code(parts, result) }
  proved require not parts.has_percentage
  proved require 0 <= parts.curve.size <= max_terms, 0 <= parts.previous.size <= max_terms
  proved require @range_cache.at(parts.range).range is some(range)
    and (not rises or short_findings.is_true_of_rise(:proved(1), @numbers, parts, range))
    and (parts.previous.size == 0
      or not is_near
      or short_findings.is_true_of_drift(:proved(2), @numbers, parts, range))

  known = @range_cache.at(parts.range)
  range = known.range else fail NeedsGeneralCode {}
  terms = shorts(@numbers, parts.curve)
  curve = terms[..parts.curve.size]

  var findings = Findings<Dip, Excess> { rising: :proved(1), drift: none }
  if not rises {
    findings.rising = short_checks.rising(edit @short_prover, curve, range)
  }

  if not is_near {
    previous_terms = shorts(@numbers, parts.previous)
    previous = previous_terms[..parts.previous.size]
    tolerance = @numbers.short(parts.tolerance) else fail NeedsGeneralCode {}
    findings.drift =
      short_checks.drift(edit @short_prover, Curves { curve, previous, tolerance }, range)
  } else if parts.previous.size > 0 {
    findings.drift = :proved(2)
  }

  if @places is some(places) and not readings_fit(findings, places) { fail NeedsGeneralCode {} }

  short_report.describe(edit output, parts, known, @numbers, bytes, findings, @places)
  findings.status()
}

// Only the general code looks for shorter ones.
fn readings_fit(findings: Findings<Dip, Excess>, places: Places) -> Bool {
  if findings.drift is some(:violated(excess)) and not excess.reading.fits(places) { return false }
  :violated(dip) = findings.rising else return true
  dip.first.reading.fits(places) and dip.second.reading.fits(places)
}

inline fn shorts(numbers: Numbers, part: Part) -> [Short; max_terms] {
  claim if succeeds and 0 <= part.size {
    part.size <= max_terms
      and short_findings.are_short(numbers, part)
      and result[..part.size] == short_findings.values(numbers, part)
  }

  var found = [Short { digits: 0, exponent: 0 }; max_terms]
  for i in 0..part.size {
    found[i] = numbers.short(part.first + i) else fail NeedsGeneralCode {}
  }

  found
}

fn Checker.check_by_general_code(edit self, edit output: Output, text: [u8]) -> Status {
  claim was_reported_by_general_code(result)
  claim any examine returned examined { examined.status() == result }

  @handed_over += 1
  [sensor] = sensors.parse(text) catch e { panic("a validated sensor is wrong: {e}") }
    else panic("these lines hold one sensor")
  var findings = examine(edit @prover, sensor)
  if @places is some(places) { shorten(edit findings, sensor, places) }
  output.add(report.describe(sensor, findings, @prover.depth_limit, @places))
  findings.status()
}
