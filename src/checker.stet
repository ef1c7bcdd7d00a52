// Checks the sensors of a batch, and writes their reports.
//
// A sensor whose numbers are short is checked in machine words. Whenever those can't give the same
// answer as report.examine, the sensor is handed to that.
import hint
import masks
import ./batch { Batch }
import ./output { Output }
import ./ranges { KnownRange, Ranges }
import ./report { Status, Tally }
import ./scan { ShortSensor }
import ./search { Prover }
import ./sensors

pub type Checker {
  ranges: Ranges = Ranges(),
  prover: Prover,
  pub readonly output: Output = Output(),
  pub readonly tally: Tally = Tally {},
  pub readonly handed_over: Size = 0,  // How many sensors have gone to report.examine.
}

pub fn Checker.new(depth_limit: Size) -> Checker { Checker { prover: Prover(depth_limit) } }

// Replaces the output and the tally with this batch's. It has to have been validated.
pub simd fn Checker.check(edit self, batch: Batch) {
  @output.truncate(0)
  @tally = Tally {}

  bytes = batch.bytes[..]
  end = batch.end()
  var sensor = ShortSensor {}, at = scan.next_keyword(bytes, batch.first_line(), end)
  while at < end {
    next = sensor.read(edit @ranges, bytes, at, end)
    @tally.count(@check_short(sensor, bytes) else @check_any(bytes[at..next]))
    at = next
  }
}

// Writes nothing if it returns none.
inline fn Checker.check_short(edit self, sensor: ShortSensor, bytes: [u8]) -> Status? {
  edit known = @ranges.at(sensor.range)
  if not sensor.fits or known.range is none { return none }

  curve = sensor.curve
  previous = sensor.previous
  rises = known.weights(curve.degree).surely_rises(curve.estimates)
  is_near = not sensor.has_baseline
    or known.weights(max(curve.degree, previous.degree))
      .surely_near(curve.estimates, previous.estimates, sensor.tolerance)
  if not (rises and is_near) { return none }

  @output.add_start_of(bytes[sensor.name.start..], sensor.name.size())
  @output.add(": passed\n  rising: proved from ")
  known.write(edit @output)
  if sensor.has_baseline {
    @output.add(", in 1 piece\n  within ")
    write_tolerance(edit @output, sensor, bytes)
    @output.add(" of the previous curve: proved from ")
    known.write(edit @output)
    @output.add(", in 2 pieces\n")
  } else {
    @output.add(", in 1 piece\n  drift: not checked, since there's no previous curve\n")
  }

  :passed
}

// A tolerance is usually written just as the report would write it.
inline fn write_tolerance(edit output: Output, sensor: ShortSensor, bytes: [u8]) {
  word = bytes[sensor.tolerance_word.start..]
  size = sensor.tolerance_word.size()
  start = word[..32]
  plain_size = masks.bitmask_x32(k => start[k] -% '.' > '9' - '.').trailing_zeros()
  starts_well = (start[0] > '0') | ((start[0] == '0') & (start[1] == '.'))
  ends_well = (word[size - 1] > '0') | ((word[size - 1] == '0') & (sensor.tolerance.exponent == 0))
  if (plain_size == size) & (size <= 18) & starts_well & ends_well {
    output.add_start_of(word, size)
  } else {
    output.add_short(sensor.tolerance)
  }
}

fn Checker.check_any(edit self, lines: [u8]) -> Status {
  hint.no_inline()
  @handed_over += 1
  [sensor] = sensors.parse(lines) catch e { panic("a validated sensor is wrong: {e}") }
    else panic("these lines hold one sensor")
  findings = report.examine(edit @prover, sensor)
  @output.add(report.describe(sensor, findings, @prover.depth_limit))
  findings.status()
}
