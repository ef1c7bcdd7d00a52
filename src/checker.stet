// Checks the sensors of a batch, and writes their reports.
//
// A sensor whose numbers are short is checked in machine words. Whenever those can't give the same
// answer as report.examine, the sensor is handed to that.
import hint
import ./batch { Batch }
import ./evidence { Dip, Excess, TooLong }
import ./output { Output }
import ./ranges { Ranges }
import ./report { Findings, Status, Tally }
import ./scan { ShortSensor }
import ./search { Prover }
import ./sensors
import ./short_checks { Curves }
import ./short_report
import ./short_search { ShortProver }

pub type Checker {
  ranges: Ranges = Ranges(),
  short_prover: ShortProver,
  prover: Prover,
  pub readonly output: Output = Output(),
  pub readonly tally: Tally = Tally {},
  pub readonly handed_over: Size = 0,  // How many sensors have gone to report.examine.
}

pub fn Checker.new(depth_limit: Size) -> Checker {
  Checker { short_prover: ShortProver(depth_limit), prover: Prover(depth_limit) }
}

// Replaces the output and the tally with this batch's. It has to have been validated.
pub simd fn Checker.check(edit self, batch: Batch) {
  @output.truncate(0)
  @tally = Tally {}

  bytes = batch.bytes[..]
  end = batch.end()
  var sensor = ShortSensor {}, at = scan.next_keyword(bytes, batch.first_line(), end)
  while at < end {
    next = sensor.read(edit @ranges, bytes, at, end)
    @tally.count(@check_short(sensor, bytes) catch _ { @check_any(bytes[at..next]) })
    at = next
  }
}

// Writes nothing if it fails.
inline fn Checker.check_short(edit self, sensor: ShortSensor, bytes: [u8]) -> Status {
  edit known = @ranges.at(sensor.range)
  range = known.range else fail TooLong {}
  if not sensor.fits { fail TooLong {} }

  curve = sensor.curve
  previous = sensor.previous
  var findings = Findings<Dip, Excess> { rising: :proved(1), drift: none }
  if not known.weights(curve.degree).surely_rises(curve.estimates) {
    findings.rising = short_checks.rising(edit @short_prover, curve.coefficients(), range)
  }

  if sensor.has_baseline {
    degree = max(curve.degree, previous.degree)
    findings.drift = if known.weights(degree)
        .surely_near(curve.estimates, previous.estimates, sensor.tolerance) {
      :proved(2)
    } else {
      curves = Curves {
        curve: curve.coefficients(),
        previous: previous.coefficients(),
        tolerance: sensor.tolerance,
      }

      short_checks.drift(edit @short_prover, curves, range)
    }
  }

  short_report.describe(edit @output, sensor, known, findings, bytes)
  findings.status()
}

fn Checker.check_any(edit self, lines: [u8]) -> Status {
  hint.no_inline()
  @handed_over += 1
  [sensor] = sensors.parse(lines) catch e { panic("a validated sensor is wrong: {e}") }
    else panic("these lines hold one sensor")
  findings = report.examine(edit @prover, sensor)
  @output.add(report.describe(sensor, findings, @prover.depth_limit))
  findings.status()
}
