// Checks the sensors of a batch, and writes their reports.
import ./batch { Batch }
import ./report { Tally }
import ./search { Prover }
import ./sensors

pub type Checker {
  prover: Prover,
  pub readonly output: List<u8> = [],
  pub readonly tally: Tally = Tally {},
}

pub fn Checker.new(depth_limit: Size) -> Checker { Checker { prover: Prover(depth_limit) } }

// Replaces the output and the tally with this batch's. It has to have been validated.
pub fn Checker.check(edit self, batch: Batch) {
  @output.clear()
  @tally = Tally {}
  for sensor in sensors.parse(batch.text()) catch e { panic("a validated batch is wrong: {e}") } {
    findings = report.examine(edit @prover, sensor)
    @tally.count(findings.status())
    @output.extend(report.describe(sensor, findings, @prover.depth_limit))
  }
}
