// What a sensor's checks found, and how the general code runs them.
import ./drift { Excess }
import ./places { Places }
import ./rising { Dip }
import ./search { Prover }
import ./sensors { Sensor }
import ./tally { Status }
import ./verdict { Verdict }

// The short code has its own kinds of dip and excess, which are in evidence.stet.
pub data Findings<D = Dip, E = Excess> { rising: Verdict<D>, drift: Verdict<E>? }

// Each check that the sensor needs was made, and what it says is true.
pub spec fn are_true(findings: Findings, sensor: Sensor) -> Bool {
  rising.is_true(findings.rising, sensor.curve, sensor.range)
    and match (findings.drift, sensor.baseline) {
      (some(verdict), some(baseline)) =>
        drift.is_true(verdict, sensor.curve, baseline, sensor.range)
      (none, none) => true
      else => false
    }
}

pub fn examine(edit prover: Prover, sensor: Sensor) -> Findings {
  claim are_true(result, sensor)

  var findings = Findings {
    rising: rising.check(edit prover, sensor.curve, sensor.range),
    drift: none,
  }

  if sensor.baseline is some(baseline) {
    findings.drift = drift.check(edit prover, sensor.curve, baseline, sensor.range)
  }

  findings
}

// Restates the findings with readings of that many places, wherever they can still be true.
pub fn shorten(edit findings: Findings, sensor: Sensor, places: Places) {
  proved require are_true(findings, sensor)
  claim are_true(findings, sensor)

  // No verdict changes, and so neither does the status.
  claim findings.rising.agrees_with(old findings.rising)
  claim if old findings.drift is some(before) {
    findings.drift is some(after) and after.agrees_with(before)
  }

  claim findings.status() == (old findings).status()

  rising.shorten(edit findings.rising, sensor.curve, sensor.range, places)
  if edit findings.drift is some(verdict) and sensor.baseline is some(baseline) {
    drift.shorten(edit verdict, sensor.curve, baseline, sensor.range, places)
  }
}

pub fn Findings.status(self) -> Status {
  claim (result == :passed) == (@rising is :proved(_) and @drift is none | some(:proved(_)))
  claim (result == :failed) == (@rising is :violated(_) or @drift is some(:violated(_)))

  match (@rising, @drift) {
    (:violated(_), _) | (_, some(:violated(_))) => :failed
    (:undecided(_), _) | (_, some(:undecided(_))) => :undecided
    (:proved(_), none | some(:proved(_))) => :passed
  }
}
