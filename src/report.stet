// Runs a sensor's checks, and puts what they found into words.
import ./drift { Baseline, Excess }
import ./places { Places, enough_for, shown }
import ./range { Range }
import ./rising { Dip }
import ./search { Prover }
import ./sensors { Sensor }
import ./theory/rounding { Figures }
import ./tolerance { Tolerance }
import ./verdict { Verdict }

pub table Status | label: Str  | exit_code: u8 {
  passed         | "passed"    | 0
  failed         | "FAILED"    | 1
  undecided      | "UNDECIDED" | 3
}

pub data Findings<D = Dip, E = Excess> { rising: Verdict<D>, drift: Verdict<E>? }

// Each check that the sensor needs was made, and what it says is true.
pub spec fn are_true(findings: Findings, sensor: Sensor) -> Bool {
  rising.is_true(findings.rising, sensor.curve, sensor.range)
    and match (findings.drift, sensor.baseline) {
      (some(verdict), some(baseline)) =>
        drift.is_true(verdict, sensor.curve, baseline, sensor.range)
      (none, none) => true
      else => false
    }
}

pub fn examine(edit prover: Prover, sensor: Sensor) -> Findings {
  claim are_true(result, sensor)
  claim (result.drift is none) == (sensor.baseline is none)

  var findings = Findings {
    rising: rising.check(edit prover, sensor.curve, sensor.range),
    drift: none,
  }

  if sensor.baseline is some(baseline) {
    findings.drift = drift.check(edit prover, sensor.curve, baseline, sensor.range)
  }

  findings
}

// Restates the findings with readings of that many places, wherever they can still be true.
pub fn shorten(edit findings: Findings, sensor: Sensor, places: Places) {
  proved require are_true(findings, sensor)
  claim are_true(findings, sensor)

  // No verdict changes, and so neither does the status.
  claim findings.rising.agrees_with(old findings.rising)
  claim if old findings.drift is some(before) {
    findings.drift is some(after) and after.agrees_with(before)
  }

  claim findings.status() == (old findings).status()

  rising.shorten(edit findings.rising, sensor.curve, sensor.range, places)
  if edit findings.drift is some(verdict) and sensor.baseline is some(baseline) {
    drift.shorten(edit verdict, sensor.curve, baseline, sensor.range, places)
  }
}

pub fn Findings.status(self) -> Status {
  claim (result == :passed) == (@rising is :proved(_) and @drift is none | some(:proved(_)))
  claim (result == :failed) == (@rising is :violated(_) or @drift is some(:violated(_)))

  match (@rising, @drift) {
    (:violated(_), _) | (_, some(:violated(_))) => :failed
    (:undecided(_), _) | (_, some(:undecided(_))) => :undecided
    (:proved(_), none | some(:proved(_))) => :passed
  }
}

// How many sensors have had each status.
pub data Tally { passed: Size = 0, failed: Size = 0, undecided: Size = 0 }

pub spec fn Tally.total(self) -> Int { @passed + @failed + @undecided }

pub fn Tally.count(edit self, status: Status) {
  claim @passed == old @passed + Int(status == :passed)
  claim @failed == old @failed + Int(status == :failed)
  claim @undecided == old @undecided + Int(status == :undecided)

  match status {
    :passed => @passed += 1
    :failed => @failed += 1
    :undecided => @undecided += 1
  }
}

pub fn Tally.add(edit self, other: Tally) {
  claim @passed == old @passed + other.passed
  claim @failed == old @failed + other.failed
  claim @undecided == old @undecided + other.undecided

  @passed += other.passed
  @failed += other.failed
  @undecided += other.undecided
}

pub fn Tally.exit_code(self) -> u8 {
  claim (result == 0) == (@failed == 0 and @undecided == 0)
  claim (result == 1) == (@failed > 0)
  claim (result == 3) == (@failed == 0 and @undecided > 0)

  if @failed > 0 { return Status.failed.exit_code }
  if @undecided > 0 { return Status.undecided.exit_code }
  Status.passed.exit_code
}

pub fn describe(sensor: Sensor, findings: Findings, depth_limit: Size, places: Places?) -> Text {
  proved require are_true(findings, sensor)

  var text = "{sensor.name}: {findings.status().label}\n"
  text.add("  rising: {describe_rising(findings.rising, sensor.range, depth_limit, places)}")
  if findings.drift is some(verdict) and sensor.baseline is some(baseline) {
    proof if verdict is :violated(excess) { exact_figures_show_it(excess, sensor, baseline) }
    text.add("  within {baseline.tolerance} of the previous curve: ")
    text.add(describe_drift(verdict, baseline.tolerance, sensor.range, depth_limit, places))
  } else {
    text.add("  drift: not checked, since there's no previous curve\n")
  }

  text
}

fn describe_rising(
  verdict: Verdict<Dip>,
  range: Range,
  depth_limit: Size,
  places: Places?,
) -> Text {
  match verdict {
    :proved(pieces) => describe_proof(range, pieces)
    :undecided(parts) => describe_undecided(parts, depth_limit)
    :violated(Dip { first, second }) => """
      violated
          reading {first.reading} gives {shown(first.force, places)}
          reading {second.reading} gives {shown(second.force, places)}, which is no higher

      """
  }
}

fn describe_drift(
  verdict: Verdict<Excess>,
  tolerance: Tolerance,
  range: Range,
  depth_limit: Size,
  places: Places?,
) -> Text {
  proved require if verdict is :violated(excess) { looks_violated(excess, tolerance) }

  match verdict {
    :proved(_) if tolerance.has_percentage() => "proved from {range}\n"
    :proved(pieces) => describe_proof(range, pieces)
    :undecided(parts) => describe_undecided(parts, depth_limit)
    :violated(excess) => describe_excess(rounded(excess, tolerance, places), tolerance)
  }
}

// The drift is more than its limit. That's the drift allowed if it has a line of its own, and
// otherwise the tolerance in the check's line.
spec fn looks_violated(excess: Excess, tolerance: Tolerance) -> Bool {
  excess.allowed.is_below(excess.gap)
    and (tolerance.has_percentage()
      or every amount in tolerance.amounts { not excess.allowed.is_below(amount.number) })
}

proof fn exact_figures_show_it(excess: Excess, sensor: Sensor, baseline: Baseline) {
  require excess.is_real(sensor.curve, baseline, sensor.range)
  claim looks_violated(excess, baseline.tolerance)

  force = excess.previous_force.fraction()
  prove every amount in baseline.tolerance.amounts {
    amount.kind is not :force
      or amount.allowance(baseline.previous, sensor.range, force) == amount.number.fraction()
  }
}

// Returns the figures that are printed.
fn rounded(excess: Excess, tolerance: Tolerance, places: Places?) -> Excess {
  proved require looks_violated(excess, tolerance)
  claim looks_violated(result, tolerance)

  least = places else return excess
  rounds_limit = tolerance.has_percentage()
  count = enough_for(excess.gap, excess.allowed, rounds_limit, least)
  gap = shown(excess.gap, count)
  allowed = if rounds_limit { shown(excess.allowed, count) } else { excess.allowed }
  spec figures = Figures {
    drift: excess.gap.fraction(),
    limit: excess.allowed.fraction(),
    rounds_limit,
  }

  proof rounding.excess_as_printed(figures, count, gap.fraction(), allowed.fraction())
  Excess {
    reading: excess.reading,
    force: shown(excess.force, count),
    previous_force: shown(excess.previous_force, count),
    gap,
    allowed,
  }
}

fn describe_excess(excess: Excess, tolerance: Tolerance) -> Text {
  proved require looks_violated(excess, tolerance)

  var text = """
    violated
        reading {excess.reading} gives {excess.force}
        the previous curve gives {excess.previous_force}, which is {excess.gap} away

    """
  if tolerance.has_percentage() { text.add("    at most {excess.allowed} is allowed there\n") }
  text
}

fn describe_proof(range: Range, pieces: Size) -> Text {
  "proved from {range}, in {pieces.with_noun("piece", "pieces")}\n"
}

fn describe_undecided(parts: [Range], depth_limit: Size) -> Text {
  var text = "undecided at depth {depth_limit}\n"
  for part in parts { text.add("    readings from {part}\n") }
  text
}

pub fn Tally.summary(self) -> Text {
  counts = [
    "{@passed.with_commas()} passed",
    "{@failed.with_commas()} failed",
    "{@undecided.with_commas()} undecided",
  ]

  "{(@passed + @failed + @undecided).with_noun("sensor", "sensors")}: {counts.join(", ")}\n"
}
