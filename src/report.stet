// Puts the general code's findings into words, and writes the summary.
import ./drift { Baseline, Excess }
import ./findings { Findings, are_true }
import ./places { Places, enough_for, shown }
import ./range { Range }
import ./rising { Dip }
import ./sensors { Sensor }
import ./tally { Status, Tally }
import ./theory/rounding { Figures }
import ./tolerance { Tolerance }
import ./verdict { Verdict }

pub fn describe(sensor: Sensor, findings: Findings, depth_limit: Size, places: Places?) -> Text {
  proved require are_true(findings, sensor)

  var text = "{sensor.name}: {label(findings.status())}\n"
  text.add("  rising: {describe_rising(findings.rising, sensor.range, depth_limit, places)}")
  if findings.drift is some(verdict) and sensor.baseline is some(baseline) {
    proof if verdict is :violated(excess) { exact_figures_show_it(excess, sensor, baseline) }
    text.add("  within {baseline.tolerance} of the previous curve: ")
    text.add(describe_drift(verdict, baseline.tolerance, sensor.range, depth_limit, places))
  } else {
    text.add("  drift: not checked, since there's no previous curve\n")
  }

  text
}

table label(status: Status) -> Str {
  :passed    => "passed"
  :failed    => "FAILED"
  :undecided => "UNDECIDED"
}

fn describe_rising(
  verdict: Verdict<Dip>,
  range: Range,
  depth_limit: Size,
  places: Places?,
) -> Text {
  match verdict {
    :proved(pieces) => describe_proof(range, pieces)
    :undecided(parts) => describe_undecided(parts, depth_limit)
    :violated(Dip { first, second }) => """
      violated
          reading {first.reading} gives {shown(first.force, places)}
          reading {second.reading} gives {shown(second.force, places)}, which is no higher

      """
  }
}

fn describe_drift(
  verdict: Verdict<Excess>,
  tolerance: Tolerance,
  range: Range,
  depth_limit: Size,
  places: Places?,
) -> Text {
  proved require if verdict is :violated(excess) { looks_violated(excess, tolerance) }

  match verdict {
    :proved(_) if tolerance.has_percentage() => "proved from {range}\n"
    :proved(pieces) => describe_proof(range, pieces)
    :undecided(parts) => describe_undecided(parts, depth_limit)
    :violated(excess) => describe_excess(rounded(excess, tolerance, places), tolerance)
  }
}

// The drift is more than its limit. That's the drift allowed if it has a line of its own, and
// otherwise the tolerance in the check's line.
spec fn looks_violated(excess: Excess, tolerance: Tolerance) -> Bool {
  excess.allowed.is_below(excess.gap)
    and (tolerance.has_percentage()
      or every amount in tolerance.amounts { not excess.allowed.is_below(amount.number) })
}

proof fn exact_figures_show_it(excess: Excess, sensor: Sensor, baseline: Baseline) {
  require excess.is_real(sensor.curve, baseline, sensor.range)
  claim looks_violated(excess, baseline.tolerance)

  force = excess.previous_force.fraction()
  prove every amount in baseline.tolerance.amounts {
    amount.kind is not :force
      or amount.allowance(baseline.previous, sensor.range, force) == amount.number.fraction()
  }
}

// Returns the figures that are printed.
fn rounded(excess: Excess, tolerance: Tolerance, places: Places?) -> Excess {
  proved require looks_violated(excess, tolerance)
  claim looks_violated(result, tolerance)

  least = places else return excess
  rounds_limit = tolerance.has_percentage()
  count = enough_for(excess.gap, excess.allowed, rounds_limit, least)
  gap = shown(excess.gap, count)
  allowed = if rounds_limit { shown(excess.allowed, count) } else { excess.allowed }
  spec figures = Figures {
    drift: excess.gap.fraction(),
    limit: excess.allowed.fraction(),
    rounds_limit,
  }

  proof rounding.excess_as_printed(figures, count, gap.fraction(), allowed.fraction())
  Excess {
    reading: excess.reading,
    force: shown(excess.force, count),
    previous_force: shown(excess.previous_force, count),
    gap,
    allowed,
  }
}

fn describe_excess(excess: Excess, tolerance: Tolerance) -> Text {
  proved require looks_violated(excess, tolerance)

  var text = """
    violated
        reading {excess.reading} gives {excess.force}
        the previous curve gives {excess.previous_force}, which is {excess.gap} away

    """
  if tolerance.has_percentage() { text.add("    at most {excess.allowed} is allowed there\n") }
  text
}

fn describe_proof(range: Range, pieces: Size) -> Text {
  "proved from {range}, in {pieces.with_noun("piece", "pieces")}\n"
}

fn describe_undecided(parts: [Range], depth_limit: Size) -> Text {
  var text = "undecided at depth {depth_limit}\n"
  for part in parts { text.add("    readings from {part}\n") }
  text
}

pub fn summary(tally: Tally) -> Text {
  Tally { passed, failed, undecided } = tally
  counts = [
    "{passed.with_commas()} passed",
    "{failed.with_commas()} failed",
    "{undecided.with_commas()} undecided",
  ]

  "{(passed + failed + undecided).with_noun("sensor", "sensors")}: {counts.join(", ")}\n"
}
