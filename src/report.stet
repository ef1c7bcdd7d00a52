// Puts the general code's findings into words, and writes the summary.
import ./drift { Baseline, Excess }
import ./findings { Findings, are_true }
import ./places { Places, shown }
import ./printed_excess { PrintedExcess }
import ./range { Range }
import ./rising { Dip }
import ./sensors { Sensor }
import ./tally { Status, Tally }
import ./verdict { Verdict }

pub fn describe(sensor: Sensor, findings: Findings, depth_limit: Size, places: Places?) -> Text {
  proved require are_true(findings, sensor)

  var text = "{sensor.name}: {label(findings.status())}\n"
  text.add("  rising: {describe_rising(findings.rising, sensor.range, depth_limit, places)}")
  if findings.drift is some(verdict) and sensor.baseline is some(baseline) {
    text.add(describe_drift(verdict, sensor, baseline, depth_limit, places))
  } else {
    text.add("  drift: not checked, since there's no previous curve\n")
  }

  text
}

table label(status: Status) -> Str {
  :passed    => "passed"
  :failed    => "FAILED"
  :undecided => "UNDECIDED"
}

fn describe_rising(
  verdict: Verdict<Dip>,
  range: Range,
  depth_limit: Size,
  places: Places?,
) -> Text {
  match verdict {
    :proved(pieces) => describe_proof(range, pieces)
    :undecided(parts) => describe_undecided(parts, depth_limit)
    :violated(Dip { first, second }) => """
      violated
          reading {first.reading} gives {shown(first.force, places)}
          reading {second.reading} gives {shown(second.force, places)}, which is no higher

      """
  }
}

fn describe_drift(
  verdict: Verdict<Excess>,
  sensor: Sensor,
  baseline: Baseline,
  depth_limit: Size,
  places: Places?,
) -> Text {
  proved require drift.is_true(verdict, sensor.curve, baseline, sensor.range)

  outcome = match verdict {
    :proved(_) if baseline.tolerance.has_percentage() => "proved from {sensor.range}\n"
    :proved(pieces) => describe_proof(sensor.range, pieces)
    :undecided(parts) => describe_undecided(parts, depth_limit)
    :violated(excess) => describe_excess(PrintedExcess(excess, sensor, baseline, places))
  }

  "  within {baseline.tolerance} of the previous curve: {outcome}"
}

fn describe_excess(excess: PrintedExcess) -> Text {
  var text = """
    violated
        reading {excess.reading} gives {excess.force}
        the previous curve gives {excess.previous_force}, which is {excess.gap} away

    """
  if excess.has_limit_line { text.add("    at most {excess.limit} is allowed there\n") }
  text
}

fn describe_proof(range: Range, pieces: Size) -> Text {
  "proved from {range}, in {pieces.with_noun("piece", "pieces")}\n"
}

fn describe_undecided(parts: [Range], depth_limit: Size) -> Text {
  var text = "undecided at depth {depth_limit}\n"
  for part in parts { text.add("    readings from {part}\n") }
  text
}

pub fn summary(tally: Tally) -> Text {
  Tally { passed, failed, undecided } = tally
  counts = [
    "{passed.with_commas()} passed",
    "{failed.with_commas()} failed",
    "{undecided.with_commas()} undecided",
  ]

  "{(passed + failed + undecided).with_noun("sensor", "sensors")}: {counts.join(", ")}\n"
}
