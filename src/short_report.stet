// Writes what report.describe would for a sensor whose numbers are short, without allocating,
// except to count the places that a drift violation needs.
import masks
import ./evidence { Dip, Excess, Force }
import ./findings { Findings }
import ./numbers { Numbers }
import ./output { Output, stride }
import ./places { Places }
import ./printed_excess { places_for_short }
import ./range_cache { KnownRange }
import ./scan { Parts }
import ./short { Short }
import ./short_findings { are_true, screen_pass }

// The sensor was read from `bytes`, and none of its checks is undecided.
pub inline fn describe(
  edit output: Output,
  parts: Parts,
  range: KnownRange,
  numbers: Numbers,
  bytes: [u8],
  findings: Findings<Dip, Excess>,
  places: Places?,
) {
  proved require are_true(findings, numbers, parts, range)

  output.add_start_of(bytes[parts.name.first..], parts.name.size)
  if findings.status() == :passed {
    output.add(": passed\n  rising: ")
  } else {
    output.add(": FAILED\n  rising: ")
  }

  match findings.rising {
    :proved(pieces) => describe_proof(edit output, range, pieces)
    :violated(dip) => describe_dip(edit output, dip, places)
    :undecided(_) => panic("only the general code leaves a check undecided")
  }

  drift =
    findings.drift else return output.add("  drift: not checked, since there's no previous curve\n")
  output.add("  within ")
  write_tolerance(edit output, parts, numbers, bytes)
  output.add(" of the previous curve: ")
  match drift {
    :proved(pieces) => describe_proof(edit output, range, pieces)
    :violated(excess) => {
      count = places.map(least => places_for_short(excess.gap, tolerance_of(parts, numbers), least))
      describe_excess(edit output, excess, count)
    }
    :undecided(_) => panic("only the general code leaves a check undecided")
  }
}

// The same, for a sensor whose checks the screen cleared.
pub inline fn describe_screen_pass(
  edit output: Output,
  parts: Parts,
  range: KnownRange,
  numbers: Numbers,
  bytes: [u8],
) {
  proved require are_true(screen_pass(parts), numbers, parts, range)

  output.add_start_of(bytes[parts.name.first..], parts.name.size)
  output.add(": passed\n  rising: proved from ")
  output.add_start_of(range.words(), range.words().size - stride)
  if parts.previous.size == 0 {
    return output.add(", in 1 piece\n  drift: not checked, since there's no previous curve\n")
  }

  output.add(", in 1 piece\n  within ")
  write_tolerance(edit output, parts, numbers, bytes)
  output.add(" of the previous curve: proved from ")
  output.add_start_of(range.words(), range.words().size - stride)
  output.add(", in 2 pieces\n")
}

inline fn describe_proof(edit output: Output, range: KnownRange, pieces: Size) {
  output.add("proved from ")
  output.add_start_of(range.words(), range.words().size - stride)
  if pieces < endings.size {
    output.add_start_of(endings[pieces].bytes, endings[pieces].size)
  } else {
    output.add(ending(pieces))
  }
}

fn ending(pieces: Size) -> Text { ", in {pieces.with_noun("piece")}\n" }

data Padded { bytes: [u8; stride], size: Size }

const endings = List.filled_by(100, pieces => {
  text = ending(pieces)
  var padded = Padded { bytes: [0; stride], size: text.size }
  padded.bytes[..text.size].copy_from(text)
  padded
})

fn describe_dip(edit output: Output, dip: Dip, places: Places?) {
  output.add("violated\n")
  describe_sample(edit output, dip.first.reading, dip.first.force, places)
  output.add("\n")
  describe_sample(edit output, dip.second.reading, dip.second.force, places)
  output.add(", which is no higher\n")
}

fn describe_excess(edit output: Output, excess: Excess, places: Size?) {
  output.add("violated\n")
  describe_sample(edit output, excess.reading, excess.force, places)
  output.add("\n    the previous curve gives ")
  output.add_wide(excess.previous_force.digits, excess.previous_force.exponent, places)
  output.add(", which is ")
  output.add_wide(excess.gap.digits, excess.gap.exponent, places)
  output.add(" away\n")
}

fn describe_sample(edit output: Output, reading: Short, force: Force, places: Size?) {
  output.add("    reading ")
  output.add_short(reading)
  output.add(" gives ")
  output.add_wide(force.digits, force.exponent, places)
}

// A tolerance is usually written just as the report would write it, so it can be copied. That's so
// of 50, 0.25 and 10.01. Any other spelling is written out from its value.
inline fn write_tolerance(edit output: Output, parts: Parts, numbers: Numbers, bytes: [u8]) {
  word = bytes[parts.tolerance_start..][..stride + 1]
  size = (~masks.bitmask_x32(k => word[k] -% '.' <= '9' - '.')).trailing_zeros()
  points = masks.bitmask_x32(k => word[k] == '.')
  last = bytes[parts.tolerance_start + size - 1]

  // It starts with 1 to 9, or has a point second. That rules out .5 and 00.5, and also 0.
  starts_well = (word[0] > '0') | (points & 3 == 2)

  // It ends with 1 to 9, or with 0 if it has no point. That rules out 5. and 0.50.
  ends_well = (last > '0') | ((last == '0') & (points.trailing_zeros() >= size))

  // The digits and point are the whole word, and fit in 32 bytes. That rules out +5 and 1e2.
  if (word[size] <= ' ') & starts_well & ends_well {
    output.add_start_of(word, size)
  } else {
    output.add_short(tolerance_of(parts, numbers))
  }
}

inline fn tolerance_of(parts: Parts, numbers: Numbers) -> Short {
  numbers.short(parts.tolerance) else panic("the tolerance was short enough to check")
}
