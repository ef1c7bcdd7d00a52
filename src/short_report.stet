// Writes what report.describe would for a sensor whose numbers are short, without allocating.
import masks
import ./evidence { Dip, Excess, Force }
import ./output { Output, stride }
import ./ranges { KnownRange }
import ./report { Findings }
import ./scan { ShortSensor }
import ./short { Short }

// The sensor was read from `bytes`, and none of its checks is undecided.
pub inline fn describe(
  edit output: Output,
  sensor: ShortSensor,
  range: KnownRange,
  findings: Findings<Dip, Excess>,
  bytes: [u8],
) {
  output.add_start_of(bytes[sensor.name.start..], sensor.name.size())
  if findings.status() == :passed {
    output.add(": passed\n  rising: ")
  } else {
    output.add(": FAILED\n  rising: ")
  }

  match findings.rising {
    :proved(pieces) => describe_proof(edit output, range, pieces)
    :violated(dip) => describe_dip(edit output, dip)
    :undecided(_) => panic("only the general code leaves a check undecided")
  }

  drift =
    findings.drift else return output.add("  drift: not checked, since there's no previous curve\n")
  output.add("  within ")
  write_tolerance(edit output, sensor, bytes)
  output.add(" of the previous curve: ")
  match drift {
    :proved(pieces) => describe_proof(edit output, range, pieces)
    :violated(excess) => describe_excess(edit output, excess)
    :undecided(_) => panic("only the general code leaves a check undecided")
  }
}

inline fn describe_proof(edit output: Output, range: KnownRange, pieces: Size) {
  output.add("proved from ")
  range.write(edit output)
  if pieces < endings.size {
    output.add_start_of(endings[pieces].bytes, endings[pieces].size)
  } else {
    output.add(ending(pieces))
  }
}

fn ending(pieces: Size) -> Text { ", in {pieces.with_noun("piece")}\n" }

data Padded { bytes: [u8; stride], size: Size }

const endings = List.filled_by(100, pieces => {
  text = ending(pieces)
  var padded = Padded { bytes: [0; stride], size: text.size }
  padded.bytes[..text.size].copy_from(text)
  padded
})

fn describe_dip(edit output: Output, dip: Dip) {
  output.add("violated\n")
  describe_sample(edit output, dip.first.reading, dip.first.force)
  output.add("\n")
  describe_sample(edit output, dip.second.reading, dip.second.force)
  output.add(", which is no higher\n")
}

fn describe_excess(edit output: Output, excess: Excess) {
  output.add("violated\n")
  describe_sample(edit output, excess.reading, excess.force)
  output.add("\n    the previous curve gives ")
  output.add_wide(excess.previous_force.digits, excess.previous_force.exponent)
  output.add(", which is ")
  output.add_wide(excess.gap.digits, excess.gap.exponent)
  output.add(" away\n")
}

fn describe_sample(edit output: Output, reading: Short, force: Force) {
  output.add("    reading ")
  output.add_short(reading)
  output.add(" gives ")
  output.add_wide(force.digits, force.exponent)
}

// A tolerance is usually written just as the report would write it.
inline fn write_tolerance(edit output: Output, sensor: ShortSensor, bytes: [u8]) {
  word = bytes[sensor.tolerance_word.start..]
  size = sensor.tolerance_word.size()
  start = word[..32]
  plain_size = masks.bitmask_x32(k => start[k] -% '.' > '9' - '.').trailing_zeros()
  starts_well = (start[0] > '0') | ((start[0] == '0') & (start[1] == '.'))
  ends_well = (word[size - 1] > '0') | ((word[size - 1] == '0') & (sensor.tolerance.exponent == 0))
  if (plain_size == size) & (size <= 18) & starts_well & ends_well {
    output.add_start_of(word, size)
  } else {
    output.add_short(sensor.tolerance)
  }
}
