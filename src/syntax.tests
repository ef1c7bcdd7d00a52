import sim
import ./archives { any_sensor, file_of }
import ./exact { Number }
import ./helpers { any_number, batch_of, lab }

fn is_confirmed(file: [u8]) -> Bool {
  var validator = Validator()
  validator.is_surely_valid(batch_of(file))
}

fn is_valid(file: [u8]) -> Bool {
  _ = sensors.parse(file) catch _ { return false }
  true
}

test "ordinary files are confirmed" {
  expect is_confirmed(lab)
  expect is_confirmed(lab.repeat(9).replace("\n", "\r\n"))
  expect is_confirmed(concat(["\u{feff}", lab]).repeat(9))
  expect is_confirmed("\u{feff}sensor Zelle µ\n\trange\t0  1 \ncurve {"-1.5e-07 ".repeat(40)}")
}

// Each word of up to `size` of these characters, one after another.
fn every_word(size: Int) -> List<Text> {
  if size == 0 { return [""] }
  [""] + every_word(size - 1).flat_map(rest => ["1", ".", "-", "e"].map(first => first + rest))
}

// The words have every length, so they fall across the blocks and the runs in many ways.
test "a word has a flaw just if it isn't a number" {
  words =
    every_word(6)[1..] + ["1e+123", "1E+1234", "+1.1e-1.", "1.11111111.1", "1,5", "1\u{b}", "1µ"]
  batch = batch_of(" {words.join("  ")}")
  var validator = Validator(), at = margin
  validator.find_flaws(batch)
  for word in words {
    flaws = count_before(validator.flaws, at + word.size + 1) - count_before(validator.flaws, at)
    expect (flaws == 0) == (Number.parse(word) is not none)
    at += word.size + 2
  }
}

test "a second point is found at any distance" {
  file = "sensor {"A".repeat(each(1, 20, 41, 42, 43))}\nrange 0 1\ncurve "
  for size in 0..140 { expect not is_confirmed("{file}1.{"0".repeat(size)}.1") }
}

test "a number is confirmed however it's written" (_round: u8) {
  numbers = List.filled_by(20, _ => any_number()).filter(word => word.size < 64)
  expect is_confirmed("sensor A\nrange 0 1\ncurve 1 {numbers.join(" ")}")
}

test "a sensor is confirmed just if its lines are valid" {
  choices = ["sensor A", "range 0 1", "curve 1", "previous 1", "tolerance 1", ""]
  (before, after) = each(("sensor A\n", ""), ("", "\nsensor B\nrange 0 1\ncurve 1"))
  for choice in 0..6.pow(5) {
    chosen = List.filled_by(5, position => choices[choice / 6.pow(position) % 6])
    file = "{before}{chosen.join("\n")}{after}"
    expect is_confirmed(file) == is_valid(file)
  }
}

test "a wrong line is never confirmed" {
  good = ["sensor A", "range 0 1", "curve 1", "previous 1", "tolerance 1"]
  wrong = [
    [
      "",
      "sensor",
      "sensor  ",
      "sensor \r",
      "sensorA",
      "sensor A\tB",
      "sensor A\rB",
      "sensor A\u{7f}",
      "sensor \u{202e}",
    ],
    [
      "range", "range 1", "range 1 1", "range 0 1 2", "range 0 1x", "range 0 1%", "range0 1",
      "!range 0 1",
    ],
    [
      "curve", "curve \r", "curve e1", "curve .", "curve 1e", "curve 1 -", "curves 1",
      "curve 1 # x", "curve 1%",
    ],
    ["previous ", "previous1", "previous 1%FS", "previous 1\n2", "\u{b}previous 1"],
    [
      "tolerance ",
      "tolerance -1",
      "tolerance  -1",
      "tolerance 1 2",
      "tolerance {"1".repeat(32)} 2",
      "tolerancE 1",
      "tolerance 1 %",
      "tolerance 1%fs",
      "tolerance 1 or",
      "tolerance 1 or 2",
      "tolerance 1% or 2%",
    ],
  ]

  for i, choices in wrong {
    for line in choices {
      file = List.filled_by(5, k => if k == i { line } else { good[k] }).join("\n")
      expect not is_valid(file) and not is_confirmed(file)
    }
  }
}

test "a damaged file is confirmed only if it's still valid" (_round: u8) {
  original = file_of([any_sensor().text(), any_sensor().text()]).replace("\u{c}", " ")
  for _ in 0..30 {
    var file = copy original.bytes
    at = Sim.below(file.size)
    byte = if Sim.below(4) == 0 { u8(Sim.below(256)) } else { sim.one_of(" \n\r\t#.-+eE0".bytes) }
    match Sim.below(3) {
      0 => file[at] = byte
      1 => file.insert(at, byte)
      else => file.remove_range(at, min(at + 1 + Sim.below(9), file.size))
    }

    expect not is_confirmed(file) or is_valid(file)
  }
}
