// Makes up valid calibration files, in every layout that's allowed.
import sim
import ./helpers { any_curve, any_int, any_number, any_range, exact_number }
import ./short { Short, ShortRange }

// Returns the number, written in one of several ways.
fn written(number: Short) -> Text {
  plain = "{exact_number(number)}"
  match Sim.below(6) {
    0 => "{number.digits}{sim.one_of(["e", "E"])}{number.exponent}"
    1 => if plain.has('.') { "{plain}00" } else { "{plain}{sim.one_of([".", ".0"])}" }
    2 => if number.digits < 0 { plain } else { "{sim.one_of(["+", "0"])}{plain}" }
    3 => if plain.starts_with("0.") { plain[1..] } else { plain }
    else => plain
  }
}

fn any_blank() -> Text {
  sim.one_of([" ", " ", " ", " ", "\t", "   ", " \r", "\u{c}"])
}

fn line(keyword: Str, words: [Text]) -> Text {
  var text = "{sim.one_of(["", "  ", "\t"])}{keyword}"
  for word in words { text.add("{any_blank()}{word}") }
  text.add(sim.one_of(["\n", "\n", "\r\n", " \n\n", "\n  # sensor 1e, and {"more ".repeat(9)}\n"]))
  text
}

fn numbers_line(keyword: Str, numbers: [Short]) -> Text {
  line(keyword, numbers.map(number => written(number)))
}

pub data Made { range: ShortRange, curve: List<Short>, previous: List<Short>, tolerance: Short }

// An empty previous curve is left out.
pub fn Made.text(self) -> Text {
  ends = [@range.low, @range.high].map(digits => Short { digits, exponent: @range.exponent })
  var lines: List<Text> = [numbers_line("range", ends), numbers_line("curve", @curve)]
  if @previous.size > 0 {
    lines.append([numbers_line("previous", @previous), numbers_line("tolerance", [@tolerance])])
  }

  lines.swap(Sim.below(lines.size), Sim.below(lines.size))
  line("sensor", [sim.one_of(["A", "LC-07 #2", "Zelle µ", "e".repeat(24 + Sim.below(12))])])
    + lines.join("")
}

// Whether this rises, and stays near its predecessor, is left to chance.
pub fn any_sensor() -> Made {
  range = any_range(sim.one_of([1, 2, 7, 18]))
  var curve = any_curve(range, sim.one_of([Sim.below(5), Sim.below(5), Sim.below(18)]))
  if curve.size > 1 {
    curve[1] = Short { digits: curve[1].digits.abs(), exponent: curve[1].exponent + Sim.below(5) }
  }

  var previous = any_curve(range, Sim.below(curve.size + 2))
  if Sim.below(4) > 0 and min(curve.size, previous.size) > 1 { previous[1] = curve[1] }
  if Sim.below(8) == 0 { previous.clear() }
  Made {
    range,
    curve,
    previous,
    tolerance: Short { digits: any_int(4).abs(), exponent: Sim.below(4) - 2 },
  }
}

// Its numbers may be of any length.
pub fn odd_sensor() -> Text {
  tolerance = any_number().trim_prefix("-")
  "sensor odd\nrange {sim.one_of(["0 1", "1e-30 1", "-1 1e400"])}\ntolerance {tolerance}\n"
    + "curve {any_number()} 1\nprevious {sim.one_of(["0", any_number()])} 1\n"
}

pub fn file_of(sensors: [Text]) -> Text {
  text = sim.one_of(["", "\u{feff}", "# sensor\n\n"]) + sensors.join("")
  if Sim.below(2) == 0 { text.trim_end() } else { text }
}
