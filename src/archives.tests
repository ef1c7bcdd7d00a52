// Makes up valid calibration files, in every layout that's allowed.
import sim
import ./helpers { any_curve, any_int, any_number, any_range, exact_number }
import ./short { Short, ShortRange }

// Returns the number, written in one of several ways.
fn written(number: Short) -> Text {
  shortest = "{exact_number(number)}"
  match Sim.below(6) {
    0 => "{number.digits}{sim.one_of(["e", "E"])}{number.exponent}"
    1 => if shortest.has('.') { "{shortest}00" } else { "{shortest}{sim.one_of([".", ".0"])}" }
    2 => if number.digits < 0 { shortest } else { "{sim.one_of(["+", "0"])}{shortest}" }
    3 => if shortest.starts_with("0.") { shortest[1..] } else { shortest }
    else => shortest
  }
}

fn any_blank() -> Text {
  sim.one_of([" ", " ", " ", " ", "\t", "   ", " \r", "\u{c}"])
}

fn line(keyword: Str, words: [Text]) -> Text {
  var text = "{sim.one_of(["", "  ", "\t"])}{keyword}"
  for word in words { text.add("{any_blank()}{word}") }
  text.add(sim.one_of(["\n", "\n", "\r\n", " \n\n", "\n  # sensor 1e, and {"more ".repeat(9)}\n"]))
  text
}

fn numbers_line(keyword: Str, numbers: [Short]) -> Text {
  line(keyword, numbers.map(number => written(number)))
}

pub data Made { range: ShortRange, curve: List<Short>, previous: List<Short>, tolerance: Short }

// An empty previous curve is left out.
pub fn Made.text(self) -> Text {
  ends = [@range.low, @range.high].map(digits => Short { digits, exponent: @range.exponent })
  var lines: List<Text> = [numbers_line("range", ends), numbers_line("curve", @curve)]
  if @previous.size > 0 {
    lines.append([numbers_line("previous", @previous), numbers_line("tolerance", [@tolerance])])
  }

  lines.swap(Sim.below(lines.size), Sim.below(lines.size))
  line("sensor", [sim.one_of(["A", "LC-07 #2", "Zelle µ", "e".repeat(24 + Sim.below(12))])])
    + lines.join("")
}

// Whether this rises, and stays near its predecessor, is left to chance.
pub fn any_sensor() -> Made {
  range = any_range(sim.one_of([1, 2, 7, 18]))
  var curve = any_curve(range, sim.one_of([Sim.below(5), Sim.below(5), Sim.below(18)]))
  if curve.size > 1 {
    curve[1] = Short { digits: curve[1].digits.abs(), exponent: curve[1].exponent + Sim.below(5) }
  }

  var previous = any_curve(range, Sim.below(curve.size + 2))
  if Sim.below(4) > 0 and min(curve.size, previous.size) > 1 { previous[1] = curve[1] }
  if Sim.below(8) == 0 { previous.clear() }
  Made {
    range,
    curve,
    previous,
    tolerance: Short { digits: any_int(4).abs(), exponent: Sim.below(4) - 2 },
  }
}

// Returns the digits of a polynomial that touches zero at a reading or two, and is positive
// elsewhere.
fn valley(range: ShortRange) -> List<Int> {
  var terms: List<Int> = [1]
  for _ in 0..1 + Sim.below(2) {
    root = range.low + Sim.below(range.high - range.low + 1)
    for _ in 0..2 {
      terms = List.filled_by(
        terms.size + 1,
        i => (terms.get(i - 1) else 0) - root * (terms.get(i) else 0),
      )
    }
  }

  terms
}

// Its slope or its drift touches the limit, or misses or crosses it by a hair.
pub fn close_sensor() -> Made {
  range = any_range(2)
  scale = Sim.below(9)
  var margin = valley(range).map(term => term * 10.pow(scale))
  margin[0] += Sim.below(3) - 1
  while Sim.below(3) == 0 { margin.push(0) }

  var curve: List<Int> = [any_int(5), 10.pow(17)], previous = copy curve
  tolerance = Sim.below(10.pow(17))
  if Sim.below(2) == 0 {
    curve = [curve[0]] + List.filled_by(margin.size, i => margin[i] * (60 / (i + 1)))
    previous = copy curve
  } else {
    side = sim.one_of([-1, 1])
    previous.grow_to(margin.size, 0)
    previous[0] += side * tolerance
    for i, term in margin { previous[i] -= side * term }
  }

  Made {
    range,
    curve: in_units(curve, range),
    previous: in_units(previous, range),
    tolerance: Short { digits: tolerance, exponent: -9 },
  }
}

fn in_units(terms: [Int], range: ShortRange) -> List<Short> {
  List.filled_by(terms.size, i => Short { digits: terms[i], exponent: -9 - i * range.exponent })
}

// The same sensor in units that are far larger or smaller, as far as a short number allows.
pub fn in_extreme_units(made: Made) -> Made {
  reading = (Sim.below(701) - 350) / max(made.curve.size - 1, 1)
  force = Sim.below(701) - 350
  Made {
    range: ShortRange { ..made.range, exponent: within_short(made.range.exponent + reading) },
    curve: rescaled(made.curve, reading, force),
    previous: rescaled(made.previous, reading, force),
    tolerance: rescaled([made.tolerance], reading, force)[0],
  }
}

fn within_short(exponent: Int) -> Int { exponent.clamp(-short.max_exponent, short.max_exponent) }

fn rescaled(curve: [Short], reading: Int, force: Int) -> List<Short> {
  List.filled_by(curve.size, i => Short {
    ..curve[i],
    exponent: within_short(curve[i].exponent + force - i * reading),
  })
}

// Its numbers may be of any length.
pub fn odd_sensor() -> Text {
  tolerance = any_number().trim_prefix("-")
  "sensor odd\nrange {sim.one_of(["0 1", "1e-30 1", "-1 1e400"])}\ntolerance {tolerance}\n"
    + "curve {any_number()} 1\nprevious {sim.one_of(["0", any_number()])} 1\n"
}

// Its tolerance has a percentage, among other amounts in any order.
pub fn sensor_with_percentage() -> Text {
  var suffixes: List<Text> = [sim.one_of(["%", "%FS"])]
  for suffix in ["", "%", "%FS"] {
    if Sim.below(2) == 0 and not suffixes.has(suffix) {
      suffixes.insert(Sim.below(suffixes.size + 1), suffix)
    }
  }

  words = suffixes.flat_map(suffix => ["or", "{any_number().trim_prefix("-")}{suffix}"])
  Made { ..any_sensor(), previous: [] }.text()
    + line("tolerance", words[1..])
    + line("previous", ["{any_int(2)}", "{any_int(2)}"])
}

pub fn file_of(sensors: [Text]) -> Text {
  text = sim.one_of(["", "\u{feff}", "# sensor\n\n"]) + sensors.join("")
  if Sim.below(2) == 0 { text.trim_end() } else { text }
}
