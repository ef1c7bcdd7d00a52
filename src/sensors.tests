import ./helpers { between, curve, number }

test "a file with every kind of line" {
  input = """
    # Calibrated in January.
    sensor Triaxial cell #2
      tolerance 0.25
      range\t-0.5   2
      previous 0 250
      curve 0.02 250.1 -1.25E-03

    sensor LC-08
    range 0 1
    curve 0 1
    """
  expect parse(input) == [
    Sensor {
      name: "Triaxial cell #2",
      range: between("-0.5", "2"),
      curve: curve("0.02 250.1 -0.00125"),
      baseline: Baseline {
        previous: curve("0 250"),
        tolerance: Tolerance { amounts: [Amount { number: number("0.25"), kind: :force }] },
      },
    },
    Sensor { name: "LC-08", range: between("0", "1"), curve: curve("0 1"), baseline: none },
  ]
}

test "a file from Windows, and a comment in another encoding" {
  expected = parse("sensor A\nrange 0 1\ncurve 0 1")
  expect parse("\u{feff}sensor A\r\nrange 0 1\r\ncurve 0 1\r\n") == expected
  expect parse(concat(["# in ", [u8(0xb5)], "V\nsensor A\nrange 0 1\ncurve 0 1"])) == expected
  expect parse(concat(["sensor ", [u8(0xb5)]])) fails Invalid {
    problem: "this isn't UTF-8 text",
    ..,
  }
}

// Takes the lines with ; between them.
fn refusal(lines: Str) -> Text {
  _ = parse(lines.replace(";", "\n")) catch invalid { return "{invalid}" }
  "accepted"
}

test "a line that's out of place" {
  expect refusal("# Nothing yet.;") == "there are no sensors to check"
  expect refusal("range 0 1") == "line 1: a sensor line has to come first"
  expect refusal("sensor A;curve 0 1;curve 0 2") == "line 3: A already has a curve line"
  expect refusal("sensor A;;prevous 0 1")
    == `line 3: expected sensor, range, curve, previous or tolerance, but found "prevous"`
}

test "a line that's missing" {
  expect refusal("sensor A;curve 0 1") == "line 1: A has no range line"
  expect refusal("sensor A;range 0 1;sensor B;curve 0 1") == "line 1: A has no curve line"
  expect refusal("sensor A;range 0 1;curve 0 1;previous 0") == "line 1: A has no tolerance line"
  expect refusal("sensor A;range 0 1;curve 0 1;tolerance 1") == "line 1: A has no previous line"
}

test "a line with the wrong contents" {
  expect refusal("sensor") == "line 1: the sensor needs a name"
  expect refusal("sensor A\u{1b}[2K") == "line 1: the sensor's name has a control character"
  expect refusal("sensor A;curve 0 1,5").starts_with(`line 2: "1,5" isn't a number`)
  expect refusal("sensor A;range 0 1;curve") == "line 3: a curve needs at least one coefficient"
  for readings in ["", "1", "1 1.0", "2 1", "0 1 2"] {
    expect refusal("sensor A;curve 0 1;range {readings}")
      == "line 3: a range needs two readings, a low one and then a higher"
  }

  for numbers in ["", "-0.1", "1 2"] {
    expect refusal("sensor A;range 0 1;curve 0 1;previous 0;tolerance {numbers}")
      == "line 5: a tolerance needs one number, which can't be negative"
  }
}

fn refusal_of_tolerance(written: Str) -> Text {
  refusal("sensor A;range 0 1;curve 0 1;previous 0;tolerance {written}")
}

test "a tolerance with an or that's missing or stray" {
  written =
    each("0.5% 0.1", "0.5 %", "0.5% FS", "or", "or 1%", "1 or", "1% or or 1", "1% OR 1", "1% and 1")
  expect refusal_of_tolerance(written)
    == `line 5: a tolerance needs amounts with one "or" between each two, as in 0.5% or 0.1`
}

test "a tolerance with a kind that's repeated" {
  (first, last) = each(("1", "1"), ("1%", "2%"), ("1%FS or 1", "2%FS"), ("1 or 1% or 1%FS", "0"))
  expect refusal_of_tolerance("{first} or {last}")
    == "line 5: the tolerance already has an amount of the same kind as {last}"
}

test "a tolerance with a wrong amount" {
  for word in [
    "%", "%FS", "1%fs", "1%F", "1%FSS", "1%%", "1%1", "%1", "1FS", "1,5%", "1e1000%", "1%or",
  ] {
    expect refusal_of_tolerance("1 or {word}")
      == "line 5: \"{word}\" isn't an amount like 0.1, 0.5% or 0.02%FS"
  }

  for written in ["-1%", "-1%FS", "1% or -1"] {
    expect refusal_of_tolerance(written) == "line 5: a tolerance can't be negative"
  }
}

test "only a tolerance can have a percentage or an or" {
  (keyword, word) = (each("range", "curve", "previous"), each("1%", "1%FS", "or"))
  expect refusal("sensor A;{keyword} 0 {word}").starts_with("line 2: \"{word}\" isn't a number")
}

test "a wrong word, or a wrong list of amounts, outranks a mistake on a later line" {
  written = each("x", "-1 x", "1 2 x", "-1%", "1 or -1", "1 or 2", "1% 2", "or", "x%")
  expect refusal("sensor A;tolerance {written};oops").starts_with("line 2: ")
  expect refusal_of_tolerance("-1 x").starts_with(`line 5: "x" isn't a number`)
}

test "numbers that don't suit their line are only refused at the sensor's end" {
  lines = each("range 1 0", "curve", "previous", "tolerance", "tolerance -1", "tolerance 1 2")
  expect refusal("sensor A;{lines};oops").starts_with("line 3: expected sensor")
  expect refusal("sensor A;{lines};{lines}").starts_with("line 3: A already has")
}

test "at a sensor's end, its range comes first, then its curve, previous curve and tolerance" {
  start = "sensor A;tolerance -1;previous"
  expect refusal("{start};curve;range 1 0").starts_with("line 5: a range needs")
  expect refusal("{start};curve;range 0 1").starts_with("line 4: a curve needs")
  expect refusal("{start};curve 1;range 0 1").starts_with("line 3: a curve needs")
  expect refusal("{start} 1;curve 1;range 0 1;sensor").starts_with("line 2: a tolerance needs")
}
