import big { Integer }
import ./helpers { between }

fn summary(whole: Range, parts: [Range]) -> Text {
  whole.summarize(parts).map(part => "{part}").join(", ")
}

test "a summary rounds outward, but never leaves the whole range" {
  expect summary(between("-1", "2"), [between("-0.0015625", "0.003125")]) == "-0.0016 to 0.0032"
  expect summary(between("0.123", "9.876"), [between("0.123", "9.876")]) == "0.123 to 9.876"
}

test "a summary sorts its parts, and joins those that meet" {
  parts = [between("5", "6"), between("1", "4"), between("2", "3"), between("6", "7")]
  expect summary(between("0", "9"), parts) == "1 to 4, 5 to 7"
}

fn thousandths(n: Int) -> Number { Number { digits: Integer.from_int(n), places: 3 } }

test "a summary leaves out no undecided reading" (spans: List<(i16, u8)>) {
  parts = spans.map(((low, size)) => Range {
    low: thousandths(low),
    high: thousandths(Int(low) + size + 1),
  })

  covers = between("-40", "40").summarize(parts)
  for part in parts {
    expect covers.any(cover => cover.low.compare(part.low) <= 0 <= cover.high.compare(part.high))
  }
}

// The whole range is -2.0137 to 2.0137.
fn shortened(ends: Str, places: Places) -> Text {
  listed = ends.words().list().chunks(2).map(pair => between(pair[0], pair[1]))
  between("-2.0137", "2.0137").shorten(listed, places).map(part => "{part}").join(", ")
}

test shortened {
  "0.66663 0.66674", 3         => "0.666 to 0.667"
  "0.66663 0.66674", 0         => "0 to 1"
  "0.66663 0.66674", 30        => "0.66663 to 0.66674"
  "-0.0002 -0.0001", 2         => "-0.01 to 0"
  "0.99 1.01", 1               => "0.9 to 1.1"
  "0.11 0.12 0.21 0.22", 1     => "0.1 to 0.3"
  "0.11 0.12 0.31 0.32", 1     => "0.1 to 0.2, 0.3 to 0.4"
  "-2.01 -2.005 2.001 2.01", 1 => "-2.0137 to -2, 2 to 2.0137"
}
