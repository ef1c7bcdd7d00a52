import big { Integer }
import ./helpers { between }

fn summary(whole: Range, parts: [Range]) -> Text {
  whole.summarize(parts).map(part => "{part}").join(", ")
}

test "a summary rounds outward, but never leaves the whole range" {
  expect summary(between("-1", "2"), [between("-0.0015625", "0.003125")]) == "-0.0016 to 0.0032"
  expect summary(between("0.123", "9.876"), [between("0.123", "9.876")]) == "0.123 to 9.876"
}

test "a summary sorts its parts, and joins those that meet" {
  parts = [between("5", "6"), between("1", "4"), between("2", "3"), between("6", "7")]
  expect summary(between("0", "9"), parts) == "1 to 4, 5 to 7"
}

fn thousandths(n: Int) -> Number { Number { digits: Integer.from_int(n), places: 3 } }

test "a summary leaves out no undecided reading" (spans: List<(i16, u8)>) {
  parts = spans.map(((low, size)) => Range {
    low: thousandths(low),
    high: thousandths(Int(low) + size + 1),
  })

  covers = between("-40", "40").summarize(parts)
  for part in parts {
    expect covers.any(cover => cover.low.compare(part.low) <= 0 <= cover.high.compare(part.high))
  }
}
