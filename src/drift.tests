import ./helpers { amounts, between, curve, number, with_roots }

// Compares a curve with 250x, for readings from -1 to 2.
fn checked(coefficients: Str, tolerance: Str, depth_limit: Size) -> Text {
  var prover = Prover(depth_limit)
  baseline = Baseline { previous: curve("0 250"), tolerance: amounts(tolerance) }
  match check(edit prover, curve(coefficients), baseline, between("-1", "2")) {
    :proved(pieces) => "proved in {pieces}"
    :violated(Excess { reading, force, previous_force, gap, allowed: _ }) =>
      "{reading}: {force} and {previous_force} are {gap} apart"
    :undecided(parts) => "undecided from {parts.map(part => "{part}").join(", ")}"
  }
}

test checked {
  "0 250", "0", 0        => "proved in 2"
  "0 250.1", "0.2", 0    => "proved in 2"
  "0 249.9", "0.2", 0    => "proved in 2"
  "0 250.1", "0.1999", 0 => "2: 500.2 and 500 are 0.2 apart"
  "0 249.9", "0.1999", 0 => "2: 499.8 and 500 are 0.2 apart"
  "0", "499", 0          => "2: 0 and 500 are 500 apart"
  "2 251 -1", "2.25", 1  => "proved in 3"
  "2 251 -1", "2.25", 0  => "undecided from -1 to 2"
  "-2 249 1", "2.25", 0  => "undecided from -1 to 2"
  "2 251 -1", "2.24", 1  => "0.5: 127.25 and 125 are 2.25 apart"
  "2 251 -1", "1.9", 1   => "0: 2 and 0 are 2 apart"
}

test "ranges that are undecided on either side are all listed" {
  // The difference is 3x - x³, which touches -2 at -1 and 2 at 1.
  var prover = Prover(8)
  baseline = Baseline { previous: curve("0 250"), tolerance: amounts("2") }
  verdict = check(edit prover, curve("0 253 0 -1"), baseline, between("-1.5", "1.5"))
  expect verdict is :undecided(parts)
    and parts.map(part => "{part}") == ["-1.008 to -0.996", "0.996 to 1.008"]
}

test "a violation on one side outranks an undecided range on the other" {
  var prover = Prover(8)
  baseline = Baseline { previous: curve("0 250"), tolerance: amounts("2") }
  range = each(between("-1.5", "2.1"), between("-2.1", "1.5"))
  expect check(edit prover, curve("0 253 0 -1"), baseline, range) is :violated(_)
}

test "a reading that's already shorter than the range's width is reported as it is" {
  var prover = Prover(0)
  baseline = Baseline { previous: curve("0"), tolerance: amounts("0.5") }
  verdict = check(edit prover, curve("0 1"), baseline, between("1", "1.001"))
  expect verdict is :violated(excess) and "{excess.reading}" == "1"
}

test "a reading is reported in full if no rounding of it shows the violation" {
  var prover = Prover(0)
  high = "1.{"0".repeat(each(0, 63, 64, 1000))}1"
  baseline = Baseline { previous: curve("0"), tolerance: amounts("1") }
  verdict = check(edit prover, curve("0 1"), baseline, between("0", high))
  expect verdict is :violated(excess) and "{excess.reading}" == high
}

type Root = Int where 0 <= it <= 100
type Roots = List<Root> where it.size <= 5

test "no sampled reading contradicts a proof" (roots: Roots, thousandths: u8) {
  var prover = Prover(20)
  difference = with_roots(roots)
  baseline = Baseline { previous: curve("3 -7 0.5"), tolerance: amounts("{thousandths}e-3") }
  verdict = check(edit prover, baseline.previous.sub(difference), baseline, between("0", "1"))

  exceeds = List.filled_by(101, i => difference.at(number("{i}e-2"))).any(gap => {
    Number { digits: gap.digits.abs(), places: gap.places }.compare(number("{thousandths}e-3")) > 0
  })

  if exceeds { expect verdict is :violated(_) }
}
