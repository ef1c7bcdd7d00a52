import sim
import ./helpers { between, curve, number, readings_in, with_roots }

fn checked(coefficients: Str, low: Str, high: Str, depth_limit: Size) -> Text {
  var prover = Prover(depth_limit)
  match check(edit prover, curve(coefficients), between(low, high)) {
    :proved(pieces) => "proved in {pieces}"
    :violated(Dip { first, second }) =>
      "{first.reading}: {first.force}, {second.reading}: {second.force}"
    :undecided(parts) => "undecided from {parts.map(part => "{part}").join(", ")}"
  }
}

test checked {
  "0 250 -1.5", "0", "2", 0 => "proved in 1"
  "5", "0", "2", 64         => "0: 5, 2: 5"
  "5 0 0", "0", "2", 64     => "0: 5, 2: 5"
  "0 -1", "0", "2", 64      => "0: 0, 2: -2"
  "0 0 1", "0", "2", 0      => "proved in 1"
  "0 0 1", "-0.001", "2", 0 => "-0.001: 0.000001, 0: 0"
  "0 4 -1", "0", "2.1", 0   => "2: 4, 2.1: 3.99"
  "0 0 0 1", "-1", "1", 64  => "proved in 2"
  "0 0 0 1", "-1", "1", 0   => "undecided from -1 to 1"
  "0 0 0 1", "-1", "2", 10  => "undecided from -0.001 to 0.002"
}

test "a dip too small for any float is found, or else left undecided" {
  expect checked("1 -1e-60 0 1", "-1", "2", 64).starts_with("undecided")
  expect checked("1 -1e-60 0 1", "-1", "2", 128).starts_with("-0.{"0".repeat(29)}")
  expect checked("1 1e-60 0 1", "-1", "2", 128).starts_with("proved")
}

// This curve is back at 0 at the reading 10^-places.
test "a dip is shown however many places that takes, and with under twice as many" {
  (places, shown) = each((1, 1), (63, 63), (64, 64), (65, 128), (129, 256), (999, 1024))
  expect checked("0 -1e-{places} 1", "0", "1", 0).starts_with("0: 0, 0.{"0".repeat(shown - 1)}1: ")
}

// Returns a positive multiple of the integral.
fn with_slope(slope: Polynomial) -> Polynomial {
  var factorial = 1
  for i in 1..=slope.terms.size { factorial *= i }
  rest = List.filled_by(slope.terms.size, i => slope.terms[i].mul_int(factorial / (i + 1)))
  Polynomial { terms: [Integer.from_int(0)] + rest, places: slope.places }
}

type Root = Int where -10 <= it <= 110
type Roots = List<Root> where it.size <= 3
type Depth = Int where 0 <= it <= 12

// The slope's roots are whole hundredths, so counting those above each gap gives its sign there.
test "the verdict matches a slope whose roots are known" (
  crossings: Roots,
  touches: Roots,
  depth_limit: Depth,
) {
  roots = crossings + touches + touches
  falls = List.filled_by(100, gap => roots.count(root => root > gap) % 2 == 1).has(true)

  var prover = Prover(depth_limit)
  match check(edit prover, with_slope(with_roots(roots)), between("0", "1")) {
    :proved(_) => expect not falls
    :violated(_) => expect falls
    :undecided(parts) => {
      // From depth 7 on, pieces are narrower than any dip, and one that has no root is cleared.
      expect depth_limit < 7 or not falls
      for part in parts { expect depth_limit < 7 or roots.any(root => has(part, root)) }
    }
  }
}

fn has(part: Range, hundredths: Int) -> Bool {
  reading = number("{hundredths}e-2")
  part.low.compare(reading) <= 0 <= part.high.compare(reading)
}

fn shortened(coefficients: Str, low: Str, high: Str, places: Places) -> Text {
  var prover = Prover(64)
  var verdict = check(edit prover, curve(coefficients), between(low, high))
  shorten(edit verdict, curve(coefficients), between(low, high), places)
  :violated(Dip { first, second }) = verdict else return "no dip"
  "{first.reading}: {first.force}, {second.reading}: {second.force}"
}

test shortened {
  "0 -1", "0.04", "2.0137", 4   => "0.04: -0.04, 2.0137: -2.0137"
  "0 -1", "0.04", "2.0137", 1   => "0.1: -0.1, 2: -2"
  "5", "-1.5", "0.5", 0         => "-1: 5, 0: 5"
  "0 -1", "0.04", "1.5", 0      => "0.04: -0.04, 1.5: -1.5"
  "0 -1", "0.04", "0.5", 0      => "0.04: -0.04, 0.5: -0.5"
  "0 0 1", "-0.001", "2", 2     => "-0.001: 0.000001, 0: 0"
  "0 -0.01 0 1", "-1", "2", 1   => "-0.1: 0, 0.1: 0"
  "0 -0.0099 0 1", "-1", "2", 1 => "0.02: -0.00019, 0.04: -0.000332"
}

test "a dip is shown by short readings if any two show one" (crossings: Roots, more: Roots) {
  polynomial = with_slope(with_roots(crossings + more))
  range = between("{Sim.below(400) - 200}e-3", "{800 + Sim.below(400)}e-3")
  var prover = Prover(20)
  found = check(edit prover, polynomial, range)
  for places in 0..=2 {
    var verdict = copy found
    shorten(edit verdict, polynomial, range, places)
    :violated(dip) = verdict else continue

    readings = readings_in(range, places)
    forces = readings.map(reading => polynomial.at(reading))
    if List.filled_by(forces.size, i => i > 0 and forces[i].compare(forces[i - 1]) <= 0).has(true) {
      for sample in [dip.first, dip.second] {
        expect readings.any(reading => reading.compare(sample.reading) == 0)
      }
    } else {
      expect verdict == found
    }
  }
}
