import sim
import ./helpers { amounts, between, curve, number, readings_in, with_roots }

// What a drift check is given, apart from its depth.
data Case { curve: Polynomial, baseline: Baseline, range: Range }

fn Case.new(coefficients: Str, previous: Str, tolerance: Str, range: Range) -> Case {
  baseline = Baseline { previous: curve(previous), tolerance: amounts(tolerance) }
  Case { curve: curve(coefficients), baseline, range }
}

fn Case.verdict(self, depth_limit: Size) -> Verdict<Excess> {
  var prover = Prover(depth_limit)
  check(edit prover, @curve, @baseline, @range)
}

fn Case.shortened(self, take verdict: Verdict<Excess>, places: Places) -> Verdict<Excess> {
  shorten(edit verdict, @curve, @baseline, @range, places)
  verdict
}

// A tolerance that's a force

// Compares a curve with 250x, for readings from -1 to 2.
fn checked(coefficients: Str, tolerance: Str, depth_limit: Size) -> Text {
  match Case(coefficients, "0 250", tolerance, between("-1", "2")).verdict(depth_limit) {
    :proved(pieces) => "proved in {pieces}"
    :violated(Excess { reading, force, previous_force, gap, allowed: _ }) =>
      "{reading}: {force} and {previous_force} are {gap} apart"
    :undecided(parts) => "undecided from {parts.map(part => "{part}").join(", ")}"
  }
}

test checked {
  "0 250", "0", 0        => "proved in 2"
  "0 250.1", "0.2", 0    => "proved in 2"
  "0 249.9", "0.2", 0    => "proved in 2"
  "0 250.1", "0.1999", 0 => "2: 500.2 and 500 are 0.2 apart"
  "0 249.9", "0.1999", 0 => "2: 499.8 and 500 are 0.2 apart"
  "0", "499", 0          => "2: 0 and 500 are 500 apart"
  "2 251 -1", "2.25", 1  => "proved in 3"
  "2 251 -1", "2.25", 0  => "undecided from -1 to 2"
  "-2 249 1", "2.25", 0  => "undecided from -1 to 2"
  "2 251 -1", "2.24", 1  => "0.5: 127.25 and 125 are 2.25 apart"
  "2 251 -1", "1.9", 1   => "0: 2 and 0 are 2 apart"
}

test "ranges that are undecided on either side are all listed" {
  // The difference is 3x - x³, which touches -2 at -1 and 2 at 1.
  verdict = Case("0 253 0 -1", "0 250", "2", between("-1.5", "1.5")).verdict(8)
  expect verdict is :undecided(parts)
    and parts.map(part => "{part}") == ["-1.008 to -0.996", "0.996 to 1.008"]
}

test "a violation on one side outranks an undecided range on the other" {
  range = each(between("-1.5", "2.1"), between("-2.1", "1.5"))
  expect Case("0 253 0 -1", "0 250", "2", range).verdict(8) is :violated(_)
}

test "a reading that's already shorter than the range's width is reported as it is" {
  verdict = Case("0 1", "0", "0.5", between("1", "1.001")).verdict(0)
  expect verdict is :violated(excess) and "{excess.reading}" == "1"
}

test "a reading is reported in full if no rounding of it shows the violation" {
  high = "1.{"0".repeat(each(0, 63, 64, 1000))}1"
  verdict = Case("0 1", "0", "1", between("0", high)).verdict(0)
  expect verdict is :violated(excess) and "{excess.reading}" == high
}

type Root = Int where 0 <= it <= 100
type Roots = List<Root> where it.size <= 5

test "no sampled reading contradicts a proof" (roots: Roots, thousandths: u8) {
  difference = with_roots(roots)
  baseline = Baseline { previous: curve("3 -7 0.5"), tolerance: amounts("{thousandths}e-3") }
  case = Case { curve: baseline.previous.sub(difference), baseline, range: between("0", "1") }
  verdict = case.verdict(20)

  exceeds = List.filled_by(101, i => difference.at(number("{i}e-2"))).any(gap => {
    Number { digits: gap.digits.abs(), places: gap.places }.compare(number("{thousandths}e-3")) > 0
  })

  if exceeds { expect verdict is :violated(_) }
}

// A tolerance with a percentage

fn verdict_for(coefficients: Str, previous: Str, tolerance: Str) -> Text {
  match Case(coefficients, previous, tolerance, between("-1", "2")).verdict(64) {
    :proved(_) => "proved"
    :violated(excess) => "{excess.gap} is over {excess.allowed} at {excess.reading}"
    :undecided(parts) => "undecided in {parts.size}"
  }
}

// No halving lands on 0 or on 1.
test verdict_for {
  "0 250", "0 250", "0%"                     => "proved"
  "0 250.1", "0 250", "0.5%"                 => "undecided in 1"
  "0 251.25", "0 250", "0.5%"                => "undecided in 1"
  "0 250.1", "0 250", "0.5% or 1e-9"         => "proved"
  "1e-9 250", "0 250", "0.5%"                => "0.000000001 is over 0 at 0"
  "0.5 250.75", "0 250", "0.5% or 1.25"      => "undecided in 1"
  "0.5 250.75", "0 250", "0.5% or 1.2500001" => "proved"
  "0 1", "0", "1e9%"                         => "2 is over 0 at 2"
  "0 -1", "0 1", "200% or 0.1"               => "proved"
  "0 -1", "0 1", "199% or 0.1"               => "2 is over 1.99 at -1"
  "0 251", "0 250", "0.2% or 0.2%FS"         => "2 is over 1 at 2"
  "0 251", "0 250", "0.4%FS"                 => "proved"
}

// Small whole numbers make ties and exact touches common. The force often crosses zero.
fn any_case() -> Case {
  low = Sim.below(7) - 4
  previous = List.filled_by(1 + Sim.below(4), _ => 100 * (Sim.below(7) - 3))
  drifted = List.filled_by(1 + Sim.below(4), i => (previous.get(i) else 0) + Sim.below(5) - 2)
  size = sim.one_of([drifted.size, max(drifted.size, previous.size)])
  Case(
    List.filled_by(size, i => "{drifted.get(i) else previous[i]}").join(" "),
    previous.map(term => "{term}").join(" "),
    "0",
    between("{low}", "{low + 1 + Sim.below(4)}"),
  )
}

// The same curves and range, with a tolerance of these amounts.
fn Case.within(self, written: [Text]) -> Case {
  Case { ..self, baseline: Baseline { ..@baseline, tolerance: amounts(written.join(" or ")) } }
}

fn any_amount(suffix: Str) -> Text { "{sim.one_of(["0", "0.5", "1", "2", "3", "8"])}{suffix}" }

test "adding an amount never loses a proof at the same depth" (_round: u8) {
  case = any_case()
  written = [any_amount(""), any_amount("%"), any_amount("%FS")]
  for depth in [0, 1, 2, 3, 12] {
    // Each bit of the index chooses an amount.
    proved = List.filled_by(8, bits => {
      chosen = [0, 1, 2].filter(i => (bits >> i) & 1 == 1).map(i => written[i])
      bits > 0 and case.within(chosen).verdict(depth) is :proved(_)
    })

    for bits in 1..8 {
      if proved[bits] {
        expect proved[bits | 1] and proved[bits | 2] and proved[bits | 4]
      }
    }
  }
}

test "a percentage of zero changes neither a verdict nor a violation's reading" (depth: u8) {
  (case, force) = (any_case(), any_amount(""))
  before = case.within([force]).verdict(depth % 8)
  after = case.within([force, each("0%", "0%FS")]).verdict(depth % 8)
  if before is :violated(excess) {
    expect after is :violated(same) and same.reading == excess.reading
  } else {
    expect after == before
  }
}

// Shortening a violation's reading

// The previous curve is zero.
fn shortened(difference: Str, tolerance: Str, low: Str, high: Str, places: Places) -> Text {
  case = Case(difference, "0", tolerance, between(low, high))
  :violated(excess) = case.shortened(case.verdict(64), places) else return "no excess"
  "{excess.gap} at {excess.reading}"
}

test shortened {
  "0 1", "2.01", "0", "2.0137", 3  => "2.013 at 2.013"
  "0 1", "2.013", "0", "2.0137", 3 => "2.0137 at 2.0137"
  "0 1", "0", "0.96", "1.04", 0    => "1 at 1"
  "0 1", "0", "0.01", "0.04", 1    => "0.01 at 0.01"
  "0 1", "1.5", "-2", "1.51", 0    => "2 at -2"
  "0 1", "1e-40", "0", "2e-40", 30 => "0.0000000000000000000000000000000000000002 at 0.0000000000000000000000000000000000000002"
}

test "drift is shown by a short reading if any shows it" (roots: Roots, thousandths: u8) {
  previous = curve("-0.3 0.7")
  drifted = previous.sub(with_roots(roots))
  tolerance = amounts("{thousandths}e-3{each("", "%", " or 9%", " or 2%FS")}")
  baseline = Baseline { previous, tolerance }
  range = between("{Sim.below(400) - 200}e-3", "{800 + Sim.below(400)}e-3")
  case = Case { curve: drifted, baseline, range }
  found = case.verdict(20)
  for places in 0..=2 {
    verdict = case.shortened(found, places)
    :violated(excess) = verdict else continue

    showing = readings_in(range, places)
      .filter(reading => excess_at(drifted, baseline, range, reading) is not none)
    if showing.is_empty() {
      expect verdict == found
    } else {
      expect showing.any(reading => reading.compare(excess.reading) == 0)
    }
  }
}
