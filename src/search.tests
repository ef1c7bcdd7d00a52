import big { Integer }
import ./bernstein
import ./helpers { between, curve, with_roots }
import ./models
import ./polynomial { Polynomial }

fn describe(outcome: Outcome) -> Text {
  match outcome {
    :never_negative(pieces) => "{pieces} clear"
    :negative_at(reading) => "negative at {reading}"
    :undecided(ranges) => "undecided from {ranges.map(range => "{range}").join(", ")}"
  }
}

fn searched(polynomial: Str, low: Str, high: Str, depth_limit: Size) -> Text {
  var prover = Prover(depth_limit)
  describe(prover.search([[curve(polynomial)]], between(low, high)))
}

test searched {
  "0", "0", "1", 0           => "1 clear"
  "0 1", "0", "1", 0         => "1 clear"
  "0 1", "-1", "1", 0        => "negative at -1"
  "0 -1", "-1", "1", 0       => "negative at 1"
  "0 0 1", "-1", "1", 0      => "undecided from -1 to 1"
  "0 0 1", "-1", "1", 1      => "2 clear"
  "0 0 1", "-1", "2", 3      => "undecided from -0.25 to 0.125"
  "-0.001 0 1", "-1", "2", 3 => "undecided from -0.25 to 0.125"
  "-0.001 0 1", "-1", "2", 9 => "negative at 0.03125"
  "0 -1 1", "0", "1", 1      => "negative at 0.5"
}

// Takes groups with ; between them, whose polynomials have commas between them.
fn searched_groups(written: Str, depth_limit: Size) -> Text {
  var prover = Prover(depth_limit)
  groups = written.split(';').map(group => group.split(',').map(terms => curve(terms)))
  describe(prover.search(groups, between("0", "1")))
}

test searched_groups {
  "-1; 1", 0                  => "1 clear"
  "1, -1", 0                  => "negative at 0"
  "1, 0.5 -1; -1, 1", 0       => "negative at 1"
  "0.5 -1; -0.5 1", 0         => "undecided from 0 to 1"
  "0.5 -1; -0.5 1", 1         => "2 clear"
  "0.3 -1; -0.2 1", 2         => "3 clear"
  "0.3 -1; -0.3 1", 3         => "undecided from 0.25 to 0.375"
  "0.3 -1; -0.4 1", 9         => "negative at 0.375"
  "0.3 -1; -0.2 1, 0.7 -1", 9 => "negative at 1"
  "0.3 -1; 1, -0.2 0 0 64", 9 => "3 clear"
}

test "what's left over from a search of more groups doesn't matter" {
  var prover = Prover(9)
  (early, late, range) = (curve("0.3 -1"), curve("-0.2 1"), between("0", "1"))
  expect prover.search([[early, curve("-1")], [late], [early]], range) == :never_negative(3)
  expect prover.search([[early], [late]], range) == :never_negative(3)
  expect describe(prover.search([[early]], range)) == "negative at 1"
}

type Root = Int where -20 <= it <= 120
type Roots = List<Root> where it.size <= 4
type Depth = Int where 0 <= it <= 12

// The curve touches zero at each root, and is then moved up or down a little, or not at all.
data Touching { roots: Roots, lift: i8, smallness: Depth }

fn Touching.polynomial(self) -> Polynomial {
  with_roots(@roots + @roots).sub(curve("{-(Int(@lift) % 2)}e-{@smallness}"))
}

fn fraction(index: Int, depth: Int) -> Number {
  Number { digits: Integer.from_int(index * 5.pow(depth)), places: depth }
}

fn model_outcome(polynomial: Polynomial, depth_limit: Int) -> Outcome {
  for end in [Number.whole(0), Number.whole(1)] {
    if polynomial.at(end).digits.negative { return :negative_at(end) }
  }

  leaves = models.leaves(bernstein.coefficients(polynomial, between("0", "1")), depth_limit)
  var ranges = List<Range>()
  for leaf in leaves {
    match leaf {
      :clear => {}
      :negative_middle(index, depth) => return :negative_at(fraction(2 * index + 1, depth + 1))
      :doubtful(index) => ranges.push(Range {
        low: fraction(index, depth_limit),
        high: fraction(index + 1, depth_limit),
      })
    }
  }

  if ranges.is_empty() { :never_negative(leaves.size) } else { :undecided(ranges) }
}

test "one prover, used again and again, agrees with the slow model" (
  cases: [Touching; 3],
  depth_limit: Depth,
) {
  var prover = Prover(depth_limit)
  for case in cases {
    polynomial = case.polynomial()
    expect describe(prover.search([[polynomial]], between("0", "1")))
      == describe(model_outcome(polynomial, depth_limit))
  }
}

test "the stack stays small however deep the search goes" {
  roots: List<Int> = [3, 11, 29, 47, 61, 83]
  var prover = Prover(200)
  outcome = prover.search([[with_roots(roots + roots)]], between("0", "1"))
  expect outcome is :undecided(ranges) and ranges.size == roots.size
  expect prover.stack.size <= roots.size + 1
}
