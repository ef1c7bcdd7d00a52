import big { Integer }
import sim
import ./bernstein
import ./exact { Number }
import ./helpers { between, curve, stored_wide, with_roots }
import ./polynomial { Polynomial }
import ./search { Prover }

fn searched(edit prover: ShortProver, polynomial: Polynomial) -> Outcome {
  prover.search(
    bernstein.coefficients(polynomial, between("0", "1")).map(value => stored_wide<8>(value))
  )
}

// Returns false if the search was unsure.
fn expect_exact_outcome(
  edit prover: ShortProver,
  polynomial: Polynomial,
  depth_limit: Size,
) -> Bool {
  var exact = Prover(depth_limit)
  expected = exact.search([[polynomial]], between("0", "1"))
  match searched(edit prover, polynomial) {
    :unsure => return false
    :never_negative(pieces) => expect expected == :never_negative(pieces)
    :negative_at(RangePoint { index, depth }) => {
      digits = Integer.from_int(5).pow(depth).mul_int(index)
      expect expected is :negative_at(reading)
        and reading.compare(Number { digits, places: depth }) == 0
    }
  }

  true
}

test "one prover, used again and again, agrees with the exact one or is unsure" (limit: u8) {
  depth_limit = limit % 70
  var prover = ShortProver(depth_limit)
  for _ in 0..4 {
    touches = List.filled_by(Sim.below(7), _ => Sim.below(120) - 10)
    others = List.filled_by(Sim.below(4), _ => -Sim.below(200))
    lift = curve("{Sim.below(3) - 1}e-{Sim.below(45)}")
    _ = expect_exact_outcome(
      edit prover,
      with_roots(touches + touches + others).sub(lift),
      depth_limit,
    )
  }
}

// The misses get smaller than the bits that are kept, so some are within the slack.
test "a near miss is settled until the bits run out, and is never settled wrongly" {
  touching = with_roots(each(List.filled(2, 37), [50, 50, -7], [11, 11, 83, 83, -30, -9, -1]))
  var prover = ShortProver(200)
  for digits in 1..=40 {
    for lift in [-3, -1, 1, 3] {
      is_sure = expect_exact_outcome(edit prover, touching.sub(curve("{lift}e-{digits}")), 200)
      expect is_sure or digits > 28
    }
  }
}

test "the depth limit never gives a pass" {
  var prover = ShortProver(each(0, 1, 20, 64, 1000))
  expect searched(edit prover, with_roots([30, 30])) == :unsure
}

test "the largest coefficients never overflow" {
  var largest = wide.zero<4>(), prover = ShortProver(64)
  largest.add_scientific(each(1, (1 << 59) - 1), 0)
  var exact = List.filled(max_terms, largest)
  exact[7] = wide.of([u64.max_value(); 4])
  expect prover.search(exact) == :never_negative(2)
}
