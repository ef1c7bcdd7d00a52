// Does what Prover.search does, by halving just the leading two limbs of each coefficient.
//
// Bits are only ever dropped by rounding down. So a coefficient that isn't negative here really
// isn't, and one that's below the slack really is negative. If a decision rests on one in between,
// the search says that it's unsure. Otherwise it takes the same steps as the exact one.
import ./short { max_terms }
import ./wide { Wide }

// The reading that's index / 2^depth of the way across the range.
pub data Place { index: Int, depth: Depth }

pub type Outcome = never_negative(pieces: Size) | negative_at(Place) | unsure

// This leaves room for a sign, and for the sums of a halving at the highest degree.
const kept_bits = 127 - max_terms

// Near a touch, coefficients lose two bits at each halving, so none are left at this depth.
const max_depth = kept_bits / 2
type Depth = Int where 0 <= it <= max_depth

// A halving's averages add no error, and then it drops less than 1. So does loading a piece.
const slack = max_depth + 1

type Coefficients = [i128; max_terms]

// An upper half that waits its turn.
type Waiting { coefficients: Coefficients, start: Place }

pub type ShortProver { depth_limit: Depth, stack: List<Waiting> = [] }

pub fn ShortProver.new(depth_limit: Size) -> ShortProver {
  ShortProver { depth_limit: min(depth_limit, max_depth) }
}

// Takes the exact Bernstein coefficients. Reaching the depth limit leaves it unsure.
pub inline fn ShortProver.search<n>(edit self, exact: [Wide<n>]) -> Outcome {
  if exact[0].is_negative() { return :negative_at(Place { index: 0, depth: 0 }) }
  if exact[exact.size - 1].is_negative() { return :negative_at(Place { index: 1, depth: 0 }) }
  if not exact.any(value => value.is_negative()) { return :never_negative(1) }

  dropped = wide.bits_in(exact) - kept_bits
  var whole: Coefficients = [0; max_terms]
  for i, value in exact { whole[i] = value.leading_bits(dropped) }
  @search_doubtful(whole[..exact.size])
}

// Each degree gets its own copy of the loop, with no inner loops left in it.
fn ShortProver.search_doubtful(edit self, whole: [i128]) -> Outcome {
  match whole.size {
    3 => @halve_until_settled<3>(whole)
    4 => @halve_until_settled<4>(whole)
    5 => @halve_until_settled<5>(whole)
    6 => @halve_until_settled<6>(whole)
    7 => @halve_until_settled<7>(whole)
    8 => @halve_until_settled<8>(whole)
    9 => @halve_until_settled<9>(whole)
    10 => @halve_until_settled<10>(whole)
    11 => @halve_until_settled<11>(whole)
    12 => @halve_until_settled<12>(whole)
    13 => @halve_until_settled<13>(whole)
    14 => @halve_until_settled<14>(whole)
    15 => @halve_until_settled<15>(whole)
    else => @halve_until_settled<max_terms>(whole)
  }
}

fn ShortProver.halve_until_settled<n>(edit self, whole: [i128]) -> Outcome {
  require whole.size == n

  // Each halving makes one more piece, and a pass has cleared them all.
  claim if result is :never_negative(pieces) { pieces == halve.calls.size + 1 }

  @stack.clear()
  var piece = [i128(0); n], lower = [i128(0); n]
  for i in 0..n { piece[i] = whole[i] }

  // The piece in hand is always doubtful.
  var index = 0, depth = 0, cleared = 0
  loop {
    invariant cleared + @stack.size == halve.calls.size

    if depth >= @depth_limit { return :unsure }
    halve(edit piece, edit lower)
    (index, depth) = (2 * index, depth + 1)
    if piece[0] < 0 {
      return if piece[0] <= -slack {
        :negative_at(Place { index: index + 1, depth })
      } else {
        :unsure
      }
    }

    if has_negative(lower, 0) {
      if has_negative(piece, 0) {
        var waiting = Waiting {
          coefficients: [0; max_terms],
          start: Place { index: index + 1, depth },
        }

        for i in 0..n { waiting.coefficients[i] = piece[i] }
        @stack.push(waiting)
      } else {
        cleared += 1
      }

      for i in 0..n { piece[i] = lower[i] }
    } else if has_negative(piece, 0) {
      (index, cleared) = (index + 1, cleared + 1)
    } else {
      cleared += 2
      waiting = @stack.pop() else return :never_negative(cleared)
      for i in 0..n { piece[i] = waiting.coefficients[i] }
      (index, depth) = (waiting.start.index, waiting.start.depth)
    }

    if not has_negative(piece, slack - 1) { return :unsure }
  }
}

// Puts the lower half in `lower` and keeps the upper, as Piece.halve does. Row r of the triangle is
// 2^r times too large, and here its edges are shifted back down.
inline fn halve<n>(edit upper: [i128; n], edit lower: [i128; n]) {
  claim never allocates

  lower[0] = upper[0]
  for row in 1..n {
    for i in 0..n - 1 {
      if i < n - row { upper[i] += upper[i + 1] }
    }

    lower[row] = upper[0] >> row
  }

  for i in 0..n - 1 { upper[i] >>= n - 1 - i }
}

// Whether a coefficient is negative even with that much added. The ends have already been tested.
inline fn has_negative<n>(piece: [i128; n], added: Int) -> Bool {
  var signs = 0
  for i in 1..n - 1 { signs |= Int((piece[i] + added) >> 64) }
  signs < 0
}
