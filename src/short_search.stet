// Does what Prover.search does, by halving just the leading two limbs of each coefficient.
//
// Bits are only ever dropped by rounding down. So a coefficient that isn't negative here really
// isn't, and one that's below the slack really is negative. If a decision rests on one in between,
// the search says that it's unsure. Otherwise it takes the same steps as the exact one.
import ./short { Degree, max_terms }
import ./wide { Wide }

// The reading that's index / 2^depth of the way across the range.
pub data Place { index: Int, depth: Depth }

pub type Outcome = never_negative(pieces: Size) | negative_at(Place) | unsure

// This leaves room for a sign, and for the sums of a halving at the highest degree.
const kept_bits = 127 - max_terms

// Near a touch, coefficients lose two bits at each halving, so none are left at this depth.
const max_depth = kept_bits / 2
type Depth = Int where 0 <= it <= max_depth

// A halving's averages add no error, and then it drops less than 1. So does loading a piece.
const slack = max_depth + 1

type Coefficients = [i128; max_terms]
type Signs = clear | doubtful | unsure

// An upper half that waits its turn.
type Waiting { coefficients: Coefficients, start: Place }

pub type ShortProver { depth_limit: Depth, stack: List<Waiting> = [] }

pub fn ShortProver.new(depth_limit: Size) -> ShortProver {
  ShortProver { depth_limit: min(depth_limit, max_depth) }
}

// Takes the exact Bernstein coefficients. Reaching the depth limit leaves it unsure.
pub inline fn ShortProver.search<n>(edit self, exact: [Wide<n>]) -> Outcome {
  if exact[0].is_negative() { return :negative_at(Place { index: 0, depth: 0 }) }
  if exact[exact.size - 1].is_negative() { return :negative_at(Place { index: 1, depth: 0 }) }
  if not exact.any(value => value.is_negative()) { return :never_negative(1) }

  dropped = wide.bits_in(exact) - kept_bits
  var whole: Coefficients = [0; max_terms]
  for i, value in exact { whole[i] = value.leading_bits(dropped) }
  @search_doubtful(whole, exact.size - 1)
}

// The lower degrees each get a copy of the loop, which keeps its coefficients in registers.
simd fn ShortProver.search_doubtful(edit self, whole: Coefficients, degree: Degree) -> Outcome {
  match degree {
    2 => @halve_until_settled<3>(whole, 2)
    3 => @halve_until_settled<4>(whole, 3)
    4 => @halve_until_settled<5>(whole, 4)
    5 => @halve_until_settled<6>(whole, 5)
    else => @halve_until_settled<max_terms>(whole, degree)
  }
}

inline fn ShortProver.halve_until_settled<n>(
  edit self,
  whole: Coefficients,
  degree: Degree,
) -> Outcome {
  @stack.clear()
  var piece = [i128(0); n], lower = [i128(0); n]
  piece.copy_from(whole[..n])

  // The piece in hand is always doubtful.
  var index = 0, depth = 0, cleared: Size = 0
  loop {
    if depth >= @depth_limit { return :unsure }
    halve(edit piece, edit lower, degree)
    (index, depth) = (2 * index, depth + 1)
    middle = Place { index: index + 1, depth }
    if piece[0] < 0 {
      return if piece[0] <= -slack { :negative_at(middle) } else { :unsure }
    }

    match (signs(lower, degree), signs(piece, degree)) {
      (:unsure, _) | (_, :unsure) => return :unsure
      (:clear, :doubtful) => (index, cleared) = (index + 1, cleared + 1)
      (:doubtful, :clear) => (piece, cleared) = (copy lower, cleared + 1)
      (:doubtful, :doubtful) => {
        var waiting = Waiting { coefficients: whole, start: middle }
        waiting.coefficients[..n].copy_from(piece)
        @stack.push(waiting)
        piece = copy lower
      }
      (:clear, :clear) => {
        cleared += 2
        waiting = @stack.pop() else return :never_negative(cleared)
        piece.copy_from(waiting.coefficients[..n])
        (index, depth) = (waiting.start.index, waiting.start.depth)
      }
    }
  }
}

// Puts the lower half in `lower` and keeps the upper, as Piece.halve does. Row r of the triangle is
// 2^r times too large, and here its edges are shifted back down.
inline fn halve<n>(edit upper: [i128; n], edit lower: [i128; n], degree: Degree) {
  lower[0] = upper[0]
  for row in 1..=degree {
    for i in 0..=degree - row { upper[i] += upper[i + 1] }
    lower[row] = upper[0] >> row
  }

  for i in 0..degree { upper[i] >>= degree - i }
}

// A piece's ends have already been tested.
inline fn signs<n>(piece: [i128; n], degree: Degree) -> Signs {
  var negative = 0, surely_negative = 0
  for i in 1..degree {
    negative |= Int(piece[i] >> 64)
    surely_negative |= Int((piece[i] + (slack - 1)) >> 64)
  }

  if negative >= 0 { :clear } else if surely_negative < 0 { :doubtful } else { :unsure }
}
