// Does what Prover.search does, by halving just the leading two limbs of each coefficient.
//
// Bits are only ever dropped by rounding down. So a coefficient that isn't negative here really
// isn't, and one that's below the slack really is negative. If a decision rests on one in between,
// the search says that it's unsure. Otherwise it takes the same steps as the exact one.
import big { power }
import ./short { max_terms }
import ./theory/blends { clean_is_clear, is_clear, triangle }
import ./theory/halves
import ./wide { Wide, stored_values }

// The reading that's index / 2^depth of the way across the range.
pub data RangePoint { index: Int, depth: Depth }

pub type Outcome = never_negative(pieces: Size) | negative_at(RangePoint) | unsure

// This leaves room for a sign, and for the sums of a halving at the highest degree.
const kept_bits = 127 - max_terms

// Near a touch, coefficients lose two bits at each halving, so none are left at this depth.
const max_depth = kept_bits / 2
type Depth = Int where 0 <= it <= max_depth

// A halving's averages add no error, and then it drops less than 1. So does loading a piece.
const slack = max_depth + 1

type Coefficients = [i128; max_terms]

// An upper half that waits its turn.
type Waiting { coefficients: Coefficients, start: RangePoint }

pub type ShortProver { depth_limit: Depth, stack: List<Waiting> = [] }

pub fn ShortProver.new(depth_limit: Size) -> ShortProver {
  ShortProver { depth_limit: min(depth_limit, max_depth) }
}

// Takes the exact Bernstein coefficients. Reaching the depth limit leaves it unsure.
pub inline fn ShortProver.search<n>(edit self, exact: [Wide<n>]) -> Outcome {
  claim if result is :never_negative(_) { is_clear(stored_values(exact)) }

  if exact[0].is_negative() { return :negative_at(RangePoint { index: 0, depth: 0 }) }
  if exact[exact.size - 1].is_negative() { return :negative_at(RangePoint { index: 1, depth: 0 }) }
  if not exact.any(value => value.is_negative()) {
    proof clean_is_clear(stored_values(exact))
    return :never_negative(1)
  }

  dropped = wide.bits_in(exact) - kept_bits
  proof big.power_of_two_is_monotonic(dropped + kept_bits, dropped + 127)
  var whole: Coefficients = [0; max_terms]
  for i, value in exact { whole[i] = value.leading_bits(dropped) }

  proof blends.larger_is_clear(
    whole[..exact.size],
    power(2, dropped),
    stored_values(exact),
    power(2, -dropped),
  )
  @search_doubtful(whole[..exact.size])
}

spec fn has_clean_ends(piece: [Int]) -> Bool {
  piece.size > 0 and piece[0] >= 0 and piece[piece.size - 1] >= 0
}

// Each degree gets its own copy of the loop, with no inner loops left in it.
fn ShortProver.search_doubtful(edit self, whole: [i128]) -> Outcome {
  proved require has_clean_ends(whole)
  claim if result is :never_negative(_) { is_clear(whole) }

  match whole.size {
    3 => @halve_until_settled<3>(whole)
    4 => @halve_until_settled<4>(whole)
    5 => @halve_until_settled<5>(whole)
    6 => @halve_until_settled<6>(whole)
    7 => @halve_until_settled<7>(whole)
    8 => @halve_until_settled<8>(whole)
    9 => @halve_until_settled<9>(whole)
    10 => @halve_until_settled<10>(whole)
    11 => @halve_until_settled<11>(whole)
    12 => @halve_until_settled<12>(whole)
    13 => @halve_until_settled<13>(whole)
    14 => @halve_until_settled<14>(whole)
    15 => @halve_until_settled<15>(whole)
    else => @halve_until_settled<max_terms>(whole)
  }
}

fn ShortProver.halve_until_settled<n>(edit self, whole: [i128]) -> Outcome {
  require whole.size == n
  proved require has_clean_ends(whole)
  claim if result is :never_negative(_) { is_clear(whole) }

  // Each halving makes one more piece, and a pass has cleared them all.
  claim if result is :never_negative(pieces) { pieces == halve.calls.size + 1 }

  @stack.clear()
  var piece = [i128(0); n], lower = [i128(0); n]
  copy_each(edit piece, whole)

  // The piece in hand is always doubtful.
  var index = 0, depth = 0, cleared = 0
  loop {
    invariant cleared + @stack.size == halve.calls.size
    invariant has_clean_ends(piece)
      and every half in @stack { has_clean_ends(half.coefficients[..n]) }
    invariant is_clear(whole)
      or not is_clear(piece)
      or any half in @stack { not is_clear(half.coefficients[..n]) }

    if depth >= @depth_limit { return :unsure }
    halve(edit piece, edit lower)
    (index, depth) = (2 * index, depth + 1)
    if piece[0] < 0 {
      return if piece[0] <= -slack {
        :negative_at(RangePoint { index: index + 1, depth })
      } else {
        :unsure
      }
    }

    if has_negative(lower, 0) {
      if has_negative(piece, 0) {
        var waiting = Waiting {
          coefficients: [0; max_terms],
          start: RangePoint { index: index + 1, depth },
        }

        copy_each(edit waiting.coefficients[..n], piece)
        @stack.push(waiting)
      } else {
        cleared += 1
      }

      copy_each(edit piece, lower)
    } else if has_negative(piece, 0) {
      (index, cleared) = (index + 1, cleared + 1)
    } else {
      cleared += 2
      waiting = @stack.pop() else return :never_negative(cleared)
      copy_each(edit piece, waiting.coefficients[..n])
      (index, depth) = (waiting.start.index, waiting.start.depth)
    }

    if not has_negative(piece, slack - 1) { return :unsure }
  }
}

// Puts the lower half in `lower` and keeps the upper, as Piece.halve does. Row r of the triangle is
// 2^r times too large, and here its edges are shifted back down.
inline fn halve(edit upper: [i128], edit lower: [i128]) {
  require 0 < upper.size <= max_terms, lower.size == upper.size
  spec whole = old upper
  claim if is_clear(lower) and is_clear(upper) { is_clear(whole) }
  claim lower[0] == whole[0] and lower.last() == upper[0] and upper.last() == whole.last()
  claim never allocates

  n = upper.size
  lower[0] = upper[0]
  for row in 1..n {
    invariant every k in 0..row { lower[k] == shifted_down(triangle(whole, k, 0), k) }

    // This has the row above, and then the right edge of the rows above that.
    invariant every k in 0..n { upper[k] == triangle(whole, min(row - 1, n - 1 - k), k) }

    for i in 0..n - 1 {
      invariant every k in 0..n {
        upper[k] == triangle(whole, min(if k < i { row } else { row - 1 }, n - 1 - k), k)
      }

      if i < n - row { upper[i] += upper[i + 1] }
    }

    lower[row] = shift_down(upper[0], row)
  }

  for i in 0..n - 1 { upper[i] = shift_down(upper[i], n - 1 - i) }

  proof halves.clear_by_halves(whole, lower, upper)
}

spec fn shifted_down(value: Int, bits: Int) -> Int {
  opaque

  claim result * power(2, bits) <= value and (bits > 0 or result == value)

  value.floor_div(power(2, bits))
}

inline fn shift_down(value: i128, bits: Int) -> i128 {
  require 0 <= bits < max_terms
  claim result == shifted_down(value, bits)

  value >> bits
}

// Whether a coefficient is negative even with that much added. The ends have already been tested.
inline fn has_negative(piece: [i128], added: Int) -> Bool {
  claim if added == 0 and not result and has_clean_ends(piece) { is_clear(piece) } by {
    clean_is_clear(piece)
  }

  var signs = 0
  for i in 1..piece.size - 1 { signs = with_sign_of(signs, piece[i] + added) }

  signs < 0
}

inline fn with_sign_of(signs: Int, value: i128) -> Int {
  claim (result < 0) == (signs < 0 or value < 0)

  signs | Int(value >> 64)
}

inline fn copy_each(edit to: [i128], from: [i128]) {
  require to.size == from.size
  claim to == from

  for i in 0..to.size { to[i] = from[i] }
}
