// The leading bits of a decimal number, in binary.
import big { Integer, power }
import ./exact { ten_to }
import ./meaning { Fraction, scientific }
import ./short { Short, max_exponent, max_terms }
import ./theory/arithmetic { is_within }
import ./theory/balls { Ball, ball }

// About mantissa * 2^scale.
pub data Leading { mantissa: u64, scale: Int }

pub spec fn Leading.give_or_take(self, error: Int) -> Ball { ball(@mantissa, error, @scale) }

// The mantissa's top bit is set.
pub spec fn Leading.is_ten_to(self, exponent: Int) -> Bool {
  opaque
  @give_or_take(1).holds(scientific(1, exponent))
    and @mantissa >= 1 << 63
    and @scale + 63 == (exponent * log2_of_ten) >> 16
}

// In 65,536ths.
const log2_of_ten = 217_706

fn leading_bits_of_ten_to(exponent: Int) -> Leading {
  added = 4 * max_exponent + 64
  whole = Integer.from_int(1).shl(added).mul(ten_to(max(exponent, 0)))
  quotient = whole.div_rounded(ten_to(max(-exponent, 0)), :floor) else panic("ten isn't zero")
  dropped = quotient.magnitude.bit_length() - 64
  Leading { mantissa: quotient.magnitude.shr(dropped).limbs[0], scale: dropped - added }
}

// `halves` has the top 32 bits of each mantissa. Its spare entries let any index be read without a
// test. Without `is_right`, a proof would only know the constant as a long list of numbers.
type PowersOfTen { leading: List<Leading>, halves: [u32; 1024], is_right: ProofOnly<Bool> }
  claim @is_right and every i in 0..power_count { has_power(@leading, @halves, i) }

const power_count = 2 * max_exponent + 1
const powers_of_ten = PowersOfTen()

// This runs during the build, which stops if an entry is wrong.
fn PowersOfTen.new() -> PowersOfTen {
  var leading = List<Leading>()
  for i in 0..power_count { leading.push(leading_bits_of_ten_to(i - max_exponent)) }
  var halves = [u32(0); 1024]
  for i, entry in leading { halves[i] = u32(entry.mantissa >> 32) }

  for i in 0..power_count {
    if not leading[i].matches_ten_to(i - max_exponent) or halves[i] != leading[i].mantissa >> 32 {
      panic("these aren't the leading bits of 1e{i - max_exponent}")
    }
  }

  PowersOfTen { leading, halves, is_right: proof_only(true) }
}

spec fn has_power(leading: [Leading], halves: [u32], i: Int) -> Bool {
  opaque
  0 <= i < min(leading.size, halves.size)
    and leading[i].is_ten_to(i - max_exponent)
    and halves[i] == leading[i].mantissa >> 32
}

fn Leading.matches_ten_to(self, exponent: Int) -> Bool {
  claim if result { @is_ten_to(exponent) }

  (top, bottom) = (ten_to(max(exponent, 0)), ten_to(max(-exponent, 0)))
  @is_near(top, bottom) and @mantissa >> 63 == 1 and @scale + 63 == (exponent * log2_of_ten) >> 16
}

fn Leading.is_near(self, top: Integer, bottom: Integer) -> Bool {
  proved require bottom.value() > 0
  claim if result {
    @give_or_take(1).holds(Fraction { top: top.value(), bottom: bottom.value() })
  }

  prove power(2, max(@scale, 0)) == power(2, @scale), power(2, max(-@scale, 0)) == power(2, -@scale)
  unit = bottom.shl(max(@scale, 0))
  error = top.shl(max(-@scale, 0)).sub(unit.mul(Integer.from_i128(@mantissa)))
  error.abs().compare(unit) <= 0
}

pub fn Leading.of_ten_to(exponent: short.Exponent) -> Leading {
  claim result.is_ten_to(exponent)

  powers_of_ten.leading[exponent + max_exponent]
}

// Shifts the mantissa up until its top bit is set.
pub inline fn Leading.filled(self) -> Leading {
  spec zeros = @scale - result.scale
  claim 0 <= zeros < 64 and result.mantissa == @mantissa * power(2, zeros)
  claim if @mantissa > 0 { result.mantissa >= 1 << 63 }
  claim if @mantissa >= 1 << 61 { zeros <= 2 }

  unused = (@mantissa | 1).leading_zeros()
  Leading { mantissa: @mantissa <<% unused, scale: @scale - unused }
}

proof fn look_up(powers: PowersOfTen, exponent: Int) {
  i = exponent + max_exponent

  require 0 <= i < power_count

  claim i < powers.leading.size and powers.leading[i].is_ten_to(exponent)
  claim is_top_half(powers.halves[i], exponent)

  whole = powers.leading[i]
  balls.coarsen(
    whole.give_or_take(1),
    ball(powers.halves[i], 1, whole.scale + 32),
    scientific(1, exponent),
  )
}

spec fn is_top_half(half: u32, exponent: Int) -> Bool {
  opaque
  ball(half, 1, ((exponent * log2_of_ten) >> 16) - 31).holds(scientific(1, exponent))
}

// A zero mustn't set the scale of the terms beside it. An unknown number swamps them, and then
// nothing is cleared.
pub const scale_of_zero: i32 = -1_000_000
pub const scale_of_unknown: i32 = 1_000_000
pub const max_scale = 2000

// The number is mantissa * 2^scale, to within 2 in the mantissa. It's unknown if it isn't short.
pub spec fn is_estimate(mantissa: Int, scale: Int, number: Short?) -> Bool {
  known = number else return mantissa == 0 and scale == scale_of_unknown
  ball(mantissa, 2, scale).holds(known.fraction())
    and is_within(mantissa, (1 << 30) - 1)
    and scale_of_zero <= scale <= max_scale
}

// Returns a mantissa and a scale. `flip` is -1 if the number is negative, and else 0. An exponent
// that's above any short one's stands for an unknown number.
//
// This is written so that it can be vectorized. Its sums are all small.
pub inline fn estimate(magnitude: u64, flip: i32, exponent: i32) -> (i32, i32) {
  proved require flip == 0 or flip == -1, exponent >= -max_exponent
  claim if exponent > max_exponent { is_estimate(result.0, result.1, none) }
  claim if exponent <= max_exponent and magnitude < short.digits_limit {
    is_estimate(result.0, result.1, Short { digits: Int(magnitude) * (1 + 2 * flip), exponent })
  }

  digits = Leading { mantissa: magnitude, scale: 0 }.filled()
  half = powers_of_ten.halves[Int(min(u32.wrap(exponent +% max_exponent), 1023))]
  mantissa = i32.wrap(((digits.mantissa >> 32) * u64(half)) >> 34)
  scale = floor_log2_of_ten_to(exponent) +% i32.wrap(digits.scale) +% 35
  is_known = exponent <= max_exponent
  proof if is_known {
    look_up(powers_of_ten, exponent)
    prove scale == ((exponent * log2_of_ten) >> 16) + digits.scale + 35
    product_of_halves(magnitude, 1 + 2 * flip, digits, half, exponent)
    prove (mantissa ^ flip) -% flip == mantissa * (1 + 2 * flip)
    balls.holds_zero(2, scale_of_zero, scientific(0, exponent))
  }

  (
    if is_known { (mantissa ^ flip) -% flip } else { 0 },
    if not is_known { scale_of_unknown } else if magnitude == 0 { scale_of_zero } else { scale },
  )
}

inline fn floor_log2_of_ten_to(exponent: i32) -> i32 { (exponent *% log2_of_ten) >> 16 }

proof fn product_of_halves(magnitude: u64, sign: Int, digits: Leading, half: u32, exponent: Int) {
  mantissa = (Int(digits.mantissa >> 32) * half) >> 34
  log = (exponent * log2_of_ten) >> 16
  scale = log + digits.scale + 35

  require digits.scale <= 0, digits.mantissa == magnitude * power(2, -digits.scale)
  require is_top_half(half, exponent), sign == 1 or sign == -1

  claim ball(sign * mantissa, 2, scale).holds(scientific(sign * magnitude, exponent))
  claim 0 <= mantissa < 1 << 30

  whole = Fraction { top: magnitude, bottom: 1 }
  leading = ball(digits.mantissa >> 32, 1, digits.scale + 32)
  balls.coarsen(digits.give_or_take(0), leading, whole)
  balls.multiply(
    leading,
    1 << 32,
    whole,
    ball(half, 1, log - 31),
    1 << 32,
    scientific(1, exponent),
    ball(mantissa, 2, scale),
  )
}

// The estimates of a curve's coefficients, and then of any other numbers, up to max_terms in all.
pub data Estimates { mantissas: [i32], scales: [i32], numbers: ProofOnly<List<Short?>> }

pub spec fn Estimates.are_close(self) -> Bool {
  @mantissas.size == max_terms
    and @scales.size == max_terms
    and @numbers.size == max_terms
    and every i in 0..max_terms { is_estimate(@mantissas[i], @scales[i], @numbers[i]) }
}

pub spec fn Estimates.are_known(self, count: Int) -> Bool {
  count <= @numbers.size and every i in 0..count { @numbers[i] is not none }
}

// An unknown number counts as zero here.
pub spec fn Estimates.number(self, i: Int) -> Short {
  if 0 <= i < @numbers.size and @numbers[i] is some(known) {
    known
  } else {
    Short { digits: 0, exponent: 0 }
  }
}

pub spec fn Estimates.first(self, count: Int) -> [Short] {
  opaque

  require count >= 0
  claim result.size == count and every i in 0..count { result[i] == @number(i) }

  range_list(0, count).map(i => @number(i))
}
