// Long integers of n limbs that need no allocation, in two's complement with the lowest limb first.
//
// The arithmetic is modulo 2^(64n). So a result is exact if it fits, whatever came before it, and
// callers choose n from a bound on their results. It works in place, since a number that's copied
// moves as one vector, which has to wait for each of its limbs to be stored.
import big { limbs_value, power }
import ./exact { ten_to }
import ./limbs
import ./theory/halves { has_bits }
import ./theory/sizes
import ./theory/twos_complement { next_limb, radix, sign_of, signed }
import ./theory/windows { is_rounded_down, padding }

pub const max_limbs = 8

// What the arithmetic would have given if it never wrapped.
spec data Unwrapped { value: Int, wraps: Int }

pub type Wide<n> { pub readonly limbs: [u64; n], unwrapped: ProofOnly<Unwrapped> }
  claim limbs_value(@limbs) + @unwrapped.wraps * radix(n) == @unwrapped.value

pub spec fn Wide.exact(self) -> Int { @unwrapped.value }

pub spec fn Wide.fits(self) -> Bool { twos_complement.fits(@exact(), n) }

pub proof fn limbs_are_exact<n>(number: Wide<n>) {
  claim if number.fits() { signed(number.limbs) == number.exact() }

  if number.fits() {
    twos_complement.exact_if_fits(number.limbs, number.exact(), number.unwrapped.wraps)
  }
}

pub spec fn stored_values<n>(numbers: [Wide<n>]) -> [Int] {
  opaque

  claim result.size == numbers.size
  claim every i in 0..numbers.size { result[i] == signed(numbers[i].limbs) }

  numbers.map(number => signed(number.limbs))
}

pub spec fn exact_values<n>(numbers: [Wide<n>]) -> [Int] {
  opaque

  claim result.size == numbers.size
  claim every i in 0..numbers.size { result[i] == numbers[i].exact() }

  numbers.map(number => number.exact())
}

pub proof fn all_are_exact<n>(numbers: [Wide<n>], limit: Int) {
  require sizes.all_within(exact_values(numbers), limit), 2 * limit < radix(n)
  claim stored_values(numbers) == exact_values(numbers)
}

pub inline fn of<n>(limbs: [u64; n]) -> Wide<n> {
  claim result.limbs == limbs and result.exact() == signed(limbs)

  Wide { limbs, unwrapped: proof_only(Unwrapped { value: signed(limbs), wraps: -sign_of(limbs) }) }
}

pub inline fn zero<n>() -> Wide<n> {
  claim result.exact() == 0

  of([u64(0); n])
}

// Entry 2k is 10^k, and entry 2k + 1 is its negative, for each k that fits.
const powers_of_ten = signed_powers_of_ten(2 * 154)

fn signed_powers_of_ten(count: Size) -> List<Wide<max_limbs>> {
  claim every i in 0..result.size { result[i].exact() == power(10, i / 2) * (1 - 2 * (i % 2)) }

  var powers = List<Wide<max_limbs>>()
  for i in 0..count { powers.push(signed_power_of_ten(i)) }
  powers
}

fn signed_power_of_ten(i: Size) -> Wide<max_limbs> {
  claim result.exact() == power(10, i / 2) * (1 - 2 * (i % 2))

  var number = [u64(0); max_limbs]
  limbs.store(edit number, ten_to(i / 2).mul_int(1 - 2 * (i % 2)))
  of(number)
}

// Adds digits * 10^exponent. If digits is 0, the exponent can be anything.
pub inline fn Wide.add_scientific(edit self, digits: Int, exponent: Int) {
  claim @exact() == (old self).exact() + digits * power(10, exponent)

  index = if digits == 0 { 0 } else { 2 * exponent + Int(digits < 0) }
  @add_times(powers_of_ten[index], u64(digits.abs()))
}

pub inline fn Wide.resized<n, m>(self) -> Wide<m> {
  claim if @fits() and m >= n { signed(result.limbs) == @exact() }

  var resized = [@sign_limb(); m]
  for i in 0..min(m, n) { resized[i] = @limbs[i] }
  proof if m >= n {
    twos_complement.sign_extended(resized, n)
    limbs_are_exact(self)
  }

  of(resized)
}

inline fn Wide.sign_limb(self) -> u64 {
  claim result == padding(@limbs)

  u64.wrap(Int.wrap(@limbs[n - 1]) >> 63)
}

pub inline fn Wide.is_negative(self) -> Bool {
  claim result == (signed(@limbs) < 0)
  claim if @fits() { result == (@exact() < 0) }

  @sign_limb() != 0
}

pub inline fn Wide.is_positive(self) -> Bool {
  claim if @fits() { result == (@exact() > 0) }

  not @is_negative() and @limbs.any(limb => limb != 0)
}

pub inline fn Wide.add(edit self, other: Wide<n>) {
  claim @exact() == (old self).exact() + other.exact()

  @add_times(other, 1)
}

// The other number may be wider.
pub inline fn Wide.add_times<n, m>(edit self, other: Wide<m>, factor: u64) {
  claim @exact() == (old self).exact() + other.exact() * factor

  _carry = add_product(edit @limbs, other.limbs, factor)
  @unwrapped = proof_only(
    Unwrapped {
      value: @unwrapped.value + other.exact() * factor,
      wraps: @unwrapped.wraps
        + _carry
        + (limbs_value(other.limbs[n..]) + other.unwrapped.wraps * radix(m - n)) * factor,
    }
  )
}

// Returns the carry out of the top limb.
inline fn add_product(edit sum: [u64], other: [u64], factor: u64) -> u64 {
  require other.size >= sum.size
  claim limbs_value(sum) + result * radix(sum.size)
    == limbs_value(old sum) + limbs_value(other[..sum.size]) * factor

  var carry: u64 = 0
  for i in 0..sum.size {
    invariant limbs_value(sum[..i]) + carry * radix(i)
      == limbs_value((old sum)[..i]) + limbs_value(other[..i]) * factor

    spec before = sum[..i]
    (sum[i], carry) = multiply_add(other[i], factor, sum[i], carry)
    prove sum[..i] == before
    proof {
      next_limb(sum, i)
      next_limb(old sum, i)
      next_limb(other, i)
    }
  }

  carry
}

pub inline fn Wide.multiply(edit self, factor: u64) {
  claim @exact() == (old self).exact() * factor

  _carry = multiply_limbs(edit @limbs, factor)
  @unwrapped = proof_only(
    Unwrapped { value: @unwrapped.value * factor, wraps: @unwrapped.wraps * factor + _carry }
  )
}

inline fn multiply_limbs(edit number: [u64], factor: u64) -> u64 {
  claim limbs_value(number) + result * radix(number.size) == limbs_value(old number) * factor

  var carry: u64 = 0
  for i in 0..number.size {
    invariant limbs_value(number[..i]) + carry * radix(i) == limbs_value((old number)[..i]) * factor

    (number[i], carry) = multiply_add(number[i], factor, 0, carry)
    proof {
      next_limb(number, i)
      next_limb(old number, i)
    }
  }

  carry
}

// Returns the low limb and the high one.
inline fn multiply_add(limb: u64, factor: u64, added: u64, carry: u64) -> (u64, u64) {
  claim Int(result.0) + Int(result.1) * (1 << 64) == Int(limb) * factor + added + carry

  low = i128(limb *% factor) + added + carry
  (u64.wrap(low), limb.mul_high(factor) +% u64.wrap(low >> 64))
}

// Replaces this number with other - self.
pub inline fn Wide.subtract_from(edit self, other: Wide<n>) {
  claim @exact() == other.exact() - (old self).exact()

  _carry = add_to_complement(edit @limbs, other.limbs)
  @unwrapped = proof_only(
    Unwrapped {
      value: other.exact() - @unwrapped.value,
      wraps: other.unwrapped.wraps - @unwrapped.wraps + _carry - 1,
    }
  )
}

inline fn add_to_complement(edit number: [u64], other: [u64]) -> u64 {
  require other.size == number.size
  claim limbs_value(number) + (Int(result) - 1) * radix(number.size)
    == limbs_value(other) - limbs_value(old number)

  var carry: u64 = 1
  for i in 0..number.size {
    invariant limbs_value(number[..i]) + (Int(carry) - 1) * radix(i)
      == limbs_value(other[..i]) - limbs_value((old number)[..i])

    spec before = number[..i]
    total = i128(~number[i]) + other[i] + carry
    number[i] = u64.wrap(total)
    carry = u64.wrap(total >> 64)
    prove number[..i] == before, total == number[i] + carry * (1 << 64)
    proof {
      next_limb(number, i)
      next_limb(old number, i)
      next_limb(other, i)
    }
  }

  carry
}

pub inline fn Wide.negate(edit self) {
  claim @exact() == -(old self).exact()

  @subtract_from(zero<n>())
}

// Returns how many bits the largest of these numbers needs, apart from its sign.
pub inline fn bits_in<n>(numbers: [Wide<n>]) -> Int {
  claim result >= 0 and every k in 0..numbers.size { has_bits(signed(numbers[k].limbs), result) }

  for i in reverse 0..n {
    invariant i > 0
    invariant every k in 0..numbers.size {
      every j in i..n { numbers[k].limbs[j] == padding(numbers[k].limbs) }
    }

    used = bits_used(numbers, i)
    if used == 0 and i > 0 { continue }

    proof sizes.is_below_its_width(used)
    prove every k in 0..numbers.size {
      has_bits(signed(numbers[k].limbs), 64 * i + used.bit_width())
    } by {
      windows.bits_by_top_limb(numbers[k].limbs, i, used.bit_width())
    }

    return 64 * i + used.bit_width()
  }

  never
}

// The bits of limb i that differ from the sign, in any of the numbers.
inline fn bits_used<n>(numbers: [Wide<n>], i: Size) -> u64 {
  require i < n
  claim every k in 0..numbers.size { numbers[k].limbs[i] ^ padding(numbers[k].limbs) <= result }

  var used: u64 = 0
  for number in numbers { used |= number.limbs[i] ^ number.sign_limb() }

  used
}

// Returns this number over 2^dropped, rounded down, which has to fit. If `dropped` is negative, it
// adds zeros.
pub inline fn Wide.leading_bits(self, dropped: Int) -> i128 {
  require -128 <= dropped < 64 * (n - 1)
  proved require dropped + 127 >= 0, has_bits(signed(@limbs), dropped + 127)
  claim is_rounded_down(result, signed(@limbs), dropped)

  first = dropped >> 6
  shift = dropped & 63
  kept = window(@limb(first), @limb(first + 1), @limb(first + 2), shift)
  proof windows.window_is_leading(kept, @limbs, first, shift)
  kept
}

inline fn window(lowest: u64, middle: u64, highest: u64, shift: Int) -> i128 {
  require 0 <= shift < 64
  claim windows.is_window(result, windows.three_limbs(lowest, middle, highest), shift)

  low = straddling(lowest, middle, shift)
  high = straddling(middle, highest, shift)
  proof windows.window_by_limbs(low, high, lowest, middle, highest, shift)
  (i128(Int.wrap(high)) << 64) + low
}

// Returns 64 bits of two limbs, from that one up.
inline fn straddling(low: u64, high: u64, shift: Int) -> u64 {
  require 0 <= shift < 64
  claim windows.straddles(result, low, high, shift)

  (low >> shift) | ((high <<% 1) <<% (63 - shift))
}

inline fn Wide.limb(self, i: Int) -> u64 {
  claim result == windows.limb_at(@limbs, i)

  if i < 0 { 0 } else if i < n { @limbs[i] } else { @sign_limb() }
}
