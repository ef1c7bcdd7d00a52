// Long integers of n limbs that need no allocation, in two's complement with the lowest limb first.
//
// The arithmetic is modulo 2^(64n). So a result is exact if it fits, whatever came before it, and
// callers choose n from a bound on their results.
import ./exact { ten_to }
import ./limbs

pub const max_limbs = 8

pub data Wide<n> { limbs: [u64; n] }

pub inline fn zero<n>() -> Wide<n> { Wide { limbs: [u64(0); n] } }

// Returns at least the number of bits in 10^exponent.
pub fn bits_in_ten_to(exponent: Int) -> Int { ((exponent * 3402) >> 10) + 1 }

// Entry 2k is 10^k, and entry 2k + 1 is its negative, for each k that fits.
const powers_of_ten = List.filled_by(2 * 154, i => {
  var power = zero<max_limbs>()
  limbs.store(edit power.limbs, ten_to(i / 2).mul_int(1 - 2 * (i % 2)))
  power
})

// Returns digits * 10^exponent. If digits is 0, the exponent can be anything.
pub inline fn scientific<n>(digits: Int, exponent: Int) -> Wide<n> {
  power = powers_of_ten[if digits == 0 { 0 } else { 2 * exponent + Int(digits < 0) }]
  power.resized<n>().times(u64(digits.abs()))
}

pub inline fn Wide.resized<n, m>(self) -> Wide<m> {
  var resized = Wide { limbs: [@sign_limb(); m] }
  for i in 0..min(m, n) { resized.limbs[i] = @limbs[i] }
  resized
}

inline fn Wide.sign_limb(self) -> u64 { u64.wrap(Int.wrap(@limbs[n - 1]) >> 63) }

pub inline fn Wide.is_negative(self) -> Bool { @sign_limb() != 0 }

pub inline fn Wide.is_positive(self) -> Bool { not @is_negative() and self != zero<n>() }

pub inline fn Wide.add(self, other: Wide<n>) -> Wide<n> { @add_with_carry(other, 0) }

pub inline fn Wide.sub(self, other: Wide<n>) -> Wide<n> {
  var flipped = other
  for i in 0..n { flipped.limbs[i] = ~other.limbs[i] }
  @add_with_carry(flipped, 1)
}

inline fn Wide.add_with_carry(self, other: Wide<n>, carry_in: u64) -> Wide<n> {
  var sum = self, carry = carry_in
  for i in 0..n {
    total = i128(@limbs[i]) + other.limbs[i] + carry
    sum.limbs[i] = u64.wrap(total)
    carry = u64.wrap(total >> 64)
  }

  sum
}

pub inline fn Wide.abs(self) -> Wide<n> {
  if @is_negative() { zero<n>().sub(self) } else { self }
}

pub inline fn Wide.times(self, factor: u64) -> Wide<n> { @times_plus(factor, zero<n>()) }

pub inline fn Wide.times_plus(self, factor: u64, addend: Wide<n>) -> Wide<n> {
  var sum = self, carry: u64 = 0
  for i in 0..n {
    low = i128(@limbs[i] *% factor) + addend.limbs[i] + carry
    sum.limbs[i] = u64.wrap(low)
    carry = @limbs[i].mul_high(factor) +% u64.wrap(low >> 64)
  }

  sum
}

// Returns how many bits the largest of these numbers needs, apart from its sign.
pub inline fn bits_in<n>(numbers: [Wide<n>]) -> Int {
  var used = zero<n>()
  for number in numbers {
    for i in 0..n { used.limbs[i] |= number.limbs[i] ^ number.sign_limb() }
  }

  var bits = 0
  for i in 0..n {
    bits = max(bits, (64 * i + used.limbs[i].bit_width()) & -Int(used.limbs[i] != 0))
  }

  bits
}

// Returns this number over 2^dropped, rounded down, which has to fit. If `dropped` is negative, it
// adds zeros.
pub inline fn Wide.leading_bits(self, dropped: Int) -> i128 {
  require -128 <= dropped < 64 * (n - 1)

  var padded = [u64(0); n + 3]
  for i in 0..n { padded[i + 2] = @limbs[i] }
  padded[n + 2] = @sign_limb()

  first = (dropped >> 6) + 2
  shift = dropped & 63
  low = (padded[first] >> shift) | ((padded[first + 1] <<% 1) <<% (63 - shift))
  high = (padded[first + 1] >> shift) | ((padded[first + 2] <<% 1) <<% (63 - shift))
  (i128(Int.wrap(high)) << 64) | low
}
