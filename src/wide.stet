// Long integers of n limbs that need no allocation, in two's complement with the lowest limb first.
//
// The arithmetic is modulo 2^(64n). So a result is exact if it fits, whatever came before it, and
// callers choose n from a bound on their results. It works in place, since a number that's copied
// moves as one vector, which has to wait for each of its limbs to be stored.
import ./exact { ten_to }
import ./limbs

pub const max_limbs = 8

pub data Wide<n> { limbs: [u64; n] }

pub inline fn zero<n>() -> Wide<n> { Wide { limbs: [u64(0); n] } }

// Entry 2k is 10^k, and entry 2k + 1 is its negative, for each k that fits.
const powers_of_ten = List.filled_by(2 * 154, i => {
  var power = zero<max_limbs>()
  limbs.store(edit power.limbs, ten_to(i / 2).mul_int(1 - 2 * (i % 2)))
  power
})

// Adds digits * 10^exponent. If digits is 0, the exponent can be anything.
pub inline fn Wide.add_scientific(edit self, digits: Int, exponent: Int) {
  power = powers_of_ten[if digits == 0 { 0 } else { 2 * exponent + Int(digits < 0) }]
  add_product(edit @limbs, power.limbs, u64(digits.abs()))
}

pub inline fn Wide.resized<n, m>(self) -> Wide<m> {
  var resized = Wide { limbs: [@sign_limb(); m] }
  for i in 0..min(m, n) { resized.limbs[i] = @limbs[i] }
  resized
}

inline fn Wide.sign_limb(self) -> u64 { u64.wrap(Int.wrap(@limbs[n - 1]) >> 63) }

pub inline fn Wide.is_negative(self) -> Bool { @sign_limb() != 0 }

pub inline fn Wide.is_positive(self) -> Bool {
  not @is_negative() and @limbs.any(limb => limb != 0)
}

pub inline fn Wide.add(edit self, other: Wide<n>) { add_product(edit @limbs, other.limbs, 1) }

pub inline fn Wide.add_times(edit self, other: Wide<n>, factor: u64) {
  add_product(edit @limbs, other.limbs, factor)
}

inline fn add_product<n, m>(edit sum: [u64; n], other: [u64; m], factor: u64) {
  var carry: u64 = 0
  for i in 0..n {
    low = i128(other[i] *% factor) + sum[i] + carry
    sum[i] = u64.wrap(low)
    carry = other[i].mul_high(factor) +% u64.wrap(low >> 64)
  }
}

pub inline fn Wide.multiply(edit self, factor: u64) {
  var carry: u64 = 0
  for i in 0..n {
    limb = @limbs[i]
    low = i128(limb *% factor) + carry
    @limbs[i] = u64.wrap(low)
    carry = limb.mul_high(factor) +% u64.wrap(low >> 64)
  }
}

// Replaces this number with other - self.
pub inline fn Wide.subtract_from(edit self, other: Wide<n>) {
  var carry: u64 = 1
  for i in 0..n {
    total = i128(~@limbs[i]) + other.limbs[i] + carry
    @limbs[i] = u64.wrap(total)
    carry = u64.wrap(total >> 64)
  }
}

pub inline fn Wide.negate(edit self) { @subtract_from(zero<n>()) }

// Returns how many bits the largest of these numbers needs, apart from its sign.
pub inline fn bits_in<n>(numbers: [Wide<n>]) -> Int {
  for i in reverse 0..n {
    var used: u64 = 0
    for number in numbers { used |= number.limbs[i] ^ number.sign_limb() }
    if used != 0 { return 64 * i + used.bit_width() }
  }

  0
}

// Returns this number over 2^dropped, rounded down, which has to fit. If `dropped` is negative, it
// adds zeros.
pub inline fn Wide.leading_bits(self, dropped: Int) -> i128 {
  require -128 <= dropped < 64 * (n - 1)

  first = dropped >> 6
  shift = dropped & 63
  (lowest, middle, highest) = (@limb(first), @limb(first + 1), @limb(first + 2))
  low = (lowest >> shift) | ((middle <<% 1) <<% (63 - shift))
  high = (middle >> shift) | ((highest <<% 1) <<% (63 - shift))
  (i128(Int.wrap(high)) << 64) | low
}

inline fn Wide.limb(self, i: Int) -> u64 {
  if i < 0 { 0 } else if i < n { @limbs[i] } else { @sign_limb() }
}
