// Exact arithmetic on a curve with short coefficients, in long integers of a fixed width.
//
// With readings counted in units of 10^reading_exponent, and forces in units of 10^exponent, every
// coefficient is whole.
import big
import ./meaning { Fraction, cleared, scientific }
import ./short { Degree, Short, ShortRange, curve_of, max_exponent, max_terms }
import ./theory/algebra { moved, partly_moved, stretched }
import ./theory/arithmetic { is_within }
import ./theory/blends { kept_left, triangle }
import ./theory/forms { factorial, form, weighted }
import ./theory/fractions
import ./theory/rescaling { are_in_units }
import ./theory/sizes { terms_are_within }
import ./theory/twos_complement
import ./wide { Wide, exact_values }

// Finds the units for some curves, and how large their terms get.
pub type Units {
  pub readonly reading_exponent: Int,
  reading_bits: Int,
  pub readonly exponent: Int = 1 << 20,
  top: Int = -(1 << 40),  // Of the largest term, in 1,024ths of a bit.
}
  claim @reading_bits >= 0

pub spec fn Units.reading(self) -> Fraction { scientific(1, @reading_exponent) }
pub spec fn Units.force(self) -> Fraction { scientific(1, @exponent) }

pub spec fn Units.term(self, coefficient: Short, power: Int) -> Int {
  coefficient.digits * big.power(10, coefficient.exponent + power * @reading_exponent - @exponent)
}

pub spec fn Units.terms(self, curve: [Short]) -> [Int] {
  opaque

  claim result.size == curve.size
  claim every i in 0..curve.size { result[i] == @term(curve[i], i) }

  range_list(0, curve.size).map(i => @term(curve[i], i))
}

// Limits on the magnitudes of a reading, and of a term that's covered.
pub spec fn Units.reach(self) -> Int { big.power(2, @reading_bits) }
pub spec fn Units.term_bits(self) -> Int { ((@top - bits_per_digit * @exponent) >> 10) + 1 }
pub spec fn Units.largest(self) -> Int { big.power(2, @term_bits()) }

pub spec fn Units.suit(self, range: ShortRange) -> Bool {
  @reading_exponent == range.exponent and -@reach() <= range.low and range.high <= @reach()
}

spec fn Units.covers_term(self, coefficient: Short, power: Int) -> Bool {
  exponent = coefficient.exponent + power * @reading_exponent
  bits = u64(coefficient.digits.abs()).bit_width() + power * @reading_bits
  coefficient.digits == 0
    or (@exponent <= exponent and 1024 * bits + bits_per_digit * exponent <= @top)
}

pub spec fn Units.covers(self, curve: [Short]) -> Bool {
  every power in 0..curve.size { @covers_term(curve[power], power) }
}

// 10 is a little under 2^(3402 / 1024).
const bits_per_digit = 3402

// No reading's magnitude is above reach * 10^reading_exponent.
pub inline fn Units.new(reach: Int, reading_exponent: Int) -> Units {
  claim result.reading_exponent == reading_exponent and reach < result.reach()

  proof if reach >= 0 { sizes.is_below_its_width(u64(reach)) }
  Units { reading_exponent, reading_bits: u64(reach).bit_width() }
}

pub inline fn Units.cover(edit self, curve: [Short]) {
  claim @covers(curve)
  claim @exponent <= old @exponent and @top >= old @top
  claim @reading_exponent == old @reading_exponent and @reading_bits == old @reading_bits

  for power, coefficient in curve {
    if coefficient.digits == 0 { continue }
    exponent = coefficient.exponent + power * @reading_exponent
    bits = u64(coefficient.digits.abs()).bit_width() + power * @reading_bits
    @exponent = min(@exponent, exponent)
    @top = max(@top, 1024 * bits + bits_per_digit * exponent)
  }
}

// The width that holds a sign, and the sum of 256 of the largest term. That's enough for the value
// of a slope, or of two curves and a tolerance together.
pub inline fn Units.bits_for_values(self) -> Int {
  ((@top - bits_per_digit * @exponent) >> 10) + 10
}

pub spec fn Units.have_room(self, degree: Int, width: Int) -> Bool {
  512 * @largest() * factorial(degree) <= twos_complement.radix(width)
}

// A Bernstein coefficient is degree! times an average of such values. A test for a flat curve adds
// them all up.
pub inline fn Units.bits_for_bernstein(self, degree: Degree) -> Int {
  claim every width in 1..wide.max_limbs + 1 {
    if result <= 64 * width { @have_room(degree, width) }
  } by {
    prove factorials[degree] == factorial(degree), factorials[degree].bit_width() <= 41
    has_room(self, factorials[degree].bit_width(), width)
  }

  @bits_for_values() + factorials[degree].bit_width()
}

const factorials = factorials_below(max_terms)

fn factorials_below(count: Size) -> List<u64> {
  claim result.size == count and every n in 0..count { result[n] == factorial(n) }

  var found = List<u64>()
  for n in 0..count {
    found.push(if n == 0 { 1 } else { u64(n) * found[n - 1] })
  }

  found
}

// Adds the coefficient of that power, times a small factor. These units have to cover it.
pub inline fn Units.add_term<n>(
  self,
  edit sum: Wide<n>,
  coefficient: Short,
  power: Int,
  factor: Int,
) {
  claim sum.exact() == (old sum).exact() + factor * @term(coefficient, power)

  sum.add_scientific(
    factor * coefficient.digits,
    coefficient.exponent + power * @reading_exponent - @exponent,
  )
}

// Adds each of the curve's coefficients to its term, times a small factor.
pub inline fn Units.add_terms<n>(self, edit terms: [Wide<n>], curve: [Short], factor: Int) {
  claim every i in 0..terms.size {
    terms[i].exact() == (old terms)[i].exact() + factor * algebra.term(@terms(curve), i)
  }

  for power, coefficient in curve { @add_term(edit terms[power], coefficient, power, factor) }
}

// Turns the terms of a polynomial into its Bernstein coefficients over the range, times degree!. It
// takes the same steps as bernstein.coefficients.
pub inline fn to_bernstein<n>(edit terms: [Wide<n>], range: ShortRange) {
  spec given = exact_values(old terms)
  proved require terms.size > 0
  claim exact_values(terms) == form(given, range.counted())

  // Moving the origin to a negative reading is moving it to a positive one, in a mirror.
  proof {
    algebra.not_moved(given)
    algebra.moved_in_a_mirror(given, range.low)
  }

  if range.low != 0 {
    if range.low < 0 { mirror(edit terms) }
    move_origin(edit terms, u64(range.low.abs()))
    if range.low < 0 { mirror(edit terms) }
  }

  stretch_and_weigh(edit terms, u64(range.high - range.low))
  add_neighbors(edit terms)
  prove every i in 0..terms.size { big.power(1, i) == 1 }
  proof forms.left_edge_is_form(exact_values(terms), given, given, range.counted())
}

inline fn mirror<n>(edit terms: [Wide<n>]) {
  claim exact_values(terms) == stretched(exact_values(old terms), -1)

  prove every k in 0..terms.size { big.power(-1, k) == 1 - 2 * (k % 2) }
  for pair in 0..terms.size / 2 {
    invariant every k in 0..terms.size {
      terms[k].exact() == (old terms)[k].exact() * if k < 2 * pair and k % 2 == 1 { -1 } else { 1 }
    }

    terms[2 * pair + 1].negate()
  }
}

inline fn move_origin<n>(edit terms: [Wide<n>], origin: u64) {
  spec given = exact_values(old terms)
  proved require terms.size > 0
  claim exact_values(terms) == moved(given, origin)

  degree = terms.size - 1
  for done in 0..degree {
    invariant exact_values(terms) == partly_moved(given, origin, done)

    proof algebra.one_more_division(given, origin, done)
    spec before = partly_moved(given, origin, done)
    spec after = partly_moved(given, origin, done + 1)
    for i in reverse done..degree {
      invariant every k in 0..terms.size {
        terms[k].exact() == if k < i { before[k] } else { after[k] }
      }

      terms[i].add_times(terms[i + 1], origin)
    }
  }

  proof algebra.divisions_move(given, origin, degree)
}

inline fn stretch_and_weigh<n>(edit terms: [Wide<n>], width: u64) {
  spec wanted = weighted(stretched(exact_values(old terms), width))
  claim exact_values(terms) == wanted

  degree = terms.size - 1
  for i in 0..terms.size {
    invariant every k in 0..terms.size {
      terms[k].exact() == if k < i { wanted[k] } else { (old terms)[k].exact() }
    }

    weight = factorials[i] * factorials[degree - i]
    prove factorials[i] == factorial(i), factorials[degree - i] == factorial(degree - i)
    multiply_by_power(edit terms[i], weight, width, i)
  }
}

// Gathers as many factors as fit in a word for each long multiplication.
inline fn multiply_by_power<n>(edit number: Wide<n>, weight: u64, base: u64, exponent: Size) {
  claim number.exact() == (old number).exact() * weight * big.power(base, exponent)

  var factor = weight
  for _done in 0..exponent {
    if factor.mul_high(base) != 0 { number.multiply(replace(edit factor, 1)) }
    factor *= base
  }

  number.multiply(factor)
}

inline fn add_neighbors<n>(edit terms: [Wide<n>]) {
  spec given = exact_values(old terms)
  claim every k in 0..terms.size { terms[k].exact() == triangle(given, k, 0) }

  for row in 1..terms.size {
    for i in reverse row..terms.size {
      invariant every k in 0..terms.size {
        terms[k].exact() == kept_left(given, if k < i { row - 1 } else { row }, k)
      }

      terms[i].add(terms[i - 1])
    }
  }
}

// A constant's Bernstein coefficients are all the same. This turns it into them, times degree!.
pub inline fn constant_to_bernstein<n>(edit constant: Wide<n>, degree: Degree) {
  claim constant.exact() == (old constant).exact() * factorial(degree)

  prove factorials[degree] == factorial(degree)
  constant.multiply(factorials[degree])
}

// Turns a zero into the curve's value, at a reading that these units allow for.
pub fn Units.evaluate<n>(self, edit value: Wide<n>, curve: [Short], reading: Int) {
  proved require value.exact() == 0
  claim value.exact() == cleared(@terms(curve), reading, 1)

  // At a negative reading, it's the mirror image's value at a positive one.
  for power, coefficient in reverse curve {
    spec rest = cleared(@terms(curve)[power..], reading, 1)

    invariant value.exact() == if reading < 0 and power % 2 == 1 { -rest } else { rest }

    proof arithmetic.power_of_one(curve.size - power - 1)
    prove @terms(curve)[power..][1..] == @terms(curve)[power + 1..]
    value.multiply(u64(reading.abs()))
    @add_term(edit value, coefficient, power, 1 - 2 * (power & Int(reading < 0)))
  }
}

pub proof fn covered_terms(units: Units, curve: [Short]) {
  require units.covers(curve)
  claim terms_are_within(units.terms(curve), units.reach(), units.largest())
  claim are_in_units(units.terms(curve), curve_of(curve), units.reading(), units.force())

  prove every i in 0..curve.size {
    is_within(units.terms(curve)[i] * big.power(units.reach(), i), units.largest())
  } by {
    covered_term(units, curve[i], i)
  }

  (reading, force, degree) = (units.reading(), units.force(), curve.size - 1)
  prove every i in 0..curve.size {
    curve_of(curve).terms[i] * force.bottom * big.power(reading.top, i)
        * big.power(reading.bottom, degree - i)
      == units.terms(curve)[i]
        * (force.top * curve_of(curve).scale * big.power(reading.bottom, degree))
  } by {
    if curve[i].digits != 0 {
      rescaling.count_zeros(
        curve[i].exponent,
        max_exponent,
        units.reading_exponent,
        units.exponent,
        i,
        degree,
      )
    }
  }
}

proof fn covered_term(units: Units, coefficient: Short, i: Int) {
  require i >= 0, units.covers_term(coefficient, i)
  claim is_within(units.term(coefficient, i) * big.power(units.reach(), i), units.largest())

  if coefficient.digits == 0 { return }
  magnitude = u64(coefficient.digits.abs())
  sizes.is_below_its_width(magnitude)
  zeros = coefficient.exponent + i * units.reading_exponent - units.exponent
  sizes.term_is_within(
    coefficient.digits,
    magnitude.bit_width(),
    zeros,
    units.reading_bits,
    i,
    units.term_bits(),
  )
}

// What `evaluate` finds is the curve's value, and isn't too large.
pub proof fn covered_value(units: Units, curve: [Short], reading: Int) {
  require units.covers(curve), is_within(reading, units.reach()), curve.size <= max_terms

  value = cleared(units.terms(curve), reading, 1)
  claim is_within(value, max_terms * units.largest())
  claim scientific(value, units.exponent)
    .equals(curve_of(curve).at(scientific(reading, units.reading_exponent)))

  covered_terms(units, curve)
  sizes.value_is_within(units.terms(curve), reading, units.reach(), units.largest(), 0)
  arithmetic.power_of_one(curve.size - 1)
  rescaling.value_in_units(
    units.terms(curve),
    curve_of(curve),
    units.reading(),
    units.force(),
    scientific(reading, units.reading_exponent),
    Fraction { top: reading, bottom: 1 },
  )
}

pub proof fn covered_constant(units: Units, constant: Short) {
  require units.covers([constant])
  claim is_within(units.term(constant, 0), units.largest())
  claim scientific(units.term(constant, 0), units.exponent).equals(constant.fraction())

  covered_term(units, constant, 0)
  if constant.digits != 0 {
    fractions.more_zeros(constant.digits, constant.exponent, units.exponent)
  }
}

// The width has room for 256 * 2^extra of the largest term.
pub proof fn has_room(units: Units, extra: Int, width: Int) {
  require extra >= 0, max(units.term_bits(), 0) + 9 + extra <= 64 * width
  claim 512 * units.largest() * big.power(2, extra) <= twos_complement.radix(width)

  bits = max(units.term_bits(), 0)
  big.limb_place_value(width)
  big.power_of_two_is_shift(9)
  big.exponents_add(2, bits, 9)
  big.exponents_add(2, bits + 9, extra)
  big.power_of_two_is_monotonic(bits + 9 + extra, 64 * width)
}
