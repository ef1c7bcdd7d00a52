// Shorthand that the tests of several modules share.
import big { Integer, Nat }
import sim
import ./batch { Batch }
import ./exact { Number }
import ./limbs { store }
import ./polynomial { Polynomial }
import ./range { Range }
import ./sensors
import ./short { Short, ShortRange }
import ./tolerance { Tolerance }
import ./wide { Wide }

pub const lab: [u8] = embed "../examples/lab.txt"

pub fn number(text: Str) -> Number { Number.parse(text) else panic("not a number: {text}") }

// Reads coefficients such as "1 0 -2.5", with the constant first.
pub fn curve(text: Str) -> Polynomial { Polynomial.of(text.words().map(word => number(word))) }

pub fn between(low: Str, high: Str) -> Range { Range { low: number(low), high: number(high) } }

// Lists each reading of the range that has at most that many places. It has to be within -4 to 4.
pub fn readings_in(range: Range, places: Size) -> List<Number> {
  reach = 4 * 10.pow(places)
  List
    .filled_by(2 * reach + 1, i => number("{i - reach}e-{places}"))
    .filter(reading => range.low.compare(reading) <= 0 <= range.high.compare(reading))
}

// Reads a tolerance such as "0.5% or 0.1".
pub fn amounts(text: Str) -> Tolerance {
  found = sensors.parse("sensor A\nrange 0 1\ncurve 0\nprevious 0\ntolerance {text}") catch e {
    panic("{e}")
  }

  found[0].baseline?.tolerance else panic("it has a previous curve")
}

// Returns the value of limbs in two's complement.
pub fn signed_value(limbs: [u64]) -> Integer {
  unsigned = Nat.from_limbs(limbs).to_integer()
  if not unsigned.magnitude.has_bit(64 * limbs.size - 1) { return unsigned }
  unsigned.sub(Integer.from_int(1).shl(64 * limbs.size))
}

pub fn stored_wide<n>(value: Integer) -> Wide<n> {
  var number = [u64(0); n]
  store(edit number, value)
  wide.of(number)
}

// Uniformly random limbs would almost never carry a long way.
pub type Limb = zero | one | top_bit | all_but_top_bit | all_ones | other(u64)

fn Limb.bits(self) -> u64 {
  match self {
    :zero => 0
    :one => 1
    :top_bit => u64(1) << 63
    :all_but_top_bit => u64.max_value() >> 1
    :all_ones => u64.max_value()
    :other(bits) => bits
  }
}

pub type Limbs = List<Limb> where it.size <= 4
pub data Long { negative: Bool, limbs: Limbs }

pub fn Long.integer(self) -> Integer {
  Integer.from_sign_and_magnitude(@negative, Nat.from_limbs(@limbs.map(limb => limb.bits())))
}

// Returns the product of (x - root) for each root, which is given in hundredths.
pub fn with_roots(hundredths: [Int]) -> Polynomial {
  var terms: List<Integer> = [Integer.from_int(1)]
  for root in hundredths {
    var product = [Integer.from_int(0)] + terms.map(term => term.mul_int(100))
    for i, term in terms { product[i] = product[i].sub(term.mul_int(root)) }
    terms = product
  }

  Polynomial { terms, places: 2 * hundredths.size }
}

pub fn batch_of(text: [u8]) -> Batch {
  var batch = Batch()
  batch.load(text.size, (edit room) => room.copy_from(text))
  batch
}

// Returns that many digits, each picked from these. A digit that's repeated is picked more often.
pub fn any_digits(count: Int, choices: Str) -> Text {
  List.filled_by(count, _ => "{Char(choices[Sim.below(choices.size)])}").join("")
}

// These make ties and long carries common when a number is rounded.
pub const tie_digits = "0045999"

// These have every digit, but often make zeros at either end of a number, and the largest numbers.
const edge_digits = "00000999990123456789"

// Returns a number in any of the ways that one can be written.
pub fn any_number() -> Text {
  zeros = "0".repeat(sim.one_of([0, 0, Sim.below(8), Sim.below(40)]))
  padding = "0".repeat(sim.one_of([0, 0, 0, Sim.below(20)]))
  var mantissa = "{zeros}{any_digits(1 + Sim.below(20), edge_digits)}{padding}"
  if Sim.below(4) > 0 { mantissa.insert(Sim.below(mantissa.size + 1), ".") }

  signs = ["", "-", "+"]
  exponent =
    "{sim.one_of(["e", "E"])}{sim.one_of(signs)}{any_digits(1 + Sim.below(3), edge_digits)}"
  "{sim.one_of(signs)}{mantissa}{sim.one_of(["", exponent])}"
}

pub fn exact_number(short: Short) -> Number {
  Number.scientific(Integer.from_int(short.digits), short.exponent)
}

pub fn exact_curve(shorts: [Short]) -> Polynomial {
  Polynomial.of(shorts.map(short => exact_number(short)))
}

pub fn exact_range(range: ShortRange) -> Range {
  between("{range.low}e{range.exponent}", "{range.high}e{range.exponent}")
}

// Returns a number with a sign and up to that many digits.
pub fn any_int(digits: Int) -> Int {
  limit = 10.pow(1 + Sim.below(digits))
  sim.one_of([0, limit - 1, Sim.below(limit), Sim.below(limit), Sim.below(limit)])
    * sim.one_of([1, -1])
}

pub fn any_range(digits: Int) -> ShortRange {
  (a, b) = (any_int(digits), any_int(digits))
  low = min(a, b) - Int(a == b and a > 0)
  ShortRange { low, high: max(max(a, b), low + 1), exponent: Sim.below(9) - 6 }
}

// Returns coefficients whose terms have similar sizes in the range, so that each of them matters.
pub fn any_curve(range: ShortRange, degree: Int) -> List<Short> {
  List.filled_by(degree + 1, power => {
    digits = any_int(18)
    size = "{digits.abs()}".size + power * ("{range.reach()}".size + range.exponent)
    Short { digits, exponent: max(Sim.below(3) - size, -short.max_exponent) }
  })
}
