// How far a curve may drift: the greatest of some amounts, as in `0.02%FS or 0.5% or 0.1`.
import ./exact { Number }
import ./meaning { Fraction, larger }
import ./polynomial { Polynomial }
import ./range { Range }

pub table Kind          | suffix: Str {
  force                 | ""
  percent_of_force      | "%"
  percent_of_full_scale | "%FS"
}

pub data Amount { number: Number, kind: Kind } where not number.digits.negative

pub data Tolerance { amounts: List<Amount> } where amounts.size > 0

pub Tolerance is Shown {
  fn text(self) -> Text {
    @amounts.map(amount => "{amount.number}{amount.kind.suffix}").join(" or ")
  }
}

pub fn Tolerance.has_percentage(self) -> Bool { @amounts.any(amount => amount.kind is not :force) }

// The drift that this amount allows at a reading where the previous curve gives that force.
pub spec fn Amount.allowance(
  self,
  previous: Polynomial,
  range: Range,
  force: Fraction,
) -> Fraction {
  opaque
  (low, high) =
    (previous.exact().at(range.low.fraction()), previous.exact().at(range.high.fraction()))
  match @kind {
    :force => @number.fraction()
    :percent_of_force => @number.fraction().percent_of(force.abs())
    :percent_of_full_scale => @number.fraction().percent_of(larger(low.abs(), high.abs()))
  }
}

fn Amount.allowed(self, previous: Polynomial, range: Range, force: Number) -> Number {
  claim result.fraction() == @allowance(previous, range, force.fraction())

  match @kind {
    :force => @number
    :percent_of_force => @number.percent_of(force.abs())
    :percent_of_full_scale => @number.percent_of(full_scale(previous, range))
  }
}

fn full_scale(previous: Polynomial, range: Range) -> Number {
  (low, high) = (previous.at(range.low).abs(), previous.at(range.high).abs())
  if low.compare(high) < 0 { high } else { low }
}

// One of the amounts allows just that much drift, and none allows more.
pub spec fn Tolerance.allows_just(
  self,
  drift: Fraction,
  previous: Polynomial,
  range: Range,
  force: Fraction,
) -> Bool {
  (any amount in @amounts { amount.allowance(previous, range, force) == drift })
    and every amount in @amounts { not drift.is_below(amount.allowance(previous, range, force)) }
}

// Returns the drift that's allowed at a reading where the previous curve gives that force.
pub fn Tolerance.allowed(self, previous: Polynomial, range: Range, force: Number) -> Number {
  claim @allows_just(result.fraction(), previous, range, force.fraction())

  var greatest = @amounts[0].allowed(previous, range, force)
  for i in 1..@amounts.size {
    invariant any k in 0..i {
      @amounts[k].allowance(previous, range, force.fraction()) == greatest.fraction()
    }

    invariant every k in 0..i {
      not greatest.fraction().is_below(@amounts[k].allowance(previous, range, force.fraction()))
    }

    allowed = @amounts[i].allowed(previous, range, force)
    if allowed.compare(greatest) > 0 { greatest = allowed }
  }

  greatest
}
