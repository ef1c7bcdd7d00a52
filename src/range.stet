// A range of readings, which includes both of its ends.
import big { power }
import ./exact { Number }
import ./meaning { Fraction, Interval }
import ./theory/fractions

pub data Range { low: Number, high: Number } where low.compare(high) < 0

pub Range is Shown {
  fn text(self) -> Text { "{@low} to {@high}" }
}

pub fn Range.width(self) -> Number { @high.sub(@low) }

pub spec fn Range.has(self, x: Fraction) -> Bool {
  not x.is_below(@low.fraction()) and not @high.fraction().is_below(x)
}

pub spec fn is_covered(x: Fraction, parts: [Range]) -> Bool {
  any i in 0..parts.size { parts[i].has(x) }
}

pub spec fn Range.interval(self) -> Interval {
  places = max(@low.places, @high.places)
  Interval {
    low: @low.numerator() * power(10, places - @low.places),
    high: @high.numerator() * power(10, places - @high.places),
    scale: power(10, places),
  }
}

pub proof fn same_readings(range: Range) {
  readings = range.interval()
  claim readings.low < readings.high
  claim every x: Fraction { readings.has(x) == range.has(x) }

  places = max(range.low.places, range.high.places)
  big.exponents_add(10, places - range.low.places, range.low.places)
  big.exponents_add(10, places - range.high.places, range.high.places)
  fractions.same_ends(readings, range.low.fraction(), range.high.fraction())
}

pub spec fn Range.holds(self, reading: Number) -> Bool {
  not reading.is_below(@low) and not @high.is_below(reading)
}

// Returns the reading in the range that's nearest to this one.
pub fn Range.nearest(self, reading: Number) -> Number {
  claim @holds(result)

  if reading.compare(@low) < 0 { return @low }
  if reading.compare(@high) > 0 { return @high }
  reading
}

// Returns ranges that cover these parts of this one, in order and apart from each other. A deep
// piece's ends have a digit for each halving, so they're rounded outward, by under a tenth of its
// width.
pub fn Range.summarize(self, parts: [Range]) -> List<Range> {
  var widened = parts.map(part => {
    exponent = part.width().leading_exponent() - 1
    low = @nearest(part.low.rounded(exponent, :floor))
    Range { low, high: @nearest(part.high.rounded(exponent, :ceiling)) }
  })

  widened.sort_with((a, b) => a.low.compare(b.low) < 0)

  var joined = List<Range>()
  for part in take widened {
    if edit joined.last() is some(last) and part.low.compare(last.high) <= 0 {
      if part.high.compare(last.high) > 0 { last = Range { low: last.low, high: part.high } }
    } else {
      joined.push(part)
    }
  }

  joined
}
