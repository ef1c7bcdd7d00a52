// A range of readings, which includes both of its ends.
import big { power }
import ./exact { Number }
import ./meaning { Fraction, Interval }
import ./theory/arithmetic { keeps_order }

pub data Range { low: Number, high: Number } where low.compare(high) < 0

pub Range is Shown {
  fn text(self) -> Text { "{@low} to {@high}" }
}

pub fn Range.width(self) -> Number { @high.sub(@low) }

pub spec fn Range.interval(self) -> Interval {
  places = max(@low.places, @high.places)
  Interval {
    low: @low.numerator() * power(10, places - @low.places),
    high: @high.numerator() * power(10, places - @high.places),
    scale: power(10, places),
  }
}

pub spec fn Range.holds(self, reading: Number) -> Bool {
  not reading.is_below(@low) and not @high.is_below(reading)
}

// Returns the reading in the range that's nearest to this one.
pub fn Range.nearest(self, reading: Number) -> Number {
  claim @holds(result)

  if reading.compare(@low) < 0 { return @low }
  if reading.compare(@high) > 0 { return @high }
  reading
}

// Returns ranges that cover these parts of this one, in order and apart from each other. A deep
// piece's ends have a digit for each halving, so they're rounded outward, by under a tenth of its
// width.
pub fn Range.summarize(self, parts: [Range]) -> List<Range> {
  var widened = parts.map(part => {
    exponent = part.width().leading_exponent() - 1
    low = @nearest(part.low.rounded(exponent, :floor))
    Range { low, high: @nearest(part.high.rounded(exponent, :ceiling)) }
  })

  widened.sort_with((a, b) => a.low.compare(b.low) < 0)

  var joined = List<Range>()
  for part in take widened {
    if edit joined.last() is some(last) and part.low.compare(last.high) <= 0 {
      if part.high.compare(last.high) > 0 { last = Range { low: last.low, high: part.high } }
    } else {
      joined.push(part)
    }
  }

  joined
}
