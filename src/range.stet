// A range of readings, which includes both of its ends.
import big { power }
import ./exact { Number }
import ./meaning { Fraction, Interval }
import ./places { Places }
import ./theory/fractions

pub data Range { low: Number, high: Number } where low.compare(high) < 0

pub Range is Shown {
  fn text(self) -> Text { "{@low} to {@high}" }
}

pub fn Range.width(self) -> Number { @high.sub(@low) }

pub spec fn Range.has(self, x: Fraction) -> Bool {
  not x.is_below(@low.fraction()) and not @high.fraction().is_below(x)
}

pub spec fn is_covered(x: Fraction, parts: [Range]) -> Bool {
  any i in 0..parts.size { parts[i].has(x) }
}

// Whether the stretch is inside this range, and has no reading in the undecided parts.
pub spec fn Range.is_decided(self, stretch: Interval, undecided: [Range]) -> Bool {
  opaque
  every x: Fraction {
    if stretch.has(x) { @has(x) and not is_covered(x, undecided) }
  }
}

pub spec fn Range.interval(self) -> Interval {
  places = max(@low.places, @high.places)
  Interval {
    low: @low.numerator() * power(10, places - @low.places),
    high: @high.numerator() * power(10, places - @high.places),
    scale: power(10, places),
  }
}

pub proof fn same_readings(range: Range) {
  readings = range.interval()
  claim readings.low < readings.high
  claim every x: Fraction { readings.has(x) == range.has(x) }

  places = max(range.low.places, range.high.places)
  big.exponents_add(10, places - range.low.places, range.low.places)
  big.exponents_add(10, places - range.high.places, range.high.places)
  fractions.same_ends(readings, range.low.fraction(), range.high.fraction())
}

pub spec fn Range.holds(self, reading: Number) -> Bool { @has(reading.fraction()) }

// Returns the reading in the range that's nearest to this one.
pub fn Range.nearest(self, reading: Number) -> Number {
  claim @holds(result)

  if reading.compare(@low) < 0 { return @low }
  if reading.compare(@high) > 0 { return @high }
  reading
}

// Each try at a short reading costs more than the last. So only the first tries add one place each.
// The rest double the places, up to more than any memory holds.
const single_tries = 64
const all_tries = single_tries + 50

// Returns the powers of ten to round a reading to, from that of the range's width downward.
pub fn Range.exponents_to_try(self) -> List<Int> {
  claim result.size == all_tries

  first = @width().leading_exponent()
  List.filled_by(all_tries, i => {
    places = if i < single_tries { i } else { single_tries << (i - single_tries) }
    first - places
  })
}

// Returns ranges that cover these parts of this one, in order and apart from each other.
pub fn Range.summarize(self, parts: [Range]) -> List<Range> {
  claim every x: Fraction {
    if @has(x) and is_covered(x, parts) { is_covered(x, result) }
  }

  // A deep piece's ends have a digit for each halving, so they're rounded outward, by under a tenth
  // of its width.
  var widened = parts.map(part => @widen(part, part.width().leading_exponent() - 1))

  sort(edit widened)
  join(widened)
}

// Takes a summary, and returns one that covers it. An end only has more places if it's this
// range's.
pub fn Range.shorten(self, listed: [Range], places: Places) -> List<Range> {
  claim every x: Fraction {
    if @has(x) and is_covered(x, listed) { is_covered(x, result) }
  }

  join(listed.map(part => @widen(part, -places)))
}

// Rounds the part's ends outward to multiples of 10^exponent, but not past this range's.
fn Range.widen(self, part: Range, exponent: Int) -> Range {
  claim every x: Fraction {
    if @has(x) and part.has(x) { result.has(x) }
  }

  (low, high) = (part.low.rounded(exponent, :floor), part.high.rounded(exponent, :ceiling))
  proof { in_order(low, part.low) }

  Range { low: @nearest(low), high: @nearest(high) }
}

fn sort(edit parts: List<Range>) {
  claim every x: Fraction {
    if is_covered(x, old parts) { is_covered(x, parts) }
  }

  parts.sort_with((a, b) => a.low.compare(b.low) < 0)
}

// Takes parts that are in order of their low ends.
fn join(take parts: List<Range>) -> List<Range> {
  claim every x: Fraction {
    if is_covered(x, old parts) { is_covered(x, result) }
  }

  var joined = List<Range>()
  for part in take parts { add_or_join(edit joined, part) }

  joined
}

fn add_or_join(edit joined: List<Range>, take part: Range) {
  claim every x: Fraction {
    if part.has(x) or is_covered(x, old joined) { is_covered(x, joined) }
  }

  if edit joined.last() is some(last)
      and last.low.compare(part.low) <= 0 <= last.high.compare(part.low) {
    proof {
      in_order(last.low, part.low)
      in_order(last.high, part.high)
    }

    // allow(slow-guard): a sensor has only a few undecided ranges.
    if part.high.compare(last.high) > 0 { last = Range { low: last.low, high: part.high } }
  } else {
    joined.push(part)
  }
}

pub proof fn in_order(low: Number, high: Number) {
  (a, b) = (low.fraction(), high.fraction())
  claim every x: Fraction {
    if not high.is_below(low) {
      (x.is_below(b) or not x.is_below(a)) and (a.is_below(x) or not b.is_below(x))
    }
  } by {
    fractions.in_order(a, b, x)
    fractions.in_order(x, a, b)
  }
}
