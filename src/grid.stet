// Looks for a violation among the readings that have only a few decimal places.
//
// A violation's readings can't just be rounded, since they might no longer show it. So others are
// tried in the curves themselves.
import ./bundle { Group }
import ./exact { Number }
import ./places { Places }
import ./range { Range, in_order }
import ./search { Prover }

// The multiples of 10^-places from `first` to `last`, which may be the same.
pub type Grid { first: Number, last: Number, places: Places }
  claim not @last.is_below(@first)

pub spec fn Grid.spans(self, reading: Number) -> Bool {
  not reading.is_below(@first) and not @last.is_below(reading)
}

// Returns none if the range has no such reading.
pub fn Grid.inside(range: Range, places: Places) -> Grid? {
  claim if result is some(grid) {
    every reading: Number {
      if grid.spans(reading) { range.holds(reading) }
    }
  }

  (first, last) = (range.low.rounded(-places, :ceiling), range.high.rounded(-places, :floor))
  if first.compare(last) > 0 { return none }
  proof {
    in_order(range.low, first)
    in_order(last, range.high)
  }

  Grid { first, last, places }
}

pub fn Grid.nearest(self, reading: Number) -> Number {
  claim @spans(result)

  rounded = reading.rounded(-@places, :half_up)
  if rounded.compare(@first) < 0 { return @first }
  if rounded.compare(@last) > 0 { return @last }
  rounded
}

// Halves the grid until `shown_by` finds a violation at the two ends of a part. It gets down to
// every pair of neighbors, except in parts where each of the conditions plainly holds. As in
// Prover.search, a condition holds if one of its groups has no negative polynomial.
//
// Only the parts near a polynomial's roots are halved, so even a huge grid takes few steps.
pub fn Grid.search<T: Owned>(
  self,
  conditions: [List<Group>],
  shown_by: fn(Number, Number) -> T?,
) -> T? {
  var prover = Prover(0), parts: List<(Number, Number)> = [(@first, @last)]
  while parts.pop() is some((low, high)) {
    invariant every part in parts { @spans(part.0) and @spans(part.1) }

    if shown_by(low, high) is some(violation) { return violation }

    middle = halfway(low, high).rounded(-@places, :floor)
    if not (low.compare(middle) < 0 < high.compare(middle)) { continue }
    part = Range { low, high }
    if conditions.all(groups => prover.search(groups, part) is :never_negative(_)) { continue }

    parts.push((middle, high))
    parts.push((low, middle))
  }

  none
}

fn halfway(low: Number, high: Number) -> Number {
  sum = low.add(high)
  Number { digits: sum.digits.mul_int(5), places: sum.places + 1 }
}
