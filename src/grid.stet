// Looks for a violation among the readings that have only a few decimal places.
//
// A violation's readings can't just be rounded, since they might no longer show it. So others are
// tried in the curves themselves.
import ./bundle { Group }
import ./exact { Number }
import ./places { Places }
import ./range { Range }
import ./search { Prover }

// The multiples of 10^-places from `first` to `last`, which may be the same.
pub type Grid { first: Number, last: Number, places: Places }

// Returns none if the range has no such reading.
pub fn Grid.inside(range: Range, places: Places) -> Grid? {
  (first, last) = (range.low.rounded(-places, :ceiling), range.high.rounded(-places, :floor))
  if first.compare(last) > 0 { return none }
  Grid { first, last, places }
}

pub fn Grid.nearest(self, reading: Number) -> Number {
  if reading.compare(@first) < 0 { return @first }
  if reading.compare(@last) > 0 { return @last }
  reading.rounded(-@places, :half_up)
}

// Halves the grid until `shown_by` finds a violation at the two ends of a part. It gets down to
// every pair of neighbors, except in parts where each of the conditions plainly holds. As in
// Prover.search, a condition holds if one of its groups has no negative polynomial.
//
// Only the parts near a polynomial's roots are halved, so even a huge grid takes few steps.
pub fn Grid.search<T: Owned>(
  self,
  conditions: [List<Group>],
  shown_by: fn(Number, Number) -> T?,
) -> T? {
  var prover = Prover(0), parts: List<(Number, Number)> = [(@first, @last)]
  while parts.pop() is some((low, high)) {
    if shown_by(low, high) is some(violation) { return violation }

    middle = halfway(low, high).rounded(-@places, :floor)
    if middle.compare(low) <= 0 { continue }
    part = Range { low, high }
    if conditions.all(groups => prover.search(groups, part) is :never_negative(_)) { continue }

    parts.push((middle, high))
    parts.push((low, middle))
  }

  none
}

fn halfway(low: Number, high: Number) -> Number {
  sum = low.add(high)
  Number { digits: sum.digits.mul_int(5), places: sum.places + 1 }
}
