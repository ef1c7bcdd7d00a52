// Where a polynomial may still be negative, partway through a search.
import ../meaning { Fraction, Interval, cleared }
import ../range { Range, is_covered, same_readings }
import ./blends { is_clean }
import ./forms { form }
import ./halves { lower_part, upper_part }
import ./slope { is_never_negative }

spec fn is_negative_at(terms: [Int], whole: Interval, x: Fraction) -> Bool {
  whole.has(x) and cleared(terms, x.top, x.bottom) < 0
}

spec fn is_pending(x: Fraction, pending: [Interval]) -> Bool {
  any k in 0..pending.size { pending[k].has(x) }
}

// Each reading at which it's negative is undecided, or else is in a piece that's still to be done.
pub spec fn is_confined(
  terms: [Int],
  whole: Interval,
  undecided: [Range],
  pending: [Interval],
) -> Bool {
  opaque
  every x: Fraction {
    if is_negative_at(terms, whole, x) { is_covered(x, undecided) or is_pending(x, pending) }
  }
}

pub proof fn at_first(terms: [Int], whole: Interval) {
  claim is_confined(terms, whole, [], [whole])
}

pub proof fn drop_clean(
  terms: [Int],
  whole: Interval,
  undecided: [Range],
  pending: [Interval],
  k: Int,
) {
  require is_confined(terms, whole, undecided, pending), 0 <= k < pending.size
  require pending[k].low < pending[k].high, is_clean(form(terms, pending[k]))
  claim is_confined(terms, whole, undecided, pending.without(k))

  blends.clean_is_clear(form(terms, pending[k]))
  forms.clear_form(terms, pending[k])
}

pub proof fn give_up(
  terms: [Int],
  whole: Interval,
  undecided: [Range],
  pending: [Interval],
  part: Range,
) {
  top = pending.size - 1

  require is_confined(terms, whole, undecided, pending), top >= 0
  require every x: Fraction { part.has(x) == pending[top].has(x) }

  claim is_confined(terms, whole, undecided + [part], pending.without(top))
}

pub proof fn halve_last(terms: [Int], whole: Interval, undecided: [Range], pending: [Interval]) {
  top = pending.size - 1

  require is_confined(terms, whole, undecided, pending), top >= 0

  both = pending[..top] + [upper_part(pending[top]), lower_part(pending[top])]
  claim is_confined(terms, whole, undecided, both)
}

pub proof fn none_left(terms: [Int], whole: Interval, undecided: [Range], pending: [Interval]) {
  require is_confined(terms, whole, undecided, pending), undecided.is_empty(), pending.is_empty()
  claim is_never_negative(terms, whole)
}

pub proof fn clear_between(terms: [Int], range: Range, undecided: [Range], listed: [Range]) {
  require is_confined(terms, range.interval(), undecided, [])
  require every x: Fraction {
    if range.has(x) and is_covered(x, undecided) { is_covered(x, listed) }
  }

  claim is_clear_between(terms, range, listed)

  same_readings(range)
}

pub spec fn is_clear_between(terms: [Int], range: Range, listed: [Range]) -> Bool {
  every stretch: Interval {
    if range.is_decided(stretch, listed) { is_never_negative(terms, stretch) }
  }
}

pub proof fn both_are_covered(parts: [Range], more: [Range]) {
  claim every x: Fraction {
    if is_covered(x, parts) or is_covered(x, more) { is_covered(x, parts + more) }
  }
}
