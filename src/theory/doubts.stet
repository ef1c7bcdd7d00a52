// Where it may still be that no group of polynomials holds, partway through a search.
import ../bundle { Group }
import ../meaning { Fraction, Interval, cleared }
import ../polynomial { Polynomial }
import ../range { Range, is_covered, same_readings }
import ./blends { is_clean }
import ./forms { form }
import ./halves { lower_part, upper_part }
import ./slope { is_never_negative }

pub spec fn holds_at(group: [Polynomial], x: Fraction) -> Bool {
  every j in 0..group.size { cleared(group[j].exact().terms, x.top, x.bottom) >= 0 }
}

pub spec fn one_holds_at(groups: [Group], x: Fraction) -> Bool {
  opaque
  any i in 0..groups.size { holds_at(groups[i], x) }
}

// It needn't be the same group at each reading.
pub spec fn one_always_holds(groups: [Group], readings: Interval) -> Bool {
  opaque
  every x: Fraction {
    if readings.has(x) { one_holds_at(groups, x) }
  }
}

pub spec fn is_clean_group(group: [Polynomial], readings: Interval) -> Bool {
  every j in 0..group.size { is_clean(form(group[j].exact().terms, readings)) }
}

pub spec fn one_is_clean(groups: [Group], readings: Interval) -> Bool {
  opaque
  any i in 0..groups.size { is_clean_group(groups[i], readings) }
}

spec fn is_pending(x: Fraction, pending: [Interval]) -> Bool {
  any k in 0..pending.size { pending[k].has(x) }
}

// Each reading at which no group holds is undecided, or else is in a piece that's still to be done.
pub spec fn is_confined(
  groups: [Group],
  whole: Interval,
  undecided: [Range],
  pending: [Interval],
) -> Bool {
  opaque
  every x: Fraction {
    if whole.has(x) and not one_holds_at(groups, x) {
      is_covered(x, undecided) or is_pending(x, pending)
    }
  }
}

pub proof fn drop_clean(
  groups: [Group],
  whole: Interval,
  undecided: [Range],
  pending: [Interval],
  k: Int,
) {
  require is_confined(groups, whole, undecided, pending), 0 <= k < pending.size
  require pending[k].low < pending[k].high, one_is_clean(groups, pending[k])
  claim is_confined(groups, whole, undecided, pending.without(k))

  clean_holds(groups, pending[k])
}

proof fn clean_holds(groups: [Group], readings: Interval) {
  require readings.low < readings.high, one_is_clean(groups, readings)
  claim one_always_holds(groups, readings)

  prove every i in 0..groups.size {
    every j in 0..groups[i].size {
      if is_clean(form(groups[i][j].exact().terms, readings)) {
        is_never_negative(groups[i][j].exact().terms, readings)
      }
    }
  } by {
    blends.clean_is_clear(form(groups[i][j].exact().terms, readings))
    forms.clear_form(groups[i][j].exact().terms, readings)
  }
}

pub proof fn give_up(
  groups: [Group],
  whole: Interval,
  undecided: [Range],
  pending: [Interval],
  part: Range,
) {
  top = pending.size - 1

  require is_confined(groups, whole, undecided, pending), top >= 0
  require every x: Fraction { part.has(x) == pending[top].has(x) }

  claim is_confined(groups, whole, undecided + [part], pending.without(top))
}

pub proof fn halve_last(groups: [Group], whole: Interval, undecided: [Range], pending: [Interval]) {
  top = pending.size - 1

  require is_confined(groups, whole, undecided, pending), top >= 0

  both = pending[..top] + [upper_part(pending[top]), lower_part(pending[top])]
  claim is_confined(groups, whole, undecided, both)
}

pub proof fn clear_between(groups: [Group], range: Range, undecided: [Range], listed: [Range]) {
  require is_confined(groups, range.interval(), undecided, [])
  require every x: Fraction {
    if range.has(x) and is_covered(x, undecided) { is_covered(x, listed) }
  }

  claim is_clear_between(groups, range, listed)

  same_readings(range)
}

pub spec fn is_clear_between(groups: [Group], range: Range, listed: [Range]) -> Bool {
  every stretch: Interval {
    if range.is_decided(stretch, listed) { one_always_holds(groups, stretch) }
  }
}

pub proof fn only_one(polynomial: Polynomial) {
  claim every readings: Interval {
    if one_always_holds([[polynomial]], readings) {
      is_never_negative(polynomial.exact().terms, readings)
    }
  }
}
