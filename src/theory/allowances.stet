// Wherever one of a drift's groups of margins holds, one of the tolerance's amounts allows it.
import ../bundle { Group }
import ../drift { Baseline }
import ../meaning { Curve, Fraction, Interval }
import ../polynomial { Polynomial }
import ../range { Range }
import ./doubts { holds_at, one_always_holds, one_holds_at }
import ./margins { is_difference }

// One of the amounts allows at least that much at the reading.
spec fn is_allowed(drift: Fraction, baseline: Baseline, range: Range, x: Fraction) -> Bool {
  opaque
  any amount in baseline.tolerance.amounts {
    not amount.allowance(baseline.previous, range, baseline.previous.exact().at(x)).is_below(drift)
  }
}

// The polynomial is nowhere above what the tolerance allows.
pub spec fn is_limit(limit: Curve, baseline: Baseline, range: Range) -> Bool {
  opaque
  every x: Fraction { is_allowed(limit.at(x), baseline, range, x) }
}

// Wherever the group holds, `high` is no further above `low` than the tolerance allows.
pub spec fn is_margin_group(
  group: [Polynomial],
  high: Curve,
  low: Curve,
  baseline: Baseline,
  range: Range,
) -> Bool {
  opaque
  every x: Fraction {
    if holds_at(group, x) { is_allowed(high.at(x).minus(low.at(x)), baseline, range, x) }
  }
}

pub spec fn are_margins(
  groups: [Group],
  high: Curve,
  low: Curve,
  baseline: Baseline,
  range: Range,
) -> Bool {
  every i in 0..groups.size { is_margin_group(groups[i], high, low, baseline, range) }
}

// No amount allows less at any force than it does at zero.
pub proof fn floor_is_limit(floor: Fraction, baseline: Baseline, range: Range) {
  zero = Fraction { top: 0, bottom: 1 }

  require baseline.tolerance.allows_just(floor, baseline.previous, range, zero)

  claim is_limit(margins.constant(floor), baseline, range)

  prove every x: Fraction {
    is_allowed(margins.constant(floor).at(x), baseline, range, x)
  }
}

pub proof fn share_is_limit(
  share: Curve,
  percent: Fraction,
  i: Int,
  baseline: Baseline,
  range: Range,
) {
  amounts = baseline.tolerance.amounts

  require 0 <= i < amounts.size, amounts[i].kind is :percent_of_force
  require percent.abs() == amounts[i].number.fraction()
  require margins.is_percent(share, percent, baseline.previous.exact())

  claim is_limit(share, baseline, range)

  prove every x: Fraction { is_allowed(share.at(x), baseline, range, x) }
}

pub proof fn group_by_limit(
  group: [Polynomial],
  limit: Curve,
  gap: Curve,
  high: Curve,
  low: Curve,
  baseline: Baseline,
  range: Range,
) {
  require is_limit(limit, baseline, range), is_difference(gap, high, low)
  require group.size > 0, is_difference(group[0].exact(), limit, gap)
  claim is_margin_group(group, high, low, baseline, range)

  prove every x: Fraction {
    if holds_at(group, x) { is_allowed(high.at(x).minus(low.at(x)), baseline, range, x) }
  } by {
    margins.margin_at(group[0].exact(), limit, gap, high, low, x)
    less_is_allowed(high.at(x).minus(low.at(x)), limit.at(x), baseline, range, x)
  }
}

proof fn less_is_allowed(
  less: Fraction,
  more: Fraction,
  baseline: Baseline,
  range: Range,
  x: Fraction,
) {
  require is_allowed(more, baseline, range, x), not more.is_below(less)
  claim is_allowed(less, baseline, range, x)
}

pub proof fn near_by_groups(
  above: [Group],
  below: [Group],
  curve: Polynomial,
  baseline: Baseline,
  range: Range,
) {
  (now, before) = (curve.exact(), baseline.previous.exact())

  require are_margins(above, now, before, baseline, range)
  require are_margins(below, before, now, baseline, range)

  claim every stretch: Interval {
    if one_always_holds(above, stretch) and one_always_holds(below, stretch) {
      baseline.allows(curve, range, stretch)
    }
  }

  prove every x: Fraction {
    if one_holds_at(above, x) and one_holds_at(below, x) { baseline.allows_at(curve, range, x) }
  } by {
    both_ways(curve, baseline, range, x)
  }
}

// The amount that allows the greater of the two differences allows the other too.
proof fn both_ways(curve: Polynomial, baseline: Baseline, range: Range, x: Fraction) {
  (now, before) = (curve.exact().at(x), baseline.previous.exact().at(x))

  require is_allowed(now.minus(before), baseline, range, x)
  require is_allowed(before.minus(now), baseline, range, x)

  claim baseline.allows_at(curve, range, x)

  prove every amount in baseline.tolerance.amounts {
    allowance = amount.allowance(baseline.previous, range, before)
    now.is_near(before, allowance) == not allowance.is_below(
      if now.is_below(before) { before.minus(now) } else { now.minus(before) }
    )
  }
}
