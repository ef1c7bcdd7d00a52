// Why the slack covers all that the screen's leading bits leave out.
part of screen

// If the common scale is this large, only an unknown number can have set it.
const swamped = scale_of_unknown / 2

spec fn are_at_scale(
  terms: [i32],
  weights: Weights,
  curve: Estimates,
  degree: Int,
  top: Int,
) -> Bool {
  curve.are_close()
    and 0 <= degree <= weights.degree < terms.size <= max_terms
    and every i in 0..terms.size {
      scale = term_scale(weights, curve, degree, i)
      scale <= top and terms[i] == shifted(curve.mantissas[i], top - scale)
    }
}

spec fn is_small(term: Int, top: Int) -> Bool {
  -(1 << 30) < term < 1 << 30 and (top < swamped or -1 <= term <= 0)
}

spec fn over_scale(scaled: Int) -> Fraction {
  Fraction { top: scaled, bottom: power(10, max_exponent) }
}

spec fn exact_sum(weights: Weights, curve: [Short], j: Int, count: Int) -> Fraction {
  column = column_of(weights.range, j)
  Fraction {
    top: column.total(curve_of(curve).terms, weights.degree, count),
    bottom: common_bottom(weights),
  }
}

spec fn common_bottom(weights: Weights) -> Int {
  opaque

  claim result > 0

  power(10, max_exponent) * column_of(weights.range, 0).bottom(weights.degree)
}

spec fn sum_ball(weights: Weights, terms: [i32], top: Int, j: Degree) -> balls.Ball {
  ball(dot(terms, weights.values, j, terms.size), (weights.degree + 1) << 32, top)
}

// Each sum is near the curve's exact Bernstein coefficient.
spec fn stand_for(terms: [i32], weights: Weights, top: Int, curve: [Short]) -> Bool {
  every j in 0..weights.degree + 1 {
    sum_ball(weights, terms, top, j).holds(exact_sum(weights, curve, j, weights.degree + 1))
  }
}

proof fn shift_is_close(mantissa: i32, bits: Int) {
  (kept, unit) = (shifted(mantissa, bits), power(2, bits))

  require bits >= 0, is_within(mantissa, (1 << 30) - 1)

  claim is_within(mantissa - kept * unit, 2 * unit - 2) and is_within(kept, (1 << 30) - 1)
  claim if bits >= 31 or mantissa == 0 { -1 <= kept <= 0 }
}

proof fn number_is_close(curve: Estimates, i: Degree, weight_scale: Int, top: Int) {
  require curve.are_close(),
    curve.scales[i] + weight_scale <= top,
    is_within(weight_scale, swamped / 2)

  kept = shifted(curve.mantissas[i], top - curve.scales[i] - weight_scale)
  claim ball(kept, 2, top - weight_scale).holds(over_scale(curve.number(i).scaled()))
  claim is_small(kept, top) and (curve.numbers[i] is not none or top >= swamped)

  (number, given) = (curve.number(i), ball(curve.mantissas[i], 2, curve.scales[i]))
  fractions.more_zeros(number.digits, number.exponent, -max_exponent)
  balls.holds_equal(given, number.fraction(), over_scale(number.scaled()))
  shift_is_close(curve.mantissas[i], top - curve.scales[i] - weight_scale)
  balls.coarsen(given, ball(kept, 2, top - weight_scale), over_scale(number.scaled()))
}

spec fn is_term(terms: [i32], weights: Weights, top: Int, curve: [Short], i: Degree) -> Bool {
  i < terms.size
    and is_small(terms[i], top)
    and ball(terms[i], 2, top - weights.scales[i]).holds(over_scale(term(curve_of(curve).terms, i)))
}

proof fn term_is_close(
  weights: Weights,
  curve: Estimates,
  degree: Int,
  top: Int,
  terms: [i32],
  i: Degree,
) {
  require are_at_scale(terms, weights, curve, degree, top), i < terms.size
  claim is_term(terms, weights, top, curve.first(degree + 1), i)
  claim i > degree or curve.numbers[i] is not none or top >= swamped

  if i <= degree {
    number_is_close(curve, i, weights.scales[i], top)
  } else {
    // This is some other number, and nothing but its sign is left.
    prove term_scale(weights, curve, degree, 0) <= top, curve.scales[0] >= scale_of_zero
  }
}

proof fn curve_is_close(weights: Weights, curve: Estimates, degree: Int, top: Int, terms: [i32]) {
  require are_at_scale(terms, weights, curve, degree, top)
  claim stand_for(terms, weights, top, curve.first(degree + 1))
  claim every i in 0..terms.size { is_small(terms[i], top) }
  claim curve.are_known(degree + 1) or top >= swamped

  exact = curve.first(degree + 1)
  prove every i in 0..terms.size {
    is_term(terms, weights, top, exact, i)
      and (i > degree or curve.numbers[i] is not none or top >= swamped)
  } by {
    term_is_close(weights, curve, degree, top, terms, i)
  }

  prove every j in 0..weights.degree + 1 {
    sum_ball(weights, terms, top, j).holds(exact_sum(weights, exact, j, weights.degree + 1))
  } by {
    sum_is_close(weights, exact, top, terms, j, terms.size)
  }
}

// A term's error adds 2 * 2^27 to a product, and a weight's adds 2 * 2^30.
proof fn sum_is_close(
  weights: Weights,
  curve: [Short],
  top: Int,
  terms: [i32],
  j: Degree,
  count: Int,
) {
  used = min(count, weights.degree + 1)

  require 0 <= count <= terms.size <= max_terms, j <= weights.degree
  require every i in 0..count { is_term(terms, weights, top, curve, i) }

  claim ball(dot(terms, weights.values, j, count), used << 32, top)
    .holds(exact_sum(weights, curve, j, used))

  if count == 0 { return }

  i = count - 1
  sum_is_close(weights, curve, top, terms, j, i)
  if i > weights.degree { return }

  (value, scale) = (weights.values[i][j], weights.scales[i])
  (exact, weight) = (
    over_scale(term(curve_of(curve).terms, i)),
    column_of(weights.range, j).weight(weights.degree, i),
  )
  added = ball(Int(terms[i]) * value, 1 << 32, top)
  balls.multiply(
    ball(terms[i], 2, top - scale),
    1 << 30,
    exact,
    ball(value, 2, scale),
    1 << 27,
    weight,
    added,
  )
  prove exact.times(weight).bottom == common_bottom(weights)
  balls.add(
    ball(dot(terms, weights.values, j, i), i << 32, top),
    exact_sum(weights, curve, j, i),
    1,
    added,
    exact.times(weight),
  )
}

proof fn sum_is_small(weights: Weights, terms: [i32], limit: Int, j: Degree, count: Int) {
  require 0 <= count <= terms.size <= max_terms, j <= weights.degree, 0 <= limit <= 1 << 30
  require every i in 0..terms.size { is_within(terms[i], limit) }
  claim is_within(dot(terms, weights.values, j, count), count * limit * (1 << 27))

  if count == 0 { return }
  sum_is_small(weights, terms, limit, j, count - 1)
}

proof fn sum_of_slopes(weights: Weights, terms: [i32], j: Degree, count: Int) {
  require 0 <= count <= terms.size <= max_terms, j < max(weights.degree, 1)
  claim dot(terms, weights.slopes, j, count)
    == if weights.degree == 0 {
      0
    } else {
      dot(terms, weights.values, j + 1, count) - dot(terms, weights.values, j, count)
    }

  if count == 0 { return }
  sum_of_slopes(weights, terms, j, count - 1)
}

proof fn rise_is_cleared(weights: Weights, curve: Estimates, top: Int, terms: [i32], sums: [Int]) {
  require are_at_scale(terms, weights, curve, weights.degree, top),
    are_sums(sums, terms, weights.slopes)
  require every j in 0..sums.size { sums[j] > slack_of(weights) }
  claim really_rises(weights, curve)

  curve_is_close(weights, curve, weights.degree, top, terms)
  sum_of_slopes(weights, terms, 0, terms.size)
  if top >= swamped {
    sum_is_small(weights, terms, 1, 0, terms.size)
    sum_is_small(weights, terms, 1, 1, terms.size)
  }

  exact = curve.first(weights.degree + 1)
  coefficients = form(curve_of(exact).terms, weights.range.interval())
  prove every j in 1..weights.degree + 1 { coefficients[j - 1] < coefficients[j] } by {
    step_is_up(weights, exact, top, terms, j - 1)
  }

  forms.increasing_form(curve_of(exact), weights.range.interval())
}

proof fn step_is_up(weights: Weights, curve: [Short], top: Int, terms: [i32], j: Degree) {
  coefficients = form(curve_of(curve).terms, weights.range.interval())

  require j < weights.degree, curve.size == weights.degree + 1, terms.size <= max_terms
  require stand_for(terms, weights, top, curve),
    every i in 0..terms.size { is_small(terms[i], top) }
  require wrapped(dot(terms, weights.slopes, j, terms.size)) > slack_of(weights)

  claim coefficients[j] < coefficients[j + 1]

  sum_of_slopes(weights, terms, j, terms.size)
  sum_is_small(weights, terms, 1 << 30, j, terms.size)
  sum_is_small(weights, terms, 1 << 30, j + 1, terms.size)
  (this, next) =
    (exact_sum(weights, curve, j, curve.size), exact_sum(weights, curve, j + 1, curve.size))
  balls.add(sum_ball(weights, terms, top, j + 1), next, -1, sum_ball(weights, terms, top, j), this)
  step = ball(dot(terms, weights.slopes, j, terms.size), curve.size << 33, top)
  balls.sign_of(step, Fraction { top: next.top - this.top, bottom: next.bottom })
  columns.total_is_form(column_of(weights.range, j), curve_of(curve).terms)
  columns.total_is_form(column_of(weights.range, j + 1), curve_of(curve).terms)
}

spec fn gap_sum(weights: Weights, terms: [i32], others: [i32], j: Degree) -> Int {
  dot(terms, weights.values, j, terms.size) - dot(others, weights.values, j, others.size)
}

proof fn sums_of_gaps(weights: Weights, gaps: [i32], terms: [i32], others: [i32], sums: [Int]) {
  require are_sums(sums, gaps, weights.values),
    terms.size == gaps.size,
    others.size == gaps.size,
    weights.degree < gaps.size
  require every i in 0..gaps.size { gaps[i] == terms[i] -% others[i] }
  require every i in 0..gaps.size {
    is_within(terms[i], (1 << 30) - 1) and is_within(others[i], (1 << 30) - 1)
  }

  claim every j in 0..weights.degree + 1 {
    sums[j] == gap_sum(weights, terms, others, j) and sums[j] != Int.min_value()
  } by {
    sum_of_gaps(weights.values, gaps, terms, others, j, gaps.size)
    sum_is_small(weights, terms, 1 << 30, j, gaps.size)
    sum_is_small(weights, others, 1 << 30, j, gaps.size)
  }
}

proof fn sum_of_gaps(
  matrix: Matrix,
  gaps: [i32],
  terms: [i32],
  others: [i32],
  j: Degree,
  count: Int,
) {
  require terms.size == gaps.size, others.size == gaps.size
  require every i in 0..gaps.size { gaps[i] == Int(terms[i]) - others[i] }
  claim dot(gaps, matrix, j, count) == dot(terms, matrix, j, count) - dot(others, matrix, j, count)

  if count > 0 { sum_of_gaps(matrix, gaps, terms, others, j, count - 1) }
}

spec fn exact_tolerance(weights: Weights, tolerance: Short) -> Fraction {
  Fraction {
    top: tolerance.scaled() * column_of(weights.range, 0).bottom(weights.degree),
    bottom: common_bottom(weights),
  }
}

spec fn tolerance_ball(weights: Weights, allowed: Int, top: Int) -> balls.Ball {
  ball(allowed * weights.values[0][0], 1 << 32, top)
}

spec fn limit_of(weights: Weights, allowed: Int) -> Int {
  allowed * weights.values[0][0] - slack_of(weights)
}

proof fn tolerance_is_close(weights: Weights, tolerance: Estimates, top: Int, allowed: Int) {
  require tolerance.are_close(), term_scale(weights, tolerance, 0, 0) <= top
  require allowed == shifted(tolerance.mantissas[0], top - term_scale(weights, tolerance, 0, 0))
  claim tolerance_ball(weights, allowed, top).holds(exact_tolerance(weights, tolerance.number(0)))
  claim if limit_of(weights, allowed) >= 0 { top < swamped and tolerance.are_known(1) }

  (value, scale, column) = (weights.values[0][0], weights.scales[0], column_of(weights.range, 0))
  (exact, weight) = (over_scale(tolerance.number(0).scaled()), column.weight(weights.degree, 0))
  number_is_close(tolerance, 0, scale, top)
  columns.first_weight(column, weights.degree)
  balls.multiply(
    ball(allowed, 2, top - scale),
    1 << 30,
    exact,
    ball(value, 2, scale),
    1 << 27,
    weight,
    tolerance_ball(weights, allowed, top),
  )
  prove exact.times(weight).bottom == common_bottom(weights)
}

// The screen has found each sum of `high`, less that of `low`, to be within the limit.
spec fn is_screened(
  weights: Weights,
  top: Int,
  high_terms: [i32],
  high: [Short],
  low_terms: [i32],
  low: [Short],
  allowed: Int,
  tolerance: Short,
) -> Bool {
  high.size > 0
    and low.size > 0
    and max(high.size, low.size) == weights.degree + 1
    and stand_for(high_terms, weights, top, high)
    and stand_for(low_terms, weights, top, low)
    and tolerance_ball(weights, allowed, top).holds(exact_tolerance(weights, tolerance))
    and every j in 0..weights.degree + 1 {
      is_within(gap_sum(weights, high_terms, low_terms, j), limit_of(weights, allowed))
    }
}

proof fn drift_is_cleared(
  weights: Weights,
  top: Int,
  terms: [i32],
  curve: [Short],
  others: [i32],
  previous: [Short],
  allowed: Int,
  tolerance: Short,
) {
  (now, before, readings) = (curve_of(curve), curve_of(previous), weights.range.interval())

  require is_screened(weights, top, terms, curve, others, previous, allowed, tolerance)

  claim now.stays_near(before, tolerance.fraction(), readings), limit_of(weights, allowed) >= 0

  prove is_within(gap_sum(weights, terms, others, 0), limit_of(weights, allowed))
  margin_is_cleared(weights, top, terms, curve, others, previous, allowed, tolerance)
  margin_is_cleared(weights, top, others, previous, terms, curve, allowed, tolerance)
  margins.near_by_forms(now.terms, before.terms, tolerance.scaled(), readings)

  fractions.more_zeros(tolerance.digits, tolerance.exponent, -max_exponent)
  prove every i in 0..max_terms { power(1, i) == 1 }
  rescaling.near_in_units(
    now.terms,
    now,
    before.terms,
    before,
    tolerance.scaled(),
    tolerance.fraction(),
    Fraction { top: 1, bottom: 1 },
    over_scale(1),
    readings,
  )
}

proof fn margin_is_cleared(
  weights: Weights,
  top: Int,
  high_terms: [i32],
  high: [Short],
  low_terms: [i32],
  low: [Short],
  allowed: Int,
  tolerance: Short,
) {
  margin = whole_margin(curve_of(high).terms, curve_of(low).terms, tolerance.scaled())
  coefficients = form(margin, weights.range.interval())

  require is_screened(weights, top, high_terms, high, low_terms, low, allowed, tolerance)

  claim blends.is_clear(coefficients)

  prove every j in 0..margin.size { coefficients[j] >= 0 } by {
    column = column_of(weights.range, j)
    (above, below) =
      (exact_sum(weights, high, j, margin.size), exact_sum(weights, low, j, margin.size))
    balls.add(
      sum_ball(weights, high_terms, top, j),
      above,
      -1,
      sum_ball(weights, low_terms, top, j),
      below,
    )

    (gap, exact_gap) = (
      ball(gap_sum(weights, high_terms, low_terms, j), margin.size << 33, top),
      Fraction { top: above.top - below.top, bottom: above.bottom },
    )
    (limit, exact_limit) =
      (tolerance_ball(weights, allowed, top), exact_tolerance(weights, tolerance))
    balls.add(limit, exact_limit, -1, gap, exact_gap)
    balls.sign_of(ball(limit.middle - gap.middle, limit.radius + gap.radius, top), Fraction {
      top: exact_limit.top - exact_gap.top,
      bottom: above.bottom,
    })

    columns.total_is_form(column, margin)
    columns.total_of_margin(
      column,
      curve_of(high).terms,
      curve_of(low).terms,
      tolerance.scaled(),
      margin.size,
    )
  }

  blends.clean_is_clear(coefficients)
}
