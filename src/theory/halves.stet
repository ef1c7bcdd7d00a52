// The Bernstein coefficients of a range's two halves.
import big { power }
import ../meaning { Interval }
import ./blends { Mix, between, blend, blend_between, is_clear, triangle }
import ./forms { form, form_value }

// Both halves are 2^degree times too large, which keeps them whole.
pub spec fn lower_half(values: [Int]) -> [Int] {
  opaque

  claim result.size == values.size
  claim every k in 0..values.size {
    result[k] == triangle(values, k, 0) * power(2, values.size - 1 - k)
  }

  range_list(0, values.size).map(k => triangle(values, k, 0) * power(2, values.size - 1 - k))
}

pub spec fn upper_half(values: [Int]) -> [Int] {
  opaque

  claim result.size == values.size
  claim every k in 0..values.size {
    result[k] == triangle(values, values.size - 1 - k, k) * power(2, k)
  }

  range_list(0, values.size).map(k => triangle(values, values.size - 1 - k, k) * power(2, k))
}

pub spec fn lower_part(readings: Interval) -> Interval {
  Interval { low: 2 * readings.low, high: readings.low + readings.high, scale: 2 * readings.scale }
}

pub spec fn upper_part(readings: Interval) -> Interval {
  Interval { low: readings.low + readings.high, high: 2 * readings.high, scale: 2 * readings.scale }
}

pub proof fn blend_of_halves(values: [Int], u: Int, v: Int) {
  claim blend(lower_half(values), u, v) == blend(values, 2 * u + v, v)
  claim blend(upper_half(values), u, v) == blend(values, u, u + 2 * v)

  (low, middle, high) = (Mix { u: 2, v: 0 }, Mix { u: 1, v: 1 }, Mix { u: 0, v: 2 })
  prove every k in 0..values.size {
    lower_half(values)[k] == between(values, low, middle)[k]
      and upper_half(values)[k] == between(values, middle, high)[k]
  } by {
    blends.left_edge(values, 0, values.size, 2, k)
    blends.right_edge(values, 0, values.size, k)
  }

  blend_between(values, low, middle, u, v)
  blend_between(values, middle, high, u, v)
}

pub proof fn halves_of_form(terms: [Int], readings: Interval) {
  whole = form(terms, readings)
  (lower, upper) = (form(terms, lower_part(readings)), form(terms, upper_part(readings)))
  claim lower_half(whole) == lower, upper_half(whole) == upper

  prove every v in 0..terms.size {
    blend(lower_half(whole), 1, v) == blend(lower, 1, v)
      and blend(upper_half(whole), 1, v) == blend(upper, 1, v)
  } by {
    blend_of_halves(whole, 1, v)
    form_value(terms, readings, 2 + v, v)
    form_value(terms, readings, 1, 1 + 2 * v)
    form_value(terms, lower_part(readings), 1, v)
    form_value(terms, upper_part(readings), 1, v)
  }

  forms.equal_by_blends(lower_half(whole), lower)
  forms.equal_by_blends(upper_half(whole), upper)
}

// Whether that many bits and a sign can hold it.
pub spec fn has_bits(value: Int, bits: Int) -> Bool { -power(2, bits) <= value < power(2, bits) }

pub spec fn all_have_bits(values: [Int], bits: Int) -> Bool {
  every i in 0..values.size { has_bits(values[i], bits) }
}

// Each row of the triangle needs at most one more bit.
pub proof fn triangle_has_bits(values: [Int], bits: Int, row: Int, i: Int) {
  require bits >= 0, row >= 0, all_have_bits(values, bits)
  claim has_bits(triangle(values, row, i), bits + row)

  if row == 0 { return }
  triangle_has_bits(values, bits, row - 1, i)
  triangle_has_bits(values, bits, row - 1, i + 1)
}

pub proof fn halves_have_bits(values: [Int], bits: Int) {
  require bits >= 0, all_have_bits(values, bits)

  degree = values.size - 1
  claim every k in 0..values.size {
    has_bits(lower_half(values)[k], bits + degree)
      and has_bits(upper_half(values)[k], bits + degree)
  } by {
    triangle_has_bits(values, bits, k, 0)
    shifted_has_bits(triangle(values, k, 0), bits + k, degree - k)
    shifted_has_bits(triangle(values, degree - k, k), bits + degree - k, k)
  }
}

pub proof fn shifted_has_bits(value: Int, bits: Int, added: Int) {
  require bits >= 0, added >= 0, has_bits(value, bits)
  claim has_bits(value * power(2, added), bits + added)
}

// Halves that were rounded down can only understate the polynomial.
pub proof fn clear_by_halves(whole: [Int], lower: [Int], upper: [Int]) {
  degree = whole.size - 1

  require lower.size == whole.size, upper.size == whole.size
  require every k in 0..whole.size { lower[k] * power(2, k) <= triangle(whole, k, 0) }
  require every k in 0..whole.size {
    upper[k] * power(2, degree - k) <= triangle(whole, degree - k, k)
  }

  claim if is_clear(lower) and is_clear(upper) { is_clear(whole) }

  if not (is_clear(lower) and is_clear(upper)) { return }
  scale = power(2, degree)
  prove every k in 0..whole.size {
    lower[k] * scale <= lower_half(whole)[k] and upper[k] * scale <= upper_half(whole)[k]
  } by {
    big.exponents_add(2, k, degree - k)
  }

  blends.larger_is_clear(lower, scale, lower_half(whole), 1)
  blends.larger_is_clear(upper, scale, upper_half(whole), 1)
  prove every mix: Mix {
    if mix.u >= 0 and mix.v >= 0 { blend(whole, mix.u, mix.v) >= 0 }
  } by {
    blends.doubled_mix(whole, mix.u, mix.v)
    if mix.u >= mix.v {
      blend_of_halves(whole, mix.u - mix.v, 2 * mix.v)
    } else {
      blend_of_halves(whole, 2 * mix.u, mix.v - mix.u)
    }
  }
}
