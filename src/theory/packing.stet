// Long integers of one width that lie end to end in a buffer.
import ./blends { triangle }
import ./halves { all_have_bits, lower_half, upper_half }
import ./twos_complement { fits, fits_by_bits, signed }

pub spec fn number_at(words: [u64], width: Int, i: Int) -> Int {
  opaque
  if 0 <= i * width <= (i + 1) * width <= words.size {
    signed(words[i * width..(i + 1) * width])
  } else {
    0
  }
}

pub spec fn numbers_in(words: [u64], width: Int, count: Int) -> [Int] {
  opaque

  require count >= 0
  claim result.size == count
  claim every i in 0..count { result[i] == number_at(words, width, i) }

  range_list(0, count).map(i => number_at(words, width, i))
}

pub spec fn keeps_others(after: [u64], before: [u64], width: Int, edited: Int) -> Bool {
  every k: Size {
    if k != edited { number_at(after, width, k) == number_at(before, width, k) }
  }
}

pub proof fn one_is_edited(after: [u64], before: [u64], width: Int, i: Int) {
  require width >= 0, i >= 0, (i + 1) * width <= after.size, after.size == before.size
  require every at in 0..after.size { i * width <= at < (i + 1) * width or after[at] == before[at] }
  claim keeps_others(after, before, width, i)
  claim number_at(after, width, i) == signed(after[i * width..(i + 1) * width])
}

pub proof fn start_is_kept(after: [u64], before: [u64], width: Int, count: Int) {
  require width >= 0, count * width <= before.size <= after.size
  require every at in 0..count * width { after[at] == before[at] }
  claim every k in 0..count { number_at(after, width, k) == number_at(before, width, k) }
}

// No sum or shift of a halving overflows this many limbs.
pub spec fn has_room_to_halve(values: [Int], width: Int) -> Bool {
  (every row in 0..values.size {
    every i in 0..values.size { fits(triangle(values, row, i), width) }
  })
    and (every k in 0..values.size { fits(lower_half(values)[k], width) })
    and every k in 0..values.size { fits(upper_half(values)[k], width) }
}

pub proof fn enough_room(values: [Int], bits: Int, width: Int) {
  degree = values.size - 1

  require bits >= 0, all_have_bits(values, bits), bits + degree < 64 * width

  claim has_room_to_halve(values, width)

  prove every row in 0..values.size {
    every i in 0..values.size { fits(triangle(values, row, i), width) }
  } by {
    halves.triangle_has_bits(values, bits, row, i)
    fits_by_bits(triangle(values, row, i), bits + row, width)
  }

  halves.halves_have_bits(values, bits)
  prove every k in 0..values.size {
    fits(lower_half(values)[k], width) and fits(upper_half(values)[k], width)
  } by {
    fits_by_bits(lower_half(values)[k], bits + degree, width)
    fits_by_bits(upper_half(values)[k], bits + degree, width)
  }
}
