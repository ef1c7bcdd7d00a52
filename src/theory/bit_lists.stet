// The positions that a mask's bits stand for.
import masks

// Bit k stands for position base + k. This lists the positions of the first `count` bits.
pub spec fn set_bits(bits: u64, base: Int, count: Int) -> [Int] {
  if count <= 0 { return [] }
  earlier = set_bits(bits, base, count - 1)
  if has_bit(bits, count - 1) { earlier + [base + count - 1] } else { earlier }
}

pub spec fn ones_below(bits: u64, count: Int) -> Int {
  opaque
  if 0 <= count < 64 {
    (bits & ~(u64.max_value() <<% count)).count_ones()
  } else {
    bits.count_ones()
  }
}

pub proof fn count_of_bits(bits: u64, base: Int, count: Int) {
  require 0 <= count <= 64
  claim set_bits(bits, base, count).size == ones_below(bits, count)

  if count == 0 { return }
  count_of_bits(bits, base, count - 1)
  one_more_bit(bits, count - 1)
}

pub proof fn one_more_bit(bits: u64, k: Int) {
  require 0 <= k < 64
  claim ones_below(bits, k + 1) == ones_below(bits, k) + Int(has_bit(bits, k))
}

pub proof fn first_bit(bits: u64, base: Int, count: Int) {
  (first, rest) =
    (masks.first_set_bit(bits), set_bits(masks.clear_first_set_bit(bits), base, count))

  require 0 <= count <= 64

  claim if first < count {
    set_bits(bits, base, count) == [base + first] + rest
  } else {
    set_bits(bits, base, count) == [] and rest == []
  }

  if count > 0 { first_bit(bits, base, count - 1) }
}
