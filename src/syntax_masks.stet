// What the masks say about the text.
part of syntax

// Block 0 of a run is at `start` in the text.
spec data MaskLocation { text: List<u8>, start: Int }

spec fn marks(bits: u64, kind: Kind, text: [u8], start: Int) -> Bool {
  every k in 0..64 { has_bit(bits, k) == (kind_at(text, start + k) == kind) }
}

spec fn mark_run(bits: Bits, kind: Kind, location: MaskLocation, count: Int) -> Bool {
  every i in 0..min(count, run_size + 2) {
    marks(bits[i], kind, location.text, location.start + 64 * i)
  }
}

spec fn Kinds.are_of(self, location: MaskLocation, count: Int) -> Bool {
  mark_run(@digits, :digit, location, count)
    and mark_run(@spaces, :space, location, count)
    and mark_run(@points, :point, location, count)
    and mark_run(@signs, :sign, location, count)
    and mark_run(@letters_e, :letter_e, location, count)
}

spec fn shows_flaws(bits: u64, text: [u8], start: Int) -> Bool {
  opaque
  every k in 0..64 { has_bit(bits, k) or is_flawless(text, start + k) }
}

proof fn look_ahead(bits: Bits, kind: Kind, location: MaskLocation, i: Size, k: Int) {
  at = location.start + 64 * i + k

  require mark_run(bits, kind, location, run_size + 2), i <= run_size, 0 <= k < 64

  claim has_bit(bits[i], k) == (kind_at(location.text, at) == kind)
  claim every n in 1..6 {
    has_bit(ahead(bits, i, n), k) == (kind_at(location.text, at + n) == kind)
  }
}

// The bits that change when one is added just after each point.
spec fn after_points(digits: u64, points: u64, carry: u64) -> u64 {
  opaque
  (digits +% (points <<% 1) +% carry) ^ digits
}

proof fn carries_follow_digits(digits: u64, points: u64, carry: u64) {
  after = after_points(digits, points, carry)

  require carry <= 1, every k in 0..64 { not (has_bit(digits, k) and has_bit(points, k)) }

  claim has_bit(after, 0) == (carry == 1) by bits
  claim every k in 1..64 {
    has_bit(after, k)
      == (has_bit(points, k - 1) or (has_bit(digits, k - 1) and has_bit(after, k - 1)))
  } by bits

  claim if carry == 0 {
    carried_out(digits, points)
      == u64(has_bit(points, 63) or (has_bit(digits, 63) and has_bit(after, 63)))
  } by bits

  claim every k in 0..64 {
    has_bit(second_points(digits, points, carry), k) == (has_bit(points, k) and has_bit(after, k))
  } by bits
}

proof fn points_in_block(digits: u64, points: u64, carry: u64, text: [u8], from: Int, start: Int) {
  require marks(digits, :digit, text, start), marks(points, :point, text, start)
  require from <= start, carry == u64(is_after_point(text, from, start))
  claim if carry == 0 {
    carried_out(digits, points) == u64(is_after_point(text, from, start + 64))
  }

  claim every k in 0..64 {
    has_bit(second_points(digits, points, carry), k)
      == (kind_at(text, start + k) is :point and is_after_point(text, from, start + k))
  }

  carries_follow_digits(digits, points, carry)
  prove every k in 0..64 {
    has_bit(after_points(digits, points, carry), k) == is_after_point(text, from, start + k)
  }
}

spec fn flaws_before(blocks: [Block], at: Int) -> Int {
  block = blocks.get(at / 64) else return 0
  block.earlier + bit_lists.ones_below(block.bits, at % 64)
}

spec fn flaws_through(block: Block) -> Int { block.earlier + block.bits.count_ones() }

// Each block from the text's start up to that one shows its flaws, and counts those before it.
spec fn are_counted(blocks: [Block], text: [u8], end: Int) -> Bool {
  (end <= margin / 64 or end <= blocks.size)
    and (every i in margin / 64..end { shows_flaws(blocks[i].bits, text, 64 * i) })
    and every i in margin / 64 + 1..end { blocks[i].earlier == flaws_through(blocks[i - 1]) }
}

proof fn flaw_is_counted(blocks: [Block], text: [u8], end: Int, at: Int) {
  require are_counted(blocks, text, end), margin <= at, at + 1 < 64 * end
  claim flaws_before(blocks, at + 1) >= flaws_before(blocks, at) + Int(not is_flawless(text, at))

  bit_lists.one_more_bit(blocks[at / 64].bits, at % 64)
}

spec fn counts_flaws(blocks: [Block], text: [u8], end: Int) -> Bool {
  opaque
  every at in margin..end {
    flaws_before(blocks, at + 1) >= flaws_before(blocks, at) + Int(not is_flawless(text, at))
  }
}

// Each of a keyword's letters is a flaw, so if there are no more than that, the rest is flawless.
proof fn only_the_keyword(
  blocks: [Block],
  text: [u8],
  limit: Int,
  start: Int,
  size: Int,
  end: Int,
) {
  require counts_flaws(blocks, text, limit), margin <= start, end <= limit, size > 0
  require every at in start..start + size { byte_at(text, at) is 'a'..='z' }
  require byte_at(text, start + size).is_space()
  require flaws_before(blocks, end) == flaws_before(blocks, start) + size
  claim are_numbers(text, start + size, end)

  if start + size < end {
    unfold counts_flaws(blocks, text, limit)
    prove every at in start..start + size { not is_flawless(text, at) } by {
      prove not suits_next(text, at)
    }

    prove every at in start..end + 1 {
      flaws_before(blocks, at) >= flaws_before(blocks, start) + min(at - start, size)
    }

    prove every at in start + size..end { is_flawless(text, at) } by {
      prove every later in at + 1..end + 1 {
        flaws_before(blocks, later) >= flaws_before(blocks, at + 1)
      }
    }
  }

  flawless.flawless_words(text, start + size, end)
}

proof fn line_of_numbers(
  blocks: [Block],
  text: [u8],
  limit: Int,
  start: Int,
  end: Int,
  keyword: [u8],
) {
  require counts_flaws(blocks, text, limit), margin <= start, end <= limit
  require keyword.size > 0, every letter in keyword { letter is 'a'..='z' }

  is_confirmed = begins_with(text, start, keyword)
    and flaws_before(blocks, end) == flaws_before(blocks, start) + keyword.size
  claim if is_confirmed { is_line_of_numbers(text, start, end, keyword) }

  if is_confirmed {
    only_the_keyword(blocks, text, limit, start, keyword.size, end)
  }
}
