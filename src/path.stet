// The way from a whole range to one of its pieces.
import big { Integer, power }
import ./exact { Number }
import ./meaning { Fraction, Interval }
import ./range { Range }
import ./theory/arithmetic
import ./theory/fractions
import ./theory/halves { lower_part, upper_part }

pub type Half = lower | upper

pub spec fn piece_of(whole: Interval, path: [Half]) -> Interval {
  half = path.last() else return whole
  parent = piece_of(whole, path[..path.size - 1])
  if half is :lower { lower_part(parent) } else { upper_part(parent) }
}

// Returns the readings of the piece that a path leads to.
pub fn part_of(range: Range, path: [Half]) -> Range {
  claim every x: Fraction { result.has(x) == piece_of(range.interval(), path).has(x) }

  whole_places = max(range.low.places, range.high.places)
  start = range.low.digits_at(whole_places)
  width = range.high.digits_at(whole_places).sub(start)
  low = start.shl(path.size).add(width.mul(index_of(path)))

  // Dividing by 2 is multiplying by 5 and moving the point, so the readings are exact decimals.
  fives = Integer.from_int(5).pow(path.size)
  places = whole_places + path.size
  part = Range {
    low: Number { digits: low.mul(fives), places },
    high: Number { digits: low.add(width).mul(fives), places },
  }

  proof {
    piece_ends(range.interval(), path)
    big.exponents_add(10, whole_places, path.size)
    arithmetic.bases_multiply(2, 5, path.size)
    fractions.same_ends(piece_of(range.interval(), path), part.low.fraction(), part.high.fraction())
  }

  part
}

// How many pieces of the same depth come before this one.
spec fn position(path: [Half]) -> Int {
  half = path.last() else return 0
  2 * position(path[..path.size - 1]) + Int(half)
}

const halves_per_word = 62

fn index_of(path: [Half]) -> Integer {
  claim result.value() == position(path)

  var index = Integer.from_int(0), word = 0, bits: Size = 0
  for half in path {
    if bits == halves_per_word { (index, word, bits) = (index.shl(bits).add_int(word), 0, 0) }
    (word, bits) = (2 * word + Int(half), bits + 1)
  }

  index.shl(bits).add_int(word)
}

pub proof fn piece_ends(whole: Interval, path: [Half]) {
  (piece, width) = (piece_of(whole, path), whole.high - whole.low)

  decreases path.size

  claim piece.low == whole.low * power(2, path.size) + width * position(path)
  claim piece.high == piece.low + width and piece.scale == whole.scale * power(2, path.size)

  if path.size > 0 { piece_ends(whole, path[..path.size - 1]) }
}

// The last piece is at the path's end, and each of the others is the upper half at one of its
// forks.
pub spec fn leads_to(whole: Interval, path: [Half], forks: [Size], pieces: [Interval]) -> Bool {
  opaque
  pieces.size == forks.size + 1
    and pieces[forks.size] == piece_of(whole, path)
    and (every k in 0..forks.size {
      every j in 0..k { forks[j] < forks[k] }
    })
    and every k in 0..forks.size {
      forks[k] < path.size and pieces[k] == upper_part(piece_of(whole, path[..forks[k]]))
    }
}

pub proof fn path_leads_to_top(whole: Interval, path: [Half], forks: [Size], pieces: [Interval]) {
  require leads_to(whole, path, forks, pieces)
  claim pieces.size == forks.size + 1 and pieces[forks.size] == piece_of(whole, path)
}

// Whether or not the upper half waits.
pub proof fn go_down(whole: Interval, path: [Half], forks: [Size], pieces: [Interval]) {
  require pieces.size == forks.size + 1,
    path.size <= Size.max_items(),
    leads_to(whole, path, forks, pieces)

  top = forks.size
  both = pieces[..top] + [upper_part(pieces[top]), lower_part(pieces[top])]
  claim leads_to(whole, path + [:lower], forks + [path.size], both)
  claim leads_to(whole, path + [:lower], forks, both.without(top))
}

pub proof fn go_back(whole: Interval, path: [Half], forks: [Size], pieces: [Interval]) {
  require forks.size > 0, pieces.size == forks.size + 1, leads_to(whole, path, forks, pieces)

  fork = forks[forks.size - 1]
  claim fork < path.size
    and leads_to(
      whole,
      path[..fork] + [:upper],
      forks[..forks.size - 1],
      pieces.without(forks.size),
    )
}
