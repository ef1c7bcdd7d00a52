// Decides whether a polynomial is ever negative in a range, by halving the doubtful pieces.
import big { Integer, Nat }
import ./bernstein
import ./exact { Number }
import ./piece { Piece }
import ./polynomial { Polynomial }
import ./range { Range }

pub type Outcome =
  | never_negative(pieces: Size)
  | negative_at(Number)
  | undecided(List<Range>)  // These are in order, and the rest of the range isn't negative.

type Half = lower | upper

// One Prover serves every search of a run, so its buffers soon stop growing.
//
// The piece in hand is stack[forks.size], and those below it are upper halves that wait their turn.
// Only a doubtful half waits. Halving never adds changes of sign to the coefficients, so the
// stack's height depends on the degree, and not on the depth.
pub type Prover {
  pub readonly depth_limit: Size,
  stack: List<Piece>,
  forks: List<Size> = [],  // For each waiting half, the depth of the piece that it came from.
  path: List<Half> = [],   // The way from the whole range to the piece in hand.
}

pub fn Prover.new(depth_limit: Size) -> Prover { Prover { depth_limit, stack: [Piece()] } }

pub fn Prover.search(edit self, polynomial: Polynomial, range: Range) -> Outcome {
  // Each halving makes one more piece. A pass needs a clean test of signs for every one of them, so
  // none can be dropped, or waved through at the depth limit.
  claim if result is :never_negative(pieces) {
    pieces == Piece.halve.calls.size + 1
      and pieces == Piece.is_doubtful.calls.count(call => call.result == false)
  }

  claim if result is :undecided(ranges) { ranges.size > 0 }

  @forks.clear()
  @path.clear()
  @stack[0].load(bernstein.coefficients(polynomial, range))
  if @stack[0].starts_negative() { return :negative_at(range.low) }
  if @stack[0].ends_negative() { return :negative_at(range.high) }

  var cleared: Size = 0, undecided = List<Range>()
  loop {
    invariant cleared + undecided.size + @forks.size == Piece.halve.calls.size

    invariant cleared == Piece.is_doubtful.calls.count(call => call.result == false)

    top = @forks.size
    if not @stack[top].is_doubtful() {
      cleared += 1
    } else if @path.size >= @depth_limit {
      undecided.push(part_of(range, @path))
    } else {
      if @stack.size == top + 1 { @stack.push(Piece()) }
      @stack[top].halve(edit @stack[top + 1])
      if @stack[top].starts_negative() { return :negative_at(part_of(range, @path + [:upper]).low) }

      if @stack[top].is_doubtful() {
        @forks.push(@path.size)
      } else {
        cleared += 1
        @stack.swap(top, top + 1)
      }

      @path.push(:lower)
      continue
    }

    fork = @forks.pop() else break
    @path.truncate(fork)
    @path.push(:upper)
  }

  if undecided.is_empty() { :never_negative(cleared) } else { :undecided(undecided) }
}

// Returns the readings of the piece that a path leads to.
fn part_of(range: Range, path: [Half]) -> Range {
  var bits = List.filled(path.size / 64 + 1, u64(0))
  for i, half in path {
    place = path.size - 1 - i
    bits[place / 64] |= u64(Int(half)) << (place % 64)
  }

  index = Nat.from_limbs(bits).to_integer()

  // Dividing by 2 is multiplying by 5 and moving the point, so the readings are exact decimals.
  whole = range.width()
  digits = whole.digits.mul(Integer.from_int(5).pow(path.size))
  places = whole.places + path.size
  low = range.low.add(Number { digits: digits.mul(index), places })
  Range { low, high: low.add(Number { digits, places }) }
}
