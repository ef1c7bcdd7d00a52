// Decides whether a polynomial is ever negative in a range, by halving the doubtful pieces. Given
// several groups of polynomials, it looks for a reading at which each group has a negative one.
import ./bundle { Bundle, Group }
import ./exact { Number }
import ./meaning { Interval }
import ./path { Half, go_back, go_down, leads_to, part_of, path_leads_to_top, piece_ends }
import ./range { Range, same_readings }
import ./theory/doubts { is_confined, one_always_holds }
import ./theory/halves { lower_part, upper_part }

pub type Outcome =
  | never_negative(pieces: Size)
  | negative_at(Number)
  | undecided(List<Range>)  // These are in order, and the rest of the range is clear.

pub fn Outcome.undecided_parts(self) -> List<Range> {
  if self is :undecided(parts) { parts } else { [] }
}

// One Prover serves every search of a run, so its buffers soon stop growing.
//
// The piece in hand is stack[forks.size], and those below it are upper halves that wait their turn.
// Only a doubtful half waits. Halving never adds changes of sign to the coefficients, so the
// stack's height depends on the degrees, and not on the depth.
pub type Prover {
  pub readonly depth_limit: Size,
  stack: List<Bundle>,
  forks: List<Size> = [],  // For each waiting half, the depth of the piece that it came from.
  path: List<Half> = [],   // The way from the whole range to the piece in hand.
}

pub fn Prover.new(depth_limit: Size) -> Prover { Prover { depth_limit, stack: [Bundle()] } }

pub fn Prover.search(edit self, groups: [Group], range: Range) -> Outcome {
  spec whole = range.interval()
  claim if result is :never_negative(_) {
    one_always_holds(groups, whole) and is_confined(groups, whole, [], [])
  }

  claim if result is :undecided(ranges) { is_confined(groups, whole, ranges, []) }

  // Each halving makes one more piece. A pass needs a clean test of signs for every one of them, so
  // none can be dropped, or waved through at the depth limit.
  claim if result is :never_negative(pieces) {
    pieces == Bundle.halve.calls.size + 1
      and pieces == Bundle.is_doubtful.calls.count(call => call.result == false)
  }

  claim if result is :undecided(ranges) { ranges.size > 0 }

  @forks.clear()
  @path.clear()
  @stack[0].load(groups, range)
  if @stack[0].fails_at_start(groups) { return :negative_at(range.low) }
  if @stack[0].fails_at_end(groups) { return :negative_at(range.high) }

  proof same_readings(range)
  spec var pending: List<Interval> = [whole]  // The readings of each piece on the stack.

  var cleared: Size = 0, undecided = List<Range>()
  loop {
    invariant cleared + undecided.size + @forks.size == Bundle.halve.calls.size
    invariant cleared == Bundle.is_doubtful.calls.count(call => call.result == false)
    invariant has_forms(@stack, groups, pending)

    // The path and its forks say where each piece on the stack is.
    invariant leads_to(whole, @path, @forks, pending)

    // No piece is deeper than the limit.
    invariant @path.size <= old @depth_limit

    // No reading at which no group holds has been dropped.
    invariant is_confined(groups, whole, undecided, pending)

    top = @forks.size
    proof {
      path_leads_to_top(whole, @path, @forks, pending)
      piece_ends(whole, @path)
    }

    spec here = pending[top]
    if not @stack[top].is_doubtful(groups) {
      proof doubts.drop_clean(groups, whole, undecided, pending, top)
      cleared += 1
    } else if @path.size >= @depth_limit {
      part = part_of(range, @path)
      proof doubts.give_up(groups, whole, undecided, pending, part)
      undecided.push(part)
    } else {
      if @stack.size == top + 1 { @stack.push(Bundle()) }
      @stack[top].halve(edit @stack[top + 1], groups, proof_only(here))
      if @stack[top].fails_at_start(groups) {
        return :negative_at(part_of(range, @path + [:upper]).low)
      }

      proof {
        doubts.halve_last(groups, whole, undecided, pending)
        go_down(whole, @path, @forks, pending)
      }

      spec pending = pending[..top] + [upper_part(here), lower_part(here)]
      if @stack[top].is_doubtful(groups) {
        @forks.push(@path.size)
      } else {
        proof doubts.drop_clean(groups, whole, undecided, pending, top)
        spec pending = pending.without(top)
        cleared += 1
        @stack.swap(top, top + 1)
      }

      @path.push(:lower)
      continue
    }

    proof if top > 0 { go_back(whole, @path, @forks, pending) }
    spec pending = pending.without(top)
    fork = @forks.pop() else break
    @path.truncate(fork)
    @path.push(:upper)
  }

  if undecided.is_empty() { :never_negative(cleared) } else { :undecided(undecided) }
}

spec fn has_forms(stack: [Bundle], groups: [Group], pending: [Interval]) -> Bool {
  pending.size <= stack.size and every k in 0..pending.size { stack[k].is_for(groups, pending[k]) }
}
