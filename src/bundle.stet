// A reusable buffer for one piece of a range, for each polynomial that a search follows.
//
// The polynomials come in groups. A group holds at a reading if none of its polynomials is negative
// there, and the search asks whether each reading has a group that holds.
import ./bernstein
import ./meaning { Interval }
import ./piece { Piece }
import ./polynomial { Polynomial }
import ./range { Range }
import ./theory/doubts { one_is_clean }
import ./theory/forms { form }
import ./theory/halves { lower_part, upper_part }

pub type Group = List<Polynomial>

// pieces[i][j] is for groups[i][j]. Any others are left over from an earlier use.
pub type Bundle { pieces: List<List<Piece>> = [] }

pub fn Bundle.new() -> Bundle { Bundle {} }

spec fn have_forms(pieces: [Piece], group: [Polynomial], readings: Interval) -> Bool {
  group.size <= pieces.size and every j in 0..group.size {
    pieces[j].coefficients() == form(group[j].exact().terms, readings)
  }
}

// It has each polynomial's Bernstein coefficients for those readings.
pub spec fn Bundle.is_for(self, groups: [Group], readings: Interval) -> Bool {
  opaque
  groups.size <= @pieces.size
    and every i in 0..groups.size { have_forms(@pieces[i], groups[i], readings) }
}

// It only allocates if it has never held this many.
fn Bundle.make_room(edit self, groups: [Group]) {
  claim groups.size <= @pieces.size
    and every i in 0..groups.size { groups[i].size <= @pieces[i].size }

  @pieces.grow_to(groups.size, [])
  for i, group in groups {
    while @pieces[i].size < group.size { @pieces[i].push(Piece()) }
  }
}

pub fn Bundle.load(edit self, groups: [Group], range: Range) {
  claim @is_for(groups, range.interval())

  @make_room(groups)
  for i, group in groups { load_each(edit @pieces[i], group, range) }
}

fn load_each(edit pieces: [Piece], group: [Polynomial], range: Range) {
  claim have_forms(pieces, group, range.interval())

  for j, polynomial in group { pieces[j].load(bernstein.coefficients(polynomial, range)) }
}

// Puts the lower half of each piece in `lower`, and keeps the upper half.
pub fn Bundle.halve(edit self, edit lower: Bundle, groups: [Group], readings: ProofOnly<Interval>) {
  proved require @is_for(groups, readings)
  claim @is_for(groups, upper_part(readings)) and lower.is_for(groups, lower_part(readings))

  lower.make_room(groups)
  for i, group in groups {
    halve_each(edit @pieces[i], edit lower.pieces[i], group, readings)
  }
}

fn halve_each(
  edit upper: [Piece],
  edit lower: [Piece],
  group: [Polynomial],
  readings: ProofOnly<Interval>,
) {
  proved require have_forms(upper, group, readings)
  claim have_forms(upper, group, upper_part(readings))
    and have_forms(lower, group, lower_part(readings))

  for j in 0..group.size {
    upper[j].halve(edit lower[j])
    proof halves.halves_of_form(group[j].exact().terms, readings)
  }
}

fn Bundle.each_group_has(self, groups: [Group], is_wanted: fn(Piece) -> Bool) -> Bool {
  for i, group in groups {
    if not @pieces[i][..group.size].any(is_wanted) { return false }
  }

  true
}

// Whether no group holds at that end of the piece.
pub fn Bundle.fails_at_start(self, groups: [Group]) -> Bool {
  @each_group_has(groups, piece => piece.starts_negative())
}

pub fn Bundle.fails_at_end(self, groups: [Group]) -> Bool {
  @each_group_has(groups, piece => piece.ends_negative())
}

// Whether no one group surely holds all through the piece.
pub fn Bundle.is_doubtful(self, groups: [Group]) -> Bool {
  claim every readings: Interval {
    if not result and @is_for(groups, readings) { one_is_clean(groups, readings) }
  }

  @each_group_has(groups, piece => piece.is_doubtful())
}
