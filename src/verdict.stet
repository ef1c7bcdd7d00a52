// The result of one check of a curve.
import ./range { Range }

pub type Verdict<Evidence> =
  | proved(pieces: Size)
  | violated(Evidence)
  | undecided(List<Range>)  // The rest of the range was proved.

// They can only differ in the readings that they give.
pub spec fn Verdict.agrees_with(self, other: Verdict<Evidence>) -> Bool {
  match (self, other) {
    (:proved(pieces), :proved(others)) => pieces == others
    (:violated(_), :violated(_)) | (:undecided(_), :undecided(_)) => true
    else => false
  }
}
