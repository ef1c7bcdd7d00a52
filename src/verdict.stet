// The result of one check of a curve.
import ./range { Range }

pub type Verdict<Evidence> =
  | proved(pieces: Size)
  | violated(Evidence)
  | undecided(List<Range>)  // The rest of the range was proved.
