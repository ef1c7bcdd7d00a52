// Slow, obvious versions of the low-level code, for the tests to compare it with.
import big { Integer }
import ./findings { examine, shorten }
import ./places { Places }
import ./report
import ./search { Prover }
import ./sensors
import ./tally { Tally }

// The lower half's coefficient k is the average of the first k + 1, weighted by C(k, j). This
// returns it times 2^degree.
pub fn lower_half(whole: [Integer]) -> List<Integer> {
  List.filled_by(whole.size, k => {
    var sum = Integer.from_int(0), choose = Integer.from_int(1)
    for j in 0..=k {
      sum = sum.add(whole[j].mul(choose))
      division = choose.mul_int(k - j).div_rem_floor(Integer.from_int(j + 1))
      choose = division?.quotient else panic("j + 1 isn't zero")
    }

    sum.shl(whole.size - 1 - k)
  })
}

pub fn upper_half(whole: [Integer]) -> List<Integer> { lower_half(whole.reversed()).reversed() }

// What's found in the piece numbered `index`, of the 2^depth that make up the range.
pub type Leaf = clear | negative_middle(index: Int, depth: Int) | doubtful(index: Int)

// Halves by recursion, with no shared buffers and no early stop.
pub fn leaves(whole: [Integer], depth_limit: Int, index: Int = 0, depth: Int = 0) -> List<Leaf> {
  if whole.all(value => not value.negative) { return [:clear] }
  if depth == depth_limit { return [:doubtful(index)] }
  if upper_half(whole)[0].negative { return [:negative_middle(index, depth)] }

  leaves(lower_half(whole), depth_limit, 2 * index, depth + 1)
    + leaves(upper_half(whole), depth_limit, 2 * index + 1, depth + 1)
}

// Reads the whole file and then checks each sensor, with the library's integers and on one core.
pub fn general_report(file: [u8], depth_limit: Size, places: Places? = none) -> Text {
  var prover = Prover(depth_limit), tally = Tally {}, text = ""
  for sensor in sensors.parse(file) {
    var findings = examine(edit prover, sensor)
    tally.count(findings.status())
    if places is some(count) { shorten(edit findings, sensor, count) }
    text.add(report.describe(sensor, findings, depth_limit, places))
  }

  text + report.summary(tally)
}
