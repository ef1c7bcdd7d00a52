import ./archives { any_sensor, file_of, odd_sensor }
import ./helpers { batch_of }
import ./plain

// Returns how many sensors the general code had to check.
fn expect_plain_report(file: Str, depth_limit: Size) -> ignorable Size {
  trace(file)
  var checker = Checker(depth_limit)
  checker.check(batch_of(file))
  expect checker.output.written().utf8_lossy() + checker.tally.summary()
    == plain.whole_report(file, depth_limit)
  checker.handed_over
}

test "any sensors get the plain code's report" (depth_limit: u8) {
  expect_plain_report(file_of(List.filled_by(4, _ => any_sensor().text())), depth_limit % 70)
}

test "numbers that aren't short get the plain code's report" (_round: u8) {
  expect_plain_report(file_of([odd_sensor(), any_sensor().text(), odd_sensor()]), 8)
}

test "a tolerance is written in its shortest form" {
  word =
    each("0", "-0", "0.0", "5.", ".5", "00.5", "+5", "50", "0.50", "5.0", "1e2", "1e-2", "10.01")
  expect_plain_report("sensor A\nrange 0 1\ncurve 0 1\nprevious 0 1\ntolerance {word}", 0)
}

test "an ordinary sensor isn't handed to the general code" {
  lines = "curve 0.021 250.13 -1.246 3.1E-02\nprevious 0 250 -1.2 0.04\ntolerance 0.25"
  expect expect_plain_report("sensor A\nrange 0 2\n{lines}", 64) == 0
}
