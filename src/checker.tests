import sim
import ./archives {
  any_sensor, close_sensor, file_of, in_extreme_units, odd_sensor, sensor_with_percentage,
}
import ./helpers { any_digits, batch_of, lab, number, tie_digits }
import ./models

// Returns how many sensors the general code had to check.
fn expect_general_report(file: Str, depth_limit: Size, places: Places? = none) -> ignorable Size {
  var checker = Checker(depth_limit, places), output = Output()
  tally = checker.check(batch_of(file), edit output)
  expect output.written().utf8_lossy() + report.summary(tally)
    == models.general_report(file, depth_limit, places)
  checker.handed_over
}

// The three ways give one report

test "any sensors get the general code's report" (depth_limit: u8) {
  expect_general_report(file_of(List.filled_by(4, _ => any_sensor().text())), depth_limit % 70)
}

test "numbers that aren't short get the general code's report" (_round: u8) {
  expect_general_report(file_of([odd_sensor(), any_sensor().text(), odd_sensor()]), 8)
}

test "sensors with percentages get the general code's report, among others" (_round: u8) {
  made = [sensor_with_percentage(), any_sensor().text(), sensor_with_percentage()]
  expect expect_general_report(file_of(made), 8) >= 2
}

test "sensors that are close to a limit get the general code's report" (depth_limit: u8) {
  expect_general_report(file_of(List.filled_by(4, _ => close_sensor().text())), depth_limit % 70)
}

test "sensors in extreme units get the general code's report" (depth_limit: u8) {
  made = [any_sensor(), close_sensor()]
  expect_general_report(
    file_of(made.map(sensor => in_extreme_units(sensor).text())),
    depth_limit % 70,
  )
}

test "a tolerance is written in its shortest form" {
  word =
    each("0", "-0", "0.0", "5.", ".5", "00.5", "+5", "50", "0.50", "5.0", "1e2", "1e-2", "10.01")
  expect_general_report("sensor A\nrange 0 1\ncurve 0 1\nprevious 0 1\ntolerance {word}", 0)
}

test "a batch can have more lines than are read at once" {
  expect_general_report(lab.repeat(lines_at_once / 7).utf8_lossy(), 8)
  comments = "# 1 2 3\n".repeat(lines_at_once)
  expect_general_report("{comments}sensor A\nrange 0 1\n{comments}curve 0 1\n{comments}", 8)
}

// The drift is a Chebyshev polynomial, which touches 1 or -1 at seven readings inside the range.
test "the short code reports a proof of any number of pieces" {
  tolerance = "1.{"0".repeat(each(0..17))}1"
  lines = "range -1 1\ncurve 0 1\nprevious 1 1 -32 0 160 0 -256 0 128\ntolerance {tolerance}"
  expect expect_general_report("sensor A\n{lines}", 64) == 0
}

// Which sensors go to the general code

test "of the example's sensors, only the undecided one is handed to the general code" {
  expect expect_general_report(lab.utf8_lossy(), 64) == 1
}

test "a percentage is noticed anywhere on a tolerance's line, and nowhere else" {
  start = "sensor 5%\nrange 0 1\ncurve 0 1\nprevious 0 1\ntolerance"
  for size in 1..70 {
    expect expect_general_report("{start} {"0".repeat(size)}1%", 0) == 1
    expect expect_general_report("{start} 1{" ".repeat(size)}or 1%FS", 0) == 1
    expect expect_general_report("{start} 1{" ".repeat(size)}\n#%\n", 0) == 0
  }
}

test "a sensor is handed over if any step would be too long" {
  lines = each(
    "range 0 1\ncurve 1e-200 -1",
    "range 0 1\ncurve 0 1\nprevious 1e-200 2\ntolerance 1",
    "range 0 1\ncurve 0 -1e-40 0 1",
    "range 0 999999999999999999\ncurve 0 -1 0.5",
    "range 0 3e-350\ncurve 0 -1 5e350",
  )
  expect expect_general_report("sensor A\n{lines}", 200) == 1
}

// A tiny constant makes the unit of force small, and so every other term long.
test "the short code settles sensors of every width that it has, and hands over the rest" {
  for places in 0..160 {
    lines = "sensor A\nrange -1 2\ncurve 1e-{places} -0.1 0 1\nprevious 0 1\ntolerance 1"
    handed_over = expect_general_report(lines, 64)
    if places <= 140 { expect handed_over == 0 }
    if places >= 153 { expect handed_over == 1 }
  }
}

// --places

test "any sensors get the general code's report with fewer places" (places: Places) {
  made = [any_sensor(), close_sensor(), in_extreme_units(any_sensor())]
  file = file_of(made.map(sensor => sensor.text()))
  expect_general_report(file, 20, each(places, places % 4))
}

test "a drift is printed with the fewest places that show it's more than its printed limit" (
  places: Places,
) {
  most = each(3, 8, 40)
  whole = any_digits(Sim.below(3), tie_digits)
  limit = number("{whole}.{any_digits(Sim.below(most + 1), tie_digits)}0")
  leading = any_digits(Sim.below(3), tie_digits)
  gap = limit.add(number("{leading}{1 + Sim.below(9)}e-{Sim.below(2 * most)}"))
  (least, percentage) = (each(places, places % 3), each("", " or 0%"))

  var count: Size = least
  loop {
    printed_limit = if percentage == "" { limit } else { limit.rounded(-count, :half_up) }
    if gap.rounded(-count, :half_up).compare(printed_limit) > 0 { break }
    count += 1
  }

  previous = number("-0.{any_digits(Sim.below(most + 1), tie_digits)}1")
  force = previous.add(sim.one_of([gap, gap.neg()]))
  lines = "range 0 1\ncurve {force} 1\nprevious {previous} 1\ntolerance {limit}{percentage}"
  var checker = Checker(0, least), output = Output()
  _ = checker.check(batch_of("sensor A\n{lines}"), edit output)

  figures = [force, previous, gap, limit].map(figure => figure.rounded(-count, :half_up))
  var expected = "    reading 0 gives {figures[0]}\n"
    + "    the previous curve gives {figures[1]}, which is {figures[2]} away\n"
  if percentage != "" { expected.add("    at most {figures[3]} is allowed there\n") }
  expect output.written().utf8_lossy().cut_text("violated\n").1 == expected
}

test "with fewer places, a violation is only handed over if a reading doesn't fit" {
  (places, handed_over) = each((0, 2), (1, 2), (2, 1), (30, 1))
  expect expect_general_report(lab.utf8_lossy(), 64, places) == handed_over
}
