// These tests run the real main on a simulated machine.
import server/scenarios { CommandResult, run_command }
import ./helpers { lab }

// Runs the command with the input both in cells.txt and on standard input. Every test compares a
// run through this.
fn expect_command(arguments: Str, input: [u8], expected: CommandResult) {
  scenarios.run(main, autostart: false, files: [("cells.txt", input)], () => {
    expect run_command(arguments, input: input) == expected
  })
}

// Gives it the input as a file, and then through a pipe.
fn expect_run(options: Str, input: [u8], expected: CommandResult) {
  for file in ["cells.txt", "-"] { expect_command("{options} {file}", input, expected) }
}

fn reported(exit_code: Int, stdout: Str) -> CommandResult { CommandResult { exit_code, stdout } }

fn refusal(message: Str) -> CommandResult {
  CommandResult { exit_code: 2, stderr: "calprove: {message}\n" }
}

test "the example has each kind of result" with scenarios {
  stdout = """
    uniaxial-500: passed
      rising: proved from 0 to 2, in 1 piece
      within 0.25 of the previous curve: proved from 0 to 2, in 2 pieces
    triaxial-200: FAILED
      rising: violated
        reading 1.24 gives 195.2752
        reading 1.26 gives 195.2748, which is no higher
      drift: not checked, since there's no previous curve
    point-load-50: FAILED
      rising: proved from 0 to 2, in 1 piece
      within 0.15 of the previous curve: violated
        reading 1 gives 25.2
        the previous curve gives 25, which is 0.2 away
    shear-box-100: UNDECIDED
      rising: undecided at depth 64
        readings from 0.66666666666666666663 to 0.66666666666666666674
      drift: not checked, since there's no previous curve
    4 sensors: 1 passed, 2 failed, 1 undecided

    """
  expect_run("", lab, reported(1, stdout))
}

test "a curve that needs one halving is undecided without it" with scenarios {
  cube = "sensor A\nrange -1 1\ncurve 0 0 0 1\n"
  proved = """
    A: passed
      rising: proved from -1 to 1, in 2 pieces
      drift: not checked, since there's no previous curve
    1 sensor: 1 passed, 0 failed, 0 undecided

    """
  undecided = """
    A: UNDECIDED
      rising: undecided at depth 0
        readings from -1 to 1
      drift: not checked, since there's no previous curve
    1 sensor: 0 passed, 0 failed, 1 undecided

    """
  expect_run("--depth 1", cube, reported(0, proved))
  expect_run("--depth 0", cube, reported(3, undecided))
}

test "undecided drift isn't a pass, even for a curve that rises" with scenarios {
  input = "sensor A\nrange -1 2\ncurve 2 251 -1\nprevious 0 250\ntolerance 2.25\n"
  stdout = """
    A: UNDECIDED
      rising: proved from -1 to 2, in 1 piece
      within 2.25 of the previous curve: undecided at depth 0
        readings from -1 to 2
    1 sensor: 0 passed, 0 failed, 1 undecided

    """
  expect_run("-d 0", input, reported(3, stdout))
}

test "bad input gets no verdicts at all" with scenarios {
  input = "sensor A\nrange 0 1\ncurve 0 1\nsensor B\n"
  expect_run("", input, refusal("line 4: B has no range line"))
  expect_run("", "", refusal("there are no sensors to check"))
  expect_command("x", "", refusal(`"x": no such file or folder`))
  expect_run("--depth -1", lab, misuse("--depth must be at least 0, and not too large"))
}

test "a comment can't hide a file whose lines end with a carriage return alone" with scenarios {
  input = "sensor A\nrange 0 1\ncurve 0 1\n# From the old logger\rsensor B\rrange 0 1\rcurve 0 -1\r"
  expect_run("", input, refusal("line 4: this comment has a line break that isn't LF or CR LF"))
}

fn misuse(message: Str) -> CommandResult { refusal("{message} (see --help)") }

fn incomplete(line: Int) -> CommandResult {
  refusal(
    "line {line}: this line has no line feed, so the file may be incomplete. "
      + "If it's whole, end the line."
  )
}

fn not_a_number(line: Int, word: Str) -> CommandResult {
  refusal(
    "line {line}: \"{word}\" isn't a number like -1.25 or 3.5e-07, "
      + "with an exponent of 3 digits at most"
  )
}

fn zero_in_comment(line: Int) -> CommandResult {
  refusal("line {line}: this comment has a zero byte, so the file may be damaged")
}

test "a failing sensor isn't lost in zero bytes that begin in a comment" with scenarios {
  whole = "# bay 1\nsensor a\nrange 0 2\ncurve 0 25.4 -20\nsensor b\nrange 0 2\ncurve 0 25\n"
  stdout = """
    a: FAILED
      rising: violated
        reading 0 gives 0
        reading 2 gives -29.2, which is no higher
      drift: not checked, since there's no previous curve
    b: passed
      rising: proved from 0 to 2, in 1 piece
      drift: not checked, since there's no previous curve
    2 sensors: 1 passed, 1 failed, 0 undecided

    """
  expect_run("", whole, reported(1, stdout))
  expect_run("", "{whole[..5]}{"\u{0}".repeat(35)}{whole[40..]}", zero_in_comment(1))
}

test "a zero byte in a comment is reported if it's the first mistake" with scenarios {
  good = "sensor a\r\n  range 0 2\r\n  curve 0 25\r\n"
  wrong = "sensor b\r\n  range 0 2\r\n  curve 0 25,4\r\n"
  expect_run("", "{good}\u{feff}  # checked in May\u{0}\r\n{wrong}", zero_in_comment(4))
  expect_run("", "{wrong}#\u{0}\r\n", not_a_number(3, "25,4"))

  // The damage took these comments' line feeds.
  expect_run("", "{good}# checked\u{0}", zero_in_comment(4))
  expect_run("", "# checked\r\u{0}\u{0}\n{good}", zero_in_comment(1))
}

test "a comment can have other control characters" with scenarios {
  input = "#\tbay 1, 20 °C, µV/V \u{1b}[0m\u{1}\nsensor a\n  range 0 2\n  curve 0 25\n"
  stdout = """
    a: passed
      rising: proved from 0 to 2, in 1 piece
      drift: not checked, since there's no previous curve
    1 sensor: 1 passed, 0 failed, 0 undecided

    """
  expect_run("", input, reported(0, stdout))
}

test "a failing sensor doesn't pass once its last line is cut short" with scenarios {
  cut = "sensor a\nrange 0 2\ncurve 0 25.4"
  stdout = """
    a: FAILED
      rising: violated
        reading 0 gives 0
        reading 2 gives -29.2, which is no higher
      drift: not checked, since there's no previous curve
    1 sensor: 0 passed, 1 failed, 0 undecided

    """
  expect_run("", "{cut} -20\n", reported(1, stdout))
  expect_run("", cut, incomplete(3))
}

test "a failing sensor doesn't pass once its tolerance's exponent is cut off" with scenarios {
  cut = "sensor a\nrange 0 2\ncurve 0 1\n"
    + "sensor b\nrange 0 2\ncurve 0 25.4 -0.2\nprevious 0 25\ntolerance 1.5"
  stdout = """
    a: passed
      rising: proved from 0 to 2, in 1 piece
      drift: not checked, since there's no previous curve
    b: FAILED
      rising: proved from 0 to 2, in 1 piece
      within 0.15 of the previous curve: violated
        reading 1 gives 25.2
        the previous curve gives 25, which is 0.2 away
    2 sensors: 1 passed, 1 failed, 0 undecided

    """
  expect_run("", "{cut}E-01\n", reported(1, stdout))
  expect_run("", cut, incomplete(8))
}

test "the last line needs a line feed, whatever it has in it" with scenarios {
  for last in ["  ", "# last year", "# last year\r", "\r"] {
    expect_run("", "sensor a\r\n  range 0 2\r\n  curve 0 25.4\r\n{last}", incomplete(4))
  }
}

test "any other mistake outranks a missing line feed" with scenarios {
  expect_run(
    "",
    "sensor a\nrange 0 2\ncurve 0 25,4\nsensor b\nrange 0 2\ncurve 0 1",
    not_a_number(3, "25,4"),
  )
  expect_run("", "sensor a\nrange 0 2\ncurve 0 1.5E-", not_a_number(3, "1.5E-"))
  expect_run("", "sensor a\nrange 0 2", refusal("line 1: a has no curve line"))
  expect_run("", "# Nothing yet", refusal("there are no sensors to check"))
}

test "joined files that each have a byte-order mark get one report" with scenarios {
  input = "\u{feff}sensor a\r\nrange 0 2\r\ncurve 0 25.4\r\n"
    + "\u{feff}sensor b\r\nrange 0 2\r\ncurve 0 25.4 -20\r\n"
  stdout = """
    a: passed
      rising: proved from 0 to 2, in 1 piece
      drift: not checked, since there's no previous curve
    b: FAILED
      rising: violated
        reading 0 gives 0
        reading 2 gives -29.2, which is no higher
      drift: not checked, since there's no previous curve
    2 sensors: 1 passed, 1 failed, 0 undecided

    """
  expect_run("", input, reported(1, stdout))
}

test "any kind of line can start with byte-order marks" with scenarios {
  input = "\u{feff}# first\nsensor a\nrange 0 2\ncurve 0 25.4\n\u{feff}\n\u{feff}# second\n"
    + "\u{feff}\u{feff}sensor b\n  range 0 2\n  curve 0 25.4 -0.2\n"
    + "\u{feff}previous 0 25\n\u{feff}  tolerance 1.5E-01\n"
  stdout = """
    a: passed
      rising: proved from 0 to 2, in 1 piece
      drift: not checked, since there's no previous curve
    b: FAILED
      rising: proved from 0 to 2, in 1 piece
      within 0.15 of the previous curve: violated
        reading 1 gives 25.2
        the previous curve gives 25, which is 0.2 away
    2 sensors: 1 passed, 1 failed, 0 undecided

    """
  expect_run("", input, reported(1, stdout))
  expect_run("", "{input}\u{feff}", incomplete(12))
}

test "a byte-order mark that doesn't start its line is an ordinary character" with scenarios {
  expect_run("", "sensor a\nrange 0 2\ncurve 0 2\u{feff}5\n", not_a_number(3, "2\u{feff}5"))
  expect_run("", "sensor a\nrange 0 2\ncurve 0 \u{feff}25\n", not_a_number(3, "\u{feff}25"))

  keywords = "sensor, range, curve, previous or tolerance"
  for word in ["\u{feff}sensor", "sen\u{feff}sor", "\u{feff}#"] {
    expect_run(
      "",
      "\u{feff} {word} a\nrange 0 2\ncurve 0 1\n",
      refusal("line 1: expected {keywords}, but found \"{word}\""),
    )
  }

  input = "# \u{feff}\nsensor a\u{feff}b\nrange 0 2\ncurve 0 1\n"
  stdout = """
    a\u{feff}b: passed
      rising: proved from 0 to 2, in 1 piece
      drift: not checked, since there's no previous curve
    1 sensor: 1 passed, 0 failed, 0 undecided

    """
  expect_run("", input, reported(0, stdout))
}

test "a drift of exactly the percentage is allowed, and a file can mix tolerances" with scenarios {
  input = "sensor at-the-limit\nrange 0 2\ncurve 0 251.25\nprevious 0 250\ntolerance 5.0E-1%\n"
    + "sensor fixed\nrange 0 2\ncurve 0 250.1\nprevious 0 250\ntolerance 0.25\n"
    + "sensor both-ways\nrange -1 2\ncurve 0 99.5\nprevious 0 100\ntolerance 0.05 or 0.5%\n"
  stdout = """
    at-the-limit: passed
      rising: proved from 0 to 2, in 1 piece
      within 0.5% of the previous curve: proved from 0 to 2
    fixed: passed
      rising: proved from 0 to 2, in 1 piece
      within 0.25 of the previous curve: proved from 0 to 2, in 2 pieces
    both-ways: passed
      rising: proved from -1 to 2, in 1 piece
      within 0.05 or 0.5% of the previous curve: proved from -1 to 2
    3 sensors: 3 passed, 0 failed, 0 undecided

    """
  expect_run("", input, reported(0, stdout))
}

test "a percentage is of the previous force, so it allows no drift at zero without a floor"
    with scenarios {
  input = "sensor no-floor\nrange 0 2\ncurve 0.05 250\nprevious 0 250\ntolerance 0.5%\n"
    + "sensor floor\nrange 0 2\ncurve 0.05 250\nprevious 0 250\ntolerance 0.5% or 0.05\n"
    + "sensor of-the-previous\nrange 1 1.5\ncurve 0 101.005\nprevious 0 100\ntolerance 1%\n"
  stdout = """
    no-floor: FAILED
      rising: proved from 0 to 2, in 1 piece
      within 0.5% of the previous curve: violated
        reading 0 gives 0.05
        the previous curve gives 0, which is 0.05 away
        at most 0 is allowed there
    floor: passed
      rising: proved from 0 to 2, in 1 piece
      within 0.5% or 0.05 of the previous curve: proved from 0 to 2
    of-the-previous: FAILED
      rising: proved from 1 to 1.5, in 1 piece
      within 1% of the previous curve: violated
        reading 1 gives 101.005
        the previous curve gives 100, which is 1.005 away
        at most 1 is allowed there
    3 sensors: 1 passed, 2 failed, 0 undecided

    """
  expect_run("", input, reported(1, stdout))
}

test "a violation is found between the parts that two amounts cover" with scenarios {
  input = "sensor gap\nrange 0 2\ncurve 0.5 250.8\nprevious 0 250\ntolerance 0.5% or 1.25\n"
    + "sensor no-gap\nrange 0 2\ncurve 0.5 250.8\nprevious 0 250\ntolerance 0.5% or 1.4\n"
    + "sensor negative-gap\nrange -2 0\ncurve -0.5 250.8\nprevious 0 250\ntolerance 0.5% or 1.25\n"
  stdout = """
    gap: FAILED
      rising: proved from 0 to 2, in 1 piece
      within 0.5% or 1.25 of the previous curve: violated
        reading 1 gives 251.3
        the previous curve gives 250, which is 1.3 away
        at most 1.25 is allowed there
    no-gap: passed
      rising: proved from 0 to 2, in 1 piece
      within 0.5% or 1.4 of the previous curve: proved from 0 to 2
    negative-gap: FAILED
      rising: proved from -2 to 0, in 1 piece
      within 0.5% or 1.25 of the previous curve: violated
        reading -1 gives -251.3
        the previous curve gives -250, which is 1.3 away
        at most 1.25 is allowed there
    3 sensors: 1 passed, 2 failed, 0 undecided

    """
  expect_run("", input, reported(1, stdout))
}

test "full scale ignores the force's sign" with scenarios {
  input = "sensor offset\nrange -3 2\ncurve 0.3 100\nprevious 0 100\ntolerance 0.1%FS\n"
    + "sensor span\nrange -3 2\ncurve 0 100.11\nprevious 0 100\ntolerance 0.1%FS or 0.05% or 0.2\n"
  stdout = """
    offset: passed
      rising: proved from -3 to 2, in 1 piece
      within 0.1%FS of the previous curve: proved from -3 to 2
    span: FAILED
      rising: proved from -3 to 2, in 1 piece
      within 0.1%FS or 0.05% or 0.2 of the previous curve: violated
        reading -3 gives -300.33
        the previous curve gives -300, which is 0.33 away
        at most 0.3 is allowed there
    2 sensors: 1 passed, 1 failed, 0 undecided

    """
  expect_run("", input, reported(1, stdout))
}

test "a tolerance with a percentage is undecided at the depth limit" with scenarios {
  input = "sensor bowed\nrange 0 2\ncurve 0 25.4 -0.2\nprevious 0 25\ntolerance 0.1% or 0.25\n"
  stdout = """
    bowed: UNDECIDED
      rising: proved from 0 to 2, in 1 piece
      within 0.1% or 0.25 of the previous curve: undecided at depth 0
        readings from 0 to 2
    1 sensor: 0 passed, 0 failed, 1 undecided

    """
  expect_run("--depth 0", input, reported(3, stdout))
}

test "a mistake with a percentage is reported with its line" with scenarios {
  start =
    "sensor good\nrange 0 2\ncurve 0 25\nprevious 0 25\ntolerance 0.5%\nsensor bad\nrange 0 2\n"
  expect_run(
    "",
    "{start}curve 0 25\nprevious 0 25\ntolerance 0.5% or 1%\n",
    refusal("line 10: the tolerance already has an amount of the same kind as 1%"),
  )
  expect_run(
    "",
    "{start}curve 0 25\nprevious 0 25\ntolerance 0.5% 0.1\n",
    refusal(`line 10: a tolerance needs amounts with one "or" between each two, as in 0.5% or 0.1`),
  )
  expect_run(
    "",
    "{start}curve 0 25%\nprevious 0 25\ntolerance 0.5% or 0.1\n",
    not_a_number(8, "25%"),
  )
}

test "figures are only rounded if --places asks for it" with scenarios {
  input = """
    sensor uniaxial-2000
      range 0 32767
      curve 0.0412 6.1037E-02 1.31E-11 -2.4E-17
      previous -0.0135 6.0881E-02 1.27E-11 1.9E-17
      tolerance 4

    """
  rounded = """
    uniaxial-2000: FAILED
      rising: proved from 0 to 32767, in 1 piece
      within 4 of the previous curve: violated
        reading 30000 gives 1831.162
        the previous curve gives 1826.428, which is 4.734 away
    1 sensor: 0 passed, 1 failed, 0 undecided

    """
  in_full = """
    uniaxial-2000: FAILED
      rising: proved from 0 to 32767, in 1 piece
      within 4 of the previous curve: violated
        reading 30000 gives 1831.162342
        the previous curve gives 1826.428443, which is 4.733899 away
    1 sensor: 0 passed, 1 failed, 0 undecided

    """
  expect_run("--places 3", input, reported(1, rounded))
  expect_run("", input, reported(1, in_full))
}

test "--places rounds a dip's forces, and the drift that's allowed" with scenarios {
  input = """
    sensor triaxial-200
      range 0 2
      curve 0.01234 10.56789 -12.34567
    sensor direct-shear
      range 0 2
      curve 0.00417 25.41239
      previous 0.00152 25.10461
      tolerance 0.5% or 0.1

    """
  stdout = """
    triaxial-200: FAILED
      rising: violated
        reading 0 gives 0.01
        reading 2 gives -28.23, which is no higher
      drift: not checked, since there's no previous curve
    direct-shear: FAILED
      rising: proved from 0 to 2, in 1 piece
      within 0.5% or 0.1 of the previous curve: violated
        reading 2 gives 50.83
        the previous curve gives 50.21, which is 0.62 away
        at most 0.25 is allowed there
    2 sensors: 0 passed, 2 failed, 0 undecided

    """
  expect_run("--places 2", input, reported(1, stdout))
}

test "a tie is rounded away from zero" with scenarios {
  input = """
    sensor tension
      range -1 0
      curve 0 25.625
      previous 0 25
      tolerance 0.5% or 0.1
    sensor compression
      range 0 1
      curve 0 25.625
      previous 0 25
      tolerance 0.5% or 0.1

    """
  stdout = """
    tension: FAILED
      rising: proved from -1 to 0, in 1 piece
      within 0.5% or 0.1 of the previous curve: violated
        reading -1 gives -25.63
        the previous curve gives -25, which is 0.63 away
        at most 0.13 is allowed there
    compression: FAILED
      rising: proved from 0 to 1, in 1 piece
      within 0.5% or 0.1 of the previous curve: violated
        reading 1 gives 25.63
        the previous curve gives 25, which is 0.63 away
        at most 0.13 is allowed there
    2 sensors: 0 passed, 2 failed, 0 undecided

    """
  expect_run("--places 2", input, reported(1, stdout))
}

test "a rounded figure has no trailing zeros, and is never -0" with scenarios {
  input = """
    sensor carry
      range 0 1
      curve 0 9.9996
      previous 0 8.5004
      tolerance 1
    sensor near-zero
      range 0 1
      curve -0.0004 20
      previous 0.7512 19.2488
      tolerance 0.5

    """
  stdout = """
    carry: FAILED
      rising: proved from 0 to 1, in 1 piece
      within 1 of the previous curve: violated
        reading 1 gives 10
        the previous curve gives 8.5, which is 1.499 away
    near-zero: FAILED
      rising: proved from 0 to 1, in 1 piece
      within 0.5 of the previous curve: violated
        reading 0 gives 0
        the previous curve gives 0.751, which is 0.752 away
    2 sensors: 0 passed, 2 failed, 0 undecided

    """
  expect_run("--places 3", input, reported(1, stdout))
}

test "--places leaves a check's own line alone, and works with --depth" with scenarios {
  input = """
    sensor passes
      range 0.04 2.0137
      curve 0.0012 25.013
      previous 0 25
      tolerance 0.125
    sensor flat-spot
      range 0 2
      curve 0 16 -12 3
    sensor drifted
      range 0 2
      curve 0 25.6371
      previous 0 25.0113
      tolerance 0.8%FS or 0.125

    """
  stdout = """
    passes: passed
      rising: proved from 0.04 to 2.0137, in 1 piece
      within 0.125 of the previous curve: proved from 0.04 to 2.0137, in 2 pieces
    flat-spot: UNDECIDED
      rising: undecided at depth 2
        readings from 1 to 1.5
      drift: not checked, since there's no previous curve
    drifted: FAILED
      rising: proved from 0 to 2, in 1 piece
      within 0.8%FS or 0.125 of the previous curve: violated
        reading 2 gives 51.3
        the previous curve gives 50, which is 1.3 away
        at most 0.4 is allowed there
    3 sensors: 1 passed, 1 failed, 1 undecided

    """
  expect_run("--depth 2 --places 1", input, reported(1, stdout))
}

test "--places 0 gives whole numbers" with scenarios {
  input = """
    sensor point-load-500
      range 0 2
      curve 0.3 254.6
      previous 0 250.2
      tolerance 2.5

    """
  stdout = """
    point-load-500: FAILED
      rising: proved from 0 to 2, in 1 piece
      within 2.5 of the previous curve: violated
        reading 2 gives 510
        the previous curve gives 500, which is 9 away
    1 sensor: 0 passed, 1 failed, 0 undecided

    """
  expect_run("--places 0", input, reported(1, stdout))
}

test "--places takes a whole number from 0 to 30" with scenarios {
  input = "sensor a\n  range 0 2\n  curve 0 25\n"
  for (wrong, problem) in [
    ("31", "must be 0 to 30"),
    ("-1", "must be 0 to 30"),
    ("1.5", "has to be an integer"),
    ("1e1", "has to be an integer"),
    ("three", "has to be an integer"),
    ("99999999999999999999", "is out of range"),
    ("", "needs a value after it: N"),
  ] {
    expect_command("- --places {wrong}", input, misuse("--places {problem}"))
  }

  stdout = """
    a: passed
      rising: proved from 0 to 2, in 1 piece
      drift: not checked, since there's no previous curve
    1 sensor: 1 passed, 0 failed, 0 undecided

    """
  for options in ["--places 30", ""] { expect_run(options, input, reported(0, stdout)) }
}

test "the help explains each option" with scenarios {
  stdout = """
    usage: calprove [options] FILE
    Proves that calibration curves rise, and stay near the curves that they replace.
    Exits with 0 if all is proved, 1 for a violation, 2 for bad input and 3 if undecided.
      FILE           the calibration file, or - for standard input
      -d, --depth N  halve a range at most N times (at least 0) (64 by default)
      --places N     print N decimal places beneath a check, or more if a reading needs them, or if a drift
                     violation would look allowed (0 to 30)
      -h, --help

    """
  expect_command("--help", "", reported(0, stdout))
}

test "an option that takes the file's name for its N is named in the message" with scenarios {
  option = each("--places", "--depth")
  expect_command("{option} cells.txt", lab, misuse("{option} has to be an integer"))
}

test "a wrong N gets the same message, whatever is wrong with FILE" with scenarios {
  (option, name, if_negative) = each(
    ("--places ", "--places", "must be 0 to 30"),
    ("--places=", "--places", "must be 0 to 30"),
    ("--depth ", "--depth", "must be at least 0, and not too large"),
    ("-d", "--depth", "must be at least 0, and not too large"),
  )
  for (wrong, problem) in [
    ("cells.txt", "has to be an integer"),
    ("-", "has to be an integer"),
    ("-1", if_negative),
    ("1.5", "has to be an integer"),
    ("99999999999999999999", "is out of range"),
  ] {
    refused = misuse("{name} {problem}")
    for files in ["-", "", "a b", "- -", "--"] {
      expect_command("{option}{wrong} {files}", "", refused)
    }

    expect_command("a b {option}{wrong}", "", refused)
  }

  expect_command("{option}3", "", misuse("too few arguments for FILE: expected 1"))
  expect_command("{option}3 a b", "", misuse("too many arguments for FILE: expected 1"))
}

test "--places rounds undecided ranges outward, as far as the sensor's range" with scenarios {
  input = "sensor a\nrange 0.04 0.35\ncurve -1 9 -27 27\nprevious -1 9 -26.1 27\ntolerance 1\n"
    + "sensor b\nrange -1.5 1.5\ncurve 0 253 0 -1\nprevious 0 250\ntolerance 2\n"
  stdout = """
    a: UNDECIDED
      rising: undecided at depth 64
        readings from 0.3 to 0.35
      within 1 of the previous curve: proved from 0.04 to 0.35, in 2 pieces
    b: UNDECIDED
      rising: proved from -1.5 to 1.5, in 1 piece
      within 2 of the previous curve: undecided at depth 64
        readings from -1.1 to -0.9
        readings from 0.9 to 1.1
    2 sensors: 0 passed, 0 failed, 2 undecided

    """
  expect_run("--places 1", input, reported(3, stdout))
}

test "a reading only has more places if no shorter one shows the violation" with scenarios {
  input = "sensor narrow\nrange 0 2\ncurve 0 468.72 -375 100\n"
    + "sensor at-the-end\nrange 0.04 2.0137\ncurve 0 25.4321\nprevious 0 25\ntolerance 0.5\n"
  stdout = """
    narrow: FAILED
      rising: violated
        reading 1.24 gives 195.3
        reading 1.26 gives 195.3, which is no higher
      drift: not checked, since there's no previous curve
    at-the-end: FAILED
      rising: proved from 0.04 to 2.0137, in 1 piece
      within 0.5 of the previous curve: violated
        reading 2 gives 50.9
        the previous curve gives 50, which is 0.9 away
    2 sensors: 0 passed, 2 failed, 0 undecided

    """
  expect_run("--places 1", input, reported(1, stdout))
}

test "a drift violation gets more places if N would make it look allowed" with scenarios {
  input = """
    sensor offset
      range 0 2
      curve 4.0003 250
      previous 0 250
      tolerance 4
    sensor small
      range 0 2
      curve 0.00045 25
      previous 0 25
      tolerance 0.0004
    sensor floor
      range 0 2
      curve 1.2504 125
      previous 0 125
      tolerance 0.5% or 1.25
    sensor plain
      range 0 2
      curve 4.01234 250
      previous 0 250
      tolerance 4

    """
  stdout = """
    offset: FAILED
      rising: proved from 0 to 2, in 1 piece
      within 4 of the previous curve: violated
        reading 0 gives 4.0003
        the previous curve gives 0, which is 4.0003 away
    small: FAILED
      rising: proved from 0 to 2, in 1 piece
      within 0.0004 of the previous curve: violated
        reading 0 gives 0.0005
        the previous curve gives 0, which is 0.0005 away
    floor: FAILED
      rising: proved from 0 to 2, in 1 piece
      within 0.5% or 1.25 of the previous curve: violated
        reading 0 gives 1.2504
        the previous curve gives 0, which is 1.2504 away
        at most 1.25 is allowed there
    plain: FAILED
      rising: proved from 0 to 2, in 1 piece
      within 4 of the previous curve: violated
        reading 0 gives 4.012
        the previous curve gives 0, which is 4.012 away
    4 sensors: 0 passed, 4 failed, 0 undecided

    """
  expect_run("--places 3", input, reported(1, stdout))
}

test "only that violation gets more places, and all of its figures do" with scenarios {
  input = """
    sensor point-load-50
      range 0 2
      curve 0 25.4 -0.2
      previous 0 25
      tolerance 0.15
    sensor both
      range 0 2
      curve 0.3412 10.5 -12.25
      previous 0.1234 10.5 -12.25
      tolerance 0.2
    sensor tension
      range -1 0
      curve 0 25.4376
      previous 0 25.3107
      tolerance 0.5% or 0.1

    """
  stdout = """
    point-load-50: FAILED
      rising: proved from 0 to 2, in 1 piece
      within 0.15 of the previous curve: violated
        reading 1 gives 25.2
        the previous curve gives 25, which is 0.2 away
    both: FAILED
      rising: violated
        reading 0 gives 0
        reading 2 gives -28, which is no higher
      within 0.2 of the previous curve: violated
        reading 0 gives 0.34
        the previous curve gives 0.12, which is 0.22 away
    tension: FAILED
      rising: proved from -1 to 0, in 1 piece
      within 0.5% or 0.1 of the previous curve: violated
        reading -1 gives -25.4376
        the previous curve gives -25.3107, which is 0.1269 away
        at most 0.1266 is allowed there
    3 sensors: 0 passed, 3 failed, 0 undecided

    """
  expect_run("--places 0", input, reported(1, stdout))
}

test "a drift violation can get more than 30 places" with scenarios {
  input = """
    sensor hair
      range 0 2
      curve 4.00000000000000000000000000000000271 250
      previous 0 250
      tolerance 4

    """
  stdout = """
    hair: FAILED
      rising: proved from 0 to 2, in 1 piece
      within 4 of the previous curve: violated
        reading 0 gives 4.000000000000000000000000000000003
        the previous curve gives 0, which is 4.000000000000000000000000000000003 away
    1 sensor: 0 passed, 1 failed, 0 undecided

    """
  expect_run("--places 30", input, reported(1, stdout))
}

test "a level curve fails, a slope of zero at one reading doesn't, and names can repeat"
    with scenarios {
  input = """
    sensor cell
      curve 5 0 0
      range 0 2
    sensor cell
      tolerance 0
      previous 0 0 0 1
      curve 0 0 0 1
      range -1 1

    """
  stdout = """
    cell: FAILED
      rising: violated
        reading 0 gives 5
        reading 2 gives 5, which is no higher
      drift: not checked, since there's no previous curve
    cell: passed
      rising: proved from -1 to 1, in 2 pieces
      within 0 of the previous curve: proved from -1 to 1, in 2 pieces
    2 sensors: 1 passed, 1 failed, 0 undecided

    """
  expect_run("", input, reported(1, stdout))
}

test "a touch that no halving lands on is undecided around that reading" with scenarios {
  input = """
    sensor touch
      range -1 2
      curve 0 0 0 1

    """
  stdout = """
    touch: UNDECIDED
      rising: undecided at depth 10
        readings from -0.001 to 0.002
      drift: not checked, since there's no previous curve
    1 sensor: 0 passed, 0 failed, 1 undecided

    """
  expect_run("--depth 10", input, reported(3, stdout))
}

test "--places keeps a narrow dip's readings, and moves a wide one's into the range"
    with scenarios {
  input = """
    sensor narrow
      range 0 2
      curve 0 468.72 -375 100
    sensor reversed
      range 0.04 2.0137
      curve 0 -25.43
    sensor touch
      range 0.04 0.35
      curve -1 9 -27 27

    """
  stdout = """
    narrow: FAILED
      rising: violated
        reading 1.24 gives 195.3
        reading 1.26 gives 195.3, which is no higher
      drift: not checked, since there's no previous curve
    reversed: FAILED
      rising: violated
        reading 0.1 gives -2.5
        reading 2 gives -50.9, which is no higher
      drift: not checked, since there's no previous curve
    touch: UNDECIDED
      rising: undecided at depth 64
        readings from 0.3 to 0.35
      drift: not checked, since there's no previous curve
    3 sensors: 0 passed, 2 failed, 1 undecided

    """
  expect_run("--places 1", input, reported(1, stdout))
}

test "a drift is compared to its last digit, however the numbers are spelled" with scenarios {
  input = """
    sensor at-the-limit
      range 0 2
      curve 0.1000000000000000000000001 25
      previous 0 25
      tolerance 0.1000000000000000000000001
    sensor over
      range 0 2
      curve 0.1000000000000000000000001 25
      previous 0 25
      tolerance +.10
    sensor respelled
      range 0.0 2E0
      curve 0.1 25
      previous 0 25
      tolerance +.10

    """
  stdout = """
    at-the-limit: passed
      rising: proved from 0 to 2, in 1 piece
      within 0.1000000000000000000000001 of the previous curve: proved from 0 to 2, in 2 pieces
    over: FAILED
      rising: proved from 0 to 2, in 1 piece
      within 0.1 of the previous curve: violated
        reading 0 gives 0.1000000000000000000000001
        the previous curve gives 0, which is 0.1000000000000000000000001 away
    respelled: passed
      rising: proved from 0 to 2, in 1 piece
      within 0.1 of the previous curve: proved from 0 to 2, in 2 pieces
    3 sensors: 2 passed, 1 failed, 0 undecided

    """
  expect_run("", input, reported(1, stdout))
}

test "a negative percentage outranks a missing line, and a negative force doesn't" with scenarios {
  start = "sensor a\n  range 0 2\n  tolerance -0.1"
  expect_run(
    "",
    "{start}\n  curve 0 25\n  previous 0 25\n",
    refusal("line 3: a tolerance needs one number, which can't be negative"),
  )
  expect_run("", "{start}\n  curve 0 25\n", refusal("line 1: a has no previous line"))
  expect_run("", "{start}%\n  curve 0 25\n", refusal("line 3: a tolerance can't be negative"))
}

test "a file with only a comment has no sensors to check" with scenarios {
  expect_run("", "# bay 1\n\n", refusal("there are no sensors to check"))
}
