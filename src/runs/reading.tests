// Whole runs on input that has a mistake, or is damaged or joined.
import server/scenarios { CommandResult }
import ../main { expect_run, refusal, reported }

fn incomplete(line: Int) -> CommandResult {
  refusal(
    "line {line}: this line has no line feed, so the file may be incomplete. "
      + "If it's whole, end the line."
  )
}

fn not_a_number(line: Int, word: Str) -> CommandResult {
  refusal(
    "line {line}: \"{word}\" isn't a number like -1.25 or 3.5e-07, "
      + "with an exponent of 3 digits at most"
  )
}

fn zero_in_comment(line: Int) -> CommandResult {
  refusal("line {line}: this comment has a zero byte, so the file may be damaged")
}

// Mistakes

test "bad input gets no verdicts at all" with scenarios {
  input = "sensor A\nrange 0 1\ncurve 0 1\nsensor B\n"
  expect_run("", input, refusal("line 4: B has no range line"))
  expect_run("", "", refusal("there are no sensors to check"))
}

test "a file with only a comment has no sensors to check" with scenarios {
  expect_run("", "# bay 1\n\n", refusal("there are no sensors to check"))
}

test "a mistake with a percentage is reported with its line" with scenarios {
  start =
    "sensor good\nrange 0 2\ncurve 0 25\nprevious 0 25\ntolerance 0.5%\nsensor bad\nrange 0 2\n"
  expect_run(
    "",
    "{start}curve 0 25\nprevious 0 25\ntolerance 0.5% or 1%\n",
    refusal("line 10: the tolerance already has an amount of the same kind as 1%"),
  )
  expect_run(
    "",
    "{start}curve 0 25\nprevious 0 25\ntolerance 0.5% 0.1\n",
    refusal(`line 10: a tolerance needs amounts with one "or" between each two, as in 0.5% or 0.1`),
  )
  expect_run(
    "",
    "{start}curve 0 25%\nprevious 0 25\ntolerance 0.5% or 0.1\n",
    not_a_number(8, "25%"),
  )
}

test "a negative percentage outranks a missing line, and a negative force doesn't" with scenarios {
  start = "sensor a\n  range 0 2\n  tolerance -0.1"
  expect_run(
    "",
    "{start}\n  curve 0 25\n  previous 0 25\n",
    refusal("line 3: a tolerance needs one number, which can't be negative"),
  )
  expect_run("", "{start}\n  curve 0 25\n", refusal("line 1: a has no previous line"))
  expect_run("", "{start}%\n  curve 0 25\n", refusal("line 3: a tolerance can't be negative"))
}

// Comments

test "a comment can't hide a file whose lines end with a carriage return alone" with scenarios {
  input = "sensor A\nrange 0 1\ncurve 0 1\n# From the old logger\rsensor B\rrange 0 1\rcurve 0 -1\r"
  expect_run("", input, refusal("line 4: this comment has a line break that isn't LF or CR LF"))
}

test "a failing sensor isn't lost in zero bytes that begin in a comment" with scenarios {
  whole = "# bay 1\nsensor a\nrange 0 2\ncurve 0 25.4 -20\nsensor b\nrange 0 2\ncurve 0 25\n"
  stdout = """
    a: FAILED
      rising: violated
        reading 0 gives 0
        reading 2 gives -29.2, which is no higher
      drift: not checked, since there's no previous curve
    b: passed
      rising: proved from 0 to 2, in 1 piece
      drift: not checked, since there's no previous curve
    2 sensors: 1 passed, 1 failed, 0 undecided

    """
  expect_run("", whole, reported(1, stdout))
  expect_run("", "{whole[..5]}{"\u{0}".repeat(35)}{whole[40..]}", zero_in_comment(1))
}

test "a zero byte in a comment is reported if it's the first mistake" with scenarios {
  good = "sensor a\r\n  range 0 2\r\n  curve 0 25\r\n"
  wrong = "sensor b\r\n  range 0 2\r\n  curve 0 25,4\r\n"
  expect_run("", "{good}\u{feff}  # checked in May\u{0}\r\n{wrong}", zero_in_comment(4))
  expect_run("", "{wrong}#\u{0}\r\n", not_a_number(3, "25,4"))

  // The damage took these comments' line feeds.
  expect_run("", "{good}# checked\u{0}", zero_in_comment(4))
  expect_run("", "# checked\r\u{0}\u{0}\n{good}", zero_in_comment(1))
}

test "a comment can have other control characters" with scenarios {
  input = "#\tbay 1, 20 °C, µV/V \u{1b}[0m\u{1}\nsensor a\n  range 0 2\n  curve 0 25\n"
  stdout = """
    a: passed
      rising: proved from 0 to 2, in 1 piece
      drift: not checked, since there's no previous curve
    1 sensor: 1 passed, 0 failed, 0 undecided

    """
  expect_run("", input, reported(0, stdout))
}

// Files that were cut short

test "a failing sensor doesn't pass once its last line is cut short" with scenarios {
  cut = "sensor a\nrange 0 2\ncurve 0 25.4"
  stdout = """
    a: FAILED
      rising: violated
        reading 0 gives 0
        reading 2 gives -29.2, which is no higher
      drift: not checked, since there's no previous curve
    1 sensor: 0 passed, 1 failed, 0 undecided

    """
  expect_run("", "{cut} -20\n", reported(1, stdout))
  expect_run("", cut, incomplete(3))
}

test "a failing sensor doesn't pass once its tolerance's exponent is cut off" with scenarios {
  cut = "sensor a\nrange 0 2\ncurve 0 1\n"
    + "sensor b\nrange 0 2\ncurve 0 25.4 -0.2\nprevious 0 25\ntolerance 1.5"
  stdout = """
    a: passed
      rising: proved from 0 to 2, in 1 piece
      drift: not checked, since there's no previous curve
    b: FAILED
      rising: proved from 0 to 2, in 1 piece
      within 0.15 of the previous curve: violated
        reading 1 gives 25.2
        the previous curve gives 25, which is 0.2 away
    2 sensors: 1 passed, 1 failed, 0 undecided

    """
  expect_run("", "{cut}E-01\n", reported(1, stdout))
  expect_run("", cut, incomplete(8))
}

test "the last line needs a line feed, whatever it has in it" with scenarios {
  for last in ["  ", "# last year", "# last year\r", "\r"] {
    expect_run("", "sensor a\r\n  range 0 2\r\n  curve 0 25.4\r\n{last}", incomplete(4))
  }
}

test "any other mistake outranks a missing line feed" with scenarios {
  expect_run(
    "",
    "sensor a\nrange 0 2\ncurve 0 25,4\nsensor b\nrange 0 2\ncurve 0 1",
    not_a_number(3, "25,4"),
  )
  expect_run("", "sensor a\nrange 0 2\ncurve 0 1.5E-", not_a_number(3, "1.5E-"))
  expect_run("", "sensor a\nrange 0 2", refusal("line 1: a has no curve line"))
  expect_run("", "# Nothing yet", refusal("there are no sensors to check"))
}

// Byte-order marks

test "joined files that each have a byte-order mark get one report" with scenarios {
  input = "\u{feff}sensor a\r\nrange 0 2\r\ncurve 0 25.4\r\n"
    + "\u{feff}sensor b\r\nrange 0 2\r\ncurve 0 25.4 -20\r\n"
  stdout = """
    a: passed
      rising: proved from 0 to 2, in 1 piece
      drift: not checked, since there's no previous curve
    b: FAILED
      rising: violated
        reading 0 gives 0
        reading 2 gives -29.2, which is no higher
      drift: not checked, since there's no previous curve
    2 sensors: 1 passed, 1 failed, 0 undecided

    """
  expect_run("", input, reported(1, stdout))
}

test "any kind of line can start with byte-order marks" with scenarios {
  input = "\u{feff}# first\nsensor a\nrange 0 2\ncurve 0 25.4\n\u{feff}\n\u{feff}# second\n"
    + "\u{feff}\u{feff}sensor b\n  range 0 2\n  curve 0 25.4 -0.2\n"
    + "\u{feff}previous 0 25\n\u{feff}  tolerance 1.5E-01\n"
  stdout = """
    a: passed
      rising: proved from 0 to 2, in 1 piece
      drift: not checked, since there's no previous curve
    b: FAILED
      rising: proved from 0 to 2, in 1 piece
      within 0.15 of the previous curve: violated
        reading 1 gives 25.2
        the previous curve gives 25, which is 0.2 away
    2 sensors: 1 passed, 1 failed, 0 undecided

    """
  expect_run("", input, reported(1, stdout))
  expect_run("", "{input}\u{feff}", incomplete(12))
}

test "a byte-order mark that doesn't start its line is an ordinary character" with scenarios {
  expect_run("", "sensor a\nrange 0 2\ncurve 0 2\u{feff}5\n", not_a_number(3, "2\u{feff}5"))
  expect_run("", "sensor a\nrange 0 2\ncurve 0 \u{feff}25\n", not_a_number(3, "\u{feff}25"))

  keywords = "sensor, range, curve, previous or tolerance"
  for word in ["\u{feff}sensor", "sen\u{feff}sor", "\u{feff}#"] {
    expect_run(
      "",
      "\u{feff} {word} a\nrange 0 2\ncurve 0 1\n",
      refusal("line 1: expected {keywords}, but found \"{word}\""),
    )
  }

  input = "# \u{feff}\nsensor a\u{feff}b\nrange 0 2\ncurve 0 1\n"
  stdout = """
    a\u{feff}b: passed
      rising: proved from 0 to 2, in 1 piece
      drift: not checked, since there's no previous curve
    1 sensor: 1 passed, 0 failed, 0 undecided

    """
  expect_run("", input, reported(0, stdout))
}
