// Runs the real main on a simulated machine. The command line is tested here, and each other
// subject has a file in runs/.
import server/scenarios { CommandResult, run_command }
import ./helpers { lab }

// Runs the command with the input both in cells.txt and on standard input. Every test compares a
// run through this.
fn expect_command(arguments: Str, input: [u8], expected: CommandResult) {
  scenarios.run(main, autostart: false, files: [("cells.txt", input)], () => {
    expect run_command(arguments, input: input) == expected
  })
}

// Gives it the input as a file, and then through a pipe.
pub fn expect_run(options: Str, input: [u8], expected: CommandResult) {
  for file in ["cells.txt", "-"] { expect_command("{options} {file}", input, expected) }
}

pub fn reported(exit_code: Int, stdout: Str) -> CommandResult {
  CommandResult { exit_code, stdout }
}

pub fn refusal(message: Str) -> CommandResult {
  CommandResult { exit_code: 2, stderr: "calprove: {message}\n" }
}

// The command line

fn misuse(message: Str) -> CommandResult { refusal("{message} (see --help)") }

test "the help explains each option" with scenarios {
  stdout = """
    usage: calprove [options] FILE
    Proves that calibration curves rise, and stay near the curves that they replace.
    Exits with 0 if all is proved, 1 for a violation, 2 for bad input and 3 if undecided.
      FILE           the calibration file, or - for standard input
      -d, --depth N  halve a range at most N times (at least 0) (64 by default)
      --places N     print N decimal places beneath a check, or more if a reading needs them, or if a drift
                     violation would look allowed (0 to 30)
      -h, --help

    """
  expect_command("--help", "", reported(0, stdout))
}

test "a file that's missing is named" with scenarios {
  expect_command("x", "", refusal(`"x": no such file or folder`))
}

test "--depth can't be negative" with scenarios {
  expect_run("--depth -1", lab, misuse("--depth must be at least 0, and not too large"))
}

test "--places takes a whole number from 0 to 30" with scenarios {
  input = "sensor a\n  range 0 2\n  curve 0 25\n"
  for (wrong, problem) in [
    ("31", "must be 0 to 30"),
    ("-1", "must be 0 to 30"),
    ("1.5", "has to be an integer"),
    ("1e1", "has to be an integer"),
    ("three", "has to be an integer"),
    ("99999999999999999999", "is out of range"),
    ("", "needs a value after it: N"),
  ] {
    expect_command("- --places {wrong}", input, misuse("--places {problem}"))
  }

  stdout = """
    a: passed
      rising: proved from 0 to 2, in 1 piece
      drift: not checked, since there's no previous curve
    1 sensor: 1 passed, 0 failed, 0 undecided

    """
  for options in ["--places 30", ""] { expect_run(options, input, reported(0, stdout)) }
}

test "an option that takes the file's name for its N is named in the message" with scenarios {
  option = each("--places", "--depth")
  expect_command("{option} cells.txt", lab, misuse("{option} has to be an integer"))
}

test "a wrong N gets the same message, whatever is wrong with FILE" with scenarios {
  (option, name, if_negative) = each(
    ("--places ", "--places", "must be 0 to 30"),
    ("--places=", "--places", "must be 0 to 30"),
    ("--depth ", "--depth", "must be at least 0, and not too large"),
    ("-d", "--depth", "must be at least 0, and not too large"),
  )
  for (wrong, problem) in [
    ("cells.txt", "has to be an integer"),
    ("-", "has to be an integer"),
    ("-1", if_negative),
    ("1.5", "has to be an integer"),
    ("99999999999999999999", "is out of range"),
  ] {
    refused = misuse("{name} {problem}")
    for files in ["-", "", "a b", "- -", "--"] {
      expect_command("{option}{wrong} {files}", "", refused)
    }

    expect_command("a b {option}{wrong}", "", refused)
  }

  expect_command("{option}3", "", misuse("too few arguments for FILE: expected 1"))
  expect_command("{option}3 a b", "", misuse("too many arguments for FILE: expected 1"))
}
