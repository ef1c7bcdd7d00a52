// calprove [--depth N] [--places N] FILE
import cli
import cores
import io
import system
import ./input { Input }
import ./passes { Pool, Workers }
import ./places { Places }

// The other exit codes are in tally.Status.
const trouble_exit_code: u8 = 2
const closed_pipe_exit_code: u8 = 141

// A batch and its report fit in one core's cache.
const batch_size = 256 * 1024

// Proves that calibration curves rise, and stay near the curves that they replace.
// Exits with 0 if all is proved, 1 for a violation, 2 for bad input and 3 if undecided.
data Options {
  file: cli.FileOrDash,  // the calibration file, or - for standard input
  depth: Size = 64,      // halve a range at most N times

  // print N decimal places beneath a check, or more if a reading needs them, or if a drift
  // violation would look allowed
  places: Places?,
}

Options is cli.Cli {
  file as "FILE", depth as "-d --depth N", places as "--places N"
}

// Repeats Options with any operands at all, for `mistake_to_report`. A new option goes in both.
// They can't be one generic type, since the limits in package.stet name the arguments, and Stet
// then refuses a generic command line.
data OnlyOptions { operands: List<Text>, depth: Size?, places: Places? }

OnlyOptions is cli.Cli {
  operands as "FILE", depth as "-d --depth N", places as "--places N"
}

// std/cli checks FILE first, but an option whose N was forgotten takes the file's name. So a wrong
// N outranks a mistake in FILE.
fn mistake_to_report(take error: cli.Error) -> cli.Error {
  if error.reason is :too_few | :too_many | :no_path {
    arguments = Env.args()
    words = arguments.map(argument => argument[..])
    _ = cli.parse<OnlyOptions>("calprove", words) catch wrong_option { return wrong_option }
  }

  error
}

fn complain(message: Str) -> u8 {
  io.report(trouble_exit_code, "calprove: {system.unquoted_line(message)}")
}

fn main() -> u8 {
  // Unless it only printed its help, it exits with 0 only after a whole report in which all passed.
  claim if result == 0 {
    cli.report called
      or any passes.print_report returned tally { tally.failed == 0 and tally.undecided == 0 }
  }

  claim every passes.print_report returned tally { result == tally.exit_code() }

  // No sensor gets a verdict unless all of the input was accepted.
  claim before passes.print_report(reported, _) { passes.validate(input: reported) returned _ }

  options = cli.read<Options>("calprove") catch e { return cli.report(mistake_to_report(e)) }
  input = Input.open(options.file.path(), batch_size) catch e { return complain("{e}") }
  cores.at_most(input.size() / batch_size + 1)

  with Workers = Pool { depth_limit: options.depth, places: options.places } {
    batches = passes.validate(input, batch_size) catch e { return complain("{e}") }
    tally = passes.print_report(input, batches) catch e {
      if e.reason is :closed { return closed_pipe_exit_code }
      return complain("the report is incomplete: {e}")
    }

    tally.exit_code()
  }
}
