// calprove [--depth N] FILE
import cli
import io
import system
import ./report { Status }
import ./search { Prover }
import ./sensors { Sensor }

// The other exit codes are in report.Status.
const trouble_exit_code: u8 = 2

// Proves that calibration curves rise, and stay near the curves that they replace.
// Exits with 0 if all is proved, 1 for a violation, 2 for bad input and 3 if undecided.
data Options {
  file: cli.FileOrDash,  // the calibration file, or - for standard input
  depth: Size = 64,      // halve a range at most N times
}

Options is cli.Cli { file as "FILE", depth as "-d --depth N" }

// Prints each sensor's report as it's ready, and returns the exit code.
fn check_all(all: [Sensor], depth_limit: Size) -> u8 {
  var prover = Prover(depth_limit), statuses = List<Status>()
  io.with_stdout(add => {
    for sensor in all {
      findings = report.examine(edit prover, sensor)
      statuses.push(findings.status())
      add(report.describe(sensor, findings, depth_limit))
    }

    add(report.summary(statuses))
  })

  report.exit_code(statuses)
}

fn complain(message: Str) -> u8 {
  io.report(trouble_exit_code, "calprove: {system.unquoted_line(message)}")
}

fn main() -> u8 {
  options = cli.read<Options>("calprove") catch e { return cli.report(e) }
  input = io.reader_or_stdin(options.file.path()).read_all() catch e { return complain("{e}") }
  all = sensors.parse(input) catch e { return complain("{e}") }
  check_all(all, options.depth) catch e { complain("the report is incomplete: {e}") }
}
