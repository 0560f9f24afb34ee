// lessons FILE
//
// Reads a week's instructors and requested lessons, plans it, and prints the plan.
import cli
import io
import system
import ./planner
import ./report
import ./week_file

// Packs driving lessons into instructors' days, and says why any others don't fit.
data Options {
  file: cli.FileOrDash,  // the week's instructors, learners and lessons, or - for standard input
}

Options is cli.Cli { file as "FILE" }

// Prints the message on standard error, with any control characters escaped, and returns the code.
fn report_error(exit_code: u8, message: Str) -> u8 {
  io.report(exit_code, "lessons: {system.unquoted_line(message)}")
}

fn main() -> u8 {
  options = cli.read<Options>("lessons") catch e { return cli.report(e) }
  contents = io.reader_or_stdin(options.file.path()).read_all() catch e {
    return report_error(2, "{e}")
  }

  week = week_file.parse(contents) catch mistake {
    return report_error(1, "line {mistake.line}: {mistake.message}")
  }

  printed = report.text(week, planner.plan(week))
  io.with_stdout(add => add(printed)) catch e {
    return report_error(3, "the output is incomplete: {e.text()}")
  }

  0
}
