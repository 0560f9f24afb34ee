// lessons FILE [--effort N] [--keep PLAN] [--from TIME]
//
// Reads a week's instructors and requested lessons, plans it, and prints the plan.
import cli
import io
import system
import ./annealing
import ./plan_file
import ./planner
import ./report
import ./times
import ./week_file

type Effort = Int where 0 <= it <= 1_000_000

// Packs driving lessons into instructors' days, and says why any others don't fit.
data Options {
  file: cli.FileOrDash,  // the week's instructors, learners and lessons, or - for standard input
  effort: Effort = 10,   // how long to search: twice the number takes up to twice the time
  // an earlier plan to change as little as possible
  keep: cli.FileOrDash?,
  // what time it is, such as "Thu 08:00": no new or moved lesson starts earlier
  from: Text = "Mon 00:00",
}

Options is cli.Cli { file as "FILE", keep as "--keep PLAN", from as "--from TIME" }

fn tries_for(effort: Effort, request_count: Size) -> Int {
  effort * 1000 * annealing.workload(request_count)
}

// Prints the message on standard error, with any control characters escaped, and returns the code.
fn report_error(exit_code: u8, message: Str) -> u8 {
  io.report(exit_code, "lessons: {system.unquoted_line(message)}")
}

fn report_bad_time(text: Str) -> u8 {
  report_error(2, "--from needs a day and a time such as \"Thu 08:00\", but got \"{text}\"")
}

// If the value of --from is left without its quotes, half of it is taken for another FILE.
fn report_usage(error: cli.Error) -> u8 {
  args = Env.args()
  for at, arg in args {
    is_value = at > 0 and args[at - 1] == "--from"
    time = if is_value { arg[..] } else { arg.strip_prefix("--from=") else continue }
    if error.reason == :too_many and times.parse_time(time) is none { return report_bad_time(time) }
  }

  cli.report(error)
}

fn read_all(file: cli.FileOrDash) -> List<u8> { io.reader_or_stdin(file.path()).read_all() }

fn main() -> u8 {
  options = cli.read<Options>("lessons") catch e { return report_usage(e) }
  if options.keep is some(plan) and plan.path() is none and options.file.path() is none {
    return report_error(2, "FILE and PLAN can't both be standard input")
  }

  from = times.parse_time(options.from) else return report_bad_time(options.from)
  contents = read_all(options.file) catch e { return report_error(2, "{e}") }
  old_plan = options.keep.map(plan => read_all(plan)) catch e { return report_error(2, "{e}") }
  var week = week_file.parse(contents) catch mistake {
    return report_error(1, "line {mistake.line}: {mistake.message}")
  }

  week.from = from
  tries = tries_for(options.effort, week.requests.size)
  printed = {
    promised = old_plan.map(text => plan_file.parse(week, text))
    report.text(week, planner.replan(week, promised else [], tries), promised)
  } catch mistake {
    name = options.keep?.text() else panic("there's a PLAN")
    return report_error(1, "{name}: line {mistake.line}: {mistake.message}")
  }

  io.with_stdout(add => add(printed)) catch e {
    return report_error(3, "the output is incomplete: {e.text()}")
  }

  0
}
