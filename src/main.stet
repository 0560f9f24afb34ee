// lessons FILE [--effort N] [--keep PLAN] [--from TIME]
//
// Reads a week's instructors and requested lessons, plans it, and prints the plan.
import cli
import io
import system
import ./annealing
import ./input { Mistake }
import ./plan_file
import ./planner
import ./report
import ./times
import ./week { Week }
import ./week_file

type Effort = Int where 0 <= it <= 1_000_000

// Packs driving lessons into instructors' days, and says why any others don't fit.
data Options {
  file: cli.FileOrDash,  // the week's instructors, learners and lessons, or - for standard input
  effort: Effort = 10,   // how long to search: twice the number takes up to twice the time
  // an earlier plan to change as little as possible
  keep: cli.FileOrDash?,
  // what time it is, such as "Thu 08:00": no new or moved lesson starts earlier
  from: Text = "Mon 00:00",
}

Options is cli.Cli { file as "FILE", keep as "--keep PLAN", from as "--from TIME" }

fn tries_for(effort: Effort, request_count: Size) -> Int {
  effort * 1000 * annealing.workload(request_count)
}

// Prints the message on standard error, with any control characters escaped, and returns the code.
fn report_error(exit_code: u8, message: Str) -> u8 {
  io.report(exit_code, "lessons: {system.unquoted_line(message)}")
}

fn report_bad_time(text: Str) -> u8 {
  report_error(2, "--from needs a day and a time such as \"Thu 08:00\", but got \"{text}\"")
}

// If the value of --from is left without its quotes, half of it is taken for another FILE.
fn report_usage(error: cli.Error) -> u8 {
  args = Env.args()
  for at, arg in args {
    is_value = at > 0 and args[at - 1] == "--from"
    time = if is_value { arg[..] } else { arg.strip_prefix("--from=") else continue }
    if error.reason == :too_many and times.parse_time(time) is none { return report_bad_time(time) }
  }

  cli.report(error)
}

fn read_all(file: cli.FileOrDash) -> List<u8> { io.reader_or_stdin(file.path()).read_all() }

// PLAN's name is kept for reporting its mistakes.
data OldPlan { name: Text, contents: List<u8> }

fn OldPlan.read_from(file: cli.FileOrDash) -> OldPlan {
  OldPlan { name: file.text(), contents: read_all(file) }
}

fn report_plan_mistake(old_plan: OldPlan, mistake: Mistake) -> u8 {
  report_error(1, "{old_plan.name}: line {mistake.line}: {mistake.message}")
}

fn print_plan(text: Str) -> u8 {
  io.with_stdout(add => add(text)) catch e {
    return report_error(3, "the output is incomplete: {e.text()}")
  }

  0
}

fn print_replan(week: Week, old_plan: OldPlan, tries: Int) -> u8 {
  promised = plan_file.parse(week, old_plan.contents) catch mistake {
    return report_plan_mistake(old_plan, mistake)
  }

  planned = planner.replan(week, promised, tries) catch mistake {
    return report_plan_mistake(old_plan, mistake)
  }

  print_plan(report.text(week, planned, promised))
}

fn main() -> u8 {
  options = cli.read<Options>("lessons") catch e { return report_usage(e) }
  if options.keep is some(plan) and plan.path() is none and options.file.path() is none {
    return report_error(2, "FILE and PLAN can't both be standard input")
  }

  from = times.parse_time(options.from) else return report_bad_time(options.from)
  contents = read_all(options.file) catch e { return report_error(2, "{e}") }
  old_plan = options.keep.map(OldPlan.read_from) catch e { return report_error(2, "{e}") }
  var week = week_file.parse(contents) catch mistake {
    return report_error(1, "line {mistake.line}: {mistake.message}")
  }

  week.from = from
  tries = tries_for(options.effort, week.requests.size)
  if old_plan is some(kept) { return print_replan(week, kept, tries) }
  print_plan(report.text(week, planner.plan(week, tries)))
}
