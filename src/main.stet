// spares PLAN
//
// Lists the single and paired failures that would leave a role of the plan short.
import cli
import io
import system
import ./plan
import ./proc
import ./roster { Roster }

// Lists the single and paired failures that would take down redundant processes.
data Options {
  plan: cli.FileOrDash,  // names each role's processes, and how many have to survive
}

Options is cli.Cli { plan as "PLAN" }

const error_code: u8 = 2

fn run(options: Options) -> u8 {
  contents = io.reader_or_stdin(options.plan.path()).read_all()
  wanted = plan.parse(contents.utf8() else return report_error("the plan isn't UTF-8"))
  processes = proc.processes()
  found = Roster.of(wanted, processes)
  for role in found.roles {
    titles = role.copies.map(pid => processes[pid].title())
    Console.print("{role.name} needs {role.needs} of {titles.size}: {titles.join(", ")}")
  }

  for warning in found.warnings { Console.print(warning) }
  0
}

fn report_error(message: Str) -> u8 {
  io.report(error_code, "spares: {system.unquoted_line(message)}")
}

fn main() -> u8 {
  options = cli.read<Options>("spares") catch e { return cli.report(e) }
  run(options) catch failure {
    match failure {
      plan.Invalid(e) => report_error("line {e.line_number}: {e.problem.message}")
      io.Error(e) => report_error("{e}")
    }
  }
}
