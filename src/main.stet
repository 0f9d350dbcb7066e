// spares [--graph] [--all-pipes] PLAN
//
// Lists the single and paired failures that would leave a role of the plan short.
import cli
import io
import system
import unix
import ./assessment { Assessment }
import ./descriptor_index { DescriptorIndex }
import ./inference
import ./partners { PartnerFilter }
import ./plan
import ./proc
import ./report
import ./roster { Roster }
import ./survey { Survey }

// Lists the single and paired failures that would take down redundant processes.
data Options {
  plan: cli.FileOrDash,  // names each role's processes, and how many have to survive
  graph: Bool,           // also list every reliance, including those that are struck out
  all_pipes: Bool,       // assume that supervisors and loggers need all their pipes and calls too
}

Options is cli.Cli { plan as "PLAN" }

const error_code: u8 = 2

fn run(options: Options) -> u8 {
  // The strikes and accepts that are applied are the plan's.
  claim before report.render(shown, _) {
    last plan.parse returned parsed
      and shown.strikes == parsed.strikes
      and shown.accepts == parsed.accepts
  }

  // The exit code is the verdict on what was reported. Without a report, it's an error.
  claim if succeeds {
    (every report.render(shown, _) returned _ { result == shown.verdict().exit_code })
      and (report.render called or result == 2)
  }

  contents = io.reader_or_stdin(options.plan.path()).read_all()
  wanted = plan.parse(contents.utf8() else return report_error("the plan isn't UTF-8"))

  // The index takes longest, so it goes first, and the list of processes is fresh when it's used.
  var index = DescriptorIndex.scan()
  processes = proc.processes()
  index.include(processes.keys())
  named =
    Roster.of(wanted, processes, unix.Process.identity().parent, index.readers_of_own_output())
  filter = PartnerFilter.new(processes, named.roles, unix.Process.pid(), options.all_pipes)
  seen = Survey.new(processes)
  inferred = inference.infer(seen, index, filter, named.roles, wanted.strikes, wanted.accepts)
  outcome = Assessment.of(inferred, named, wanted.accepts)
  io.with_stdout(add => add(report.render(outcome, options.graph)))
  outcome.verdict().exit_code
}

fn report_error(message: Str) -> u8 {
  io.report(error_code, "spares: {system.unquoted_line(message)}")
}

fn main() -> u8 {
  options = cli.read<Options>("spares") catch e { return cli.report(e) }
  run(options) catch failure {
    match failure {
      plan.Invalid(e) => report_error("line {e.line_number}: {e.problem.message}")
      io.Error(e) => report_error("{e}")
    }
  }
}
