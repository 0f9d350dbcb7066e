// Runs a check, and picks out the parts of its report that tests compare.
import server/scenarios { CommandResult, run_command }
import ../fake_proc { pipe_inode }
import ../printed { Printed }

pub fn check(plan: Str, options: Str = "") -> CommandResult {
  run_command("- {options}", input: plan)
}

pub fn refused(message: Str) -> CommandResult {
  CommandResult { exit_code: 2, stderr: "spares: {message}\n" }
}

// The simulated disk gives every pipe the same real path, so pipes are told apart by their inodes.
pub fn resource_in(line: Str) -> Text {
  if line.starts_with("address ") { return line }
  (label, some(detail)) = line.cut_text(" (inode ") else return line.cut_text(" (").0
  if label.starts_with("pipe ") { "pipe {detail.cut(' ').0}" } else { label }
}

// A resource's name, without its details.
pub fn name_in(line: Str) -> Text { line.cut_text(" (").0 }

// The fake pipe with that name, as `resource_in` gives it.
pub fn pipe(name: Str) -> Text { "pipe {pipe_inode(name)}" }

// The resources that a report lists as single failures.
pub fn singles(outcome: CommandResult) -> List<Text> {
  Printed.of(outcome.stdout).single_labels().map(line => resource_in(line)).sorted()
}

pub fn accepted(outcome: CommandResult) -> List<Text> {
  Printed.of(outcome.stdout).accepted.map(line => resource_in(line)).sorted()
}

pub fn warnings(outcome: CommandResult) -> List<Text> { Printed.of(outcome.stdout).warnings }

pub fn pair_count(outcome: CommandResult) -> Int { Printed.of(outcome.stdout).pair_labels().size }

// The exit code, the single failures and the warnings.
pub fn verdict(outcome: CommandResult) -> (Int, List<Text>, List<Text>) {
  (outcome.exit_code, singles(outcome), warnings(outcome))
}

// The different verdicts that some runs got.
pub fn verdicts(outcomes: [CommandResult]) -> List<(Int, List<Text>, List<Text>)> {
  Set.of(outcomes.map(verdict)).keys()
}

// Accepts each single failure that the plan has. Returns the lines that do so.
pub fn accept_all_of(plan: Str) -> Text {
  Printed.of(check(plan).stdout).single_labels().map(line => "accept {name_in(line)}\n").join("")
}
