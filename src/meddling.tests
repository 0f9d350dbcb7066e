// Changes the fake /proc while the tool is reading it.
import sim
import tasks
import server/scenarios { CommandResult }

// Checks the plan, and calls `change` just before the tool's file operation number `first`. If
// there's a `gap`, it's called again each time that many more have passed. Also returns the number
// of calls, each of which is passed the number before it.
pub fn check_while(plan: Str, first: Int, gap: Int?, change: fn(Int)) -> (CommandResult, Int) {
  scenarios.write_file("plan", plan)
  tool = scenarios.start_command("--graph plan")
  var changes = 0, next: Int? = first
  while next is some(count) and runs_until_operation(count) {
    reached = sim.file_operations()
    change(changes)
    expect sim.file_operations() == reached
    changes += 1
    next = gap
  }

  exit_code = tool.wait_for_exit(1m) else panic("the tool hangs")
  (CommandResult { exit_code, stdout: tool.stdout(), stderr: tool.stderr() }, changes)
}

// Returns false if the tool ends sooner. A pause lasts until either of its functions ends, so they
// end together. The tool then stays where it is until the caller next waits.
fn runs_until_operation(count: Int) -> Bool {
  deadline = Clock.monotonic() + 5s
  (_, paused) = sim.pause_at_file_operation(
    count,
    1m,
    () => tasks.sleep(5s),
    _ => tasks.sleep(deadline - Clock.monotonic()),
  )

  paused is not none
}

// Runs a check for each of the tool's file operations, with one `change` just before it. `undo` is
// called after each change's run.
pub fn at_each_moment(plan: Str, change: fn(), undo: fn()) -> List<CommandResult> {
  var outcomes = List<CommandResult>()
  loop {
    (outcome, changes) = check_while(plan, outcomes.size + 1, gap: none, change: _ => change())
    if changes == 0 { return outcomes }
    outcomes.push(outcome)
    undo()
  }
}

// A process makes a change before the tool's file operation number `first`, and then after each
// `gap` more.
pub data Rhythm { first: FirstChange, gap: ChangeGap }
type FirstChange = Int where 1 <= it <= 12
type ChangeGap = Int where 1 <= it <= 8
