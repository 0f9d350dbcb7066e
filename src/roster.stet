// Finds the running copies of each role.
import glob
import io
import system
import ./machine { Pid, Process, Processes }
import ./plan { Plan, Selector }
import ./printable
import ./proc

// The kernel keeps only this much of a process's name.
const max_name_bytes = 15

// A process that starts later than this after its pid file was modified may not be the one meant.
const max_start_delay = 5s

// A role with its running copies. A process that two lines name is still one copy.
pub data Role { name: Text, needs: Size, copies: Set<Pid> }
pub data Roster { roles: List<Role> = [], warnings: List<Text> = [] }

// `caller` is the tool's parent, and `readers` are the processes that read its output.
pub fn Roster.of(wanted: Plan, processes: Processes, caller: Pid, readers: Set<Pid>) -> Roster {
  claim result.roles.size == wanted.roles.size
  claim every at, role in result.roles {
    role.needs == wanted.roles[at].needs and every pid in role.copies { is_running(processes, pid) }
  }

  check = Check.of(processes, caller, readers)
  var roster = Roster {}
  for role in wanted.roles {
    var copies = Set<Pid>()
    for entry in role.entries {
      line = "line {entry.line_number} ({printable.message(entry.text)})"
      found = select(entry.selector, processes) catch e {
        roster.warnings.push("{line} was left out: {printable.message("{e}")}")
        continue
      }

      if found.pids.is_empty() { roster.warnings.push("{line} matches no running process") }
      for pid in found.pids {
        if found.doubt(entry.selector, processes[pid], check) is some(doubt) {
          roster.warnings.push("{line} matches {processes[pid].title()}, {doubt}")
        }
      }

      copies.extend(found.pids)
    }

    chosen = Role { name: printable.message(role.name), needs: role.needs, copies }
    roster.warnings.append(chosen.doubts(processes))
    roster.roles.push(chosen)
  }

  roster
}

spec fn is_running(processes: Processes, pid: Pid) -> Bool {
  any _, process in processes { process.pid == pid and process.state is not :ended }
}

// What one line matches. `modified` is the time of its pid file, if that's known.
data Selection { pids: List<Pid>, modified: Moment? }

fn select(selector: Selector, processes: Processes) -> Selection {
  claim if succeeds {
    every pid in result.pids { is_running(processes, pid) }
  }

  running = processes.values().filter(process => process.state is not :ended)
  var modified: Moment? = none
  matching = match selector {
    :pid(pid) => running.filter(process => process.pid == pid)
    :pidfile(path) => {
      file = read_pidfile(system.any_path(path))
      modified = file.modified
      running.filter(process => process.pid == file.pid)
    }
    :name(name) => running.filter(process => {
      process.name == name.bytes or process.name == name.bytes.first_items(max_name_bytes)
    })
    :command(pattern) => running.filter(process => {
      proc.command(process) is some(command) and glob.matches_wildcard(pattern, command)
    })
  }

  Selection { pids: matching.map(process => process.pid), modified }
}

// A reason to think that the line wasn't meant for this process.
fn Selection.doubt(self, selector: Selector, process: Process, check: Check) -> Text? {
  match selector {
    :pid(_) => none
    :pidfile(_) => staleness(proc.started_at(process), @modified)
    :name(name) if is_surely_named(process, name) => none
    :name(_) => "whose name may only start the same"
    :command(_) => check.part_of(process.pid)
  }
}

// The processes that take part in this run. The command lines of the tool's ancestors may hold the
// plan's name or the plan itself, and those of its readers the report's name.
data Check { ancestors: List<Pid>, has_all_ancestors: Bool, readers: Set<Pid> }

fn Check.of(processes: Processes, caller: Pid, readers: Set<Pid>) -> Check {
  ancestors = [caller] + machine.ancestors(processes, caller)

  // Nothing is above init, and 0 stands for no parent.
  Check {
    has_all_ancestors: ancestors.all(pid => pid <= 1 or processes.has(pid)),
    ancestors,
    readers,
  }
}

// Says what part the process takes, or may take.
fn Check.part_of(self, pid: Pid) -> Text? {
  var parts = List<Text>()
  if @ancestors.has(pid) {
    parts.push("which started this check")
  } else if not @has_all_ancestors {
    parts.push("which may have started this check, whose ancestors can't all be seen")
  }

  if @readers.has(pid) { parts.push("which reads this check's output") }
  if parts.is_empty() { none } else { parts.join(", and ") }
}

fn staleness(started: Moment?, modified: Moment?) -> Str? {
  match (started, modified) {
    (some(start), some(change)) if start - change <= max_start_delay => none
    (some(_), some(_)) => "which started after the file was last modified, so the file may be stale"
    else => "but its start or the file's time couldn't be read, so the file may be stale"
  }
}

fn is_surely_named(process: Process, name: Str) -> Bool {
  if process.name.size != max_name_bytes { return true }
  whole = proc.whole_name(process) catch _ { return false }
  (whole else process.name) == name.bytes
}

data PidFile { pid: Pid, modified: Moment? }

// Only the first line counts, since some programs keep more facts below it.
fn read_pidfile(path: Path) -> PidFile {
  // The time is read first, so that an old id never gets the time of a newer file.
  stat = io.stat(path)

  // Reading a pipe would take data that's meant for someone else.
  if stat is some(found) and found.kind is not :file { fail io.error(path, :not_file) }
  pid = plan.parse_positive(io.read(path).cut('\n').0.trim()) else fail io.error(path, :invalid)
  PidFile { pid, modified: stat?.modified.moment() }
}

// Reasons to think that the role has fewer real copies than were counted.
fn Role.doubts(self, processes: Processes) -> List<Text> {
  var doubts = List<Text>()
  for pid in @copies {
    title = processes[pid].title()
    if processes[pid].state is :stopped {
      doubts.push("{title} counts as a copy of {@name}, but it's stopped")
    }

    if machine.ancestors(processes, pid).first_where(above => @copies.has(above)) is some(above) {
      doubts.push(
        "{title} counts as a copy of {@name}, but may be only a worker of {processes[above].title()}"
      )
    }
  }

  doubts
}
