// Decides which of a pipe's other holders a process is assumed to rely on.
//
// A writer can block or die without its reader, and a reader starves without its writer. Holders of
// the same end don't need each other. But if that were all, a supervisor that collects the output
// of two copies would rely on both, so each copy would be a failure point for the other.
import ./machine { Pid, Processes }
import ./pipes { Ends }

pub data Rule {
  processes: read Processes,
  copies: read Set<Pid>,
  lineage: Set<Pid>,  // the copies and their ancestors
  tool: Pid,
  keeps_all: Bool,
}

pub fn Rule.new(processes: Processes, copies: Set<Pid>, tool: Pid, keeps_all: Bool) -> Rule {
  var lineage = copy copies
  for pid in copies { lineage.extend(machine.ancestors(processes, pid)) }
  Rule { processes, copies, lineage, tool, keeps_all }
}

// Returns the partners that `holder` relies on, or none if it doesn't even rely on the pipe.
pub fn Rule.partners(self, holder: Pid, is_reading: Bool, ends: Ends) -> List<Pid>? {
  opposite = ends.opposite(is_reading).keys().filter(pid => pid != holder)
  if opposite == [@tool] { return none }  // The pipe is only there for this run.

  others = ends.readers.union(ends.writers).filter(pid => pid != holder and pid != @tool)
  if not others.is_empty() and others.all(other => @only_watches(holder, other)) { return none }
  opposite.filter(partner => partner != @tool and not @only_watches(holder, partner))
}

// A supervisor is meant to outlive a copy, along with that copy's wrappers and workers. It may
// still need its other children, such as a feed that it relays. One that's a copy itself may need
// any.
fn Rule.only_watches(self, supervisor: Pid, other: Pid) -> Bool {
  if @keeps_all or @copies.has(supervisor) { return false }

  line = [other] + machine.ancestors(@processes, other)
  line.find(supervisor) is some(at) and at > 0 and @lineage.has(line[at - 1])
}
