// Decides which of the other holders of a pipe or a call a process is assumed to rely on.
//
// A writer can block or die without its reader, and a reader starves without its writer. Holders of
// the same end don't need each other. But if that were all, a supervisor that collects the output
// of two copies would rely on both, so each copy would be a failure point for the other. The same
// goes for one that calls each to check its health.
import ./machine { Pid, Processes }
import ./roster { Role }

// `answered` is what the other end does.
pub table Way | answered: Str {
  reading     | "written"
  calling     | "served"
  writing     | "read"
}

// One process's hold on one end of a pipe or a call. `statement` words its reliance on the pipe
// itself, or the address. `near` is empty for a call, since only its far end says whom it's to.
pub data HeldEnd { holder: Pid, way: Way, near: Set<Pid>, far: Set<Pid>, statement: Text }

pub fn HeldEnd.of_call(holder: Pid, title: Str, address: Str, take servers: Set<Pid>) -> HeldEnd {
  HeldEnd { holder, way: :calling, near: Set(), far: servers, statement: "{title} calls {address}" }
}

pub fn HeldEnd.with_partner(self, title: Str) -> Text { "{@statement}, {@way.answered} by {title}" }

pub fn HeldEnd.opposite(self) -> List<Pid> { @far.keys().filter(pid => pid != @holder) }

// Decides which partners count, for one set of roles.
pub data PartnerFilter {
  processes: read Processes,
  copies: Set<Pid>,
  lineage: Set<Pid>,   // the copies and their ancestors
  wrappers: Set<Pid>,  // the ancestors that are above no more than one copy of any role
  tool: Pid,
  counts_all_pipes: Bool,  // --all-pipes, which covers calls too
}

pub fn PartnerFilter.new(
  processes: Processes,
  roles: [Role],
  tool: Pid,
  counts_all_pipes: Bool,
) -> PartnerFilter {
  var copies = Set<Pid>(), above_any = Set<Pid>(), above_several = Set<Pid>()
  for role in roles {
    var above_role = Set<Pid>()
    for ancestor in role.copies.keys().flat_map(pid => machine.ancestors(processes, pid)) {
      if not above_role.add(ancestor) { above_several.add(ancestor) }
    }

    copies.add_all(role.copies)
    above_any.add_all(above_role)
  }

  lineage = copies.union(above_any)
  PartnerFilter {
    processes,
    copies,
    lineage,
    wrappers: above_any.difference(above_several),
    tool,
    counts_all_pipes,
  }
}

// Returns the partners that the holder relies on, or none if it doesn't even rely on the pipe or
// the address.
pub fn PartnerFilter.counted(self, end: HeldEnd) -> List<Pid>? {
  opposite = end.opposite()
  if opposite == [@tool] { return none }  // It's only there for this run.

  others = @other_holders(end)
  if not others.is_empty() and others.all(other => @only_watches(end.holder, other)) { return none }
  opposite.filter(partner => partner != @tool and not @only_watches(end.holder, partner))
}

pub fn PartnerFilter.other_holders(self, end: HeldEnd) -> List<Pid> {
  end.near.union(end.far).keys().filter(pid => pid != end.holder and pid != @tool)
}

// Whether some of the process's pipes and calls may be left out as a supervisor's.
pub fn PartnerFilter.is_supervisor(self, pid: Pid) -> Bool {
  not @counts_all_pipes and @lineage.has(pid) and not @copies.has(pid)
}

// A supervisor is meant to outlive a copy, along with what's between them and that copy's helpers.
// It may still need its other descendants, such as a feed that it relays, even if an inner
// supervisor runs them. One that's a copy itself may need any.
fn PartnerFilter.only_watches(self, supervisor: Pid, other: Pid) -> Bool {
  if not @is_supervisor(supervisor) { return false }

  line = [other] + machine.ancestors(@processes, other)
  at = line.find(supervisor) else return false
  at > 0 and (@lineage.has(other) or line[..at].any(pid => @copies.has(pid) or @wrappers.has(pid)))
}
