// Finds the supervisors whose pipes or calls are left out only because of the plan's other roles.
//
// A supervisor that reads from a copy may be collecting its log, or relaying it to a copy of
// another role, and /proc doesn't say which. It's taken for a log, so adding a role can hide a
// failure.
import ./ledger { Ledger }
import ./machine { Pid, Processes }
import ./partners { HeldEnd, PartnerFilter }
import ./reliance { ResourceId }
import ./roster { Role }

// An unstruck reliance of one process on another. `is_upstream` is false for a process that only
// takes output, and for what that one relies on.
pub data ProcessReliance { target: ResourceId, is_upstream: Bool, is_call: Bool }

pub type Relays {
  reliances: Map<ResourceId, List<ProcessReliance>> = Map(),
  held: Map<ResourceId, List<HeldEnd>> = Map(),  // by supervisor
}

pub fn Relays.new() -> Relays { Relays {} }

pub fn Relays.add_reliance(edit self, from: ResourceId, reliance: ProcessReliance) {
  @reliances.get_or_insert(from, []).push(reliance)
}

pub fn Relays.add_end(edit self, supervisor: ResourceId, take end: HeldEnd) {
  @held.get_or_insert(supervisor, []).push(end)
}

// Returns one warning for each such supervisor. `filter` is the whole plan's.
pub fn Relays.warnings(
  self,
  filter: PartnerFilter,
  roles: [Role],
  made: Ledger,
) -> List<(ResourceId, Text)> {
  if @held.is_empty() { return [] }

  var lost = Map<ResourceId, Loss>()
  for role in roles {
    alone = PartnerFilter.new(filter.processes, [role], filter.tool, filter.counts_all_pipes)
    copies = role.copies.map(pid => made.ids[:process(pid)])
    relied_on = @reached(copies, _ => true)
    upstream = @reached(copies + @servers_of(relied_on), reliance => reliance.is_upstream)
    for id in relied_on {
      for end in @held.get(id) else [] {
        // To this role it's only a logger, whose inputs would be left out anyway.
        if end.way is :reading and not upstream.has(id) { continue }
        for pid in lost_partners(end, alone, filter, made) {
          edit loss = lost.get_or_insert(id, Loss { supervisor: end.holder })
          if end.way is :calling { loss.called.add(pid) } else { loss.piped.add(pid) }
        }
      }
    }
  }

  lost.map((id, loss) => (id, loss.warning(filter.processes)))
}

// The processes at the other ends of what one supervisor has had left out.
data Loss { supervisor: Pid, piped: Set<Pid> = Set(), called: Set<Pid> = Set() }

fn Loss.warning(self, processes: Processes) -> Text {
  var needs = List<Text>()
  if not @piped.is_empty() { needs.push("its pipes with {titles(processes, @piped)}") }
  if not @called.is_empty() { needs.push("its calls to {titles(processes, @called)}") }
  doubt = "{machine.title(processes, @supervisor)} may need {needs.join(" and ")}"
  "{doubt}, which are left out only because of the plan's other roles: --all-pipes counts them"
}

fn titles(processes: Processes, pids: Set<Pid>) -> Text {
  pids.keys().sorted().map(pid => machine.title(processes, pid)).join(", ")
}

// A server is upstream even if its caller isn't.
fn Relays.servers_of(self, callers: Set<ResourceId>) -> List<ResourceId> {
  var servers = List<ResourceId>()
  for id in callers {
    for reliance in @reliances.get(id) else [] {
      if reliance.is_call { servers.push(reliance.target) }
    }
  }

  servers
}

fn Relays.reached(
  self,
  starts: [ResourceId],
  follows: fn(ProcessReliance) -> Bool,
) -> Set<ResourceId> {
  var found = Set.of(starts), waiting: List<ResourceId> = copy starts
  while waiting.pop() is some(id) {
    for reliance in @reliances.get(id) else [] {
      if follows(reliance) and found.add(reliance.target) { waiting.push(reliance.target) }
    }
  }

  found
}

// Returns the processes to name for the unstruck reliances that `alone` has and `whole` doesn't.
fn lost_partners(
  end: HeldEnd,
  alone: PartnerFilter,
  whole: PartnerFilter,
  made: Ledger,
) -> List<Pid> {
  wanted = alone.counted(end) else return []
  kept = whole.counted(end)
  if kept is none and not made.is_struck(end.statement) {
    // The pipe or the address itself is lost, even if nobody holds its other end.
    others = end.opposite().filter(pid => pid != whole.tool)
    return if others.is_empty() { whole.other_holders(end) } else { others }
  }

  counted = Set.of(kept else [])
  wanted.filter(pid => {
    not counted.has(pid)
      and not made.is_struck(end.with_partner(machine.title(whole.processes, pid)))
  })
}
