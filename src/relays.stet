// Finds the supervisors whose pipes are left out only because of the plan's other roles.
//
// A supervisor that reads from a copy may be collecting its log, or relaying it to a copy of
// another role, and /proc doesn't say which. It's taken for a log, so adding a role can hide a
// failure.
import ./ledger { Ledger }
import ./machine { Pid }
import ./partners { End, Rule }
import ./reliance { ResourceId }
import ./roster { Role }

// `is_upstream` is false for a process that only takes output, and for what that one relies on.
data Link { target: ResourceId, is_upstream: Bool }

pub type Relays {
  links: Map<ResourceId, List<Link>> = Map(),  // the unstruck reliances between processes
  held: Map<ResourceId, List<End>> = Map(),    // by supervisor
}

pub fn Relays.new() -> Relays { Relays {} }

pub fn Relays.add_link(edit self, from: ResourceId, target: ResourceId, is_upstream: Bool) {
  @links.get_or_insert(from, []).push(Link { target, is_upstream })
}

pub fn Relays.add_pipe(edit self, supervisor: ResourceId, take end: End) {
  @held.get_or_insert(supervisor, []).push(end)
}

// Returns one warning for each such supervisor. `rule` is the whole plan's.
pub fn Relays.warnings(self, rule: Rule, roles: [Role], made: Ledger) -> List<(ResourceId, Text)> {
  if @held.is_empty() { return [] }

  var lost = Map<ResourceId, (Pid, Set<Pid>)>()
  for role in roles {
    alone = Rule.new(rule.processes, role.copies, rule.tool, rule.keeps_all)
    copies = role.copies.map(pid => made.ids[:process(pid)])
    upstream = @reached(copies, link => link.is_upstream)
    for id in @reached(copies, _ => true) {
      for end in @held.get(id) else [] {
        // To this role it's only a logger, whose inputs would be left out anyway.
        if end.way is :reading and not upstream.has(id) { continue }
        for pid in lost_partners(end, alone, rule, made) {
          lost.get_or_insert(id, (end.holder, Set())).1.add(pid)
        }
      }
    }
  }

  lost.map((id, (supervisor, others)) => {
    names = others.keys().sorted().map(pid => machine.title(rule.processes, pid)).join(", ")
    doubt = "{machine.title(rule.processes, supervisor)} may need its pipes with {names}"
    (
      id,
      "{doubt}, which are left out only because of the plan's other roles: --all-pipes counts them",
    )
  })
}

fn Relays.reached(self, starts: [ResourceId], follows: fn(Link) -> Bool) -> Set<ResourceId> {
  var found = Set.of(starts), waiting: List<ResourceId> = copy starts
  while waiting.pop() is some(id) {
    for link in @links.get(id) else [] {
      if follows(link) and found.add(link.target) { waiting.push(link.target) }
    }
  }

  found
}

// Returns the processes to name for the unstruck reliances that `alone` has and `whole` doesn't.
fn lost_partners(end: End, alone: Rule, whole: Rule, made: Ledger) -> List<Pid> {
  wanted = alone.partners(end) else return []
  kept = whole.partners(end)
  if kept is none and not made.is_struck(end.statement) {
    // The pipe itself is lost, even if nobody holds its other end.
    others = end.opposite().filter(pid => pid != whole.tool)
    return if others.is_empty() { whole.other_holders(end) } else { others }
  }

  counted = Set.of(kept else [])
  wanted.filter(pid => {
    not counted.has(pid)
      and not made.is_struck(end.with_partner(machine.title(whole.processes, pid)))
  })
}
