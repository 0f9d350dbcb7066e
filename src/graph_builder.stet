// Keeps the graph and the agenda in step, so that no process that's relied on goes unvisited.
import ./agenda { Agenda, Side }
import ./ledger { Identity, Ledger }
import ./machine { Pid, Processes, Task }
import ./partners { HeldEnd, PartnerFilter }
import ./plan { Strike }
import ./relays { ProcessReliance, Relays }
import ./reliance { Graph, ResourceId }

pub type Builder {
  pub readonly processes: read Processes,
  pub readonly filter: read PartnerFilter,
  pub readonly ledger: Ledger,
  pub readonly agenda: Agenda = Agenda.new(),
  pub readonly relays: Relays = Relays.new(),
}
  claim misses_no_process(self)
  claim every method except [next_to_visit] { continues(self, old self) }

// Each process that something relies on has been visited, or will be.
spec fn misses_no_process(builder: Builder) -> Bool {
  every identity, id in builder.ledger.ids {
    if identity is :process(pid) and is_needed(builder.ledger.graph, id) { builder.agenda.has(pid) }
  }
}

// Things have only been added, and no visit has begun.
pub spec fn continues(after: Builder, before: Builder) -> Bool {
  ledger.extends(after.ledger, before.ledger)
    and identical(after.processes, before.processes)
    and identical(after.agenda.visited, before.agenda.visited)
    and every pid: Pid {
      if before.agenda.has(pid) { after.agenda.has(pid) }
    }
}

// Some reliance on the resource isn't struck out.
pub spec fn is_needed(graph: Graph, id: ResourceId) -> Bool {
  any resource in graph.resources {
    any reliance in resource.reliances { reliance.target == id and not reliance.is_struck }
  }
}

// The graph has a reliance of `from` on that resource, whether or not it's struck out.
pub spec fn leads_to(made: Ledger, from: ResourceId, target: Identity) -> Bool {
  resource = made.graph.resources.get(from) else return false
  any reliance in resource.reliances { made.ids.get(target) == reliance.target }
}

// The graph starts with just the copies, which are all waiting to be visited.
pub fn Builder.new(processes: Processes, filter: PartnerFilter, strikes: [Strike]) -> Builder {
  claim result.ledger.strikes == strikes and identical(result.processes, processes)
  claim result.agenda.visited.is_empty() and every pid in filter.copies { result.agenda.has(pid) }

  var builder = Builder { processes, filter, ledger: Ledger.new(strikes) }
  for pid in filter.copies {
    invariant every named in filter.copies { _rest.has(named) or builder.agenda.has(named) }

    _ = builder.record_process(pid)
    builder.agenda.add(pid, :upstream)
  }

  builder
}

pub fn Builder.next_to_visit(edit self) -> (Pid, Side)? {
  claim identical(@ledger, old @ledger) and identical(@processes, old @processes)

  @agenda.next()
}

pub fn Builder.finish(take self) -> Ledger { @ledger }

pub fn Builder.title(self, pid: Pid) -> Text { machine.title(@processes, pid) }

pub fn Builder.label(self, id: ResourceId) -> Text { @ledger.graph.resources[id].label }

pub fn Builder.add(
  edit self,
  identity: Identity,
  take label: Text,
  take detail: Text = "",
) -> ResourceId {
  require not @ledger.ids.has(identity)
  claim @ledger.ids.get(identity) == result

  @ledger.add(identity, label, detail)
}

// Adds the process to the graph, unless it's there already.
pub fn Builder.record_process(edit self, pid: Pid) -> ResourceId {
  claim @ledger.ids.get(:process(pid)) == result

  @ledger.ids.get(:process(pid)) else @add(:process(pid), "process {@title(pid)}")
}

pub fn Builder.warn(edit self, id: ResourceId, warning: Str?) {
  claim if warning is some(reason) { @ledger.graph.resources[id].blind_spots.has(reason) }

  if warning is some(reason) { @ledger.add_blind_spot(id, reason) }
}

// For anything but a process, which would have to be visited too.
pub fn Builder.assume(
  edit self,
  from: ResourceId,
  target: ResourceId,
  statement: Str,
  source: Str,
) {
  proved require every identity, id in @ledger.ids { id != target or identity is not :process(_) }
  claim ledger.states(@ledger.graph, from, target, statement)

  @ledger.assume(from, target, statement, source)
}

// A process that only a struck reliance leads to is never examined.
pub fn Builder.assume_on_process(
  edit self,
  from: ResourceId,
  pid: Pid,
  side: Side,
  statement: Str,
  source: Str,
  is_call: Bool = false,
) {
  claim @ledger.ids.get(:process(pid)) is some(id)
    and ledger.states(@ledger.graph, from, id, statement)

  target = @record_process(pid)
  if not @ledger.is_struck(statement) {
    @agenda.add(pid, side)
    @relays.add_reliance(from, ProcessReliance { target, is_upstream: side is :upstream, is_call })
  }

  @ledger.assume(from, target, statement, source)
}

// Returns what `PartnerFilter.counted` does. A supervisor's end is kept, in case what's left out of
// it has to be warned of.
pub fn Builder.choose_partners(edit self, holder: ResourceId, end: HeldEnd) -> List<Pid>? {
  if @filter.is_supervisor(end.holder) { @relays.add_end(holder, end) }
  @filter.counted(end)
}

pub fn Builder.assume_on_partners(
  edit self,
  from: ResourceId,
  end: HeldEnd,
  pids: [Pid],
  source: Str,
) {
  claim every pid in pids { leads_to(@ledger, from, :process(pid)) }

  side: Side = if end.way is :writing { :downstream } else { :upstream }
  for at, partner in pids {
    invariant every pid in pids[..at] { leads_to(@ledger, from, :process(pid)) }

    statement = end.with_partner(@title(partner))
    task = @processes.get(partner)?.task() else Task { pid: partner }
    both = "{source} and {task.folder()}/fd"
    @assume_on_process(from, partner, side, statement, both, is_call: end.way is :calling)
  }
}
