// Builds the graph of possible reliance, working outward from the copies.
import ./agenda { Side }
import ./calls { Calls, Traced }
import ./connections { Call, Network }
import ./descriptor_index { DescriptorIndex, PipeHolders }
import ./file_reliances { FileRecorder, statement_of }
import ./graph_builder { Builder, continues, is_needed, leads_to }
import ./ledger { Ledger }
import ./machine { Address, Details, Holding, Pid, Processes }
import ./partners { HeldEnd, PartnerFilter }
import ./plan { Accept, Strike }
import ./reliance { ResourceId }
import ./roster { Role }
import ./survey { Survey }
import ./unseen

type Explorer { survey: read Survey, network: Network, index: DescriptorIndex, files: FileRecorder }

// The graph has the process's reliance on its parent, or says that the process can't be seen.
spec fn is_followed(made: Ledger, processes: Processes, pid: Pid) -> Bool {
  id = made.ids.get(:process(pid)) else return false
  resource = made.graph.resources.get(id) else return false
  process = processes.get(pid) else return resource.blind_spots.size > 0
  process.parent == 0 or any reliance in resource.reliances {
    made.ids.get(:process(process.parent)) == reliance.target
  }
}

proof fn stays_followed(before: Ledger, after: Ledger, processes: Processes, pid: Pid) {
  require ledger.extends(after, before)
  claim if is_followed(before, processes, pid) { is_followed(after, processes, pid) }
}

// Returns the copies, and all that they may rely on.
pub fn infer(
  seen: Survey,
  take index: DescriptorIndex,
  filter: PartnerFilter,
  roles: [Role],
  strikes: [Strike],
  accepts: [Accept],
) -> Ledger {
  claim if succeeds { result.strikes == strikes }

  // The search starts at every copy, and no strike stops it at a process that's still relied on.
  claim if succeeds {
    every pid in filter.copies { is_followed(result, seen.processes, pid) }
  }

  claim if succeeds {
    every identity, id in result.ids {
      if identity is :process(pid) and is_needed(result.graph, id) {
        is_followed(result, seen.processes, pid)
      }
    }
  }

  var builder = Builder.new(seen.processes, filter, strikes)
  var explorer = Explorer {
    survey: seen,
    network: Network.scan(),
    index,
    files: FileRecorder.new(seen, roles),
  }

  while builder.next_to_visit() is some((pid, side)) {
    invariant every named in filter.copies { builder.agenda.has(named) }
    invariant every done in builder.agenda.visited {
      is_followed(builder.ledger, seen.processes, done)
    }

    // A visit only adds to the ledger, so the earlier processes stay followed.
    spec before = builder.ledger
    explorer.visit(edit builder, pid, side)
    prove every done in builder.agenda.visited {
      if is_followed(before, seen.processes, done) {
        is_followed(builder.ledger, seen.processes, done)
      }
    } by {
      stays_followed(before, builder.ledger, seen.processes, done)
    }
  }

  for (id, warning) in explorer.doubts_between(builder, roles, accepts) {
    invariant every done in builder.agenda.visited {
      is_followed(builder.ledger, seen.processes, done)
    }

    builder.warn(id, warning)
  }

  builder.finish()
}

// The roles share one graph, which may lack a reliance or a name that one of them would have alone.
fn Explorer.doubts_between(
  self,
  builder: Builder,
  roles: [Role],
  accepts: [Accept],
) -> List<(ResourceId, Text)> {
  if roles.size < 2 { return [] }
  builder.relays.warnings(builder.filter, roles, builder.ledger)
    + @files.names.warnings_about_strikes(builder.ledger)
    + @files.names.warnings_about_accepts(accepts, roles, builder.ledger)
}

fn Explorer.visit(edit self, edit builder: Builder, pid: Pid, side: Side) {
  claim if succeeds { is_followed(builder.ledger, builder.processes, pid) }

  id = builder.record_process(pid)
  title = builder.title(pid)
  process = builder.processes.get(pid) else {
    builder.warn(id, "{title} can't be seen, so nor can what it relies on")
    return
  }

  if process.parent != 0 {
    statement = "{title} is a child of {builder.title(process.parent)}"
    builder.assume_on_process(id, process.parent, side, statement, "/proc/{pid}/stat")
  }

  details = @survey.examine(process)
  found = calls.follow(process, details.sockets, edit @network, edit @index)
  @add_details(edit builder, pid, side, details)
  @add_calls(edit builder, pid, found)
}

fn Explorer.add_details(edit self, edit builder: Builder, pid: Pid, side: Side, details: Details) {
  // Nothing that the survey reports is dropped, apart from the pipes that don't count.
  claim builder.ledger.ids.get(:process(pid)) is some(id)
    and are_recorded(builder.ledger, id, details.blind_spots, details.holdings)

  id = builder.record_process(pid)
  title = builder.title(pid)
  for at, reason in details.blind_spots {
    invariant are_recorded(builder.ledger, id, details.blind_spots[..at], [])

    builder.warn(id, reason)
  }

  for at, holding in details.holdings {
    invariant builder.ledger.ids.get(:process(pid)) == id
    invariant are_recorded(builder.ledger, id, details.blind_spots, details.holdings[..at])

    if holding.kind is :pipe {
      @add_pipe(edit builder, pid, side, holding)
    } else {
      _ = @files.assume_on_file(edit builder, id, holding, statement_of(title, holding))
    }
  }
}

spec fn are_recorded(made: Ledger, id: ResourceId, reasons: [Text], holdings: [Holding]) -> Bool {
  resource = made.graph.resources.get(id) else return false
  (every reason in reasons { resource.blind_spots.has(reason) }) and every holding in holdings {
    holding.kind is :pipe
      or any reliance in resource.reliances { made.ids.get(:file(holding.key)) == reliance.target }
  }
}

fn Explorer.add_pipe(edit self, edit builder: Builder, pid: Pid, side: Side, holding: Holding) {
  is_reading = holding.how is :read_end
  if is_reading and side is :downstream and not builder.filter.counts_all_pipes { return }

  id = builder.record_process(pid)
  statement = statement_of(builder.title(pid), holding)
  PipeHolders { readers, writers } = take @index.pipe_holders(holding.key)
  end = if is_reading {
    HeldEnd { holder: pid, way: :reading, near: readers, far: writers, statement }
  } else {
    HeldEnd { holder: pid, way: :writing, near: writers, far: readers, statement }
  }

  builder.warn(id, unseen.pipe_partner(builder.ledger, end, @index.is_complete))
  relied_on = builder.choose_partners(id, end) else return
  pipe = @files.assume_on_file(edit builder, id, holding, statement)
  builder.assume_on_partners(id, end, relied_on, holding.source)
  builder.warn(pipe, unseen.end_of_pipe(end, @index.is_complete))
}

fn Explorer.add_calls(edit self, edit builder: Builder, pid: Pid, found: Calls) {
  id = builder.record_process(pid)
  for warning in unseen.other_calls(builder.ledger, pid, builder.title(pid), found) {
    builder.warn(id, warning)
  }

  for traced in found.traced { @add_call(edit builder, pid, traced) }
}

fn Explorer.add_call(edit self, edit builder: Builder, pid: Pid, traced: Traced) {
  id = builder.record_process(pid)
  (call, servers) = (traced.call, traced.servers)
  end = HeldEnd.of_call(pid, builder.title(pid), "{call.address.endpoint}", servers.pids)
  relied_on = builder.choose_partners(id, end)
  is_in_full_view = @index.is_complete and @network.is_complete and servers.is_complete
  if not is_in_full_view {
    builder.warn(
      id,
      unseen.hidden_server(builder.ledger, builder.title(pid), end, is_left_out: relied_on is none),
    )
  }

  if relied_on is some(pids) {
    @follow_call(edit builder, id, call, end, pids, traced.socket.source)
  }
}

fn Explorer.follow_call(
  edit self,
  edit builder: Builder,
  from: ResourceId,
  call: Call,
  end: HeldEnd,
  servers: [Pid],
  source: Str,
) {
  // The call leads to its address, and to each server that it's given.
  claim leads_to(builder.ledger, from, :address(call.address))
  claim every pid in servers { leads_to(builder.ledger, from, :process(pid)) }

  // If nobody was seen to serve it, it leads to another machine or a warning, unless that's struck.
  claim if call.is_to_another_machine() and not builder.ledger.is_struck(end.statement) {
    builder.ledger.ids.get(:address(call.address)) is some(id)
      and leads_to(builder.ledger, id, :host(call.address.endpoint.address))
  }

  claim if not call.is_to_another_machine() and end.far.is_empty() {
    unseen.is_every_partner_struck(builder.ledger, end)
      or builder.ledger.graph.resources[from].blind_spots.size > 0
  }

  address = @address_id(edit builder, call.address)
  builder.assume(from, address, end.statement, source)
  builder.assume_on_partners(from, end, servers, source)
  if call.is_to_another_machine() {
    // A call that's struck out says nothing about where the address is to its other callers.
    if not builder.ledger.is_struck(end.statement) {
      @assume_on_host(edit builder, address, call.address, source)
    }
  } else {
    builder.warn(from, unseen.end_of_call(builder.ledger, end))
  }
}

fn Explorer.address_id(edit self, edit builder: Builder, address: Address) -> ResourceId {
  claim builder.ledger.ids.get(:address(address)) == result

  if builder.ledger.ids.get(:address(address)) is some(id) { return id }

  is_foreign = address.namespace != @network.own_namespace
  detail = if address.namespace is some(number) and is_foreign {
    "network namespace {number}"
  } else {
    ""
  }

  builder.add(:address(address), "address {address.endpoint}", detail)
}

fn Explorer.assume_on_host(
  edit self,
  edit builder: Builder,
  from: ResourceId,
  address: Address,
  source: Str,
) {
  claim leads_to(builder.ledger, from, :host(address.endpoint.address))

  host = address.endpoint.address
  target = builder.ledger.ids.get(:host(host)) else builder.add(:host(host), "host {host}")
  builder.assume(from, target, "{address.endpoint} is on host {host}", source)
}
