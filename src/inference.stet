// Builds the graph of possible reliance, working outward from the copies.
import ./agenda { Agenda, Side }
import ./calls { Calls, Traced }
import ./connections { Call, Network }
import ./descriptor_index { DescriptorIndex, PipeHolders }
import ./ledger { Identity, Ledger }
import ./machine { Address, Details, DeviceKey, FileKey, FileSystem, Holding, Pid, Processes, Task }
import ./mounts { Mount }
import ./other_names { OtherNames, Placement, Sighting, Viewer }
import ./partners { HeldEnd, PartnerFilter }
import ./plan { Accept, Strike }
import ./printable
import ./relays { ProcessReliance, Relays }
import ./reliance { Graph, ResourceId }
import ./roster { Role }
import ./survey { Survey }
import ./unseen

type Builder {
  survey: read Survey,
  filter: read PartnerFilter,
  network: Network,
  index: DescriptorIndex,
  ledger: Ledger,
  names: OtherNames,
  relays: Relays = Relays.new(),
  agenda: Agenda = Agenda.new(),
  devices: Set<ResourceId> = Set(),
  mounted: Set<ResourceId> = Set(),  // the file systems whose mounts have been seen
}
  claim misses_no_process(self)
  claim every method except [next_to_visit] { continues(self, old self) }

// Each process that something relies on has been visited, or will be.
spec fn misses_no_process(builder: Builder) -> Bool {
  every identity, id in builder.ledger.ids {
    if identity is :process(pid) and is_needed(builder.ledger.graph, id) { builder.agenda.has(pid) }
  }
}

spec fn continues(after: Builder, before: Builder) -> Bool {
  ledger.extends(after.ledger, before.ledger)
    and identical(after.survey, before.survey)
    and identical(after.agenda.visited, before.agenda.visited)
    and every pid: Pid {
      if before.agenda.has(pid) { after.agenda.has(pid) }
    }
}

// Some reliance on the resource isn't struck out.
spec fn is_needed(graph: Graph, id: ResourceId) -> Bool {
  any resource in graph.resources {
    any reliance in resource.reliances { reliance.target == id and not reliance.is_struck }
  }
}

// The graph has the process's reliance on its parent, or says that the process can't be seen.
spec fn is_followed(made: Ledger, processes: Processes, pid: Pid) -> Bool {
  id = made.ids.get(:process(pid)) else return false
  resource = made.graph.resources.get(id) else return false
  process = processes.get(pid) else return resource.blind_spots.size > 0
  process.parent == 0 or any reliance in resource.reliances {
    made.ids.get(:process(process.parent)) == reliance.target
  }
}

proof fn stays_followed(before: Ledger, after: Ledger, processes: Processes, pid: Pid) {
  require ledger.extends(after, before)
  claim if is_followed(before, processes, pid) { is_followed(after, processes, pid) }
}

// Returns the copies, and all that they may rely on.
pub fn infer(
  seen: Survey,
  take index: DescriptorIndex,
  filter: PartnerFilter,
  roles: [Role],
  strikes: [Strike],
  accepts: [Accept],
) -> Ledger {
  claim if succeeds { result.strikes == strikes }

  // The search starts at every copy, and no strike stops it at a process that's still relied on.
  claim if succeeds {
    every pid in filter.copies { is_followed(result, seen.processes, pid) }
  }

  claim if succeeds {
    every identity, id in result.ids {
      if identity is :process(pid) and is_needed(result.graph, id) {
        is_followed(result, seen.processes, pid)
      }
    }
  }

  var builder = Builder {
    survey: seen,
    filter,
    network: Network.scan(),
    index,
    ledger: Ledger.new(strikes),
    names: OtherNames.new(roles),
  }

  for pid in filter.copies {
    invariant every named in filter.copies { _rest.has(named) or builder.agenda.has(named) }

    _ = builder.process_id(pid)
    builder.agenda.add(pid, :upstream)
  }

  while builder.next_to_visit() is some((pid, side)) {
    invariant every named in filter.copies { builder.agenda.has(named) }
    invariant every done in builder.agenda.visited {
      is_followed(builder.ledger, seen.processes, done)
    }

    // A visit only adds to the ledger, so the earlier processes stay followed.
    spec before = builder.ledger
    builder.visit(pid, side)
    prove every done in builder.agenda.visited {
      if is_followed(before, seen.processes, done) {
        is_followed(builder.ledger, seen.processes, done)
      }
    } by {
      stays_followed(before, builder.ledger, seen.processes, done)
    }
  }

  for (id, warning) in builder.doubts_between(roles, accepts) {
    invariant misses_no_process(builder)
    invariant every done in builder.agenda.visited {
      is_followed(builder.ledger, seen.processes, done)
    }

    builder.ledger.add_blind_spot(id, warning)
  }

  builder.ledger
}

// The roles share one graph, which may lack a reliance or a name that one of them would have alone.
fn Builder.doubts_between(self, roles: [Role], accepts: [Accept]) -> List<(ResourceId, Text)> {
  if roles.size < 2 { return [] }
  @relays.warnings(@filter, roles, @ledger)
    + @names.warnings_about_strikes(@ledger)
    + @names.warnings_about_accepts(accepts, roles, @ledger)
}

fn Builder.next_to_visit(edit self) -> (Pid, Side)? {
  claim identical(@ledger, old @ledger) and identical(@survey, old @survey)

  @agenda.next()
}

fn Builder.visit(edit self, pid: Pid, side: Side) {
  claim if succeeds { is_followed(@ledger, @survey.processes, pid) }

  id = @process_id(pid)
  title = @title(pid)
  process = @survey.processes.get(pid) else {
    @ledger.add_blind_spot(id, "{title} can't be seen, so nor can what it relies on")
    return
  }

  if process.parent != 0 {
    statement = "{title} is a child of {@title(process.parent)}"
    @assume_on_process(id, process.parent, side, statement, "/proc/{pid}/stat")
  }

  details = @survey.examine(process)
  found = calls.follow(process, details.sockets, edit @network, edit @index)
  @add_details(pid, side, details)
  @add_calls(pid, found)
}

fn Builder.add_details(edit self, pid: Pid, side: Side, details: Details) {
  // Nothing that the survey reports is dropped, apart from the pipes that don't count.
  claim @ledger.ids.get(:process(pid)) is some(id)
    and are_recorded(@ledger, id, details.blind_spots, details.holdings)

  id = @process_id(pid)
  title = @title(pid)
  for at, reason in details.blind_spots {
    invariant are_recorded(@ledger, id, details.blind_spots[..at], [])

    @ledger.add_blind_spot(id, reason)
  }

  for at, holding in details.holdings {
    invariant @ledger.ids.get(:process(pid)) == id
    invariant are_recorded(@ledger, id, details.blind_spots, details.holdings[..at])

    if holding.kind is :pipe {
      @add_pipe(pid, side, holding)
    } else {
      _ = @assume_on_file(id, holding, "{title} {holding.how.verb} {name_of(holding)}")
    }
  }
}

spec fn are_recorded(made: Ledger, id: ResourceId, reasons: [Text], holdings: [Holding]) -> Bool {
  resource = made.graph.resources.get(id) else return false
  (every reason in reasons { resource.blind_spots.has(reason) }) and every holding in holdings {
    holding.kind is :pipe
      or any reliance in resource.reliances { made.ids.get(:file(holding.key)) == reliance.target }
  }
}

fn Builder.add_pipe(edit self, pid: Pid, side: Side, holding: Holding) {
  is_reading = holding.how is :read_end
  if is_reading and side is :downstream and not @filter.counts_all_pipes { return }

  id = @process_id(pid)
  statement = "{@title(pid)} {holding.how.verb} {name_of(holding)}"
  PipeHolders { readers, writers } = take @index.pipe_holders(holding.key)
  end = if is_reading {
    HeldEnd { holder: pid, way: :reading, near: readers, far: writers, statement }
  } else {
    HeldEnd { holder: pid, way: :writing, near: writers, far: readers, statement }
  }

  if @filter.is_supervisor(pid) { @relays.add_end(id, end) }

  @warn(id, unseen.pipe_partner(@ledger, end, @index.is_complete))
  relied_on = @filter.counted(end) else return
  pipe = @assume_on_file(id, holding, statement)
  @assume_on_partners(id, end, relied_on, holding.source)
  @warn(pipe, unseen.end_of_pipe(end, @index.is_complete))
}

fn Builder.warn(edit self, id: ResourceId, warning: Str?) {
  if warning is some(reason) { @ledger.add_blind_spot(id, reason) }
}

fn Builder.assume_on_partners(edit self, from: ResourceId, end: HeldEnd, pids: [Pid], source: Str) {
  claim every pid in pids { leads_to(@ledger, from, :process(pid)) }

  side: Side = if end.way is :writing { :downstream } else { :upstream }
  for at, partner in pids {
    invariant every pid in pids[..at] { leads_to(@ledger, from, :process(pid)) }

    statement = end.with_partner(@title(partner))
    task = @survey.processes.get(partner)?.task() else Task { pid: partner }
    both = "{source} and {task.folder()}/fd"
    @assume_on_process(from, partner, side, statement, both, is_call: end.way is :calling)
  }
}

fn Builder.add_calls(edit self, pid: Pid, found: Calls) {
  id = @process_id(pid)
  for warning in unseen.other_calls(@ledger, pid, @title(pid), found) { @warn(id, warning) }
  for traced in found.traced { @add_call(pid, traced) }
}

fn Builder.add_call(edit self, pid: Pid, traced: Traced) {
  id = @process_id(pid)
  (call, servers) = (traced.call, traced.servers)
  end = HeldEnd.of_call(pid, @title(pid), "{call.address.endpoint}", servers.pids)
  if @filter.is_supervisor(pid) { @relays.add_end(id, end) }

  relied_on = @filter.counted(end)
  is_in_full_view = @index.is_complete and @network.is_complete and servers.is_complete
  if not is_in_full_view {
    @warn(id, unseen.hidden_server(@ledger, @title(pid), end, is_left_out: relied_on is none))
  }

  if relied_on is some(pids) { @follow_call(id, call, end, pids, traced.socket.source) }
}

fn Builder.follow_call(
  edit self,
  from: ResourceId,
  call: Call,
  end: HeldEnd,
  servers: [Pid],
  source: Str,
) {
  // The call leads to its address, and to each server that it's given.
  claim leads_to(@ledger, from, :address(call.address))
  claim every pid in servers { leads_to(@ledger, from, :process(pid)) }

  // If nobody was seen to serve it, it leads to another machine or a warning, unless that's struck.
  claim if call.is_to_another_machine() and not @ledger.is_struck(end.statement) {
    @ledger.ids.get(:address(call.address)) is some(id)
      and leads_to(@ledger, id, :host(call.address.endpoint.address))
  }

  claim if not call.is_to_another_machine() and end.far.is_empty() {
    unseen.is_every_partner_struck(@ledger, end)
      or @ledger.graph.resources[from].blind_spots.size > 0
  }

  address = @address_id(call.address)
  @ledger.assume(from, address, end.statement, source)
  @assume_on_partners(from, end, servers, source)
  if call.is_to_another_machine() {
    // A call that's struck out says nothing about where the address is to its other callers.
    if not @ledger.is_struck(end.statement) { @assume_on_host(address, call.address, source) }
  } else {
    @warn(from, unseen.end_of_call(@ledger, end))
  }
}

// The graph has a reliance of `from` on that resource, whether or not it's struck out.
spec fn leads_to(made: Ledger, from: ResourceId, target: Identity) -> Bool {
  resource = made.graph.resources.get(from) else return false
  any reliance in resource.reliances { made.ids.get(target) == reliance.target }
}

fn Builder.address_id(edit self, address: Address) -> ResourceId {
  claim @ledger.ids.get(:address(address)) == result

  if @ledger.ids.get(:address(address)) is some(id) { return id }

  is_foreign = address.namespace != @network.own_namespace
  detail = if address.namespace is some(number) and is_foreign {
    "network namespace {number}"
  } else {
    ""
  }

  @ledger.add(:address(address), "address {address.endpoint}", detail)
}

fn Builder.assume_on_host(edit self, from: ResourceId, address: Address, source: Str) {
  claim leads_to(@ledger, from, :host(address.endpoint.address))

  host = address.endpoint.address
  target = @ledger.ids.get(:host(host)) else @ledger.add(:host(host), "host {host}")
  @ledger.assume(from, target, "{address.endpoint} is on host {host}", source)
}

// A process that only a struck reliance leads to is never examined.
fn Builder.assume_on_process(
  edit self,
  from: ResourceId,
  pid: Pid,
  side: Side,
  statement: Str,
  source: Str,
  is_call: Bool = false,
) {
  claim @ledger.ids.get(:process(pid)) is some(id)
    and ledger.states(@ledger.graph, from, id, statement)

  target = @process_id(pid)
  if not @ledger.is_struck(statement) {
    @agenda.add(pid, side)
    @relays.add_reliance(from, ProcessReliance { target, is_upstream: side is :upstream, is_call })
  }

  @ledger.assume(from, target, statement, source)
}

fn Builder.assume_on_file(
  edit self,
  from: ResourceId,
  holding: Holding,
  statement: Str,
) -> ResourceId {
  claim @ledger.ids.get(:file(holding.key)) == result
  claim ledger.states(@ledger.graph, from, result, statement)

  file = @file_id(holding, viewer: :process(from))
  @ledger.assume(from, file, statement, holding.source)
  file
}

fn Builder.title(self, pid: Pid) -> Text { machine.title(@survey.processes, pid) }

fn Builder.label(self, id: ResourceId) -> Text { @ledger.graph.resources[id].label }

fn Builder.process_id(edit self, pid: Pid) -> ResourceId {
  claim @ledger.ids.get(:process(pid)) == result

  if @ledger.ids.get(:process(pid)) is some(id) { return id }

  @ledger.add(:process(pid), "process {@title(pid)}")
}

// Processes see different mounts, so a later sighting may say where a file is when the first
// didn't.
fn Builder.file_id(edit self, holding: Holding, viewer: Viewer) -> ResourceId {
  claim @ledger.ids.get(:file(holding.key)) == result

  id = @ledger.ids.get(:file(holding.key)) else @add_file(holding)
  if holding.kind is :device { @devices.add(id) }  // A mapping of it may pass for a file.
  if holding.stands_for is some(device) { @assume_on_device(id, holding, device) }

  name = name_of(holding)
  is_placed = holding.file_system is not none and not @devices.has(id)
  wording = if is_placed { some(name) } else { none }
  @names.add_sighting(id, Sighting { viewer, label: file_label(holding), wording })
  if is_placed and holding.file_system is some(file_system) {
    target = @file_system_id(file_system, viewer)
    if @ledger.graph.resources[id].reliances.is_empty() {
      @names.add_placement(id, :file)
      @ledger.assume(id, target, Placement.file.statement(name, @label(target)), holding.source)
    }
  }

  id
}

fn Builder.assume_on_device(edit self, node: ResourceId, holding: Holding, device: DeviceKey) {
  target = @ledger.ids.get(:device(device)) else @ledger.add(:device(device), device.name())
  @ledger.assume(node, target, "{name_of(holding)} stands for {device.name()}", holding.source)
}

fn Builder.add_file(edit self, holding: Holding) -> ResourceId {
  @ledger.add(
    :file(holding.key),
    label: file_label(holding),
    detail: "inode {holding.key.inode} on {holding.key.device.name()}",
  )
}

fn file_label(holding: Holding) -> Text {
  name = name_of(holding)
  if holding.path is none { name } else { "{holding.kind.noun} {name}" }
}

fn name_of(holding: Holding) -> Text {
  path = holding.path else return "unnamed {holding.kind.noun} {holding.key.inode}"
  printable.escape(path)
}

fn Builder.file_system_id(edit self, file_system: FileSystem, viewer: Viewer) -> ResourceId {
  claim @ledger.ids.get(:file_system(file_system.device)) == result

  id = @ledger.ids.get(:file_system(file_system.device)) else @add_file_system(file_system)
  label = label_of(file_system)
  @names.add_sighting(id, Sighting { viewer, label, wording: label })
  if file_system.mount is some(mount) and @mounted.add(id) { @add_layers(id, mount) }
  id
}

fn Builder.add_file_system(edit self, file_system: FileSystem) -> ResourceId {
  device = file_system.device
  detail = file_system.mount.map(mount => "{printable.escape(mount.kind)} on {device.name()}")
  @ledger.add(:file_system(device), label_of(file_system), detail else "no mount was found")
}

fn label_of(file_system: FileSystem) -> Text {
  mount = file_system.mount else return "file system {file_system.device.name()}"
  "file system {printable.escape(mount.point)}"
}

// Each container has an overlay of its own, which hides that they're all on one disk of the host's.
fn Builder.add_layers(edit self, overlay: ResourceId, mount: Mount) {
  label = @label(overlay)
  for layer in mount.layers {
    invariant misses_no_process(self) and continues(self, old self)

    host = @survey.locate(layer)
    if host is some(below) and below.device != mount.device {
      target = @file_system_id(
        FileSystem { device: below.device, mount: below },
        viewer: :overlay(overlay),
      )
      statement = Placement.overlay.statement(label, @label(target))
      @names.add_placement(overlay, :overlay)
      @ledger.assume(overlay, target, statement, "/proc/*/mountinfo, mount {mount.id}")
    } else {
      @ledger.add_blind_spot(overlay, "a layer of {label} couldn't be located")
    }
  }
}
