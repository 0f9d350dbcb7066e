// Builds the graph of possible reliance, working outward from the copies.
import ./machine { FileKey, FileSystem, Holding, Pid }
import ./mounts { Device, Mount }
import ./partners { Rule }
import ./pipes { Index }
import ./plan { Strike }
import ./printable
import ./reliance { Graph, Reliance, Resource, ResourceId }
import ./survey { Survey }

// What makes two sightings the same resource.
type Identity = process(Pid) | file(FileKey) | file_system(Device)

// A process is downstream if it only matters because it takes another's output, as a logger does.
// It has less to do when one of its inputs ends, but isn't assumed to fail.
type Side = upstream | downstream

type Builder {
  survey: read Survey,
  strikes: [Strike],
  rule: read Rule,
  index: Index,
  graph: Graph = Graph {},
  ids: Map<Identity, ResourceId> = Map(),
  stated: Set<(ResourceId, ResourceId, Text)> = Set(),
  upstream: Deque<Pid> = Deque(),
  downstream: Deque<Pid> = Deque(),
  visited: Set<Pid> = Set(),
}

// Returns all that the copies may rely on, and the id of each copy in that graph.
pub fn infer(seen: Survey, rule: Rule, strikes: [Strike]) -> (Graph, Map<Pid, ResourceId>) {
  var builder = Builder { survey: seen, strikes, rule, index: Index.scan() }
  var copy_ids = Map<Pid, ResourceId>()
  for pid in rule.copies {
    copy_ids[pid] = builder.process_id(pid)
    builder.schedule(pid, :upstream)
  }

  while builder.next_to_visit() is some((pid, side)) { builder.visit(pid, side) }
  (builder.graph, copy_ids)
}

fn Builder.schedule(edit self, pid: Pid, side: Side) {
  match side {
    :upstream => @upstream.push_back(pid)
    :downstream => @downstream.push_back(pid)
  }
}

// Upstream processes go first, so one that's on both sides is visited as upstream.
fn Builder.next_to_visit(edit self) -> (Pid, Side)? {
  if @upstream.pop_front() is some(pid) { return (pid, :upstream) }
  (try @downstream.pop_front(), :downstream)
}

fn Builder.visit(edit self, pid: Pid, side: Side) {
  if @visited.has(pid) { return }
  @visited.add(pid)

  id = @process_id(pid)
  title = @title(pid)
  process = @survey.processes.get(pid) else {
    @graph.resources[id].blind_spots.push("{title} can't be seen, so nor can what it relies on")
    return
  }

  if process.parent != 0 {
    statement = "{title} is a child of {@title(process.parent)}"
    @assume_on_process(id, process.parent, side, statement, "/proc/{pid}/stat")
  }

  details = @survey.examine(process)
  @graph.resources[id].blind_spots.extend(details.blind_spots)
  for holding in details.holdings {
    if holding.kind is :pipe {
      @add_pipe(pid, side, holding)
    } else {
      file = @file_id(holding)
      @assume(id, file, "{title} {holding.how.verb} {name_of(holding)}", holding.source)
    }
  }
}

fn Builder.add_pipe(edit self, pid: Pid, side: Side, holding: Holding) {
  is_reading = holding.how is :read_end
  if is_reading and side is :downstream and not @rule.keeps_all { return }

  ends = @index.ends(holding.key)
  relied_on = @rule.partners(pid, is_reading, ends) else return
  id = @process_id(pid)
  pipe = @file_id(holding)
  statement = "{@title(pid)} {holding.how.verb} {name_of(holding)}"
  @assume(id, pipe, statement, holding.source)
  for partner in relied_on {
    whole = "{statement}, {if is_reading { "written" } else { "read" }} by {@title(partner)}"
    source = "{holding.source} and /proc/{partner}/fd"
    @assume_on_process(id, partner, if is_reading { :upstream } else { :downstream }, whole, source)
  }

  edit blind_spots = @graph.resources[pipe].blind_spots
  if not @index.is_complete {
    blind_spots.push_unique("some processes couldn't be read, so pipe partners may be missing")
  } else if ends.opposite(is_reading).is_empty() {
    blind_spots.push_unique("{statement}, but no process was seen at its other end")
  }
}

// A process that only a struck reliance leads to is never examined.
fn Builder.assume_on_process(
  edit self,
  from: ResourceId,
  pid: Pid,
  side: Side,
  statement: Str,
  source: Str,
) {
  target = @process_id(pid)
  @assume(from, target, statement, source)
  if not @is_struck(statement) { @schedule(pid, side) }
}

fn Builder.is_struck(self, statement: Str) -> Bool {
  @strikes.any(strike => strike.matches(statement))
}

// A file that's open twice is still one reliance.
fn Builder.assume(edit self, from: ResourceId, target: ResourceId, statement: Str, source: Str) {
  key: (ResourceId, ResourceId, Text) = (from, target, statement)
  if @stated.has(key) { return }
  @stated.add(key)
  is_struck = @is_struck(statement)
  @graph.resources[from].reliances.push(Reliance { target, statement, source, is_struck })
}

fn Builder.add(edit self, identity: Identity, take resource: Resource) -> ResourceId {
  id = @graph.resources.size
  @ids[identity] = id
  @graph.resources.push(resource)
  id
}

fn Builder.title(self, pid: Pid) -> Text { machine.title(@survey.processes, pid) }

fn Builder.process_id(edit self, pid: Pid) -> ResourceId {
  if @ids.get(:process(pid)) is some(id) { return id }

  @add(:process(pid), Resource { label: "process {@title(pid)}" })
}

fn Builder.file_id(edit self, holding: Holding) -> ResourceId {
  if @ids.get(:file(holding.key)) is some(id) { return id }

  name = name_of(holding)
  id = @add(:file(holding.key), Resource {
    label: if holding.path is none { name } else { "{holding.kind.noun} {name}" },
    detail: "inode {holding.key.inode} on {holding.key.device.name()}",
  })

  if holding.file_system is some(file_system) {
    target = @file_system_id(file_system)
    @assume(id, target, "{name} is on {@graph.resources[target].label}", holding.source)
  }

  id
}

fn name_of(holding: Holding) -> Text {
  path = holding.path else return "unnamed {holding.kind.noun} {holding.key.inode}"
  printable.escape(path)
}

fn Builder.file_system_id(edit self, file_system: FileSystem) -> ResourceId {
  device = file_system.device
  if @ids.get(:file_system(device)) is some(id) { return id }

  mount = file_system.mount else {
    label = "file system {device.name()}"
    return @add(:file_system(device), Resource { label, detail: "no mount was found" })
  }

  id = @add(:file_system(device), Resource {
    label: "file system {printable.escape(mount.point)}",
    detail: "{printable.escape(mount.kind)} on {device.name()}",
  })

  @add_layers(id, mount)
  id
}

// Each container has an overlay of its own, which hides that they're all on one disk of the host's.
fn Builder.add_layers(edit self, overlay: ResourceId, mount: Mount) {
  label = @graph.resources[overlay].label
  for layer in mount.layers {
    host = mounts.holding(@survey.our_mounts, layer)
    if host is some(below) and below.device != mount.device {
      target = @file_system_id(FileSystem { device: below.device, mount: below })
      statement = "{label} has a layer on {@graph.resources[target].label}"
      @assume(overlay, target, statement, "/proc/*/mountinfo, mount {mount.id}")
    } else {
      @graph.resources[overlay].blind_spots.push_unique("a layer of {label} couldn't be located")
    }
  }
}
