// Builds the graph of possible reliance, working outward from the copies.
import ./machine { FileKey, FileSystem, Holding, Pid }
import ./mounts { Device }
import ./plan { Strike }
import ./printable
import ./reliance { Graph, Reliance, Resource, ResourceId }
import ./survey { Survey }

// What makes two sightings the same resource.
type Identity = process(Pid) | file(FileKey) | file_system(Device)

type Builder {
  survey: read Survey,
  strikes: [Strike],
  graph: Graph = Graph {},
  ids: Map<Identity, ResourceId> = Map(),
  stated: Set<(ResourceId, ResourceId, Text)> = Set(),
  unvisited: Deque<Pid> = Deque(),
  visited: Set<Pid> = Set(),
}

// Returns all that the copies may rely on, and the id of each copy in that graph.
pub fn infer(seen: Survey, copies: Set<Pid>, strikes: [Strike]) -> (Graph, Map<Pid, ResourceId>) {
  var builder = Builder { survey: seen, strikes }, copy_ids = Map<Pid, ResourceId>()
  for pid in copies {
    copy_ids[pid] = builder.process_id(pid)
    builder.unvisited.push_back(pid)
  }

  while builder.unvisited.pop_front() is some(pid) { builder.visit(pid) }
  (builder.graph, copy_ids)
}

fn Builder.visit(edit self, pid: Pid) {
  if @visited.has(pid) { return }
  @visited.add(pid)

  id = @process_id(pid)
  title = @title(pid)
  process = @survey.processes.get(pid) else {
    @graph.resources[id].blind_spots.push("{title} can't be seen, so nor can what it relies on")
    return
  }

  if process.parent != 0 {
    statement = "{title} is a child of {@title(process.parent)}"
    @assume_on_process(id, process.parent, statement, "/proc/{pid}/stat")
  }

  details = @survey.examine(process)
  @graph.resources[id].blind_spots.extend(details.blind_spots)
  for holding in details.holdings {
    file = @file_id(holding)
    @assume(id, file, "{title} {holding.how.verb} {name_of(holding)}", holding.source)
  }
}

// A process that only a struck reliance leads to is never examined.
fn Builder.assume_on_process(edit self, from: ResourceId, pid: Pid, statement: Str, source: Str) {
  target = @process_id(pid)
  @assume(from, target, statement, source)
  if not @is_struck(statement) { @unvisited.push_back(pid) }
}

fn Builder.is_struck(self, statement: Str) -> Bool {
  @strikes.any(strike => strike.matches(statement))
}

// A file that's open twice is still one reliance.
fn Builder.assume(edit self, from: ResourceId, target: ResourceId, statement: Str, source: Str) {
  key: (ResourceId, ResourceId, Text) = (from, target, statement)
  if @stated.has(key) { return }
  @stated.add(key)
  is_struck = @is_struck(statement)
  @graph.resources[from].reliances.push(Reliance { target, statement, source, is_struck })
}

fn Builder.add(edit self, identity: Identity, take resource: Resource) -> ResourceId {
  id = @graph.resources.size
  @ids[identity] = id
  @graph.resources.push(resource)
  id
}

fn Builder.title(self, pid: Pid) -> Text { machine.title(@survey.processes, pid) }

fn Builder.process_id(edit self, pid: Pid) -> ResourceId {
  if @ids.get(:process(pid)) is some(id) { return id }

  @add(:process(pid), Resource { label: "process {@title(pid)}" })
}

fn Builder.file_id(edit self, holding: Holding) -> ResourceId {
  if @ids.get(:file(holding.key)) is some(id) { return id }

  name = name_of(holding)
  id = @add(:file(holding.key), Resource {
    label: if holding.path is none { name } else { "{holding.kind.noun} {name}" },
    detail: "inode {holding.key.inode} on {holding.key.device.name()}",
  })

  if holding.file_system is some(file_system) {
    target = @file_system_id(file_system)
    @assume(id, target, "{name} is on {@graph.resources[target].label}", holding.source)
  }

  id
}

fn name_of(holding: Holding) -> Text {
  path = holding.path else return "unnamed {holding.kind.noun} {holding.key.inode}"
  printable.escape(path)
}

fn Builder.file_system_id(edit self, file_system: FileSystem) -> ResourceId {
  device = file_system.device
  if @ids.get(:file_system(device)) is some(id) { return id }

  @add(:file_system(device), match file_system.mount {
    some(mount) => Resource {
      label: "file system {printable.escape(mount.point)}",
      detail: "{printable.escape(mount.kind)} on {device.name()}",
    }
    none => Resource { label: "file system {device.name()}", detail: "no mount was found" }
  })
}
