// Builds the graph of possible reliance, working outward from the copies.
import ./ledger { Ledger }
import ./machine { FileSystem, Holding, Pid }
import ./mounts { Mount }
import ./partners { Rule }
import ./pipes { Index }
import ./plan { Strike }
import ./printable
import ./reliance { ResourceId }
import ./survey { Survey }

// A process is downstream if it only matters because it takes another's output, as a logger does.
// It has less to do when one of its inputs ends, but isn't assumed to fail.
type Side = upstream | downstream

type Builder {
  survey: read Survey,
  rule: read Rule,
  index: Index,
  ledger: Ledger,
  upstream: Deque<Pid> = Deque(),
  downstream: Deque<Pid> = Deque(),
  visited: Set<Pid> = Set(),
  devices: Set<ResourceId> = Set(),
  mounted: Set<ResourceId> = Set(),  // the file systems whose mounts have been seen
}

// Returns the copies, and all that they may rely on.
pub fn infer(seen: Survey, rule: Rule, strikes: [Strike]) -> Ledger {
  claim if succeeds { result.strikes == strikes }

  var builder = Builder { survey: seen, rule, index: Index.scan(), ledger: Ledger.new(strikes) }
  for pid in rule.copies {
    _ = builder.process_id(pid)
    builder.schedule(pid, :upstream)
  }

  while builder.next_to_visit() is some((pid, side)) { builder.visit(pid, side) }
  builder.ledger
}

fn Builder.schedule(edit self, pid: Pid, side: Side) {
  match side {
    :upstream => @upstream.push_back(pid)
    :downstream => @downstream.push_back(pid)
  }
}

// Upstream processes go first, so one that's on both sides is visited as upstream.
fn Builder.next_to_visit(edit self) -> (Pid, Side)? {
  if @upstream.pop_front() is some(pid) { return (pid, :upstream) }
  (try @downstream.pop_front(), :downstream)
}

fn Builder.visit(edit self, pid: Pid, side: Side) {
  if @visited.has(pid) { return }
  @visited.add(pid)

  id = @process_id(pid)
  title = @title(pid)
  process = @survey.processes.get(pid) else {
    @ledger.add_blind_spot(id, "{title} can't be seen, so nor can what it relies on")
    return
  }

  if process.parent != 0 {
    statement = "{title} is a child of {@title(process.parent)}"
    @assume_on_process(id, process.parent, side, statement, "/proc/{pid}/stat")
  }

  details = @survey.examine(process)
  for reason in details.blind_spots { @ledger.add_blind_spot(id, reason) }
  for holding in details.holdings {
    if holding.kind is :pipe {
      @add_pipe(pid, side, holding)
    } else {
      file = @file_id(holding)
      @ledger.assume(id, file, "{title} {holding.how.verb} {name_of(holding)}", holding.source)
    }
  }
}

const hidden_partners = "some processes couldn't be read, so pipe partners may be missing"

fn Builder.add_pipe(edit self, pid: Pid, side: Side, holding: Holding) {
  is_reading = holding.how is :read_end
  if is_reading and side is :downstream and not @rule.keeps_all { return }

  ends = @index.ends(holding.key)
  id = @process_id(pid)
  statement = "{@title(pid)} {holding.how.verb} {name_of(holding)}"
  with_partner = "{statement}, {if is_reading { "written" } else { "read" }} by"

  // A hidden partner would count even where the pipe itself doesn't, unless a strike covers any
  // partner. No name has a star in it, so it takes a wildcard to match this one.
  if not @index.is_complete and not @ledger.is_struck("{with_partner} *") {
    @ledger.add_blind_spot(id, hidden_partners)
  }

  relied_on = @rule.partners(pid, is_reading, ends) else return
  pipe = @file_id(holding)
  @ledger.assume(id, pipe, statement, holding.source)
  for partner in relied_on {
    whole = "{with_partner} {@title(partner)}"
    source = "{holding.source} and /proc/{partner}/fd"
    @assume_on_process(id, partner, if is_reading { :upstream } else { :downstream }, whole, source)
  }

  if not @index.is_complete {
    @ledger.add_blind_spot(pipe, hidden_partners)
  } else if ends.opposite(is_reading).is_empty() {
    @ledger.add_blind_spot(pipe, "{statement}, but no process was seen at its other end")
  }
}

// A process that only a struck reliance leads to is never examined.
fn Builder.assume_on_process(
  edit self,
  from: ResourceId,
  pid: Pid,
  side: Side,
  statement: Str,
  source: Str,
) {
  target = @process_id(pid)
  @ledger.assume(from, target, statement, source)
  if not @ledger.is_struck(statement) { @schedule(pid, side) }
}

fn Builder.title(self, pid: Pid) -> Text { machine.title(@survey.processes, pid) }

fn Builder.label(self, id: ResourceId) -> Text { @ledger.graph.resources[id].label }

fn Builder.process_id(edit self, pid: Pid) -> ResourceId {
  if @ledger.ids.get(:process(pid)) is some(id) { return id }

  @ledger.add(:process(pid), "process {@title(pid)}")
}

// Processes see different mounts, so a later sighting may say where a file is when the first
// didn't.
fn Builder.file_id(edit self, holding: Holding) -> ResourceId {
  id = @ledger.ids.get(:file(holding.key)) else @add_file(holding)
  if holding.kind is :device { @devices.add(id) }  // In a list of mappings, it looks like a file.

  if holding.file_system is some(file_system) and not @devices.has(id) {
    target = @file_system_id(file_system)
    if @ledger.graph.resources[id].reliances.is_empty() {
      @ledger.assume(id, target, "{name_of(holding)} is on {@label(target)}", holding.source)
    }
  }

  id
}

fn Builder.add_file(edit self, holding: Holding) -> ResourceId {
  name = name_of(holding)
  @ledger.add(
    :file(holding.key),
    label: if holding.path is none { name } else { "{holding.kind.noun} {name}" },
    detail: "inode {holding.key.inode} on {holding.key.device.name()}",
  )
}

fn name_of(holding: Holding) -> Text {
  path = holding.path else return "unnamed {holding.kind.noun} {holding.key.inode}"
  printable.escape(path)
}

fn Builder.file_system_id(edit self, file_system: FileSystem) -> ResourceId {
  id = @ledger.ids.get(:file_system(file_system.device)) else @add_file_system(file_system)
  if file_system.mount is some(mount) and @mounted.add(id) { @add_layers(id, mount) }
  id
}

fn Builder.add_file_system(edit self, file_system: FileSystem) -> ResourceId {
  device = file_system.device
  mount = file_system.mount else return @ledger.add(
    :file_system(device),
    "file system {device.name()}",
    "no mount was found",
  )

  @ledger.add(
    :file_system(device),
    label: "file system {printable.escape(mount.point)}",
    detail: "{printable.escape(mount.kind)} on {device.name()}",
  )
}

// Each container has an overlay of its own, which hides that they're all on one disk of the host's.
fn Builder.add_layers(edit self, overlay: ResourceId, mount: Mount) {
  label = @label(overlay)
  for layer in mount.layers {
    host = mounts.holding(@survey.our_mounts, layer)
    if host is some(below) and below.device != mount.device {
      target = @file_system_id(FileSystem { device: below.device, mount: below })
      statement = "{label} has a layer on {@label(target)}"
      @ledger.assume(overlay, target, statement, "/proc/*/mountinfo, mount {mount.id}")
    } else {
      @ledger.add_blind_spot(overlay, "a layer of {label} couldn't be located")
    }
  }
}
