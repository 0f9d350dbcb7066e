// Records the reliances on files, and theirs on devices, file systems and an overlay's layers.
import ./graph_builder { Builder, continues }
import ./ledger
import ./machine { DeviceKey, FileSystem, Holding }
import ./mounts { Mount }
import ./other_names { OtherNames, Placement, Sighting, Viewer }
import ./printable
import ./reliance { ResourceId }
import ./roster { Role }
import ./survey { Survey }

pub type FileRecorder {
  survey: read Survey,
  pub readonly names: OtherNames,
  devices: Set<ResourceId> = Set(),
  mounted: Set<ResourceId> = Set(),  // the file systems whose mounts have been seen
}

pub fn FileRecorder.new(seen: Survey, roles: [Role]) -> FileRecorder {
  FileRecorder { survey: seen, names: OtherNames.new(roles) }
}

// Words a process's reliance on what it holds.
pub fn statement_of(title: Str, holding: Holding) -> Text {
  "{title} {holding.how.verb} {name_of(holding)}"
}

fn name_of(holding: Holding) -> Text {
  path = holding.path else return "unnamed {holding.kind.noun} {holding.key.inode}"
  printable.escape(path)
}

// Records a process's reliance on a file of any kind, and all that the file relies on. Returns the
// file.
pub fn FileRecorder.assume_on_file(
  edit self,
  edit builder: Builder,
  process: ResourceId,
  holding: Holding,
  statement: Str,
) -> ResourceId {
  claim continues(builder, old builder)
  claim builder.ledger.ids.get(:file(holding.key)) == result
  claim ledger.states(builder.ledger.graph, process, result, statement)

  file = @record_file(edit builder, holding, viewer: :process(process))
  builder.assume(process, file, statement, holding.source)
  file
}

// Adds the file if it's new, and its reliance on its device or its file system. Processes see
// different mounts, so a later sighting may say where a file is when the first didn't.
fn FileRecorder.record_file(
  edit self,
  edit builder: Builder,
  holding: Holding,
  viewer: Viewer,
) -> ResourceId {
  claim continues(builder, old builder)
  claim builder.ledger.ids.get(:file(holding.key)) == result

  (key, name) = (holding.key, name_of(holding))
  label = if holding.path is none { name } else { "{holding.kind.noun} {name}" }
  id = builder.ledger.ids.get(:file(key))
    else builder.add(:file(key), label, detail: "inode {key.inode} on {key.device.name()}")
  if holding.kind is :device { @devices.add(id) }  // A mapping of it may pass for a file.
  if holding.stands_for is some(device) { assume_on_device(edit builder, id, holding, device) }

  if holding.file_system is some(file_system) and not @devices.has(id) {
    @names.add_sighting(id, Sighting { viewer, label, wording: name })
    target = @record_file_system(edit builder, file_system, viewer)
    if builder.ledger.graph.resources[id].reliances.is_empty() {
      @names.add_placement(id, :file)
      statement = Placement.file.statement(name, builder.label(target))
      builder.assume(id, target, statement, holding.source)
    }
  } else {
    @names.add_sighting(id, Sighting { viewer, label, wording: none })
  }

  id
}

fn assume_on_device(edit builder: Builder, node: ResourceId, holding: Holding, device: DeviceKey) {
  claim continues(builder, old builder)

  target = builder.ledger.ids.get(:device(device)) else builder.add(:device(device), device.name())
  builder.assume(node, target, "{name_of(holding)} stands for {device.name()}", holding.source)
}

// Adds the file system if it's new, and an overlay's layers when its mount is first seen.
fn FileRecorder.record_file_system(
  edit self,
  edit builder: Builder,
  file_system: FileSystem,
  viewer: Viewer,
) -> ResourceId {
  claim continues(builder, old builder)
  claim builder.ledger.ids.get(:file_system(file_system.device)) == result

  label = label_of(file_system)
  id = builder.ledger.ids.get(:file_system(file_system.device))
    else builder.add(:file_system(file_system.device), label, detail_of(file_system))
  @names.add_sighting(id, Sighting { viewer, label, wording: label })
  if file_system.mount is some(mount) and @mounted.add(id) {
    @assume_on_layers(edit builder, id, mount)
  }

  id
}

fn label_of(file_system: FileSystem) -> Text {
  mount = file_system.mount else return "file system {file_system.device.name()}"
  "file system {printable.escape(mount.point)}"
}

fn detail_of(file_system: FileSystem) -> Text {
  mount = file_system.mount else return "no mount was found"
  "{printable.escape(mount.kind)} on {file_system.device.name()}"
}

// Each container has an overlay of its own, which hides that they're all on one disk of the host's.
fn FileRecorder.assume_on_layers(
  edit self,
  edit builder: Builder,
  overlay: ResourceId,
  mount: Mount,
) {
  claim continues(builder, old builder)

  label = builder.label(overlay)
  for layer in mount.layers {
    invariant continues(builder, old builder)

    host = @survey.locate(layer)
    if host is some(below) and below.device != mount.device {
      file_system = FileSystem { device: below.device, mount: below }
      target = @record_file_system(edit builder, file_system, viewer: :overlay(overlay))
      statement = Placement.overlay.statement(label, builder.label(target))
      @names.add_placement(overlay, :overlay)
      builder.assume(overlay, target, statement, "/proc/*/mountinfo, mount {mount.id}")
    } else {
      builder.warn(overlay, "a layer of {label} couldn't be located")
    }
  }
}
