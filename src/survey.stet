// Reads what processes have hold of. Their files are examined through the links in /proc, and are
// never read, so a pipe loses no data and a device sees no visitor.
import io
import system { FsError }
import unix { Metadata }
import ./descriptors { Descriptor }
import ./links { Target }
import ./machine {
  Details, DeviceKey, FileKey, FileSystem, Hold, Holding, Kind, Pid, Process, Processes,
}
import ./mounts { Device, Mount, View }
import ./proc
import ./rereading
import ./proc_formats

// Processes are examined one at a time, as they turn out to matter. The files of the others are
// left alone, since examining one on a dead network disk would hang.
pub type Survey { pub readonly processes: Processes, pub readonly our_mounts: List<Mount> }

pub fn Survey.new(take processes: Processes) -> Survey {
  Survey { processes, our_mounts: read_mounts("/proc/self/mountinfo") }
}

fn read_mounts(path: Path) -> List<Mount> {
  mounts.parse(io.read(path)) else fail io.error(path, :invalid)
}

// Returns a mount of the file system that holds an overlay's layer. The kernel keeps the path as it
// was given, so it may have links in it, or start at a folder that's no longer known.
pub fn Survey.locate(self, layer: [u8]) -> Mount? {
  if not layer.starts_with("/") { return none }
  device = Device.unpack((try proc.look_up(layer)).device)
  View { ours: @our_mounts, theirs: [] }.mount_of(device)
    else mounts.holding(@our_mounts, try proc.path_of(proc.as_path(layer)))
}

// One process's examination, and what it has found so far.
type Visit { process: read Process, view: View, details: Details = Details {} }

pub fn Survey.examine(self, process: Process) -> Details {
  var details = Details {}
  their_mounts = read_mounts(proc.path(process.task(), "mountinfo")) catch e {
    details.blind_spots.push(unreadable(process, "mounts", e.reason))
    List<Mount>()
  }

  var visit = Visit { process, view: View { ours: @our_mounts, theirs: their_mounts }, details }

  // The mappings are read before the descriptors and after, since a file may pass between the two.
  mapped = visit.mapped_files() catch _ { MappedFiles() }
  visit.add_descriptors()
  visit.add_mappings(mapped) catch e { visit.miss("mapped files", e.reason) }
  visit.add_working_folder() catch e { visit.miss("working folder", e.reason) }

  // Otherwise, a process that has just ended would seem to rely on nothing.
  if proc.has_ended(process) {
    visit.details.blind_spots.push("{process.title()} ended while it was being examined")
  }

  visit.details
}

fn unreadable(process: Process, what: Str, reason: FsError) -> Text {
  "the {what} of {process.title()} couldn't be read: {reason}"
}

fn Visit.path(self, name: Str) -> Path { proc.path(@process.task(), name) }

fn Visit.source(self, name: Str) -> Text { "{@process.task().folder()}/{name}" }

fn Visit.miss(edit self, what: Str, reason: FsError) {
  @details.blind_spots.push_unique(unreadable(@process, what, reason))
}

fn Visit.miss_change(edit self, what: Str) {
  @details.blind_spots.push("the {what} of {@process.title()} changed while it was being examined")
}

fn Visit.add_descriptors(edit self) {
  table = descriptors.read(@process.task(), may_matter)
  for descriptor in table.descriptors { @add_descriptor(descriptor) }
  for reason in table.failures { @miss("open files", reason) }
  if table.keeps_changing { @miss_change("open files") }
}

fn may_matter(file: Metadata) -> Bool { file.kind is :socket or kind_of(file) is not none }

fn Visit.add_descriptor(edit self, descriptor: Descriptor) {
  if descriptor.socket(@process.task()) is some(socket) { return @details.sockets.push(socket) }

  (name, info) = ("fd/{descriptor.number}", descriptor.info)
  held = @holding(name, descriptor.target, :descriptor, info.mount_id) else return
  if held.kind is not :pipe { return @details.holdings.push(held) }
  if info.can_read() { @details.holdings.push(Holding { ..held, how: :read_end }) }
  if info.can_write() { @details.holdings.push(Holding { ..held, how: :write_end }) }
}

fn Visit.add_working_folder(edit self) {
  if @follow("cwd", :working_folder) is some(held) { @details.holdings.push(held) }
}

type MappedFiles = Map<FileKey, List<u8>>

fn Visit.mapped_files(self) -> MappedFiles {
  maps_path = @path("maps")
  proc_formats.parse_maps(io.read(maps_path)) else fail io.error(maps_path, :invalid)
}

// The kernel gives the list a page at a time, so a reading may skip a file that's mapped anew. It's
// read until it shows the same files twice running.
fn Visit.settled_mappings(edit self, earlier: MappedFiles) -> MappedFiles {
  var all = copy earlier, before = copy earlier
  for _ in 0..rereading.max_looks {
    now = @mapped_files()
    if now == before { return all }
    for key, path in now { _ = all.get_or_insert(key, path) }
    before = now
  }

  @miss_change("mapped files")
  all
}

fn Visit.add_mappings(edit self, earlier: MappedFiles) {
  files = @settled_mappings(earlier)
  program = @follow("exe", :executable) catch e {
    if e.reason is not :missing { @miss("program", e.reason) }  // A kernel thread has none.
    none
  }

  for key, path in files {
    if path == "/dev/zero".bytes { continue }  // That's an old way to ask for plain memory.
    node = @mapped_device(key, path)
    is_deleted = path.ends_with(" (deleted)")
    @details.holdings.push(Holding {
      how: if is_mapped_as(program, key, path) { :executable } else { :mapping },
      kind: if node is none { :file } else { :device },
      key,
      path,
      file_system: if node is none { file_system_of(key.device, is_deleted, @view) } else { none },
      stands_for: if node is some(found) { device_behind(found) } else { none },
      source: @source("maps"),
    })
  }
}

// The list of mappings doesn't say which are devices, and it would be slow to look them all up.
fn Visit.mapped_device(self, key: FileKey, path: [u8]) -> Metadata? {
  if not path.contains("/dev/") { return none }
  nodes = [proc.look_up_in(@process.task(), path), proc.look_up(path)].filter_map(found => found)
  nodes.first_where(found => found.inode == key.inode and kind_of(found) == :device)
}

// A deleted file has no path, and its device may not be the one in maps.
fn is_mapped_as(program: Holding?, key: FileKey, path: [u8]) -> Bool {
  file = program else return false
  if file.path is some(known) { return known == path }
  file.key.inode == key.inode and path.ends_with(" (deleted)")
}

fn Visit.follow(self, name: Str, how: Hold) -> Holding? {
  @holding(name, try links.follow(@process.task(), @path(name)), how, mount_id: none)
}

// Describes what one of the process's links leads to, if that's something that can be lost.
fn Visit.holding(self, name: Str, target: Target, how: Hold, mount_id: Int?) -> Holding? {
  (found, path) = (target.file, target.path)
  kind = try kind_of(found)
  reported = Device.unpack(found.device)
  device = @mount_of(found, mount_id, path)?.device else reported
  is_nameless = found.links == 0 or (kind is :pipe and path is none)
  Holding {
    how,
    kind,
    // A pipe is matched against other stats, and a file against maps, which has the mount's device.
    key: FileKey { device: if kind is :pipe { reported } else { device }, inode: found.inode },
    path,
    file_system: if kind is :device { none } else { file_system_of(device, is_nameless, @view) },
    stands_for: device_behind(found),
    source: @source(name),
  }
}

// The mount's device isn't always the one that stat reports. They differ on btrfs, where stat has a
// number for each subvolume, and on some overlays.
fn Visit.mount_of(self, file: Metadata, mount_id: Int?, path: [u8]?) -> Mount? {
  if mount_id is some(id) { return @view.mount_with_id(id) }
  if @view.mount_of(Device.unpack(file.device)) is some(mount) { return mount }

  name = try path
  if proc.look_up_in(@process.task(), name)?.is_same_file(file) == true {
    return mounts.holding(@view.theirs, name)
  }

  if proc.look_up(name)?.is_same_file(file) == true { return mounts.holding(@view.ours, name) }
  none
}

fn kind_of(found: Metadata) -> Kind? {
  match found.kind {
    :file | :link => :file
    :folder => :folder
    :pipe => :pipe
    :char_device if is_stateless(found) => none
    :char_device | :block_device => :device

    // Every epoll and eventfd has the same inode, of no known kind, though they share nothing.
    :socket | :unknown => none
  }
}

// /dev/null, zero, full, random and urandom.
fn is_stateless(device: Metadata) -> Bool {
  device.major == 1 and device.minor is 3 | 5 | 7 | 8 | 9
}

fn device_behind(node: Metadata) -> DeviceKey? {
  number = Device { major: node.major, minor: node.minor }
  match node.kind {
    :block_device => DeviceKey { is_block: true, number }
    :char_device if is_one_device(node.major, node.minor) => DeviceKey { is_block: false, number }
    else => none
  }
}

// Whether every node with these numbers leads to the same character device.
table is_one_device(major: Int, minor: Int) -> Bool {
  5         | 0 or 2 => false  // /dev/tty and /dev/ptmx depend on who opens them.
  136..=143 | _      => false  // Each container numbers its own terminals.
  _         | _      => true
}

// Shared memory and unnamed pipes are on diskless file systems of the kernel's, which nobody
// mounts.
fn file_system_of(device: Device, is_nameless: Bool, view: View) -> FileSystem? {
  mount = view.mount_of(device)
  if mount is none and device.major == 0 and is_nameless { return none }
  FileSystem { device, mount }
}
