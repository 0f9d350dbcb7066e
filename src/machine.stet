// What was seen of the machine, as plain values.
import addr { Endpoint }
import ./mounts { Device, Mount }
import ./printable

pub type Pid = Int
pub type State = running | stopped | ended

pub data Process {
  pid: Pid,
  parent: Pid,  // 0 if it has none
  name: List<u8>,
  state: State = :running,
  start_time: Int = 0,
  thread: Pid? = none,  // one that's still alive, if the main thread isn't
}

// The thread through which a process is examined. It's the main one if `thread` is none.
pub data Task { pid: Pid, thread: Pid? = none }

pub fn Process.task(self) -> Task { Task { pid: @pid, thread: @thread } }

pub fn Task.folder(self) -> Text {
  if @thread is some(thread) { "/proc/{@pid}/task/{thread}" } else { "/proc/{@pid}" }
}

pub type Processes = Map<Pid, Process>

pub fn Process.title(self) -> Text { "{printable.escape(@name)}[{@pid}]" }

pub fn title(processes: Processes, pid: Pid) -> Text {
  if processes.get(pid) is some(process) { process.title() } else { "unknown[{pid}]" }
}

// Returns the parent, its parent and so on, as far as they can be seen. The table isn't read in one
// instant, so reused ids could form a cycle, and the list stops short of one.
pub fn ancestors(processes: Processes, pid: Pid) -> List<Pid> {
  var found = Set<Pid>(), current = pid
  while processes.get(current) is some(process) {
    current = process.parent
    if current == 0 or current == pid or found.has(current) { break }
    found.add(current)
  }

  found.keys()
}

// Identifies a file, whatever name it was opened by.
pub data FileKey { device: Device, inode: Int }

pub table Kind | noun: Str {
  file         | "file"
  folder       | "folder"
  device       | "device"
  pipe         | "pipe"
}

pub table Hold   | verb: Str {
  descriptor     | "has open"
  executable     | "runs"
  mapping        | "maps"
  working_folder | "works in"
  read_end       | "reads from"
  write_end      | "writes to"
}

// `mount` is none if it has been detached, or is out of the process's sight.
pub data FileSystem { device: Device, mount: Mount? }

// Identifies a device, whichever node it was opened by. Each container has nodes of its own.
pub data DeviceKey { is_block: Bool, number: Device }

pub fn DeviceKey.name(self) -> Text {
  "{if @is_block { "block" } else { "character" }} device {@number.name()}"
}

// Something that a process has hold of.
pub data Holding {
  how: Hold,
  kind: Kind,
  key: FileKey,
  path: List<u8>?,           // none if the kernel gives no name, as for a deleted file
  file_system: FileSystem?,  // none for a device, an unnamed pipe or shared memory
  stands_for: DeviceKey? = none,
  source: Text,
}

// A socket of any kind that a process has open.
pub data Socket { key: FileKey, number: Int, mount_id: Int?, source: Text }

// A network namespace's inode.
pub type Namespace = Int

// What a call is made to. Only a loopback address belongs to a namespace.
pub data Address { endpoint: Endpoint, namespace: Namespace? }

pub data Details {
  holdings: List<Holding> = [],
  sockets: List<Socket> = [],
  blind_spots: List<Text> = [],
}
