// Finds who holds each end of a pipe, or a socket. The kernel doesn't say, so it takes a look at
// the descriptors of every process.
import system { FileKind }
import ./machine { FileKey, Pid, Task }
import ./proc

pub data Ends { readers: Set<Pid> = Set(), writers: Set<Pid> = Set() }

// `is_complete` is false if some descriptor that may lead to the socket couldn't be followed.
pub data Holders { pids: Set<Pid> = Set(), is_complete: Bool = true }

data Descriptor { task: Task, number: Int, reads: Bool, writes: Bool }

pub type Index {
  by_inode: Map<Int, List<Descriptor>> = Map(),
  known: Map<FileKey, Ends> = Map(),
  known_sockets: Map<FileKey, Holders> = Map(),
  pub readonly is_complete: Bool,  // false if some process's descriptors couldn't be read
}

pub fn Index.scan() -> Index {
  // If /proc is mounted with hidepid, other users' processes aren't even listed. Init is one.
  var index = Index { is_complete: proc.read_process(1) is not none }
  for pid in proc.numbers_in("/proc") {
    index.add_process(pid) catch _ {
      if not proc.has_gone(Task { pid }) { index.is_complete = false }
    }
  }

  index
}

fn Index.add_process(edit self, pid: Pid) {
  var task = Task { pid }, numbers = proc.numbers_in(proc.path(task, "fd"))
  if numbers.is_empty() and proc.other_live_thread(pid) is some(thread) {
    task.thread = thread.pid
    numbers = proc.numbers_in(proc.path(task, "fd"))
  }

  for number in numbers {
    info = proc.descriptor_info(task, number) else continue

    // fdinfo has the inode from Linux 5.14 on, which spares us a visit to the file's own disk.
    inode = info.inode else proc.follow(proc.path(task, "fd/{number}"))?.inode else continue
    descriptor = Descriptor { task, number, reads: info.can_read(), writes: info.can_write() }
    @by_inode.get_or_insert(inode, []).push(descriptor)
  }
}

pub fn Index.ends(edit self, pipe: FileKey) -> Ends {
  if @known.get(pipe) is some(ends) { return ends }

  var ends = Ends {}
  for descriptor in @by_inode.get(pipe.inode) else [] {
    is_match = descriptor.leads_to(:pipe, pipe) catch _ {
      @is_complete = false
      continue
    }

    if is_match and descriptor.reads { ends.readers.add(descriptor.task.pid) }
    if is_match and descriptor.writes { ends.writers.add(descriptor.task.pid) }
  }

  @known[pipe] = ends
  ends
}

// Returns the processes that read the tool's own standard output or error.
pub fn Index.audience(edit self) -> Set<Pid> {
  var readers = Set<Pid>()
  for pipe in proc.own_output_pipes() { readers.add_all(@ends(pipe).readers) }
  readers
}

// This leaves the index's own `is_complete` alone, so that a call never causes a warning about
// pipes.
pub fn Index.holders(edit self, socket: FileKey) -> Holders {
  if @known_sockets.get(socket) is some(holders) { return holders }

  var holders = Holders {}
  for descriptor in @by_inode.get(socket.inode) else [] {
    is_match = descriptor.leads_to(:socket, socket) catch _ {
      holders.is_complete = false
      continue
    }

    if is_match { holders.pids.add(descriptor.task.pid) }
  }

  @known_sockets[socket] = holders
  holders
}

// Files on other disks may have the same inode number.
fn Descriptor.leads_to(self, kind: FileKind, key: FileKey) -> Bool {
  found = proc.follow(proc.path(@task, "fd/{@number}")) else return false
  found.kind == kind and proc.key_of(found) == key
}
