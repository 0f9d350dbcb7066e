// An index of every process's descriptors, by inode. The kernel doesn't say who holds a pipe or a
// socket, so this is how a pipe's partners, a call's servers and the readers of the check's own
// output are found. It also remembers which sockets each process had when the run began.
//
// src/descriptors.stet reads descriptors too, but for one process that matters, and it has to find
// every file. So it follows each link, and waits for the process to hold still. Doing that to the
// whole machine would be slow, and could hang on a stranger's dead network disk. The index takes
// what fdinfo says, in one pass, and follows a link only when it's asked about that inode. It reads
// a process again only on seeing that a descriptor has gone.
import system { FileKind }
import ./machine { FileKey, Pid, Socket, Task }
import ./proc
import ./rereading

pub data PipeHolders { readers: Set<Pid> = Set(), writers: Set<Pid> = Set() }

// `is_complete` is false if some descriptor that may lead to the socket couldn't be followed.
pub data SocketHolders { pids: Set<Pid> = Set(), is_complete: Bool = true }

// A descriptor as fdinfo showed it, which may lead elsewhere by now. `scan` counts the times that
// its process had been scanned before, and only the latest scan's entries are used.
data Entry { task: Task, number: Int, scan: Int, reads: Bool, writes: Bool }

pub type DescriptorIndex {
  by_inode: Map<Int, List<Entry>> = Map(),
  latest_scans: Map<Pid, Int> = Map(),
  first_seen: Map<Pid, List<(Int?, Int)>> = Map(),  // the mounts and inodes in each first scan
  known_pipes: Map<FileKey, PipeHolders> = Map(),
  known_sockets: Map<FileKey, SocketHolders> = Map(),
  pub readonly is_complete: Bool,  // false if some process's descriptors couldn't be read
}

pub fn DescriptorIndex.scan() -> DescriptorIndex {
  // If /proc is mounted with hidepid, other users' processes aren't even listed. Init is one.
  var index = DescriptorIndex { is_complete: proc.read_process(1) is not none }
  index.include(proc.numbers_in("/proc"))
  index
}

// Scans those of the processes that haven't been yet.
pub fn DescriptorIndex.include(edit self, pids: [Pid]) {
  for pid in pids {
    if not @latest_scans.has(pid) and not @scan_process(pid) { @is_complete = false }
  }
}

// Whether the process had just these sockets when it was first scanned. They're all on one mount.
pub fn DescriptorIndex.first_saw_just(self, pid: Pid, sockets: [Socket]) -> Bool {
  seen = @first_seen.get(pid) else return false
  mount_id = sockets.first()?.mount_id
  Set.of(seen.filter(file => file.0 == mount_id).map(file => file.1))
    == Set.of(sockets.map(socket => socket.key.inode))
}

// Scans the holders of these inodes again. Returns false if one of them can't be read.
pub fn DescriptorIndex.catch_up(edit self, inodes: [Int]) -> Bool {
  holders = inodes.flat_map(inode => @with_inode(inode).map(entry => entry.task.pid))
  var is_complete = true
  for pid in Set.of(holders) {
    if not @scan_process(pid) { is_complete = false }
  }

  is_complete
}

// Replaces whatever was known of the process's descriptors. Returns false if they can't be read.
fn DescriptorIndex.scan_process(edit self, pid: Pid) -> Bool {
  scan = @latest_scans.get(pid).map(last => last + 1) else 0
  @latest_scans[pid] = scan
  @add_process(pid, scan) catch _ {
    return proc.has_gone(Task { pid }) catch _ { false }
  }

  true
}

fn DescriptorIndex.add_process(edit self, pid: Pid, scan: Int) {
  var task = Task { pid }, numbers = proc.numbers_in(proc.path(task, "fd"))
  if numbers.is_empty() and proc.other_live_thread(pid) is some(thread) {
    task.thread = thread.pid
    numbers = proc.numbers_in(proc.path(task, "fd"))
  }

  // If one is closed before it's read, its file may have been opened again as a new one. Giving up
  // here is no warning, since any busy stranger would then cast doubt on every pipe and call.
  var added = Set<Int>()
  for _ in 0..rereading.max_looks {
    for number in numbers {
      if not added.has(number) and @add_entry(task, number, scan) { added.add(number) }
    }

    if numbers.all(number => added.has(number)) { return }
    numbers = proc.numbers_in(proc.path(task, "fd"))
  }
}

// Returns false if it has been closed.
fn DescriptorIndex.add_entry(edit self, task: Task, number: Int, scan: Int) -> Bool {
  info = proc.descriptor_info(task, number) else return false

  // fdinfo has the inode from Linux 5.14 on, which spares us a visit to the file's own disk.
  inode = info.inode else proc.follow(proc.path(task, "fd/{number}"))?.inode else return false
  entry = Entry { task, number, scan, reads: info.can_read(), writes: info.can_write() }
  @by_inode.get_or_insert(inode, []).push(entry)
  if scan == 0 {
    @first_seen.get_or_insert(task.pid, []).push((info.mount_id, inode))
  }

  true
}

// `is_complete` is false if some descriptor that may lead to the file couldn't be followed.
data Matches { entries: List<Entry> = [], is_complete: Bool = true }

// Returns the entries that still lead to the file. A process whose descriptor has been closed or
// reused since it was scanned may hold the file by another, so it's scanned again.
fn DescriptorIndex.find(edit self, kind: FileKind, key: FileKey) -> Matches {
  var matches = Matches {}, waiting = @with_inode(key.inode)
  for _ in 0..rereading.max_looks {
    var changed = Set<Pid>()
    for entry in waiting {
      is_match = entry.leads_to(kind, key) catch _ {
        matches.is_complete = false
        continue
      }

      if is_match is none { changed.add(entry.task.pid) }
      if is_match == true { matches.entries.push(entry) }
    }

    if changed.is_empty() { return matches }
    for pid in changed {
      if not @scan_process(pid) { matches.is_complete = false }
    }

    waiting = @with_inode(key.inode).filter(entry => changed.has(entry.task.pid))
  }

  Matches { ..matches, is_complete: false }
}

fn DescriptorIndex.with_inode(self, inode: Int) -> List<Entry> {
  entries = @by_inode.get(inode) else return []
  entries.filter(entry => entry.scan == @latest_scans[entry.task.pid])
}

pub fn DescriptorIndex.pipe_holders(edit self, pipe: FileKey) -> PipeHolders {
  if @known_pipes.get(pipe) is some(holders) { return holders }

  var holders = PipeHolders {}
  matches = @find(:pipe, pipe)
  if not matches.is_complete { @is_complete = false }
  for entry in matches.entries {
    if entry.reads { holders.readers.add(entry.task.pid) }
    if entry.writes { holders.writers.add(entry.task.pid) }
  }

  @known_pipes[pipe] = holders
  holders
}

// Returns the processes that read the tool's own standard output or error.
pub fn DescriptorIndex.readers_of_own_output(edit self) -> Set<Pid> {
  var readers = Set<Pid>()
  for pipe in proc.own_output_pipes() { readers.add_all(@pipe_holders(pipe).readers) }
  readers
}

// This leaves the index's own `is_complete` alone, so that a call never causes a warning about
// pipes.
pub fn DescriptorIndex.socket_holders(edit self, socket: FileKey) -> SocketHolders {
  if @known_sockets.get(socket) is some(holders) { return holders }

  matches = @find(:socket, socket)
  pids = Set.of(matches.entries.map(entry => entry.task.pid))
  holders = SocketHolders { pids, is_complete: matches.is_complete }
  if not pids.is_empty() { @known_sockets[socket] = holders }  // `catch_up` may find one.
  holders
}

// Files on other disks may have the same inode number. Returns none if the descriptor no longer has
// that number at all.
fn Entry.leads_to(self, kind: FileKind, key: FileKey) -> Bool? {
  found = try proc.follow(proc.path(@task, "fd/{@number}"))
  if found.inode != key.inode and proc.descriptor_info(@task, @number)?.inode != key.inode {
    return none
  }

  found.kind == kind and proc.key_of(found) == key
}
