// Reads the running machine from /proc.
import io
import system { Disk }
import unix { FileInfo, Metadata }
import ./machine { FileKey, Namespace, Pid, Process, Processes, Task }
import ./mounts { Device }
import ./proc_formats { DescriptorInfo, TcpSocket }

// Returns every process that this user can see, except the tool itself.
pub fn processes() -> Processes {
  var found = Map<Pid, Process>()
  for pid in numbers_in("/proc") {
    if pid == unix.Process.pid() { continue }

    // One that's left out is reported later, if it's named or something leads to it.
    found[pid] = read_process(pid) else continue
  }

  found
}

// Returns none if the process has gone, or is hidden from this user.
pub fn read_process(pid: Pid) -> Process? {
  {
    process = try read_stat(Task { pid })
    if process.state is not :ended { return process }

    // Once its main thread has ended, a process looks like a zombie, even if the others work on.
    thread = other_live_thread(pid) else return process
    Process { ..process, state: thread.state, thread: thread.pid }
  } catch io.Error { reason: :denied, .. } {
    none
  }
}

// Another process may have its id by now, or the thread that it's examined through may have ended.
pub fn has_ended(process: Process) -> Bool {
  now = read_process(process.pid) else return true
  now.start_time != process.start_time or now.state is :ended or now.task() != process.task()
}

pub fn other_live_thread(pid: Pid) -> Process? {
  threads = numbers_in("/proc/{pid}/task") catch e {
    if e.reason is :missing or has_gone(Task { pid }) { return none }
    fail e
  }

  for thread in threads.filter(id => id != pid) {
    if read_stat(Task { pid, thread }) is some(found) and found.state is not :ended { return found }
  }

  none
}

fn read_stat(task: Task) -> Process? {
  contents = io.read(path(task, "stat")) catch e {
    if e.reason is not :denied and has_gone(task) { return none }
    fail e
  }

  process = proc_formats.parse_stat(contents)
  if process?.pid != (task.thread else task.pid) { fail io.error(path(task, "stat"), :invalid) }
  process
}

// The unit of a process's start time, which counts from the boot.
const tick = 10ms

// Returns none if the time of the boot can't be read. /proc/stat has that too, but only in seconds.
pub fn started_at(process: Process) -> Moment? {
  contents = io.read("/proc/uptime") catch _ { return none }
  Clock.now() - (try proc_formats.parse_uptime(contents)) + tick * process.start_time
}

// Returns none if the process has gone.
pub fn command(process: Process) -> List<u8>? {
  proc_formats.parse_command(try read_cmdline(process))
}

// Returns the name as it was before the kernel cut it, if the command line shows that.
pub fn whole_name(process: Process) -> List<u8>? {
  proc_formats.find_name(try read_cmdline(process), process.name)
}

fn read_cmdline(process: Process) -> List<u8>? {
  io.read(path(process.task(), "cmdline")) catch e {
    if has_gone(process.task()) { return none }
    fail e
  }
}

// Returns none if the descriptor has been closed.
pub fn descriptor_info(task: Task, number: Int) -> DescriptorInfo? {
  file = path(task, "fdinfo/{number}")
  contents = io.read(file) catch io.Error { reason: :missing, .. } { return none }
  proc_formats.parse_descriptor_info(contents) else fail io.error(file, :invalid)
}

// Returns none if the thread has ended.
pub fn namespace(task: Task) -> Namespace? {
  follow(path(task, "ns/net"))?.inode catch io.Error { reason: :missing, .. } { none }
}

pub fn own_namespace() -> Namespace? {
  follow("/proc/self/ns/net")?.inode catch _ { none }
}

// Returns those of the tool's standard output and error that are pipes. A pipe's stat never fails.
pub fn own_output_pipes() -> List<FileKey> {
  [1, 2].filter_map(number => {
    found = try (follow(system.any_path("/proc/self/fd/{number}")) catch _ { none })
    if found.kind is :pipe { key_of(found) } else { none }
  })
}

// The key by which one stat is matched with another.
pub fn key_of(found: Metadata) -> FileKey {
  FileKey { device: Device.unpack(found.device), inode: found.inode }
}

// Returns the IPv4 and IPv6 sockets of the thread's whole namespace.
pub fn tcp_sockets(task: Task) -> List<TcpSocket> {
  // A kernel without IPv6 has no such table. It's read first, so that if it's missing because the
  // thread has ended, the other one fails.
  ipv6 = read_tcp(path(task, "net/tcp6")) catch io.Error { reason: :missing, .. } {
    List<TcpSocket>()
  }

  read_tcp(path(task, "net/tcp")) + ipv6
}

// Each namespace's TCP table has an inode of its own.
pub fn table_inode(task: Task) -> Int {
  file = path(task, "net/tcp")
  follow(file)?.inode else fail io.error(file, :missing)
}

pub fn unnamed_unix_sockets(task: Task) -> List<Int> {
  proc_formats.parse_unnamed_unix(io.read(path(task, "net/unix")))
}

fn read_tcp(file: Path) -> List<TcpSocket> {
  proc_formats.parse_tcp(io.read(file)) else fail io.error(file, :invalid)
}

// Returns none if the link itself has gone, as when a descriptor was closed a moment ago. This
// doesn't use `file_details.metadata`, which takes a link to an unnamed pipe for a missing file.
pub fn follow(target: Path) -> Metadata? {
  for _ in 0..dangling_tries {
    match FileInfo.stat(:path(target), true) {
      :ok(metadata) => return metadata
      :failed(:missing) if FileInfo.stat(:path(target), false) is :failed(:missing) => return none
      :failed(:missing) => {}
      :failed(reason) => fail io.error(target, reason)
    }
  }

  fail io.error(target, :missing)
}

// A link also seems to lead nowhere if its descriptor is closed for one call, and open for the
// next.
const dangling_tries = 20

// Returns the kernel's name for what a link leads to.
pub fn path_of(link: Path) -> List<u8>? {
  :ok(text) = Disk.real_path(link) else return none
  system.encode_file_name(text)
}

// A name may lead to another file by now, so the caller has to compare what it gets.
pub fn look_up(name: [u8]) -> Metadata? {
  follow(as_path(name)) catch _ { none }
}

// The same, from the process's own root, which may be a container's.
pub fn look_up_in(task: Task, name: [u8]) -> Metadata? {
  look_up(concat([task.folder(), "/root", name]))
}

// For the names that the kernel gives. They're only looked up, and never read.
pub fn as_path(name: [u8]) -> Path { system.any_path(system.decode_file_name(name)) }

// `name` never comes from outside. The opt-out lets a link lead out of /proc, as they all do.
pub fn path(task: Task, name: Str) -> Path { system.any_path("{task.folder()}/{name}") }

// A read that races with a process's exit fails in several ways, so the error alone doesn't say.
pub fn has_gone(task: Task) -> Bool { not io.exists(path(task, "")) }

pub fn numbers_in(folder: Path) -> List<Int> {
  io.list_names(folder).filter_map(name => name.to_int()).sorted()
}
