// Builds a /proc on a scenario's simulated disk.
import file_details
import system { Disk, Fs }
import unix { FileControl, FileInfo }
import server/scenarios { main_host }

// A path is on the disk that its first folder names, as /shared/units.db is.
pub const mount_table = """
  1 0 8:1 / /shared rw - ext4 /dev/sda1 rw
  2 0 8:2 / /east rw - xfs /dev/sda2 rw
  3 0 8:3 / /west rw - xfs /dev/sda3 rw
  """

fn mount_id(path: Str) -> Int {
  at = ["/shared/", "/east/", "/west/"].find_where(point => path.starts_with(point))
  1 + (at else panic("{path} is on no disk"))
}

pub fn write(path: Str, contents: [u8]) {
  main_host().edit_disk(disk => disk.write_file(path, contents))
}

pub fn deny(path: Str) { main_host().edit_disk(disk => disk.denied.push(path)) }
pub fn allow_all() { main_host().edit_disk(disk => disk.denied.clear()) }

pub fn link(target: Str, at: Str) {
  main_host().edit_disk(disk => {
    with Fs, Disk, FileInfo, FileControl = edit disk {
      file_details.make_symlink(system.any_path(target), system.any_path(at)) catch e {
        panic("couldn't make a link: {e}")
      }
    }
  })
}

pub fn hard_link(existing: Str, at: Str) {
  main_host().edit_disk(disk => {
    with Fs, Disk, FileInfo, FileControl = edit disk {
      file_details.make_hard_link(system.any_path(existing), system.any_path(at)) catch e {
        panic("couldn't make a hard link: {e}")
      }
    }
  })
}

// The id that a scenario gives the tool's parent.
pub const caller = 3_999_999

fn stat_line(pid: Int, name: Str, parent: Int, state: Str, ticks: Int = 500) -> Text {
  "{pid} ({name}) {state} {parent}{" 0".repeat(17)} {ticks} 0\n"
}

// The new process holds nothing that can be lost. It started `ticks` hundredths of a second after
// boot.
pub fn start(pid: Int, name: Str, parent: Int = 0, state: Str = "S", ticks: Int = 500) {
  write("/proc/self/mountinfo", mount_table)
  write("/proc/{pid}/mountinfo", mount_table)
  write("/proc/{pid}/stat", stat_line(pid, name, parent, state, ticks))
  write("/proc/{pid}/cmdline", "/bin/{name}\0--id\0{pid}\0")
  write("/proc/{pid}/maps", "")
  write("/proc/{pid}/fd/.keep", "")
  write("/proc/{pid}/fdinfo/.keep", "")
}

// Writes a pid file that was last modified `since_boot`. The fake uptime stands still, so the boot
// seems later by as long as the tool has run since, which is about 0.1 s for each run.
pub fn write_pidfile(path: Str, pid: Int, since_boot: Duration) {
  write("/proc/uptime", "90000.25 350000.75\n")
  write(path, "{pid}\n")
  modified = system.FileTime.of(Clock.now() - 90000.25s + since_boot)
  main_host().edit_disk(disk => {
    with Fs, Disk, FileInfo, FileControl = edit disk {
      file_details.set_times(system.any_path(path), modified, modified) catch e {
        panic("couldn't set a file's time: {e}")
      }
    }
  })
}

// Where a process is described once its main thread has ended.
pub fn thread_folder(pid: Int) -> Text { "/proc/{pid}/task/{pid + 1000}" }

// The process's own entry becomes a zombie's, and only another thread's shows what it holds.
pub fn end_main_thread(pid: Int, name: Str, parent: Int) {
  move("/proc/{pid}", "/aside")
  start(pid, name, parent, state: "Z")
  write("/proc/{pid}/task/{pid}/stat", stat_line(pid, name, parent, "Z"))
  move("/aside", thread_folder(pid))
  write("{thread_folder(pid)}/stat", stat_line(pid + 1000, name, parent, "S"))
}

fn move(from: Str, to: Str) {
  main_host().edit_disk(disk => {
    with Fs, Disk, FileInfo, FileControl = edit disk {
      expect FileControl.rename_new_in(folder_of(from), name_of(from), folder_of(to), name_of(to))
        is :done
    }
  })
}

fn folder_of(path: Str) -> system.OpenFile {
  :ok(folder) = FileInfo.open_parent(system.any_path(path), :manage) else panic("it has no folder")
  folder
}

fn name_of(path: Str) -> Str { path.cut_last('/').1 else path }

pub fn open(pid: Int, number: Int, path: Str) {
  write(path, "")
  add_descriptor(pid, number, path, "02")
}

// It's no mistake if the descriptor is closed already.
pub fn close(pid: Int, number: Int) {
  for folder in ["fd", "fdinfo"] { remove("/proc/{pid}/{folder}/{number}") }
}

// Opens the file again, and only then closes the old descriptor.
pub fn reopen(pid: Int, path: Str, from: Int, to: Int) {
  open(pid, to, path)
  close(pid, from)
}

// A link is removed, and not what it leads to.
pub fn remove(path: Str) {
  main_host().edit_disk(disk => {
    with Fs, Disk, FileInfo, FileControl = edit disk {
      expect FileControl.remove_in(folder_of(path), name_of(path)) is :done | :failed(:missing)
    }
  })
}

// Its name is on the disk /shared.
pub fn open_device(pid: Int, number: Int, path: Str) {
  write(path, "")
  write("/proc/{pid}/fdinfo/{number}", "flags:\t02\nmnt_id:\t1\n")
  link(path, "/proc/{pid}/fd/{number}")
}

pub fn work_in(pid: Int, folder: Str) {
  write("{folder}/.keep", "")
  link(folder, "/proc/{pid}/cwd")
}

pub table PipeMode | flags: Str {
  reading          | "00"
  writing          | "01"
  both             | "02"
}

// Each pipe is on the disk /shared.
pub fn make_pipe(name: Str) {
  write("/shared/.keep", "")
  main_host().edit_disk(disk => {
    with Fs, Disk, FileInfo, FileControl = edit disk {
      file_details.make_pipe("/shared/{name}", 0o600) catch e {
        if e.reason is not :exists { panic("couldn't make a pipe: {e}") }
      }
    }
  })
}

// Opens one end of the pipe with that name.
pub fn open_pipe(pid: Int, number: Int, name: Str, end: PipeMode) {
  make_pipe(name)
  add_descriptor(pid, number, "/shared/{name}", end.flags)
}

// The simulated disk gives this as the real path of every pipe.
pub const pipe_path = "/here/"

pub fn pipe_inode(name: Str) -> Int { inode("/shared/{name}") }

pub fn inode(path: Str) -> Int {
  main_host().edit_disk(disk => {
    with Fs, Disk, FileInfo, FileControl = edit disk {
      :ok(found) = FileInfo.stat(:path(system.any_path(path)), true) else panic("{path} is missing")
      found.inode
    }
  })
}

// Makes the descriptor's fdinfo give its inode, as it does from Linux 5.14 on.
pub fn show_inode(pid: Int, number: Int) {
  path = "/proc/{pid}/fdinfo/{number}"
  info = scenarios.read_file(path) else return
  write(path, "{info}ino:\t{inode("/proc/{pid}/fd/{number}")}\n")
}

// This is the fdinfo of a kernel that gives no inode. The scripts in test/ cover the newer form.
fn add_descriptor(pid: Int, number: Int, path: Str, flags: Str) {
  write("/proc/{pid}/fdinfo/{number}", "flags:\t{flags}\nmnt_id:\t{mount_id(path)}\n")
  link(path, "/proc/{pid}/fd/{number}")
}
