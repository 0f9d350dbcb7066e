// Reads what one of a process's links in /proc leads to. Its file, its name and its flags each take
// a call of their own, and the process may point the link elsewhere between any two. So the file is
// read first, and the others are only believed once they're shown to be that file's.
import io
import unix { Metadata }
import ./machine { Task }
import ./proc
import ./proc_formats { DescriptorInfo }
import ./rereading

// `path` is none if the kernel gives no name, as for a deleted file.
pub data Target { file: Metadata, path: List<u8>? }

// Returns none if there's no such link.
pub fn follow(task: Task, link: Path) -> Target? {
  for _ in 0..rereading.max_looks {
    if target(task, link, try proc.follow(link)) is some(found) { return found }
  }

  fail io.error(link, :changed)
}

// Names the file that `link` was found to lead to. Returns none if it leads elsewhere by now.
// `pipe_device` is the one that unnamed pipes are on, if that's known.
pub fn target(task: Task, link: Path, file: Metadata, pipe_device: Int? = none) -> Target? {
  if file.kind is :socket { return Target { file, path: none } }

  path = proc.path_of(link)
  is_own = match path {
    some(name) => is_name_of(task, name, file)
    none => file.links == 0 or file.device == pipe_device
  }

  if is_own or holds_still(link, file, () => proc.path_of(link) == path) {
    Target { file, path }
  } else {
    none
  }
}

// Returns the fdinfo of a descriptor that was found to lead to `file`, or none if it has changed.
pub fn info(task: Task, number: Int, file: Metadata) -> DescriptorInfo? {
  link = proc.path(task, "fd/{number}")
  found = try proc.descriptor_info(task, number)
  is_own = (found.inode else proc.follow(link)?.inode) == file.inode
  if is_own or holds_still(link, file, () => proc.descriptor_info(task, number) == found) {
    found
  } else {
    none
  }
}

// The kernel names a container's files from the container's root, and all others from the tool's.
fn is_name_of(task: Task, name: [u8], file: Metadata) -> Bool {
  proc.look_up_in(task, name)?.is_same_file(file) == true
    or proc.look_up(name)?.is_same_file(file) == true
}

const rounds = 7

// A file's own name may not lead to it, as when that name is deleted or its disk is detached. Then
// the link has to give the same answers many times over. Each round is longer than the last, so
// that a process's loop can't keep step with this one.
fn holds_still<E>(link: Path, file: Metadata, is_as_before: fn() -> Bool fails E) -> Bool {
  for round in 1..=rounds {
    for _ in 0..round {
      if not is_as_before() { return false }
    }

    for _ in 0..round {
      if proc.follow(link)?.is_same_file(file) != true { return false }
    }
  }

  true
}
