import file_details
import system { FakeDisk, Fs }
import unix { FileControl, FileInfo }

with Fs, Disk, FileInfo, FileControl = FakeDisk.new()

// Returns the mount of a process's working `folder`, which the kernel calls `name`. The process's
// root is /box. As on btrfs, no mount has the device that stat reports.
fn mount_of_working_folder(folder: Str, name: Str) -> Int? {
  Fs.write_file("/proc/self/mountinfo", "1 0 0:31 / / rw - btrfs /dev/sda rw\n")
  Fs.write_file("/proc/7/mountinfo", "2 0 0:32 / / rw - btrfs /dev/sdb rw\n")
  Fs.write_file("/proc/7/stat", "7 (pagerd) S{" 0".repeat(20)}\n")
  for made in ["/srv", "/box/app", folder] { Fs.write_file("{made}/.keep", "") }
  file_details.make_symlink("/box", "/proc/7/root")
  file_details.make_symlink(system.any_path(folder), "/proc/7/cwd")

  leads_to_folder = folder == name or folder == "/box{name}"
  for _ in 0..(if leads_to_folder { 1 } else { links.readings_of_stray_name }) {
    Disk.real_path.answer_next(:ok(name))
  }

  details = Survey.new(Map()).examine(Process { pid: 7, parent: 0, name: [] })
  expect details.holdings[0].path == name.bytes
  details.holdings[0].file_system?.mount?.id
}

test "a folder on a detached disk isn't put on the root's" {
  // Such a folder is named from the top of its own disk.
  expect mount_of_working_folder("/detached/spool", name: "/spool") is none
}

test "a name gives a folder's mount only from a root where it leads to that folder" {
  folder = each("/srv", "/box/app", "/box/srv", "/detached")
  name = each("/srv", "/app", "/", "/nowhere")
  expected: Int? = if folder == "/box{name}" { 2 } else if folder == name { 1 } else { none }
  expect mount_of_working_folder(folder, name) == expected
}
