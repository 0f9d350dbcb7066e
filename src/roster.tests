import system { FakeDisk, Fs }
import unix { FileControl, FileInfo }

with Fs, Disk, FileInfo, FileControl = FakeDisk.new()

const noon = Moment.from_seconds(1_800_014_400)

expect staleness(started: noon + 5s, modified: noon) is none
expect staleness(started: noon + 5s + 1us, modified: noon) is not none

test "a copy still counts, with a warning, if its pid file's time can't be read" {
  Fs.write_file("/proc/uptime", "100.00 0.00\n")
  Fs.write_file("a.pid", "7\n")
  wanted = plan.parse("role paging needs 1\npidfile a.pid")
  processes = Map.of_pairs([(7, Process { pid: 7, parent: 0, name: "pagerd".bytes })])
  expect Roster.of(wanted, processes, caller: 0, readers: Set()).warnings.is_empty()

  FileInfo.stat.answer_next(:failed(:missing))  // It's made just before it's read.
  named = Roster.of(wanted, processes, caller: 0, readers: Set())
  expect named.roles[0].copies.keys() == [7]
  expect named.warnings.size == 1 and named.warnings[0].ends_with("the file may be stale")
}
