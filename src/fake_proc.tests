// Builds a /proc on a scenario's simulated disk.
import server/scenarios { main_host }

pub fn write(path: Str, contents: [u8]) {
  main_host().edit_disk(disk => disk.write_file(path, contents))
}

pub fn deny(path: Str) { main_host().edit_disk(disk => disk.denied.push(path)) }

pub fn start(pid: Int, name: Str, parent: Int = 0, state: Str = "S") {
  write("/proc/{pid}/stat", "{pid} ({name}) {state} {parent}{" 0".repeat(17)} 500 0\n")
  write("/proc/{pid}/cmdline", "/bin/{name}\0--id\0{pid}\0")
}
