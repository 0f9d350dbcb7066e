// The machines that tests of several subjects start from, and the things that they add to one.
import ../fake_proc { caller, open, open_pipe, start, write }
import ../fake_sockets { add_end, enter, listen }
import ../main { with_empty_machine }

// Runs a test on a machine with two copies of pagerd, which share nothing yet.
pub fn with_pagers(scene: fn()) {
  with_empty_machine(() => {
    start(1, "init")
    start(caller, "sh")
    start(101, "pagerd")
    start(102, "pagerd")
    scene()
  })
}

pub fn start_in(namespace: Str, pid: Int, name: Str, parent: Int = 0) {
  start(pid, name, parent)
  enter(pid, namespace)
}

// Runs a test on a machine with pagera[101] and pagerb[102], which are in these network namespaces.
pub fn with_callers(scene: fn(), namespaces: [Str; 2] = ["host", "host"]) {
  with_pagers(() => {
    start_in("host", 1, "init")
    start_in(namespaces[0], 101, "pagera")
    start_in(namespaces[1], 102, "pagerb")
    scene()
  })
}

pub fn map_file(pid: Int, device: Str, inode: Int, path: Str) {
  write("/proc/{pid}/maps", "1000-2000 r--s 0 {device} {inode} {path}\n")
}

// Adds both ends of a pipe. The number of each descriptor is `number`.
pub fn connect(writer: Int, reader: Int, name: Str, number: Int) {
  open_pipe(writer, number, name, :writing)
  open_pipe(reader, number, name, :reading)
}

// Adds both ends of a connection over the loopback. The number of each descriptor is `number`.
pub fn call(caller_pid: Int, server: Int, port: Int, number: Int, namespace: Str = "host") {
  (own, address) = ("127.0.0.1:{40000 + number}", "127.0.0.1:{port}")
  add_end([(caller_pid, number)], own, address, namespace)
  add_end([(server, number)], address, own, namespace)
}

// db[70] listens on 127.0.0.1:5432.
pub fn start_database() {
  start_in("host", 70, "db")
  listen([(70, 3)], "127.0.0.1:5432")
}

// supa runs pagera and a feed, and calls that feed, which shares a file with pagerb.
pub fn call_feed() {
  start_in("host", 61, "supa")
  start(101, "pagera", parent: 61)
  start_in("host", 201, "feed", parent: 61)
  start(202, "feed")
  listen([(201, 4)], "127.0.0.1:7201")
  call(61, 201, 7201, 5)
  for pid in [201, 102] { open(pid, 3, "/east/units.db") }
}
