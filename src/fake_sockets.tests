// Adds network namespaces and sockets to the fake /proc.
import addr { Endpoint }
import codec
import system { Disks }
import server/scenarios { main_host, read_file }
import ./fake_proc { write }

fn folder(namespace: Str) -> Text { "/namespaces/{namespace}" }

// The tool itself is in the one named host.
pub fn make_namespace(namespace: Str) {
  if read_file("{folder(namespace)}/tcp") is not none { return }
  for name in ["tcp", "tcp6", "unix"] { write("{folder(namespace)}/{name}", "") }
  if namespace == "host" { link_namespace("/proc/self", namespace) }
}

pub fn namespace_number(namespace: Str) -> Int { fake_proc.inode(folder(namespace)) }

pub fn enter(pid: Int, namespace: Str = "host") {
  make_namespace(namespace)
  link_namespace(entry_of(pid), namespace)
}

// The folder that shows what the process holds.
fn entry_of(pid: Int) -> Text {
  thread = fake_proc.thread_folder(pid)
  if read_file("{thread}/stat") is none { "/proc/{pid}" } else { thread }
}

fn link_namespace(entry: Str, namespace: Str) {
  write("{entry}/ns/.keep", "")
  fake_proc.link(folder(namespace), "{entry}/ns/net")
  fake_proc.link(folder(namespace), "{entry}/net")
}

// A process, and the number of its descriptor.
pub type Holder = (Int, Int)

// Returns the inode that a table shows, which is 0 if nobody holds the socket.
pub fn add_socket(holders: [Holder]) -> Int {
  (first_pid, first_number) = holders.first() else return 0
  path = "/sockets/{first_pid}-{first_number}-{count_socket()}"
  main_host().edit_disk(disk => {
    with Disks = edit disk { expect Disks.make_socket(path) is :ok(_) }
  })

  for (pid, number) in holders {
    write("{entry_of(pid)}/fdinfo/{number}", "flags:\t02\nmnt_id:\t14\n")
    fake_proc.link(path, "{entry_of(pid)}/fd/{number}")
  }

  fake_proc.inode(path)
}

// A descriptor's number may be used again, so each socket's file has a number of its own.
fn count_socket() -> Int {
  count = 1 + (read_file("/sockets/count")?.to_int() else 0)
  write("/sockets/count", "{count}")
  count
}

fn add_line(namespace: Str, name: Str, line: Str) {
  path = "{folder(namespace)}/{name}"
  write(path, "{read_file(path) else panic("{namespace} wasn't made")}{line}\n")
}

pub fn listen(holders: [Holder], address: Str, namespace: Str = "host") {
  anyone = if address.starts_with("[") { "[::]:0" } else { "0.0.0.0:0" }
  add_end(holders, address, anyone, namespace, state: "0A")
}

// Adds one end of a TCP connection.
pub fn add_end(
  holders: [Holder],
  local: Str,
  remote: Str,
  namespace: Str = "host",
  state: Str = "01",
) {
  list_end(add_socket(holders), local, remote, namespace, state)
}

// Puts a socket that's been made already in its namespace's table.
pub fn list_end(inode: Int, local: Str, remote: Str, namespace: Str, state: Str = "01") {
  unused = "00000000:00000000 00:00000000 00000000 0 0"
  line = "0: {printed(local)} {printed(remote)} {state} {unused} {inode} 1"
  add_line(namespace, if local.starts_with("[") { "tcp6" } else { "tcp" }, line)
}

// Closes a descriptor that alone holds one end of a TCP connection, which leaves the table.
pub fn close_end(holder: Holder, namespace: Str = "host") {
  inode = fake_proc.inode("/proc/{holder.0}/fd/{holder.1}")
  fake_proc.close(holder.0, holder.1)
  path = "{folder(namespace)}/tcp"
  table = read_file(path) else panic("{namespace} wasn't made")
  kept = table.lines().filter(line => not line.ends_with(" {inode} 1"))
  write(path, kept.map(line => "{line}\n").join(""))
}

// Adds one end of a Unix connection. Only an end that was accepted has a name.
pub fn add_unix_end(holders: [Holder], name: Str? = none, namespace: Str = "host") {
  line = "0000000013e61b45: 00000003 00000000 00000000 0001 03 {add_socket(holders)}"
  add_line(namespace, "unix", if name is some(path) { "{line} {path}" } else { line })
}

fn printed(address: Str) -> Text {
  endpoint: Endpoint = addr.parse_endpoint(address) else panic("{address} is no address")
  bytes = endpoint.address.bytes()
  words = bytes.chunks(4).map(word => codec.hex(word.reversed()))
  "{words.join("")}:{Int(endpoint.port).hex(4)}".upper_ascii()
}
