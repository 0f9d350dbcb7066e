// Finds which sockets are calls, and where they lead. Each network namespace has its own tables,
// and a socket's inode is its own on the whole machine.
import addr { Addr, Endpoint }
import ./machine { Address, Namespace, Pid, Task }
import ./proc
import ./proc_formats { TcpSocket }

data Connection { namespace: Namespace, socket: TcpSocket }

// `far_ends` has the inodes of the sockets at the other end. One that no descriptor leads to has 0.
pub data Call { address: Address, far_ends: List<Int>, is_to_own_address: Bool }

pub fn Call.is_to_another_machine(self) -> Bool {
  @address.namespace is none and @far_ends.is_empty() and not @is_to_own_address
}

pub type Network {
  pub readonly own_namespace: Namespace?,
  namespaces: Map<Pid, Namespace> = Map(),
  known: Set<Namespace> = Set(),          // those whose tables have been read
  pub readonly is_complete: Bool = true,  // false if some process's connections couldn't be read
  tables: Set<Int> = Set(),               // the inodes of those that have been read
  has_unread_tables: Bool = false,
  unplaced: Set<Int> = Set(),  // the sockets in namespaces that couldn't be named
  unnamed_unix: Set<Int> = Set(),
  listeners: Set<(Namespace, Endpoint)> = Set(),
  by_inode: Map<Int, List<Connection>> = Map(),  // a multipath socket has several
  by_ends: Map<(Endpoint, Endpoint), List<Connection>> = Map(),
}

pub fn Network.scan() -> Network {
  var network = Network { own_namespace: proc.own_namespace() }, failed = List<Pid>()
  for pid in proc.numbers_in("/proc") {
    network.add_process(pid) catch _ {
      if not has_ended(pid) { failed.push(pid) }
    }
  }

  for pid in failed.filter(pid => not network.shows(pid)) {
    network.is_complete = false
    network.add_unplaced(pid) catch _ {
      if not has_ended(pid) { network.has_unread_tables = true }
    }
  }

  network
}

fn Network.add_process(edit self, pid: Pid) {
  (task, namespace) = find_namespace(pid) else return
  @namespaces[pid] = namespace
  if @known.has(namespace) { return }

  @unnamed_unix.extend(proc.unnamed_unix_sockets(task))
  for socket in proc.tcp_sockets(task) {
    connection = Connection { namespace, socket }
    if socket.inode != 0 { @by_inode.get_or_insert(socket.inode, []).push(connection) }
    if socket.is_listening {
      @listeners.add((namespace, socket.local))
    } else {
      @by_ends.get_or_insert((socket.local, socket.remote), []).push(connection)
    }
  }

  @known.add(namespace)
  @tables.add(proc.table_inode(task))
}

// Another user's process hides which namespace it's in, but not the tables.
fn Network.add_unplaced(edit self, pid: Pid) {
  process = proc.read_process(pid) else return
  if process.state is :ended { return }

  inode = proc.table_inode(process.task())
  if @tables.has(inode) { return }
  @unplaced.extend(proc.unnamed_unix_sockets(process.task()))
  @unplaced.extend(proc.tcp_sockets(process.task()).map(socket => socket.inode))
  @tables.add(inode)
}

// Also returns the thread that shows it. A process that has ended is in none.
fn find_namespace(pid: Pid) -> (Task, Namespace)? {
  if proc.namespace(Task { pid }) is some(namespace) { return (Task { pid }, namespace) }
  task = Task { pid, thread: (try proc.other_live_thread(pid)).pid }
  (task, try proc.namespace(task))
}

fn has_ended(pid: Pid) -> Bool {
  (find_namespace(pid) is none) catch _ { proc.has_gone(Task { pid }) }
}

// Whether the process's connections were read, through it or through another in its namespace.
pub fn Network.shows(self, pid: Pid) -> Bool {
  @namespaces.get(pid) is some(namespace) and @known.has(namespace)
}

// Whether the socket may have been passed out of a namespace whose connections weren't read.
pub fn Network.may_hide(self, inode: Int) -> Bool {
  not @lists(inode) and (@has_unread_tables or @unplaced.has(inode))
}

// Whether it's a TCP socket in one of the tables, or a Unix call.
pub fn Network.lists(self, inode: Int) -> Bool { @by_inode.has(inode) or @unnamed_unix.has(inode) }

// Returns the inodes of the sockets that listen on these ports, or were accepted there.
pub fn Network.sockets_on(self, ports: Set<u16>) -> List<Int> {
  @by_inode.filter_map((inode, connections) => {
    if connections.any(made => ports.has(made.socket.local.port)) { inode } else { none }
  })
}

// Whether it's a connected Unix socket that has no name. One that was accepted has its listener's.
pub fn Network.is_unix_call(self, inode: Int) -> Bool { @unnamed_unix.has(inode) }

// A socket is looked for in every namespace, since it may have been passed out of its own.
pub fn Network.calls_on(self, inode: Int) -> List<Call> {
  connections = @by_inode.get(inode) else return []
  calls = connections.filter(made => not made.socket.is_listening and not @was_accepted(made))
  calls.map(made => @call_of(made))
}

fn Network.was_accepted(self, connection: Connection) -> Bool {
  local = connection.socket.local

  // The IPv6 wildcard takes IPv4 calls too.
  var addresses: List<Addr> = [local.address, :v6(0, 0)]
  if local.address is :v4(_) { addresses.push(:v4(0)) }
  addresses.any(address => @listeners.has((connection.namespace, Endpoint { ..local, address })))
}

fn Network.call_of(self, connection: Connection) -> Call {
  (local, remote) = (connection.socket.local, connection.socket.remote)
  anywhere = @by_ends.get((remote, local)) else []
  nearby = anywhere.filter(far => far.namespace == connection.namespace)
  is_private = is_loopback(remote.address)
  far_ends = if is_private or not nearby.is_empty() { nearby[..] } else { anywhere[..] }
  Call {
    address: Address {
      endpoint: remote,
      namespace: if is_private { connection.namespace } else { none },
    },
    far_ends: far_ends.map(far => far.socket.inode),
    is_to_own_address: local.address == remote.address,
  }
}

// `Addr.scope` would also count an address that a gateway translates to one of these.
fn is_loopback(address: Addr) -> Bool {
  match address {
    :v4(number) => (number >> 24) == 127
    :v6(high, low) => high == 0 and low == 1
  }
}
