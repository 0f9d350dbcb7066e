// Follows a process's sockets to their servers, while it may be opening and closing them.
//
// The tables of connections and the index of descriptors are older than the process's examination.
// A socket is explained if they show that it's no call, or who serves it. One that isn't may be
// UDP, or a call to another machine, or just too new or too old for them. So it's taken as they
// show it only if it was open before they were read, and after. Otherwise they're read again.
import unix { Metadata }
import ./connections { Call, Network }
import ./descriptor_index { DescriptorIndex, SocketHolders }
import ./descriptors
import ./machine { FileKey, Process, Socket }
import ./proc
import ./rereading

pub data Traced { socket: Socket, call: Call, servers: SocketHolders }

pub data Calls {
  traced: List<Traced> = [],
  has_unix_call: Bool = false,
  are_hidden: Bool = false,     // some of the process's connections couldn't be read
  keep_changing: Bool = false,  // they never held still for long enough to be followed
}

type Tracer { process: read Process, calls: Calls = Calls {}, explained: Set<FileKey> = Set() }

// What one reading of the tables left unexplained.
data Unexplained {
  count: Size = 0,
  open_count: Size = 0,           // how many of those sockets were still open afterward
  open_calls: List<Traced> = [],  // their calls, as the tables show them
}

fn Unexplained.are_all_open(self) -> Bool { @open_count == @count }

// `seen` has the sockets that the process was just seen to hold. If the tables have to be read
// again, `network` is replaced for later processes too.
pub fn follow(
  process: Process,
  seen: [Socket],
  edit network: Network,
  edit index: DescriptorIndex,
) -> Calls {
  if seen.is_empty() { return Calls {} }

  // The index was made before any table was read, so it tells which sockets were open before.
  var tracer = Tracer { process }
  var rest = tracer.explain(seen, network, edit index)
  if rest.count == 0 or (rest.are_all_open() and index.first_saw_just(process.pid, seen)) {
    return tracer.finish(rest, keep_changing: false)
  }

  // From here on the sockets are listed before the tables are read, so they were all open before.
  for _ in 0..rereading.max_table_readings {
    (sockets, is_whole_list) = tracer.list_sockets()
    network = Network.scan()
    rest = tracer.explain(sockets, network, edit index)
    if not is_whole_list { break }
    if rest.are_all_open() { return tracer.finish(rest, keep_changing: false) }
  }

  tracer.finish(rest, keep_changing: true)
}

// Also returns false if some may be missing, since the process never held still or has ended.
fn Tracer.list_sockets(edit self) -> (List<Socket>, Bool) {
  table = descriptors.read(@process.task(), is_socket)
  if not table.failures.is_empty() { @calls.are_hidden = true }
  sockets = table.descriptors.filter_map(descriptor => descriptor.socket(@process.task()))
  (sockets, not table.keeps_changing and not proc.has_ended(@process))
}

fn is_socket(file: Metadata) -> Bool { file.kind is :socket }

// The unexplained sockets that are still open are taken as the last reading showed them.
fn Tracer.finish(take self, take rest: Unexplained, keep_changing: Bool) -> Calls {
  Calls { ..@calls, traced: @calls.traced + rest.open_calls, keep_changing }
}

// Records the calls of the sockets that can be explained, and looks at the others once more.
fn Tracer.explain(
  edit self,
  sockets: [Socket],
  network: Network,
  edit index: DescriptorIndex,
) -> Unexplained {
  waiting = sockets.filter(socket => not @explained.has(socket.key))
  if not network.shows(@process.pid) or waiting.any(socket => network.may_hide(socket.key.inode)) {
    @calls.are_hidden = true
  }

  var rest = Unexplained {}
  for at, traced in trace(waiting, network, edit index) {
    inode = waiting[at].key.inode
    if network.is_unix_call(inode) { @calls.has_unix_call = true }
    if network.lists(inode) and traced.all(one => not one.servers.pids.is_empty()) {
      @explained.add(waiting[at].key)
      @calls.traced.extend(traced)
    } else {
      rest.count += 1
      if @is_open(waiting[at]) {
        rest.open_count += 1
        rest.open_calls.extend(traced)
      }
    }
  }

  rest
}

fn Tracer.is_open(self, socket: Socket) -> Bool {
  found = proc.follow(proc.path(@process.task(), "fd/{socket.number}")) catch _ { none }
  found.map(proc.key_of) == socket.key
}

// Returns each socket's calls. A far end that nobody is known to hold may have been accepted since
// the index was made, most likely by a process that already had a socket on its port.
fn trace(sockets: [Socket], network: Network, edit index: DescriptorIndex) -> List<List<Traced>> {
  all = sockets.map(socket => calls_on(socket, network, edit index))
  unserved = all.flat_map(traced => traced.filter(one => one.is_held_unseen()))
  if unserved.is_empty() { return all }

  ports = Set.of(unserved.map(one => one.call.address.endpoint.port))
  is_complete = index.catch_up(network.sockets_on(ports))
  sockets.map(socket => calls_on(socket, network, edit index, is_complete))
}

fn Traced.is_held_unseen(self) -> Bool {
  @servers.pids.is_empty() and @call.far_ends.any(inode => inode != 0)
}

fn calls_on(
  socket: Socket,
  network: Network,
  edit index: DescriptorIndex,
  is_complete: Bool = true,
) -> List<Traced> {
  network.calls_on(socket.key.inode).map(call => {
    var servers = SocketHolders { is_complete }
    for inode in call.far_ends {
      // All sockets are on one device.
      found = index.socket_holders(FileKey { ..socket.key, inode })
      servers.pids.add_all(found.pids)
      servers.is_complete = servers.is_complete and found.is_complete
    }

    Traced { socket, call, servers }
  })
}
