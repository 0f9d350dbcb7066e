// The calls on a drawn machine, and how to put them in the fake /proc.
import ./drawn { DrawnRole, Machine, PipeEnd, Process, Slot, Supervised, pids }
import ./fake_proc { PipeMode }
import ./fake_sockets { Holder }

pub type Namespace = host | box

// `written` is the address as it comes before a port.
pub table Host | plain: Str   | written: Str | is_loopback: Bool | is_ipv6: Bool {
  loopback     | "127.0.0.1"  | "127.0.0.1"  | true              | false
  resolver     | "127.0.0.53" | "127.0.0.53" | true              | false
  loopback6    | "::1"        | "[::1]"      | true              | true
  lan          | "172.17.0.4" | "172.17.0.4" | false             | false
  lan6         | "fd00::4"    | "[fd00::4]"  | false             | true
}

pub type Holders = one(Slot) | two(Slot, Slot)

pub fn Holders.slots(self) -> List<Int> {
  match self {
    :one(slot) => [slot]
    :two(first, second) => [first, second]
  }
}

// Who holds the far end. It's `absent` if no namespace has it.
pub type Far = server(Slot) | servers(Holders) | unaccepted | absent

// A `dual` listener is on [::], and takes IPv4 calls too.
pub type Binding = exact | wildcard | dual

pub data Call {
  callers: Holders,
  host: Host = :loopback,
  is_cache: Bool = false,
  is_from_host: Bool = false,  // both ends have the host's address
  far: Far,
  listener: Slot,
  binding: Binding = :exact,
}

fn Call.port(self) -> Int {
  if @is_cache { 6379 } else { 5432 }
}

pub fn Call.address(self) -> Text { "{@host.written}:{@port()}" }

pub fn Call.servers(self) -> List<Int> {
  match @far {
    :server(slot) => [slot]
    :servers(holders) => holders.slots()
    :unaccepted | :absent => []
  }
}

pub table Strike | words: Str {
  calls          | " calls "
  served_by      | ", served by "
  is_on_host     | " is on host "
  unix           | " an unknown Unix "
}

type Calls = List<Call> where it.size <= 4

pub data Network {
  namespaces: [Namespace; 6] = [:host; 6],
  calls: Calls = [],
  unix_caller: Slot? = none,
  strike: Strike? = none,
}

// A call is made in its first holder's namespace, and may be passed to a process in another.
pub fn Network.namespace_of(self, call: Call) -> Namespace { @namespaces[call.callers.slots()[0]] }

// The number of the descriptor by which one of its callers holds the call at this position.
pub fn call_descriptor(at: Int, holder: Int) -> Int { 100 + 10 * at + holder }

fn holders(slots: [Int], first_number: Int) -> List<Holder> {
  List.filled_by(slots.size, at => (pids[slots[at]], first_number + at))
}

// The machine has to be installed first.
pub fn Network.install(self) {
  for slot, namespace in @namespaces { fake_sockets.enter(pids[slot], namespace.name) }
  if @unix_caller is some(slot) {
    fake_sockets.add_unix_end([(pids[slot], 90)], namespace: @namespaces[slot].name)
  }

  for at in 0..@calls.size { @install_call(at) }
}

fn Network.install_call(self, at: Int) {
  call = @calls[at]
  near = @namespace_of(call)
  far = if call.host.is_loopback { near } else { @namespaces[call.listener] }

  // Each namespace has an address of its own, and hands out the same ports as the others. A host's
  // address is one for the whole machine, so no two calls from it have the same port.
  in_turn = 40000 + @calls[..at].count(earlier => @namespace_of(earlier) == near)
  own_port = if call.is_from_host { 41000 + at } else { in_turn }
  own_host = match call.host {
    :lan if not call.is_from_host => "172.17.0.{10 + Int(near)}"
    :lan6 if not call.is_from_host => "[fd00::{10 + Int(near)}]"
    else => "{call.host.written}"
  }

  number = call_descriptor(at, 0)
  callers = holders(call.callers.slots(), number)
  fake_sockets.add_end(callers, "{own_host}:{own_port}", call.address(), near.name)
  if call.far is :absent { return }

  bound = match call.binding {
    :exact => call.host.written
    :wildcard if not call.host.is_ipv6 => "0.0.0.0"
    :wildcard | :dual => "[::]"
  }

  fake_sockets.listen(holders([call.listener], number + 2), "{bound}:{call.port()}", far.name)
  is_mapped = call.binding is :dual and not call.host.is_ipv6
  [local, remote] = [(call.host.written, call.port()), (own_host[..], own_port)].map(
    ((host, port)) => {
      if is_mapped { "[::ffff:{host}]:{port}" } else { "{host}:{port}" }
    }
  ) else panic("a connection has two ends")
  fake_sockets.add_end(holders(call.servers(), number + 3), local, remote, far.name)
}

// A machine whose supervisor of two roles calls another process, and may have no pipe of its own.
pub data Checked { family: Supervised, is_piped: Bool, called: Slot, other_call: (Slot, Slot)? }

pub fn Checked.machine(self) -> Machine {
  whole = @family.machine()
  if @is_piped { whole } else { Machine { ..whole, pipe_ends: @family.other_ends } }
}

pub fn Checked.network(self) -> Network {
  called = 2 + @called % 4
  var calls: List<Call> = [Call { callers: :one(0), far: :server(called), listener: called }]
  if @other_call is some((from, to)) {
    calls.push(Call { callers: :one(from), is_cache: true, far: :server(to), listener: to })
  }

  Network { calls }
}

// A machine with one supervisor above another. The outer one has a call and a pipe to processes
// below it, and the inner one may run any number of each role's copies.
pub data Nested {
  parents: [Slot; 3],  // of the last three processes
  first: (Slot, Slot),
  second: (Slot, Slot)?,
  called: Slot,
  piped_to: Slot,
  ends: (PipeMode, PipeMode),  // the outer supervisor's, and that process's
}

pub fn Nested.machine(self) -> Machine {
  Machine {
    processes: [
      Process { parent: none },
      Process { parent: 0 },
      Process { parent: 1 },
      Process { parent: @parents[0] },
      Process { parent: @parents[1] },
      Process { parent: @parents[2] },
    ],
    pipe_ends: [
      PipeEnd { holder: 0, pipe: :calls, end: @ends.0 },
      PipeEnd { holder: 1 + @piped_to % 5, pipe: :calls, end: @ends.1 },
    ],
    first: role_below_supervisors(@first),
    second: @second.map(role_below_supervisors),
    strikes: [],
    all_pipes: false,
    route: :direct,
  }
}

fn role_below_supervisors(drawn_slots: (Slot, Slot)) -> DrawnRole {
  DrawnRole { named: [2 + drawn_slots.0 % 4, 2 + drawn_slots.1 % 4], to_spare: 1 }
}

pub fn Nested.network(self) -> Network {
  called = 1 + @called % 5
  Network { calls: [Call { callers: :one(0), far: :server(called), listener: called }] }
}
