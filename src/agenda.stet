// The processes that have been visited, and those that are waiting to be.
import ./machine { Pid }

// A process is downstream if it only matters because it takes another's output, as a logger does.
// It has less to do when one of its inputs ends, but isn't assumed to fail.
pub type Side = upstream | downstream

pub type Agenda {
  upstream: Deque<Pid> = Deque(),
  downstream: Deque<Pid> = Deque(),
  pub readonly visited: Set<Pid> = Set(),
  visited_upstream: Set<Pid> = Set(),
}

pub fn Agenda.new() -> Agenda { Agenda {} }

// The process has been visited, or will be.
pub spec fn Agenda.has(self, pid: Pid) -> Bool {
  @visited.has(pid) or @upstream.items().has(pid) or @downstream.items().has(pid)
}

pub fn Agenda.add(edit self, pid: Pid, side: Side) {
  match side {
    :upstream => @upstream.push_back(pid)
    :downstream => @downstream.push_back(pid)
  }
}

// Upstream processes go first, so one that's on both sides is seldom visited twice. It is if it's
// only found to be upstream later, as a logger's server is, since its inputs then count.
pub fn Agenda.next(edit self) -> (Pid, Side)? {
  claim if result is none { @upstream.is_empty() and @downstream.is_empty() }
  claim every pid in @visited { (old @visited).has(pid) or result?.0 == pid }
  claim every pid: Pid {
    if (old self).has(pid) { @has(pid) }
  }

  loop {
    side: Side = if @upstream.is_empty() { :downstream } else { :upstream }
    pid = try (@upstream.pop_front() else @downstream.pop_front())
    is_newly_upstream = side is :upstream and @visited_upstream.add(pid)
    if @visited.add(pid) or is_newly_upstream { return (pid, side) }
  }
}
