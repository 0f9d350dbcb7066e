// Processes that renew their calls while they're being read.
import server/scenarios
import ../fake_proc { close, open, reopen, start }
import ../fake_sockets { add_end, listen }
import ../meddling { Rhythm, at_each_moment, check_while }
import ./outcomes { singles, verdict, verdicts, warnings }
import ./plans { a_and_b_no_disks }
import ./scenes { call, start_database, start_in, with_callers }

fn hang_up(caller_pid: Int, server: Int, number: Int) {
  for pid in [caller_pid, server] { fake_sockets.close_end((pid, number)) }
}

const shared_database: List<Text> = ["address 127.0.0.1:5432", "process db[70]"]

test "a call that's renewed during a run is still followed" with scenarios {
  with_callers(() => {
    start_database()
    call(102, 70, 5432, 4)
    var number = 5
    call(101, 70, 5432, number)
    outcomes = at_each_moment(
      a_and_b_no_disks,
      change: () => {
        call(101, 70, 5432, number + 1)
        hang_up(101, 70, number)
        number += 1
      },
      undo: () => {},
    )

    expect verdicts(outcomes) == [(1, shared_database, [])]
  })
}

// Where db is, seen from the host's namespace.
table Place | own_host: Str | host: Str    | namespace: Str {
  beside    | "127.0.0.1"   | "127.0.0.1"  | "host"
  container | "172.17.0.1"  | "172.17.0.4" | "box"
  elsewhere | "10.0.0.2"    | "10.0.0.9"   | "box"
}

fn Place.address(self) -> Text { "{@host}:5432" }

// What two callers of db share.
fn Place.failures(self) -> List<Text> {
  ["address {@address()}", if self == :elsewhere { "host {@host}" } else { "process db[70]" }]
}

const steps_per_call = 4

// A process that renews its call to db, one system call at a time.
type Redialer { pid: Int, place: Place, is_forking: Bool, steps: Int = 0, inode: Int = 0 }

// pagerb has a lasting call to db. The other is pagera's, or its parent's.
fn Redialer.of(place: Place, is_forking: Bool, is_by_parent: Bool) -> Redialer {
  start_in(place.namespace, 70, "db")
  listen([(70, 3)], "0.0.0.0:5432", place.namespace)
  start_in("host", 61, "runsv")
  start(101, "pagera", parent: 61)

  var lasting = Redialer { pid: 102, place, is_forking: false }
  var redialer = Redialer { pid: if is_by_parent { 61 } else { 101 }, place, is_forking }
  for _ in 0..steps_per_call {
    lasting.step()
    redialer.step()
  }

  redialer
}

fn Redialer.near(self, serial: Int) -> fake_sockets.Holder { (@pid, 5 + serial % 2) }

// A db that forks has a new child for each call.
fn Redialer.far(self, serial: Int) -> fake_sockets.Holder {
  if @is_forking { (1000 + serial, 4) } else { (70, 2 * @pid + serial % 2) }
}

fn Redialer.step(edit self) {
  serial = @steps / steps_per_call
  own = "{@place.own_host}:{200 * @pid + serial}"
  match @steps % steps_per_call {
    0 => @inode = fake_sockets.add_socket([@near(serial)])
    1 => {
      fake_sockets.list_end(@inode, own, @place.address(), "host")
      if @place != :elsewhere {
        if @is_forking {
          start_in(@place.namespace, @far(serial).0, "backend", parent: 70)
        }

        add_end([@far(serial)], @place.address(), own, @place.namespace)
      }
    }
    2 if serial > 0 => fake_sockets.close_end(@near(serial - 1))
    3 if serial > 0 and @place != :elsewhere => {
      fake_sockets.close_end(@far(serial - 1), @place.namespace)
    }
    else => {}
  }

  @steps += 1
}

type Slowdown = Int where 1 <= it <= 8

test "a process that keeps renewing a call gives that reliance, or a warning" (
  place: Place,
  is_forking: Bool,
  is_by_parent: Bool,
  rhythm: Rhythm,
  slowdown: Slowdown,
) with scenarios {
  set_time_limit(120s)
  with_callers(() => {
    var redialer = Redialer.of(place, is_forking, is_by_parent)
    (first, gap) = (rhythm.first * slowdown, rhythm.gap * slowdown)
    (outcome, _) = check_while(a_and_b_no_disks, first, gap, change: _ => redialer.step())
    title = if is_by_parent { "runsv[61]" } else { "pagera[101]" }
    expect place.failures().all(failure => singles(outcome).has(failure))
      or warnings(outcome).any(warning => warning.contains(title))
  })
}

test "one renewal of a call, at any moment, gives the reliance and no warning" with scenarios {
  set_time_limit(120s)
  place = each(Place.all)
  has_socket_ready = each(false, true)
  with_callers(() => {
    var redialer = Redialer.of(place, is_forking: false, is_by_parent: false)
    if has_socket_ready { redialer.step() }
    outcomes = at_each_moment(
      a_and_b_no_disks,
      change: () => for _ in 0..steps_per_call { redialer.step() },
      undo: () => {},
    )

    expect verdicts(outcomes) == [(1, place.failures(), [])]
  })
}

test "a copy that renews its own file and a caller's call still earns an all-clear" with scenarios {
  with_callers(() => {
    start_in("host", 70, "console")
    listen([(101, 3)], "127.0.0.1:7001")
    _ = fake_sockets.add_socket([(101, 4)])  // It's in no table, like one for UDP.
    var number = 10
    call(70, 101, 7001, number)
    open(101, number + 1, "/east/own.log")
    outcomes = at_each_moment(
      a_and_b_no_disks,
      change: () => {
        reopen(101, "/east/own.log", from: number + 1, to: number + 3)
        call(70, 101, 7001, number + 2)
        hang_up(70, 101, number)
        number += 2
      },
      undo: () => {},
    )

    expect verdicts(outcomes) == [(0, [], [])]
  })
}

test "a socket that never outlasts the tables' reading is doubted until calls are struck"
    with scenarios {
  // With the longer gap, the descriptors hold still each time that they're read.
  (gap, holds_still) = each((10, false), (80, true))
  with_callers(() => {
    // The tables' reading looks up each process's namespace, so these make it longer than the gap.
    for pid in 200..200 + gap { start_in("host", pid, "other") }
    _ = fake_sockets.add_socket([(101, 3)])
    [unstruck, struck] = ["", "strike pagera[*] calls *"].map(strike => {
      (outcome, _) = check_while(a_and_b_no_disks + strike, first: 1, gap: gap, change: _ => {
        close(101, 3)
        _ = fake_sockets.add_socket([(101, 3)])
      })

      verdict(outcome)
    }) else panic("there are two runs")

    about_files: List<Text> = if holds_still {
      []
    } else {
      ["the open files of pagera[101] changed while it was being examined"]
    }

    about_calls = "the connections of pagera[101] changed while it was being examined, so a call"
      + " may have been missed"
    expect unstruck == (3, [], about_files + [about_calls])
    expect struck == (if holds_still { 0 } else { 3 }, [], about_files)
  })
}
