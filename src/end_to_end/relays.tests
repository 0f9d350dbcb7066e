// Supervisors whose pipes or calls are left out only because of the plan's other roles.
import server/scenarios
import ../fake_proc { open, start }
import ../fake_sockets { enter, listen }
import ./outcomes { check, verdict, warnings }
import ./plans {
  a_and_b_no_disks, a_and_b_then_feed_no_disks, paging_no_disks, paging_then_feed_no_disks,
}
import ./scenes { call, call_feed, connect, start_in, with_callers, with_pagers }

// supa runs a pager and a feed, and reads from that feed, which shares a file with the other pager.
fn relay_feed() {
  start(61, "supa")
  start(101, "pagerd", parent: 61)
  start(201, "feed", parent: 61)
  start(202, "feed")
  connect(201, 61, "calls", 1)
  for pid in [201, 102] { open(pid, 3, "/east/units.db") }
}

fn left_out(supervisor: Str, partners: Str) -> Text {
  "{supervisor} may need its pipes with {partners}, which are left out only because of the plan's"
    + " other roles: --all-pipes counts them"
}

test "a role that hides a supervisor's feed prevents an all-clear" with scenarios {
  with_pagers(() => {
    relay_feed()
    expect verdict(check(paging_no_disks)) == (1, ["file /east/units.db"], [])
    expect verdict(check(paging_then_feed_no_disks)) == (3, [], [left_out("supa[61]", "feed[201]")])
    expect verdict(check(paging_then_feed_no_disks, "--all-pipes"))
      == (1, ["file /east/units.db"], [])
    expect verdict(check("{paging_then_feed_no_disks}strike supa[*] reads from *")) == (0, [], [])
  })
}

test "each supervisor of two roles gets one warning, and one of a single role none" with scenarios {
  with_pagers(() => {
    for (supervisor, name, pager) in [(61, "supa", 101), (62, "supb", 102)] {
      start(supervisor, name)
      start(pager, "pagerd", parent: supervisor)
      connect(pager, supervisor, "out{pager}", 1)
    }

    expect check(paging_no_disks).exit_code == 0
    for (supervisor, mapper) in [(61, 201), (62, 202)] {
      start(mapper, "mapd", parent: supervisor)
      connect(mapper, supervisor, "out{mapper}", 2)
    }

    expected = [
      left_out("supa[61]", "pagerd[101], mapd[201]"),
      left_out("supb[62]", "pagerd[102], mapd[202]"),
    ]

    expect verdict(check("{paging_no_disks}role mapping needs 1\nname mapd")) == (3, [], expected)
  })
}

test "a supervisor of two roles is doubted until each reliance that's left out is struck"
    with scenarios {
  with_pagers(() => {
    relay_feed()
    strikes = [
      "strike supa[*] reads from {fake_proc.pipe_path}\n",
      "strike *, written by feed[*]\n",
    ]
    for strike in strikes {
      expect warnings(check(paging_then_feed_no_disks + strike))
        == [left_out("supa[61]", "feed[201]")]
    }

    expect check(paging_then_feed_no_disks + strikes.join("")).exit_code == 0
    expect check("{paging_then_feed_no_disks}strike pagerd[*] is a child of *").exit_code == 0
  })
}

test "another role's supervisor is doubted if it feeds a copy, but not as its logger"
    with scenarios {
  with_pagers(() => {
    relay_feed()
    start(101, "pagerd")
    connect(101, 61, "log", 2)
    expect verdict(check(paging_then_feed_no_disks)) == (0, [], [])

    connect(61, 101, "relay", 3)
    expect verdict(check(paging_then_feed_no_disks)) == (3, [], [left_out("supa[61]", "feed[201]")])
  })
}

test "a role that hides a supervisor's call prevents an all-clear" with scenarios {
  with_callers(() => {
    call_feed()
    warning = "supa[61] may need its calls to feed[201], which are left out only because of the"
      + " plan's other roles: --all-pipes counts them"
    expect verdict(check(a_and_b_no_disks)) == (1, ["file /east/units.db"], [])
    expect verdict(check(a_and_b_then_feed_no_disks)) == (3, [], [warning])
    expect verdict(check(a_and_b_then_feed_no_disks, "--all-pipes"))
      == (1, ["file /east/units.db"], [])
    for part in ["* calls 127.0.0.1:7201", "* served by *"] {
      expect warnings(check("{a_and_b_then_feed_no_disks}strike {part}")) == [warning]
    }

    expect check("{a_and_b_then_feed_no_disks}strike supa[*] calls *").exit_code == 0
  })
}

test "a supervisor gets one warning for its pipes and its calls" with scenarios {
  with_callers(() => {
    call_feed()
    connect(101, 61, "log", 6)
    expect warnings(check(a_and_b_then_feed_no_disks))
      == [left_out("supa[61]", "pagera[101] and its calls to feed[201]")]
  })
}

test "another role's supervisor is doubted if a copy's logger calls it" with scenarios {
  with_callers(() => {
    relay_feed()
    start(101, "pagera")
    enter(61)
    start_in("host", 80, "logger")
    connect(101, 80, "log", 2)
    listen([(61, 4)], "127.0.0.1:7061")
    call(80, 61, 7061, 5)
    expect verdict(check(a_and_b_no_disks)) == (1, ["file /east/units.db"], [])
    expect verdict(check(a_and_b_then_feed_no_disks))
      == (3, [], [left_out("supa[61]", "feed[201]")])
  })
}
