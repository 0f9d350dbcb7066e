// Calls whose servers can't be seen, and connections that can't be read.
import server/scenarios
import ../fake_proc { deny, start, write }
import ../fake_sockets { add_end, add_unix_end, listen }
import ./outcomes { check, pair_count, verdict, warnings }
import ./plans { a_and_b_no_disks }
import ./scenes { call, call_feed, connect, start_database, start_in, with_callers }

const unserved = "pagera[101] calls 127.0.0.1:5432, but no process was seen at its far end"

test "a call that isn't accepted yet, and those to Unix sockets, are warnings" with scenarios {
  with_callers(() => {
    start_database()
    add_end([(101, 3)], "127.0.0.1:40001", "127.0.0.1:5432")
    add_end([], "127.0.0.1:5432", "127.0.0.1:40001")
    for number in [3, 4] { add_unix_end([(102, number)]) }
    add_unix_end([(101, 4)], name: "/run/pagera.sock")
    outcome = check(a_and_b_no_disks)
    unix_call = "pagerb[102] calls an unknown Unix socket, whose far end /proc doesn't show"
    expect verdict(outcome) == (3, [], [unserved, unix_call]) and pair_count(outcome) == 2
    expect warnings(check("{a_and_b_no_disks}strike pagerb[*] calls an unknown Unix socket"))
      == [unserved]
    expect check("{a_and_b_no_disks}strike * calls *").exit_code == 0
  })
}

test "a call with no server is doubted until any server that it might have is struck"
    with scenarios {
  with_callers(() => {
    add_end([(101, 3)], "127.0.0.1:40001", "127.0.0.1:5432")

    // The same addresses in another namespace are another connection's.
    start_in("box", 70, "db")
    listen([(70, 3)], "127.0.0.1:5432", "box")
    add_end([(70, 4)], "127.0.0.1:5432", "127.0.0.1:40001", "box")
    for pattern in ["* calls 127.0.0.1:5432", "* served by db[*]", "pagerb[*] calls *"] {
      expect verdict(check("{a_and_b_no_disks}strike {pattern}")) == (3, [], [unserved])
    }

    for pattern in ["* calls 127.0.0.1:5432*", "* served by *"] {
      expect check("{a_and_b_no_disks}strike {pattern}").exit_code == 0
    }
  })
}

test "a call between two ends with one address is to this machine" with scenarios {
  (own, called, shown) = each(
    ("192.168.1.5", "192.168.1.5", "192.168.1.5"),
    ("[::ffff:192.168.1.5]", "[::ffff:192.168.1.5]", "192.168.1.5"),
    ("[fd00::5]", "[fd00::5]", "[fd00::5]"),
    ("127.0.0.1", "127.0.1.1", "127.0.1.1"),
  )

  with_callers(() => {
    add_end([(101, 3)], "{own}:40001", "{called}:5432")
    outcome = check(a_and_b_no_disks, "--graph")
    warning = "pagera[101] calls {shown}:5432, but no process was seen at its far end"
    expect verdict(outcome) == (3, [], [warning]) and pair_count(outcome) == 2
    expect not outcome.stdout.contains("host")
  })
}

fn missing_server(title: Str) -> Text {
  "{title} has a call, but some processes couldn't be read, so a server may be missing"
}

test "a call is doubted if any process's descriptors or connections are hidden" with scenarios {
  path = each("/proc/70/fd", "/proc/70/ns/net", "/namespaces/box/tcp", "/namespaces/box/tcp6")
  with_callers(() => {
    start_in("box", 70, "db")
    add_end([(101, 3)], "10.0.0.2:40001", "10.0.0.9:5432")
    deny(path)
    expect verdict(check(a_and_b_no_disks)) == (3, [], [missing_server("pagera[101]")])
    expect check("{a_and_b_no_disks}strike * calls 10.0.0.9:5432").exit_code == 3
    expect check("{a_and_b_no_disks}strike * served by *").exit_code == 0
  })
}

test "a hidden server would make a supervisor's call count" with scenarios {
  with_callers(() => {
    call_feed()
    plan = "role feed needs 1\nname feed\n"
    expect check(plan).exit_code == 0
    deny("/proc/1/fd")
    expect verdict(check("{plan}strike * served by *")) == (3, [], [missing_server("supa[61]")])
    expect check("{plan}strike supa[*] calls 127.0.0.1:7201*").exit_code == 0
  })
}

test "a far end that can't be followed is a doubt about calls, and not pipes" with scenarios {
  with_callers(() => {
    start_database()
    call(101, 70, 5432, 4)
    start(80, "logger")
    connect(102, 80, "log", 1)
    inode = fake_proc.inode("/proc/70/fd/4")
    write("/proc/1/fd/9", "")
    write("/proc/1/fdinfo/9", "flags:\t02\nino:\t{inode}\n")
    expect not check(a_and_b_no_disks, "--graph").stdout.contains("init")

    deny("/proc/1/fd/9")
    expect verdict(check(a_and_b_no_disks)) == (3, [], [missing_server("pagera[101]")])
    expect check("{a_and_b_no_disks}strike * calls *").exit_code == 0
  })
}

test "a process with a socket is doubted if its connections can't be read" with scenarios {
  path = each(
    "/proc/101/ns/net",
    "/namespaces/a/tcp",
    "/namespaces/a/tcp6",
    "/namespaces/a/unix",
    "garbled",
  )
  with_callers(namespaces: ["a", "host"], scene: () => {
    if path == "garbled" { write("/namespaces/a/tcp", "0: 0\n") } else { deny(path) }
    expect check(a_and_b_no_disks).exit_code == 0

    _ = fake_sockets.add_socket([(101, 3)])
    warning = "the connections of pagera[101] couldn't be read"
    for pattern in ["* calls *:*", "* Unix socket", "* served by *", "pagerb[*] calls *"] {
      expect verdict(check("{a_and_b_no_disks}strike {pattern}")) == (3, [], [warning])
    }

    expect check("{a_and_b_no_disks}strike pagera[*] calls *").exit_code == 0
    expect check("{a_and_b_no_disks}strike * calls *:*\nstrike * Unix socket").exit_code == 0
  })
}

test "a process is doubted if it was passed a call from a namespace that can't be read"
    with scenarios {
  path = each("/proc/70/ns/net", "/namespaces/box/tcp", "/namespaces/box/unix")
  with_callers(() => {
    start_in("box", 70, "broker")
    add_end([(70, 3), (101, 3)], "[fd00::2]:40001", "[fd00::9]:5432", "box")
    listen([(102, 3)], "0.0.0.0:7001")
    deny(path)
    expect verdict(check(a_and_b_no_disks))
      == (3, [], ["the connections of pagera[101] couldn't be read"])
    expect check("{a_and_b_no_disks}strike pagera[*] calls *").exit_code == 0
  })
}

test "another user's process casts no doubt on a socket that isn't TCP" with scenarios {
  namespace = each("host", "box")
  with_callers(() => {
    start_in(namespace, 70, "other")
    _ = fake_sockets.add_socket([(101, 3)])
    for name in ["fd", "ns/net"] { deny("/proc/70/{name}") }
    expect check(a_and_b_no_disks).exit_code == 0
  })
}

test "a zombie, a kernel without IPv6 and other kinds of socket are no warning" with scenarios {
  with_callers(() => {
    start(70, "done", state: "Z")
    write("/proc/70/ns/.keep", "")
    fake_proc.link("/nothing", "/proc/70/ns/net")
    scenarios.remove_file("/namespaces/host/tcp6")
    _ = fake_sockets.add_socket([(101, 3), (102, 3)])
    add_end([(101, 4)], "10.0.0.2:40001", "10.0.0.9:5432")
    outcome = check(a_and_b_no_disks)
    expect outcome.exit_code == 0 and pair_count(outcome) == 3
  })
}
