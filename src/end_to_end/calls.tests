// Which connections are calls, and where they lead.
import server/scenarios
import ../fake_proc { open, start, write }
import ../fake_sockets { add_end, listen }
import ../printed { Printed }
import ./outcomes { check, pair_count, singles, verdict }
import ./plans { a_and_b_no_disks }
import ./scenes { call, connect, start_database, start_in, with_callers }

test "calls to another machine share its host" with scenarios {
  (own, host, written) = each(
    ("10.0.0.2", "10.0.0.9", "10.0.0.9"),
    ("[::ffff:10.0.0.2]", "10.0.0.9", "[::ffff:10.0.0.9]"),
    ("[2001:db8::2]", "2001:db8::a", "[2001:db8::a]"),
  )

  state = each("01", "02", "08")
  with_callers(() => {
    add_end([(101, 3)], "{own}:40001", "{written}:5432", state: state)
    add_end([(102, 3)], "{own}:40002", "{written}:6379", state: state)
    outcome = check(a_and_b_no_disks)
    expect verdict(outcome) == (1, ["host {host}"], []) and pair_count(outcome) == 4

    address = if host.has(':') { "[{host}]:5432" } else { "{host}:5432" }
    expect outcome.stdout.contains("from /proc/101/fd/3: pagera[101] calls {address}\n")
    expect outcome.stdout.contains("from /proc/101/fd/3: {address} is on host {host}\n")
    expect not outcome.stdout.contains("4000")
    expect check("{a_and_b_no_disks}strike * is on host *").exit_code == 0
  })
}

test "neither listening nor accepting a call is a reliance" with scenarios {
  (listener, host) = each(
    ("127.0.0.1", "127.0.0.1"),
    ("0.0.0.0", "127.0.0.1"),
    ("[::]", "[::ffff:127.0.0.1]"),
    ("[::]", "[::1]"),
  )

  with_callers(() => {
    start_in("host", 70, "console")
    for pid in [101, 102] {
      listen([(pid, 3)], "{listener}:7{pid}")
      add_end([(pid, 4)], "{host}:7{pid}", "{host}:40{pid}")
      add_end([(70, pid)], "{host}:40{pid}", "{host}:7{pid}")
    }

    outcome = check(a_and_b_no_disks, "--graph")
    expect outcome.exit_code == 0 and pair_count(outcome) == 1
    expect not outcome.stdout.contains("console") and not outcome.stdout.contains("calls")
  })
}

test "a listener that couldn't have accepted a connection doesn't hide it" with scenarios {
  (listener, namespace, own, server) = each(
    ("10.0.0.3:7001", "host", "10.0.0.2:7001", "10.0.0.9:5432"),
    ("0.0.0.0:7002", "host", "10.0.0.2:7001", "10.0.0.9:5432"),
    ("0.0.0.0:7001", "box", "10.0.0.2:7001", "10.0.0.9:5432"),
    ("0.0.0.0:7001", "host", "[fd00::2]:7001", "[fd00::9]:5432"),
  )

  with_callers(() => {
    start_in(namespace, 70, "web")
    listen([(70, 3)], listener, namespace)
    add_end([(101, 3), (102, 3)], own, server)
    expect singles(check(a_and_b_no_disks)).has("address {server}")
  })
}

test "a descriptor that only names a socket's file is no call" with scenarios {
  with_callers(() => {
    add_end([(101, 3), (102, 3)], "10.0.0.2:40001", "10.0.0.9:5432")
    write("/proc/102/fdinfo/3", "flags:\t010000000\n")
    expect check(a_and_b_no_disks).exit_code == 0
  })
}

test "copies that call one database share its address, its process and its files" with scenarios {
  (listener, host) = each(("127.0.0.1", "127.0.0.1"), ("[::]", "[::ffff:127.0.0.1]"))
  with_callers(() => {
    start_in("host", 70, "db")
    listen([(70, 3)], "{listener}:5432")
    open(70, 4, "/east/units.db")
    for (pid, number) in [(101, 11), (101, 12), (102, 13)] {
      add_end([(pid, number)], "127.0.0.1:400{number}", "127.0.0.1:5432")
      add_end([(70, number)], "{host}:5432", "{host}:400{number}")
    }

    outcome = check(a_and_b_no_disks, "--graph")
    address = "address 127.0.0.1:5432"
    expect verdict(outcome) == (1, [address, "file /east/units.db", "process db[70]"], [])
    expect outcome.stdout.contains("    {address}\n")

    shown = Printed.of(outcome.stdout)
    expect shown.pair_labels() == [("process pagera[101]", "process pagerb[102]")]
    expect shown.reliances.first_items(2).map(link => "{link.source}: {link.statement}") == [
      "/proc/101/fd/11: pagera[101] calls 127.0.0.1:5432",
      "/proc/101/fd/11 and /proc/70/fd: pagera[101] calls 127.0.0.1:5432, served by db[70]",
    ]

    expect shown.reliances.count(link => link.statement.starts_with("pagera")) == 2
    expect verdict(check("{a_and_b_no_disks}strike * served by db[*]")) == (1, [address], [])
    expect check("{a_and_b_no_disks}strike * calls *").exit_code == 0
  })
}

test "a call is served by whoever holds its far end, and not by the listener" with scenarios {
  with_callers(() => {
    start_in("host", 70, "db")
    listen([(70, 3)], "[::1]:5432")
    for pid in [101, 102] {
      start_in("host", pid + 100, "backend", parent: 70)
      add_end([(pid, 3)], "[::1]:40{pid}", "[::1]:5432")
      add_end([(pid + 100, 3)], "[::1]:5432", "[::1]:40{pid}")
    }

    outcome = check(a_and_b_no_disks)
    expect verdict(outcome) == (1, ["address [::1]:5432", "process db[70]"], [])
    expect pair_count(outcome) == 4 and not outcome.stdout.contains("served by db")
  })
}

test "each namespace has loopback addresses of its own" with scenarios {
  with_callers(namespaces: ["a", "b"], scene: () => {
    for (namespace, pid) in [("a", 101), ("b", 102)] {
      start_in(namespace, pid + 100, "db{namespace}")
      listen([(pid + 100, 3)], "127.0.0.1:5432", namespace)
      call(pid, pid + 100, 5432, 4, namespace)
    }

    outcome = check(a_and_b_no_disks)
    expect outcome.exit_code == 0 and pair_count(outcome) == 9

    number = fake_sockets.namespace_number("a")
    expect outcome.stdout.contains("address 127.0.0.1:5432 (network namespace {number})\n")
  })
}

test "an address that isn't a loopback one may be served from any namespace" with scenarios {
  with_callers(namespaces: ["a", "b"], scene: () => {
    start_in("c", 70, "db")
    listen([(70, 3)], "0.0.0.0:5432", "c")
    for (namespace, pid, own) in [("a", 101, "172.17.0.2:40000"), ("b", 102, "172.17.0.3:40000")] {
      add_end([(pid, 3)], own, "172.17.0.4:5432", namespace)
      add_end([(70, pid)], "172.17.0.4:5432", own, "c")
    }

    outcome = check(a_and_b_no_disks, "--graph")
    expect verdict(outcome) == (1, ["address 172.17.0.4:5432", "process db[70]"], [])
    expect not outcome.stdout.contains("host")
  })
}

test "containers that reuse an address each keep their own server" with scenarios {
  with_callers(namespaces: ["a", "b"], scene: () => {
    for (namespace, pid) in [("a", 101), ("b", 102)] {
      start_in(namespace, pid + 100, "db")
      listen([(pid + 100, 3)], "0.0.0.0:5432", namespace)
      add_end([(pid, 4)], "10.0.2.100:40000", "10.0.2.100:5432", namespace)
      add_end([(pid + 100, 4)], "10.0.2.100:5432", "10.0.2.100:40000", namespace)
    }

    expect verdict(check(a_and_b_no_disks)) == (1, ["address 10.0.2.100:5432"], [])
  })
}

test "a heartbeat between copies counts until it's struck out" with scenarios {
  with_callers(() => {
    listen([(102, 3)], "127.0.0.1:7001")
    call(101, 102, 7001, 4)
    expect verdict(check(a_and_b_no_disks)) == (1, ["process pagerb[102]"], [])
    expect check("{a_and_b_no_disks}strike pagera[*] calls 127.0.0.1:7001*").exit_code == 0
  })
}

test "a server's inputs count, even if it was first met as a logger" with scenarios {
  with_callers(() => {
    start_database()
    start_in("host", 80, "logger")
    start(90, "radio")
    connect(90, 70, "feed", 5)
    for pid in [101, 102] {
      connect(pid, 70, "first{pid}", pid)
      connect(pid, 80, "second{pid}", pid + 10)
    }

    expect not singles(check(a_and_b_no_disks)).has("process radio[90]")
    call(80, 70, 5432, 6)
    expect singles(check(a_and_b_no_disks)).has("process radio[90]")
  })
}
