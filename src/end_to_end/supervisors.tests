// The copies' ancestors, and which of their pipes and calls count.
import server/scenarios { CommandResult }
import ../fake_proc { start }
import ../fake_sockets { listen }
import ./outcomes { accepted, check, pair_count, pipe, singles, verdict }
import ./plans { a_and_b_no_disks, paging, paging_no_disks }
import ./scenes { call, connect, start_database, start_in, with_callers, with_pagers }

test "separate supervisors are a pair, and the one above them is a single failure" with scenarios {
  with_pagers(() => {
    start(50, "runsvdir")
    start(61, "runsv", parent: 50)
    start(62, "runsv", parent: 50)
    start(101, "pagerd", parent: 61)
    start(102, "pagerd", parent: 62)
    stdout = """
      Roles
        paging needs 1 of 2: pagerd[101], pagerd[102]

      Single failures
        Losing any one of these leaves paging with 0 (needs 1).
        Each takes down pagerd[101], pagerd[102]:
          process runsvdir[50]
            assumed from /proc/101/stat: pagerd[101] is a child of runsv[61]
            assumed from /proc/61/stat: runsv[61] is a child of runsvdir[50]
            assumed from /proc/102/stat: pagerd[102] is a child of runsv[62]
            assumed from /proc/62/stat: runsv[62] is a child of runsvdir[50]

      Paired failures
        Losing one from group 1 and one from group 2 leaves paging with 0 (needs 1).

        Each in group 1 takes down pagerd[101]:
          process pagerd[101]
            named in the plan
          process runsv[61]
            assumed from /proc/101/stat: pagerd[101] is a child of runsv[61]

        Each in group 2 takes down pagerd[102]:
          process pagerd[102]
            named in the plan
          process runsv[62]
            assumed from /proc/102/stat: pagerd[102] is a child of runsv[62]

      Found 1 single failure and 4 paired failures.
      None was tested. UDP, workers, other machines and the disks beneath file systems aren't examined.

      """

    expect check(paging) == CommandResult { exit_code: 1, stdout }
  })
}

test "a parent that can't be seen prevents an all-clear" with scenarios {
  with_pagers(() => {
    start(101, "pagerd", parent: 70)
    outcome = check(paging)
    expect outcome.exit_code == 3 and outcome.stdout.contains("unknown[70] can't be seen")
  })
}

test "reused ids that make the ancestry a cycle don't hang the tool" with scenarios {
  with_pagers(() => {
    start(101, "pagerd", parent: 70)
    start(70, "sh", parent: 71)
    start(71, "sh", parent: 70)
    expect check(paging).exit_code == 0
  })
}

test "a supervisor doesn't need the copies that it's piped to" with scenarios {
  with_pagers(() => {
    start(61, "super")
    for pid in [101, 102] {
      start(pid, "pagerd", parent: 61)
      connect(61, pid, "in{pid}", pid)
      connect(pid, 61, "out{pid}", pid + 10)
    }

    expect singles(check(paging_no_disks)) == ["process super[61]"]
    expect singles(check(paging_no_disks, "--all-pipes")).has("process pagerd[101]")

    // It does need a child that isn't a copy.
    start(80, "radio", parent: 61)
    connect(80, 61, "feed", 5)
    expect singles(check(paging_no_disks))
      == [pipe("feed"), "process radio[80]", "process super[61]"]
  })
}

test "a supervisor doesn't need the copies that it calls" with scenarios {
  with_callers(() => {
    start_in("host", 61, "sup")
    for (pid, name) in [(101, "pagera"), (102, "pagerb")] {
      start(pid, name, parent: 61)
      listen([(pid, 3)], "127.0.0.1:7{pid}")
      call(61, pid, 7000 + pid, pid)
    }

    outcome = check(a_and_b_no_disks)
    expect verdict(outcome) == (1, ["process sup[61]"], []) and pair_count(outcome) == 1
    expect singles(check(a_and_b_no_disks, "--all-pipes")) == [
      "address 127.0.0.1:7101",
      "address 127.0.0.1:7102",
      "process pagera[101]",
      "process pagerb[102]",
      "process sup[61]",
    ]

    // It does need a child that isn't a copy.
    start_database()
    start(70, "db", parent: 61)
    call(61, 70, 5432, 5)
    expect singles(check(a_and_b_no_disks))
      == ["address 127.0.0.1:5432", "process db[70]", "process sup[61]"]
  })
}

const accepting_supervisors = "{a_and_b_no_disks}accept process outer[*]\naccept process inner[*]\n"

// outer[60] runs inner[61], which runs both copies.
fn nest_supervisors() {
  start_in("host", 60, "outer")
  start_in("host", 61, "inner", parent: 60)
  start(101, "pagera", parent: 61)
  start(102, "pagerb", parent: 61)
}

test "a supervisor needs a server that runs under an inner one" with scenarios {
  with_callers(() => {
    nest_supervisors()
    start_database()
    start(70, "db", parent: 61)
    call(60, 70, 5432, 4)
    expect verdict(check(accepting_supervisors))
      == (1, ["address 127.0.0.1:5432", "process db[70]"], [])
  })
}

test "a supervisor needs a feed that runs under an inner one" with scenarios {
  with_callers(() => {
    nest_supervisors()
    start(80, "feed", parent: 61)
    connect(80, 60, "feed", 4)
    expect verdict(check(accepting_supervisors)) == (1, [pipe("feed"), "process feed[80]"], [])
  })
}

test "an outer supervisor doesn't need the inner one, a copy or a copy's worker" with scenarios {
  called = each(61, 101, 111)
  with_callers(() => {
    nest_supervisors()
    start_in("host", 111, "worker", parent: 101)
    listen([(called, 3)], "127.0.0.1:5432")
    call(60, called, 5432, 4)
    outcome = check(accepting_supervisors)
    expect verdict(outcome) == (0, [], [])
    expect accepted(outcome) == ["process inner[61]", "process outer[60]"]
  })
}

test "a supervisor doesn't need a helper under a lone copy's wrapper" with scenarios {
  with_callers(() => {
    start(60, "outer")
    start(61, "wrap", parent: 60)
    start(101, "pagera", parent: 61)
    start(80, "stamp", parent: 61)
    start(102, "pagerb", parent: 60)
    connect(101, 80, "raw", 3)
    connect(80, 60, "stamped", 4)
    expect verdict(check(a_and_b_no_disks)) == (1, ["process outer[60]"], [])
  })
}

test "a supervisor's call to a helper under a wrapper counts only with all pipes" with scenarios {
  with_callers(() => {
    start_in("host", 60, "outer")
    start(61, "wrap", parent: 60)
    start(101, "pagera", parent: 61)
    start_in("host", 80, "helper", parent: 61)
    start(102, "pagerb", parent: 60)
    listen([(80, 3)], "127.0.0.1:5432")
    call(60, 80, 5432, 4)
    expect verdict(check(a_and_b_no_disks)) == (1, ["process outer[60]"], [])
    expect singles(check(a_and_b_no_disks, "--all-pipes"))
      == ["address 127.0.0.1:5432", "process helper[80]", "process outer[60]", "process wrap[61]"]
  })
}
