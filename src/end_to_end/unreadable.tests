// Processes that can't be read or understood, or that end during a run.
import sim
import server/scenarios
import ../fake_proc { close, deny, open, start, write }
import ./outcomes { check, verdict }
import ./plans { paging, paging_no_disks }
import ./scenes { with_pagers }

test "whatever can't be read prevents an all-clear" with scenarios {
  (name, what) = each(
    ("fd", "open files"),
    ("fd/3", "open files"),
    ("fdinfo/3", "open files"),
    ("maps", "mapped files"),
    ("exe", "program"),
    ("mountinfo", "mounts"),
    ("cwd", "working folder"),
  )

  with_pagers(() => {
    open(101, 3, "/east/a.log")
    deny("/proc/101/{name}")
    outcome = check(paging)
    expect outcome.exit_code == 3
    expect outcome.stdout.contains("the {what} of pagerd[101] couldn't be read: access is denied")
  })
}

test "whatever can't be understood prevents an all-clear" with scenarios {
  (name, contents, what) = each(
    ("fdinfo/3", "pos:\t0\n", "open files"),
    ("maps", "1000-2000 r--p 0 disk 900 /east/tiles\n", "mapped files"),
    ("mountinfo", "1 0 8:1 / /\n", "mounts"),
  )

  with_pagers(() => {
    open(101, 3, "/east/a.log")
    write("/proc/101/{name}", contents)
    outcome = check(paging)
    expect outcome.exit_code == 3
    expect outcome.stdout.contains("the {what} of pagerd[101] couldn't be read")
  })
}

test "a stat file that describes another process is refused" with scenarios {
  with_pagers(() => {
    write("/proc/102/stat", "8 (pagerd) S 0{" 0".repeat(17)} 500\n")
    outcome = check(paging)
    expect outcome.exit_code == 2 and outcome.stderr.contains("/proc/102/stat")
  })
}

test "a process that has ended by the time it's examined prevents an all-clear" with scenarios {
  with_pagers(() => {
    start(61, "runsv", state: "Z")
    start(101, "pagerd", parent: 61)
    outcome = check(paging)
    expect outcome.exit_code == 3
    expect outcome.stdout.contains("runsv[61] ended while it was being examined")
  })
}

test "whenever another process takes a copy's id, it earns no all-clear" with scenarios {
  with_pagers(() => {
    for pid in [101, 102] { open(pid, 3, "/east/units.db") }
    var seen = List<(Int, List<Text>, List<Text>)>(), operation = 1
    loop {
      (outcome, replaced) = sim.pause_at_file_operation(
        operation,
        1m,
        () => check(paging_no_disks),
        _ => {
          start(101, "backup", ticks: 900)
          close(101, 3)
        },
      )

      if replaced is none { break }
      seen.push_unique(verdict(outcome))
      start(101, "pagerd")
      open(101, 3, "/east/units.db")
      operation += 1
    }

    // It's replaced before it's found, before its file is seen, before its examination ends, or
    // after.
    (file, ended) = ("file /east/units.db", "pagerd[101] ended while it was being examined")
    expect seen == [
      (1, [file, "process pagerd[102]"], []),
      (3, [], [ended]),
      (1, [file], [ended]),
      (1, [file], []),
    ]
  })
}
