// Pipes and their partners, seen or hidden.
import server/scenarios
import ../fake_proc { deny, open, open_pipe, start }
import ./outcomes { check, pipe, singles, verdict }
import ./plans { a_and_b_no_disks, paging_no_disks }
import ./scenes { connect, with_callers, with_pagers }

test "writers of one pipe rely on it and on its reader, and not on each other" with scenarios {
  with_pagers(() => {
    start(70, "logger")
    open(70, 9, "/east/log")
    connect(101, 70, "log", 1)
    connect(102, 70, "log", 2)
    outcome = check(paging_no_disks)
    expect singles(outcome) == ["file /east/log", pipe("log"), "process logger[70]"]
    expect outcome.stdout.contains("/proc/102/fd/2 and /proc/70/fd: pagerd[102] writes to ")
    expect outcome.stdout.count(", read by logger[70]\n") == 2
  })
}

test "a logger doesn't need its inputs, unless all pipes are asked for" with scenarios {
  with_pagers(() => {
    start(70, "logger")
    connect(101, 70, "a", 1)
    connect(102, 70, "b", 2)
    expect singles(check(paging_no_disks)) == ["process logger[70]"]
    expect singles(check(paging_no_disks, "--all-pipes")).has("process pagerd[101]")
  })
}

test "a logger's supervisor doesn't need its inputs, unless all pipes are asked for"
    with scenarios {
  with_callers(() => {
    start(60, "logsup")
    start(70, "logger", parent: 60)
    start(80, "feed")
    connect(101, 70, "log", 1)
    connect(102, 70, "log", 2)
    connect(80, 60, "feed", 3)
    usual: List<Text> = [pipe("log"), "process logger[70]", "process logsup[60]"]
    expect verdict(check(a_and_b_no_disks)) == (1, usual, [])

    more: List<Text> = [
      pipe("feed"),
      "process feed[80]",
      "process pagera[101]",
      "process pagerb[102]",
    ]
    expect verdict(check(a_and_b_no_disks, "--all-pipes")) == (1, (usual + more).sorted(), [])
  })
}

test "a feed is followed upstream, even through a process that also takes output" with scenarios {
  with_pagers(() => {
    start(80, "radio")
    open_pipe(80, 3, "feed", :writing)
    for (pid, decoder) in [(101, 71), (102, 72)] {
      start(decoder, "decoder")
      connect(pid, decoder, "acks{pid}", 1)
      connect(decoder, pid, "calls{pid}", 2)
      open_pipe(decoder, 3, "feed", :reading)
    }

    // The radio is stuck if a decoder is, so that has to be struck out to part the two sides.
    expect singles(check(paging_no_disks)).has("process decoder[71]")
    expect singles(check("{paging_no_disks}strike radio[80] writes to *, read by *"))
      == [pipe("feed"), "process radio[80]"]
  })
}

test "a pipe whose partners may be hidden prevents an all-clear" with scenarios {
  with_pagers(() => {
    open_pipe(101, 1, "log", :writing)
    outcome = check(paging_no_disks)
    expect outcome.exit_code == 3
      and outcome.stdout.contains("no process was seen at its other end")

    start(70, "logger")
    open_pipe(70, 0, "log", :reading)
    expect check(paging_no_disks).exit_code == 0

    deny("/proc/1/fd")
    expect check(paging_no_disks).exit_code == 3
    expect check("{paging_no_disks}strike * writes to *").exit_code == 0
  })
}

test "a hidden partner prevents an all-clear, though the pipes are struck out" with scenarios {
  with_pagers(() => {
    start(70, "logger")
    connect(101, 70, "a", 1)
    connect(102, 70, "b", 2)
    plan = "{paging_no_disks}strike * writes to {fake_proc.pipe_path}\n"
    expect singles(check(plan)) == ["process logger[70]"]

    deny("/proc/70/fd")
    expect check(plan).exit_code == 3
    expect check("{plan}strike *, read by *").exit_code == 0
  })
}

test "a strike that covers no partner leaves the warning of hidden ones" with scenarios {
  with_pagers(() => {
    start(70, "logger")
    connect(101, 70, "a", 1)
    connect(102, 70, "b", 2)
    deny("/proc/70/fd")
    expect check("{paging_no_disks}strike * {fake_proc.pipe_path}\nstrike * ?").exit_code == 3
  })
}

test "whatever a strike ends in, hiding a partner doesn't earn an all-clear" with scenarios {
  ending = "{each("", "*", "?", `\`)}{each("*", "?", "]")}"
  with_pagers(() => {
    start(70, "logger")
    connect(101, 70, "a", 1)
    connect(102, 70, "b", 2)
    plan = "{paging_no_disks}strike * {fake_proc.pipe_path}\nstrike * read by {ending}"
    is_clear_in_full_view = check(plan).exit_code == 0
    deny("/proc/70/fd")
    expect (check(plan).exit_code == 0) == is_clear_in_full_view
  })
}

test "a hidden feed prevents an all-clear, on a pipe that seems to be a worker's" with scenarios {
  with_pagers(() => {
    start(80, "radio")
    for (pid, supervisor, worker) in [(101, 61, 111), (102, 62, 112)] {
      start(supervisor, "super")
      start(pid, "pagerd", parent: supervisor)
      start(worker, "worker", parent: pid)
      connect(worker, supervisor, "feed{pid}", 1)
      open_pipe(80, pid, "feed{pid}", :writing)
    }

    expect singles(check(paging_no_disks)).has("process radio[80]")
    deny("/proc/80/fd")
    expect check(paging_no_disks).exit_code == 3
  })
}
