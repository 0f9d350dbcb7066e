// Processes that open, close and map files while they're being read.
import server/scenarios { CommandResult }
import ../fake_proc { close, open, open_pipe, reopen, start, write }
import ../meddling { Rhythm, at_each_moment, check_while }
import ../printed { Printed }
import ./outcomes { check, pipe, singles, verdict, verdicts, warnings }
import ./plans { a_and_b_no_disks, paging, paging_no_disks }
import ./scenes { map_file, with_callers, with_pagers }

test "a descriptor that has just been closed doesn't hide the others" with scenarios {
  with_pagers(() => {
    for pid in [101, 102] { open(pid, 3, "/east/a.log") }
    open(101, 2, "/west/b.log")
    outcomes = at_each_moment(paging, () => close(101, 2), () => open(101, 2, "/west/b.log"))
    expect verdicts(outcomes) == [(1, ["file /east/a.log", "file system /east"], [])]
  })
}

test "a descriptor that's listed and then closed every time prevents an all-clear" with scenarios {
  with_pagers(() => {
    write("/proc/101/fd/2", "")  // It has no fdinfo any more.
    expect verdict(check(paging))
      == (3, [], ["the open files of pagerd[101] changed while it was being examined"])
  })
}

test "a descriptor that's closed or reused doesn't cost a file its name" with scenarios {
  is_reused = each(true, false)
  with_pagers(() => {
    for (pid, number) in [(101, 3), (101, 50), (102, 3)] { open(pid, number, "/east/units.db") }
    outcomes = at_each_moment(
      "{paging_no_disks}accept file /east/tiles/*",
      change: () => {
        close(101, 3)
        if is_reused { open(101, 3, "/east/tiles/a7.png") }
      },
      undo: () => {
        close(101, 3)
        open(101, 3, "/east/units.db")
      },
    )

    expect verdicts(outcomes) == [(1, ["file /east/units.db"], [])]
    expect outcomes.all(outcome => outcome.stdout.contains("\nAccepted 0 single failures.\n"))
  })
}

// What a descriptor may lead to.
type Thing = units | tile | log | pipe | nothing

type Turns = List<Thing> where 2 <= it.size <= 4

fn Thing.put(self, pid: Int, number: Int) {
  close(pid, number)
  match self {
    :units => open(pid, number, "/east/units.db")
    :tile => open(pid, number, "/east/tiles/a7.png")
    :log => open(pid, number, "/west/pager.log")
    :pipe => open_pipe(pid, number, "alarms", :writing)
    :nothing => {}
  }

  fake_proc.show_inode(pid, number)
}

// Each statement, and each resource by its name, inode and device.
fn findings(outcome: CommandResult) -> List<Text> {
  shown = Printed.of(outcome.stdout)
  statements = shown.reliances.map(link => link.statement)
  (statements + shown.single_labels() + shown.groups.flat_map(group => group.labels())).sorted()
}

test "a descriptor that takes turns at what a process holds anyway changes no finding" (
  turns: Turns,
  rhythm: Rhythm,
) with scenarios {
  with_pagers(() => {
    for thing in Thing.all {
      for pid in [101, 102] { thing.put(pid, 50 + Int(thing)) }
    }

    expected = findings(check(paging, "--graph"))
    (outcome, _) = check_while(paging, rhythm.first, rhythm.gap, change: count => {
      turns[count % turns.size].put(101, 3)
    })

    expect findings(outcome) == expected
  })
}

test "a working folder that keeps changing is shown only by its own name" (rhythm: Rhythm)
    with scenarios {
  folders = ["/east/spool", "/west/spool"]
  with_pagers(() => {
    var possible = List<Text>()
    for folder in folders {
      fake_proc.work_in(101, folder)
      possible.append(findings(check(paging, "--graph")))
      fake_proc.remove("/proc/101/cwd")
    }

    fake_proc.work_in(101, folders[1])
    (outcome, _) = check_while(paging, rhythm.first, rhythm.gap, change: count => {
      fake_proc.remove("/proc/101/cwd")
      fake_proc.work_in(101, folders[count % 2])
    })

    expect findings(outcome).all(found => possible.has(found))
    expect outcome.stdout.contains("pagerd[101] works in ") or outcome.exit_code == 3
  })
}

test "a file that's opened again during a run is still found" with scenarios {
  (old_number, new_number) = each((4, 5), (4, 3))
  with_pagers(() => {
    for pid in [101, 102] { open(pid, old_number, "/east/units.db") }
    outcomes = at_each_moment(
      paging_no_disks,
      change: () => reopen(101, "/east/units.db", from: old_number, to: new_number),
      undo: () => reopen(101, "/east/units.db", from: new_number, to: old_number),
    )

    expect verdicts(outcomes) == [(1, ["file /east/units.db"], [])]
  })
}

const first_number = 3

// A process that renews each of its things in turn. It opens one at the lowest free number, as the
// kernel would, and at its next step closes the old descriptor.
type Renewer { pid: Int, slots: List<Thing> = [], old_slot: Int? = none, turn: Int = 0 }

fn Renewer.of(pid: Int, things: [Thing]) -> Renewer {
  var renewer = Renewer { pid }
  for at, thing in things { renewer.set(at, thing) }
  renewer
}

fn Renewer.set(edit self, slot: Int, thing: Thing) {
  @slots.grow_to(slot + 1, :nothing)
  @slots[slot] = thing
  thing.put(@pid, first_number + slot)
}

fn Renewer.step(edit self) {
  if @old_slot.take() is some(slot) { return @set(slot, :nothing) }

  things = Thing.all.filter(thing => thing != :nothing and @slots.has(thing))
  thing = things[@turn % things.size]
  @turn += 1
  @old_slot = @slots.find(thing)
  @set(@slots.find(:nothing) else @slots.size, thing)
}

// What a process holds beside units.db.
type Others = List<Thing> where it.size <= 2

fn Renewer.with_units(pid: Int, before: Others, after: Others) -> Renewer {
  Renewer.of(pid, before + [Thing.units] + after)
}

// Both copies need units.db, one of them through runsv[61]. Returns the process that holds it for
// that copy, which may be the copy itself.
fn need_units(is_by_parent: Bool) -> Int {
  start(61, "runsv")
  start(101, "pagerd", parent: 61)
  open(102, 3, "/east/units.db")
  if is_by_parent { 61 } else { 101 }
}

const paging_no_disks_or_writes = "{paging_no_disks}strike * writes to *\n"

test "a process that keeps renewing a file gives that reliance, or a warning" (
  others: (Others, Others),
  rhythm: Rhythm,
  is_by_parent: Bool,
) with scenarios {
  with_pagers(() => {
    holder = need_units(is_by_parent)
    var renewer = Renewer.with_units(holder, others.0, others.1)
    (outcome, _) =
      check_while(paging_no_disks_or_writes, rhythm.first, rhythm.gap, change: _ => renewer.step())
    title = if is_by_parent { "runsv[61]" } else { "pagerd[101]" }
    warning = "the open files of {title} changed while it was being examined"
    expect warnings(outcome).filter(given => given != warning) == []
    expect singles(outcome) == ["file /east/units.db"] or verdict(outcome) == (3, [], [warning])
  })
}

type Steps = Int where 0 <= it <= 8

test "one burst of renewals, at any moment, gives the reliance and no warning" (
  others: (Others, Others),
  steps: Steps,
  is_by_parent: Bool,
) with scenarios {
  set_time_limit(120s)
  with_pagers(() => {
    holder = need_units(is_by_parent)
    var renewer = Renewer.with_units(holder, others.0, others.1)
    outcomes = at_each_moment(
      paging_no_disks_or_writes,
      change: () => for _ in 0..steps { renewer.step() },
      undo: () => {},
    )

    expect verdicts(outcomes) == [(1, ["file /east/units.db"], [])]
  })
}

// The first copy holds units.db by a mapping alone, or by a descriptor alone.
fn hold_units(is_mapped: Bool) {
  path = "/east/units.db"
  close(101, 3)
  write("/proc/101/maps", "")
  if is_mapped { map_file(101, "08:02", fake_proc.inode(path), path) } else { open(101, 3, path) }
}

test "a file that passes between a descriptor and a mapping is still found" with scenarios {
  is_mapped = each(true, false)
  with_pagers(() => {
    open(102, 3, "/east/units.db")
    hold_units(is_mapped)
    outcomes =
      at_each_moment(paging_no_disks, () => hold_units(not is_mapped), () => hold_units(is_mapped))
    expect verdicts(outcomes) == [(1, ["file /east/units.db"], [])]
  })
}

test "mappings that show another file at each reading prevent an all-clear" with scenarios {
  with_callers(() => {
    (outcome, _) = check_while(a_and_b_no_disks, first: 1, gap: 1, change: count => {
      map_file(101, "08:02", 900 + count, "/east/tile{count}")
    })

    expect verdict(outcome)
      == (3, [], ["the mapped files of pagera[101] changed while it was being examined"])
  })
}

test "a pipe's partner that opens its end again is still found" with scenarios {
  with_pagers(() => {
    for pid in [101, 102] { open_pipe(pid, 0, "feed", :reading) }
    for pid in [80, 81] {
      start(pid, "radio")
      open_pipe(pid, 4, "feed", :writing)
    }

    outcomes = at_each_moment(
      "{paging_no_disks}strike radio[*] writes to *",
      change: () => {
        open_pipe(80, 3, "feed", :writing)
        close(80, 4)
      },
      undo: () => {
        open_pipe(80, 4, "feed", :writing)
        close(80, 3)
      },
    )

    expect verdicts(outcomes) == [(1, [pipe("feed"), "process radio[80]", "process radio[81]"], [])]
  })
}
