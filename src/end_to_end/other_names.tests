// Strikes and accepts that match only because another role has a different name for something.
import server/scenarios
import ../fake_proc { open, start, write }
import ./outcomes { accept_all_of, accepted, check, verdict, warnings }
import ./plans { feed_role, feed_then_paging, paging, paging_no_disks }
import ./scenes { map_file, with_pagers }

test "a role that knows a file by a struck name doesn't earn an all-clear" with scenarios {
  with_pagers(() => {
    for pid in [201, 202] { start(pid, "feed") }
    map_file(201, "08:02", 900, "/east/alias")
    map_file(101, "08:02", 900, "/east/units")
    map_file(102, "08:02", 901, "/east/tiles")
    strike = "strike /east/alias is on *"
    expect verdict(check(paging + strike)) == (1, ["file system /east"], [])

    warning = "a strike matches only because of the name that was seen first, and wouldn't match: "
      + "/east/units is on file system /east"
    expect verdict(check(feed_then_paging + strike)) == (3, [], [warning])
    expect check("{feed_then_paging}{strike}\nstrike /east/units is on *").exit_code == 0
  })
}

// How one process sees a file in an overlay that the tool can't see.
type Word = red | blue

data Sighting { point: Word, name: Word, is_first_file: Bool }

type Wording = point(Word) | name(Word) | path(Word, Word) | layer(Word)

fn Wording.pattern(self) -> Text {
  match self {
    :point(point) => "* is on file system /{point.name}"
    :name(name) => "/*/{name.name} is on *"
    :path(point, name) => "/*/{name.name} is on file system /{point.name}"
    :layer(point) => "file system /{point.name} has a layer on *"
  }
}

test "whatever names another role has for things, it hides no failure" (
  sightings: [Sighting; 2],
  wording: Wording,
) with scenarios {
  with_pagers(() => {
    for pid in [201, 202] { start(pid, "feed") }
    write("/east/layer/.keep", "")
    own = Sighting { point: :red, name: :red, is_first_file: true }
    for (pid, seen) in [(101, own), (102, sightings[0]), (201, sightings[1])] {
      point = "/{seen.point.name}"
      write("/proc/{pid}/mountinfo", "9 0 0:40 / {point} rw - overlay x rw,upperdir=/east/layer\n")
      map_file(pid, "00:28", if seen.is_first_file { 7 } else { 8 }, "{point}/{seen.name.name}")
    }

    // Then the pagers share only the disk below the overlay.
    if wording is :layer(_) { map_file(102, "08:02", 900, "/east/tiles") }
    strike = "strike {wording.pattern()}"
    alone = check(paging + strike)
    expect warnings(alone).is_empty()
    expect alone.exit_code != 1 or check(feed_then_paging + strike).exit_code != 0
  })
}

// The first feed knows the pagers' file by another name.
fn alias_units() {
  for pid in [201, 202] { start(pid, "feed") }
  map_file(201, "08:02", 900, "/east/alias")
  for pid in [101, 102] { map_file(pid, "08:02", 900, "/east/units") }
}

test "a role that knows a file by an accepted name doesn't earn an all-clear" with scenarios {
  with_pagers(() => {
    alias_units()
    accept = "accept file /east/alias\n"
    expect verdict(check(paging_no_disks + accept)) == (1, ["file /east/units"], [])

    outcome = check(feed_role + paging_no_disks + accept)
    warning = "file /east/alias is accepted by the name that was seen first, but paging may know it"
      + " by one that isn't accepted: file /east/units"
    expect verdict(outcome) == (3, [], [warning]) and accepted(outcome) == ["file /east/alias"]
    expect check("{feed_role}{paging_no_disks}{accept}accept file /east/units").exit_code == 0
  })
}

test "another role's hard link is doubted only if losing the file leaves a role short"
    with scenarios {
  with_pagers(() => {
    for (pid, name) in [(101, "pagera"), (102, "pagerb"), (103, "pagerc")] { start(pid, name) }
    for (pid, name) in [(201, "feeda"), (202, "feedb")] { start(pid, name) }
    for pid in [101, 102] { open(pid, 3, "/east/units.db") }
    fake_proc.hard_link("/east/units.db", "/east/alias")
    open(201, 3, "/east/alias")
    [needing_one, needing_two] = [1, 2].map(needs => {
      "role feed needs 1\nname feeda\nname feedb\n"
        + "role paging needs {needs}\nname pagera\nname pagerb\nname pagerc\n"
        + "strike * is on file system *\naccept file /east/alias\n"
    }) else panic("there are two plans")

    doubted = check(needing_two)
    warning = "file /east/alias is accepted by the name that was seen first, but paging may know it"
      + " by one that isn't accepted: file /east/units.db"
    expect verdict(doubted) == (3, [], [warning]) and accepted(doubted) == ["file /east/alias"]
    expect verdict(check("{needing_two}accept file /east/units.db")) == (0, [], [])

    harmless = check(needing_one)
    expect verdict(harmless) == (0, [], []) and accepted(harmless) == []
  })
}

test "a name that no role would report its failure by is no warning" with scenarios {
  with_pagers(() => {
    alias_units()
    plan = "{paging_no_disks}accept file /east/units\n"
    expect verdict(check(plan + feed_role)) == (0, [], [])

    map_file(102, "08:02", 900, "/east/alias")
    for roles in ["", feed_role] { expect verdict(check(plan + roles)) == (0, [], []) }
  })
}

// Where a process sees an overlay, and which of its files it maps, by what name.
type Sightings = [Sighting?; 6]

test "whatever names another role has for things, accepting them hides no failure" (
  sightings: Sightings,
) with scenarios {
  with_pagers(() => {
    for pid in [201, 202] { start(pid, "feed") }
    for pid in [101, 102] {
      start(pid - 40, "runsv")
      start(pid, "pagerd", parent: pid - 40)
    }

    write("/east/layer/.keep", "")
    for at, pid in [201, 202, 101, 102, 61, 62] {
      seen = sightings[at] else continue
      point = "/{seen.point.name}"
      write("/proc/{pid}/mountinfo", "9 0 0:40 / {point} rw - overlay x rw,upperdir=/east/layer\n")
      map_file(pid, "00:28", if seen.is_first_file { 7 } else { 8 }, "{point}/{seen.name.name}")
    }

    accepts = accept_all_of(feed_then_paging)
    together = check(feed_then_paging + accepts).exit_code
    alone = [feed_role, paging].map(role => check(role + accepts).exit_code)
    expect together == 3 or (together == 0 and alone == [0, 0])

    // If the copies themselves see all that's shared, a warning is never a false one.
    if sightings[4] is none and sightings[5] is none { expect (together == 3) == alone.has(1) }
  })
}
