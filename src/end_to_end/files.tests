// Files, file systems, overlays, shared memory and devices.
import server/scenarios
import ../fake_proc { open, start, write }
import ./outcomes { check, singles, verdict }
import ./plans { paging }
import ./scenes { map_file, with_pagers }

test "a shared file is a single failure, and so is its file system" with scenarios {
  with_pagers(() => {
    open(101, 3, "/shared/units.db")
    open(102, 4, "/shared/units.db")
    outcome = check(paging)
    expect singles(outcome) == ["file /shared/units.db", "file system /shared"]
    expect outcome.stdout.contains("from /proc/102/fd/4: pagerd[102] has open /shared/units.db\n")
    expect outcome.stdout.contains("/shared/units.db is on file system /shared\n")
  })
}

test "separate files share a file system, or form a pair of them" with scenarios {
  with_pagers(() => {
    open(101, 3, "/east/a.log")
    open(102, 3, "/west/b.log")
    outcome = check(paging)
    expect outcome.exit_code == 0 and outcome.stdout.contains("and 9 paired failures")

    open(102, 4, "/east/b.log")
    expect singles(check(paging)) == ["file system /east"]
  })
}

test "a supervisor's files count, and so do mapped ones" with scenarios {
  with_pagers(() => {
    start(61, "runsv")
    start(101, "pagerd", parent: 61)
    open(61, 3, "/east/runsv.log")
    write("/proc/102/maps", "1000-2000 r--s 00000000 08:02 900   /east/tiles\n")
    expect singles(check(paging)) == ["file system /east"]
  })
}

test "a kernel thread has no program, and that's no warning" with scenarios {
  with_pagers(() => {
    fake_proc.link("/nothing", "/proc/101/exe")
    expect check(paging).exit_code == 0
  })
}

// Gives a process a container's root, with one mapped file in it.
fn contain(pid: Int, layer: Str, makes_layer: Bool = true) {
  if makes_layer { write("{layer}/.keep", "") }
  write("/proc/{pid}/mountinfo", "{pid} 0 0:{pid} / / rw - overlay overlay rw,upperdir={layer}\n")
  write("/proc/{pid}/maps", "1000-2000 r-xp 00000000 00:{pid.hex(2)} 900   /bin/pagerd\n")
}

test "containers share the file system that holds their layers" with scenarios {
  with_pagers(() => {
    contain(101, "/east/a")
    contain(102, "/west/b")
    expect check(paging).exit_code == 0

    contain(102, "/east/b")
    expect singles(check(paging)) == ["file system /east"]

    contain(102, "relative/b")
    outcome = check(paging)
    expect outcome.exit_code == 3 and outcome.stdout.contains("couldn't be located")
  })
}

test "a layer that isn't where its mount says prevents an all-clear" with scenarios {
  with_pagers(() => {
    contain(101, "/east/a", makes_layer: false)
    outcome = check(paging)
    expect outcome.exit_code == 3 and outcome.stdout.contains("couldn't be located")
  })
}

test "a layer that's reached through a link is on the disk that the link leads to" with scenarios {
  with_pagers(() => {
    write("/shared/store/a/.keep", "")
    write("/east/.keep", "")
    fake_proc.link("/shared/store", "/east/store")
    contain(101, "/east/store/a", makes_layer: false)
    open(102, 3, "/shared/units")
    expect singles(check(paging)) == ["file system /shared"]
  })
}

test "a container's layers count, even if an outsider is seen using it first" with scenarios {
  (inode, path) = each((900, "/bin/pagerd"), (901, "/bin/tool"), (900, "/bin/pagerd (deleted)"))
  with_pagers(() => {
    contain(102, "/east/b")
    write("/proc/101/maps", "1000-2000 r-xp 00000000 00:{102.hex(2)} {inode}   {path}\n")
    expect singles(check(paging)).has("file system /east")
  })
}

test "a System V segment is known by its id, which may be 0" with scenarios {
  ids = [each(0, 1, 32769), each(0, 1, 32769)]
  path = "/SYSV00000000 (deleted)"
  with_pagers(() => {
    for at, pid in [101, 102] { map_file(pid, "00:01", ids[at], path) }
    expect verdict(check(paging))
      == if ids[0] == ids[1] { (1, ["file {path}"], []) } else { (0, [], []) }
  })
}

// The simulated disk gives every device the same numbers, so test/real_processes.py covers those.
const paging_no_device_numbers = "{paging}strike * stands for *\n"

test "a device is on no file system, even if it's mapped too" with scenarios {
  with_pagers(() => {
    for (pid, path) in [(101, "/dev/radio1"), (102, "/dev/radio2")] {
      fake_proc.open_device(pid, 3, path)
      write("/proc/{pid}/maps", "1000-2000 rw-s 0 08:01 {fake_proc.inode(path)}   {path}\n")
    }

    expect check(paging_no_device_numbers).exit_code == 0
    fake_proc.open_device(102, 4, "/dev/radio1")
    expect singles(check(paging_no_device_numbers)) == ["device /dev/radio1"]
  })
}

fn map_device(pid: Int, path: Str) {
  write(path, "")
  write("/proc/{pid}/maps", "1000-2000 rw-s 0 08:01 {fake_proc.inode(path)}   {path}\n")
}

test "devices that are only mapped share no file system" with scenarios {
  with_pagers(() => {
    map_device(101, "/dev/radio1")
    map_device(102, "/dev/radio2")
    expect singles(check(paging_no_device_numbers)).is_empty()
  })
}

test "a device is the same resource however each copy holds it" with scenarios {
  ways = [each("open", "map", "both"), each("open", "map", "both")]
  paths = ["/dev/radio1", each("/dev/radio1", "/dev/radio2")]
  with_pagers(() => {
    for at, pid in [101, 102] {
      if ways[at] != "map" { fake_proc.open_device(pid, 3, paths[at]) }
      if ways[at] != "open" { map_device(pid, paths[at]) }
    }

    expect singles(check(paging_no_device_numbers)).join(", ")
      == if paths[0] == paths[1] { "device /dev/radio1" } else { "" }
  })
}
