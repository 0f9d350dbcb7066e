// Finding each role's copies, and doubting those that may not be real ones.
import server/scenarios
import ../fake_proc { caller, deny, open_pipe, start, write, write_pidfile }
import ../printed { Printed }
import ./outcomes { check, verdict, warnings }
import ./plans { paging }
import ./scenes { with_pagers }

test "each kind of line names copies, and none is counted twice" with scenarios {
  lines = each("name pagerd", "command */pagerd --id *", "pid 101\npidfile b.pid\npid 102")
  with_pagers(() => {
    start(103, "pagerd", state: "Z")
    start(104, "mapd")
    write("b.pid", " 102\nmore\n")
    expect check("role paging needs 1\n{lines}").stdout
      .contains("paging needs 1 of 2: pagerd[101], pagerd[102]\n")
  })
}

test "a backslash in a command's pattern escapes the next character" with scenarios {
  with_pagers(() => {
    write("/proc/101/cmdline", "pager\\d\020\0")
    copied = check("role paging needs 1\n" + `command pager\d 20`)
    expect Printed.of(copied.stdout).roles == ["paging needs 1 of 0 (ALREADY SHORT)"]
    expect verdict(copied) == (1, [], [`line 2 (command pager\d 20) matches no running process`])

    escaped = check("role paging needs 1\n" + `command pager\\d 20`)
    expect Printed.of(escaped.stdout).roles == ["paging needs 1 of 1: pagerd[101]"]
  })
}

test "a long name matches the part that the kernel keeps" with scenarios {
  with_pagers(() => {
    start(103, "dispatch-mappin")
    expect check("role m needs 1\nname dispatch-mapping").stdout.contains("needs 1 of 1")
  })
}

test "another program whose long name starts the same doesn't earn an all-clear" with scenarios {
  with_pagers(() => {
    for (pid, service) in [(103, "paging"), (104, "mapping")] {
      start(pid, "dispatch-servic")
      write("/proc/{pid}/cmdline", "/bin/dispatch-service-{service}\0")
    }

    expect check("role paging needs 1\nname dispatch-service-paging").exit_code == 3
  })
}

// Names on both sides of the kernel's limit, which start alike.
data Program { shared_bytes: SharedBytes, is_marked: Bool, is_script: Bool }

type SharedBytes = Int where 13 <= it <= 17

fn Program.name(self) -> Text {
  "{"dispatch services".first_bytes(@shared_bytes)}{if @is_marked { "2" } else { "" }}"
}

test "the undoubted copies are just the programs that have the name" (programs: [Program; 4])
    with scenarios {
  wanted = programs[0].name()
  with_pagers(() => {
    for at, program in programs {
      start(200 + at, program.name().first_bytes(15))
      interpreter = if program.is_script { "/bin/sh\0-e\0" } else { "" }
      write("/proc/{200 + at}/cmdline", "{interpreter}/opt/{program.name()}\0--peer\0{wanted}\0")
    }

    shown = Printed.of(check("role paging needs 1\nname {wanted}").stdout)
    for at, program in programs {
      mark = "[{200 + at}]"
      is_doubted = shown.warnings.any(warning => warning.contains(mark))
      expect (shown.roles[0].contains(mark) and not is_doubted) == (program.name() == wanted)
    }
  })
}

test "a line that finds no copy is reported" with scenarios {
  (line, warning) = each(
    ("pid 999", "matches no running process"),
    ("pid 103", "matches no running process"),
    ("pidfile absent", "was left out: \"absent\": no such file or folder"),
    ("pidfile junk", "was left out: \"junk\""),
    ("pidfile /shared/fifo", "was left out: \"/shared/fifo\": it's a pipe, a socket or a device"),
    ("command *", "was left out: \"/proc/1/cmdline\": access is denied"),
  )

  with_pagers(() => {
    write("junk", "secret\n")
    start(103, "hidden")
    deny("/proc/103/stat")
    deny("/proc/1/cmdline")
    open_pipe(1, 3, "fifo", :writing)
    outcome = check("role paging needs 1\nname pagerd\n{line}")
    expect outcome.stdout.contains("line 3 ({line}) {warning}")
  })
}

test "a worker or a stopped process is a doubtful copy" with scenarios {
  with_pagers(() => {
    start(103, "pagerd", parent: 101, state: "T")
    stdout = check("role paging needs 1\nname pagerd").stdout
    expect stdout.contains("pagerd[103] counts as a copy of paging, but it's stopped")
    expect stdout.contains("but may be only a worker of pagerd[101]")
  })
}

test "a copy that a debugger has stopped is doubtful" with scenarios {
  with_pagers(() => {
    start(102, "pagerd", state: "t")
    expect check(paging).stdout.contains("pagerd[102] counts as a copy of paging, but it's stopped")
  })
}

const paging_by_pidfiles = "role paging needs 1\npidfile a.pid\npidfile b.pid\n"

test "a process that's much younger than its pid file is a doubtful copy" with scenarios {
  (age, is_stale) = each((24h, true), (8s, true), (2s, false))
  with_pagers(() => {
    start(102, "backup")
    write_pidfile("a.pid", 101, since_boot: 6s)
    write_pidfile("b.pid", 102, since_boot: 5s - age)
    outcome = check(paging_by_pidfiles)
    expect outcome.stdout.contains("paging needs 1 of 2: pagerd[101], backup[102]\n")

    warning = "line 3 (pidfile b.pid) matches backup[102], which started after the file was last"
      + " modified, so the file may be stale"
    expect verdict(outcome) == if is_stale { (3, [], [warning]) } else { (0, [], []) }
  })
}

// A process starts `delay` after its pid file is modified, give or take a quarter of a second.
data Launch { ticks: Ticks, delay: Delay, is_later: Bool }

type Ticks = Int where 0 <= it <= 9_000_000

type Delay = limit | seconds(i8) | days(i8)

type Uptime = readable | denied | garbled

fn Launch.lag(self) -> Duration {
  whole = match @delay {
    :limit => 5s
    :seconds(count) => 1s * count
    :days(count) => 24h * count
  }

  if @is_later { whole + 250ms } else { whole - 250ms }
}

test "a pid file's copy is doubted unless it's known to have started within 5 s" (
  launches: [Launch; 3],
  uptime: Uptime,
) with scenarios {
  with_pagers(() => {
    var plan = "role paging needs 1\n"
    for at, launch in launches {
      start(200 + at, "job", ticks: launch.ticks)
      write_pidfile("{at}.pid", 200 + at, since_boot: 10ms * launch.ticks - launch.lag())
      plan.add("pidfile {at}.pid\n")
    }

    if uptime == :denied { deny("/proc/uptime") }
    if uptime == :garbled { write("/proc/uptime", "soon\n") }
    shown = Printed.of(check("{plan}pid 101").stdout)
    expect shown.roles == ["paging needs 1 of 4: job[200], job[201], job[202], pagerd[101]"]

    doubted = [0, 1, 2].filter(at => uptime != :readable or launches[at].lag() > 5s)
    expect shown.warnings.map(warning => "{warning.cut(',').0}")
      == doubted.map(at => "line {at + 2} (pidfile {at}.pid) matches job[{200 + at}]")
    expect shown.warnings.all(warning => warning.ends_with("the file may be stale"))
  })
}

test "what started the check is a doubtful copy of a command" with scenarios {
  wrapper = each(caller, 170)
  with_pagers(() => {
    start(102, "mapd")
    start(caller, "sh", parent: 170)
    start(170, "cron")
    start(wrapper, "timeout", parent: if wrapper == caller { 170 } else { 0 })
    write("/proc/{wrapper}/cmdline", "timeout\020\0spares\0pagerd.plan\0")
    outcome = check("role paging needs 1\ncommand *pagerd*")
    expect outcome.stdout.contains("paging needs 1 of 2: pagerd[101], timeout[{wrapper}]\n")

    warning = "line 2 (command *pagerd*) matches timeout[{wrapper}], which started this check"
    expect verdict(outcome) == (3, [], [warning])
    expect check("role paging needs 1\npid 101\npid {wrapper}").exit_code == 0
  })
}

// The tool's parent is the first of a family. A parent comes `gap` places after its child.
data Relative { gap: Gap, is_pager: Bool }

type Gap = Int where 1 <= it <= 3

type Line = pid | pidfile | name | command

const family = [caller, 40, 90, 20, 60]

test "just the tool's ancestors are doubted, and only by a command line" (relatives: [Relative; 5])
    with scenarios {
  line = each(Line.all)
  with_pagers(() => {
    var plan = "role paging needs 1\n", pagers: List<Int> = [101, 102]
    for at, relative in relatives {
      name = if relative.is_pager { "pagerd" } else { "sh" }
      start(family[at], name, parent: family.get(at + relative.gap) else 0)
      if relative.is_pager { pagers.push(family[at]) }
    }

    for pid in pagers { write_pidfile("{pid}.pid", pid, since_boot: 6s) }
    plan.add(match line {
      :pid => pagers.map(pid => "pid {pid}\n").join("")
      :pidfile => pagers.map(pid => "pidfile {pid}.pid\n").join("")
      :name => "name pagerd"
      :command => "command *pagerd*"
    })

    var expected = List<Text>(), above = 0
    while relatives.get(above) is some(ancestor) {
      if ancestor.is_pager and line == :command {
        expected.push(
          "line 2 (command *pagerd*) matches pagerd[{family[above]}], which started this check"
        )
      }

      above += ancestor.gap
    }

    shown = Printed.of(check(plan).stdout)
    expect shown.roles[0].starts_with("paging needs 1 of {pagers.size}:")
    expect shown.warnings.filter(warning => warning.starts_with("line ")).sorted()
      == expected.sorted()
  })
}

test "an ancestor that can't be seen doesn't hide those above it" with scenarios {
  hidden = each(caller, 70, 1)
  with_pagers(() => {
    start(caller, "sh", parent: 70)
    start(70, "sudo", parent: 102)
    start(102, "pagerd", parent: 1)
    deny("/proc/{hidden}/stat")
    found = warnings(check("role paging needs 1\ncommand *pagerd*\nstrike * is a child of *"))
    doubts = if hidden == 1 {
      [(102, "which started this check")][..]
    } else {
      [101, 102].map(
        pid => (pid, "which may have started this check, whose ancestors can't all be seen")
      )
    }

    expect found
      == doubts.map(((pid, doubt)) => "line 2 (command *pagerd*) matches pagerd[{pid}], {doubt}")
  })
}

// The tool's descriptor `stream` writes to the pipe with that name.
fn pipe_output(stream: Int, name: Str) {
  fake_proc.make_pipe(name)
  write("/proc/self/fd/.keep", "")
  fake_proc.link("/shared/{name}", "/proc/self/fd/{stream}")
}

const paging_by_command_no_pipes =
  "role paging needs 1\ncommand *pagerd*\nstrike * {fake_proc.pipe_path}*\n"

test "what reads the check's output is a doubtful copy of a command" with scenarios {
  with_pagers(() => {
    start(102, "tee")
    pipe_output(1, "report")
    open_pipe(102, 0, "report", :reading)
    write("/proc/102/cmdline", "tee\0pagerd.report\0")
    outcome = check(paging_by_command_no_pipes)
    expect outcome.stdout.contains("paging needs 1 of 2: pagerd[101], tee[102]\n")

    warning = "line 2 (command *pagerd*) matches tee[102], which reads this check's output"
    expect verdict(outcome) == (3, [], [warning])

    write("/proc/102/cmdline", "tee\0nightly.report\0")
    alone = check(paging_by_command_no_pipes)
    expect alone.stdout.contains("paging needs 1 of 1: pagerd[101]\n")
    expect verdict(alone) == (1, ["process pagerd[101]"], [])
  })
}

test "what both started the check and reads its errors gets one warning" with scenarios {
  with_pagers(() => {
    start(102, "mapd")
    write("/proc/{caller}/cmdline", "sh\0pagerd.sh\0")
    pipe_output(2, "errors")
    open_pipe(caller, 3, "errors", :reading)
    warning = "line 2 (command *pagerd*) matches sh[{caller}], which started this check, and which"
      + " reads this check's output"
    expect verdict(check(paging_by_command_no_pipes)) == (3, [], [warning])
  })
}

// The pipes that the tool's standard input, output and error may be, and those that others hold.
type Plumbing = first | second | third

data Neighbor { held: (Plumbing, fake_proc.PipeMode)?, is_pager: Bool }

test "just the readers of the tool's output are doubted, and only by a command line" (
  streams: [Plumbing?; 3],
  neighbors: [Neighbor; 3],
) with scenarios {
  line = each("command *pagerd*", "name pagerd")
  with_pagers(() => {
    for number, stream in streams {
      if stream is some(plumbing) { pipe_output(number, plumbing.name) }
    }

    var readers = List<Text>()
    for at, neighbor in neighbors {
      start(family[at], if neighbor.is_pager { "pagerd" } else { "tee" })
      (plumbing, end) = neighbor.held else continue
      open_pipe(family[at], 3 * at, plumbing.name, end)
      is_reader = end != :writing and streams[1..].has(plumbing)
      if is_reader and neighbor.is_pager and line.starts_with("command") {
        readers.push("line 2 ({line}) matches pagerd[{family[at]}]")
      }
    }

    shown = Printed.of(check("role paging needs 1\n{line}").stdout)
    copies = 2 + neighbors.count(neighbor => neighbor.is_pager)
    expect shown.roles[0].starts_with("paging needs 1 of {copies}:")

    doubts = shown.warnings.filter(warning => warning.contains("reads this check's output"))
    expect doubts.map(doubt => "{doubt.cut(',').0}").sorted() == readers.sorted()

    // The first neighbor is also the tool's parent.
    expect shown.warnings.any(warning => warning.contains("which started this check"))
      == (neighbors[0].is_pager and line.starts_with("command"))
  })
}
