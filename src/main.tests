// These tests run the real main on a simulated machine.
import server/scenarios { CommandResult, run_command }
import ./fake_proc { deny, start, write }

// Runs a test on a machine with two copies of pagerd, which share nothing yet.
fn with_pagers(scene: fn()) {
  scenarios.run(main, autostart: false, () => {
    start(101, "pagerd")
    start(102, "pagerd")
    scene()
  })
}

fn check(plan: Str, options: Str = "") -> CommandResult { run_command("- {options}", input: plan) }

test "each kind of line names copies, and none is counted twice" with scenarios {
  lines = each("name pagerd", "command */pagerd --id *", "pid 101\npidfile b.pid\npid 102")
  with_pagers(() => {
    start(103, "pagerd", state: "Z")
    start(104, "mapd")
    write("b.pid", " 102\nmore\n")
    expect check("role paging needs 1\n{lines}").stdout
      .contains("paging needs 1 of 2: pagerd[101], pagerd[102]\n")
  })
}

test "a long name matches the part that the kernel keeps" with scenarios {
  with_pagers(() => {
    start(103, "dispatch-mappin")
    expect check("role m needs 1\nname dispatch-mapping").stdout.contains("needs 1 of 1")
  })
}

test "a line that finds no copy is reported" with scenarios {
  (line, warning) = each(
    ("pid 999", "matches no running process"),
    ("pid 103", "matches no running process"),
    ("pidfile absent", "was left out: \"absent\": no such file or folder"),
    ("pidfile junk", "was left out: \"junk\""),
  )

  with_pagers(() => {
    write("junk", "secret\n")
    start(103, "hidden")
    deny("/proc/103/stat")
    outcome = check("role paging needs 1\nname pagerd\n{line}")
    expect outcome.stdout.contains("line 3 ({line}) {warning}")
  })
}

test "a worker or a stopped process is a doubtful copy" with scenarios {
  with_pagers(() => {
    start(103, "pagerd", parent: 101, state: "T")
    stdout = check("role paging needs 1\nname pagerd").stdout
    expect stdout.contains("pagerd[103] counts as a copy of paging, but it's stopped")
    expect stdout.contains("but may be only a worker of pagerd[101]")
  })
}

fn refused(message: Str) -> CommandResult {
  CommandResult { exit_code: 2, stderr: "spares: {message}\n" }
}

test "a plan that can't be used ends the run with 2" with scenarios {
  with_pagers(() => {
    expect check("pid 1") == refused("line 1: a role line has to come first")
    expect run_command("-", input: [0xff]) == refused("the plan isn't UTF-8")
    expect run_command("absent") == refused("\"absent\": no such file or folder")
    expect run_command("").exit_code == 2
  })
}
