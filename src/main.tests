// These tests run the real main on a simulated machine, for what concerns the command as a whole.
// end_to_end/ has a file of such tests for each other subject.
import server/scenarios { run_command }
import ./fake_proc { open, write }
import ./end_to_end/outcomes { check, pair_count, refused, verdict }
import ./end_to_end/plans { paging }
import ./end_to_end/scenes { with_pagers }

// Runs a test on a machine that has the tool, and nothing in /proc yet.
pub fn with_empty_machine(scene: fn()) { scenarios.run(main, autostart: false, scene) }

test "a plan that can't be used ends the run with 2" with scenarios {
  with_pagers(() => {
    expect check("pid 1") == refused("line 1: a role line has to come first")
    expect run_command("-", input: [0xff]) == refused("the plan isn't UTF-8")
    expect run_command("absent") == refused("\"absent\": no such file or folder")
    expect run_command("").exit_code == 2
  })
}

test "a plan may have a byte order mark, and lines that end in CR LF" with scenarios {
  with_pagers(() => {
    outcome = check("\u{feff}role paging needs 1\r\npid 101\r\npid 102\r\n")
    expect verdict(outcome) == (0, [], []) and pair_count(outcome) == 1
  })
}

test "the exit code tells an all-clear from a failure, a short role and a warning" with scenarios {
  with_pagers(() => {
    expect check(paging).exit_code == 0
    expect check("role paging needs 2\nname pagerd").exit_code == 1
    expect check("{paging}pid 999").exit_code == 3

    short = check("role paging needs 3\nname pagerd")
    expect short.exit_code == 1 and short.stdout.contains("(ALREADY SHORT)")
  })
}

test "a command line is never printed" with scenarios {
  with_pagers(() => {
    for pid in [101, 102] {
      write("/proc/{pid}/cmdline", "pagerd\0--password\0hunter2\0")
    }

    outcome = check("role paging needs 2\ncommand pagerd *", "--graph")
    expect outcome.stdout.contains("needs 2 of 2")
    expect not outcome.stdout.contains("hunter2") and outcome.stderr == ""
  })
}

test "a file's name can't forge a line of the report" with scenarios {
  with_pagers(() => {
    open(101, 3, "/east/a\nFound 0")
    expect check(paging).stdout.contains("has open /east/a%0aFound 0\n")
  })
}

test "the tool ends quietly if the reader of its report goes away" with scenarios {
  with_pagers(() => {
    write("plan", paging)
    process = scenarios.start_command("plan")
    process.close_output()
    expect process.wait_for_exit(1m) == 141
  })
}
