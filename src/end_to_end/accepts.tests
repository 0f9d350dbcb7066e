// Accepting single failures.
import server/scenarios
import ../fake_proc { open, start }
import ../fake_sockets { add_unix_end }
import ../printed { Printed }
import ./outcomes { accepted, check, refused, verdict }
import ./plans { a_and_b_no_disks, paging_no_disks }
import ./scenes { with_callers, with_pagers }

// Both copies have two files open, on the file system /shared.
fn share_two_files() {
  for pid in [101, 102] {
    open(pid, 3, "/shared/units.db")
    open(pid, 4, "/shared/pager.log")
  }
}

const both_files: List<Text> = ["file /shared/pager.log", "file /shared/units.db"]

test "an accepted failure gets one line, and the others still count" with scenarios {
  with_callers(() => {
    share_two_files()
    outcome = check("{a_and_b_no_disks}accept file /shared/pager.log")
    expect verdict(outcome) == (1, ["file /shared/units.db"], [])

    line = "file /shared/pager.log (inode {fake_proc.inode("/shared/pager.log")} on 8:1)"
    expect outcome.stdout.contains("\n\nAccepted\n  {line}\n\nStruck out\n")
    expect outcome.stdout.count("pager.log") == 1
    expect outcome.stdout.contains(
      "\nFound 1 single failure and 1 paired failure.\nAccepted 1 single failure.\n"
    )
  })
}

const accepting_both_files = "accept file /shared/*\n{a_and_b_no_disks}accept *.log\n"

test "accepting every single failure earns an all-clear" with scenarios {
  with_callers(() => {
    share_two_files()
    outcome = check(accepting_both_files)
    expect outcome.exit_code == 0 and not outcome.stdout.contains("Single failures")
    expect accepted(outcome) == both_files
    expect outcome.stdout.contains(
      "\nFound 0 single failures and 1 paired failure.\nAccepted 2 single failures.\n"
    )
  })
}

test "an accept has to match a whole name, without its details" with scenarios {
  pattern = each("/shared/pager.log", "file /shared/pager", "file /shared/pager.log (*)")
  with_callers(() => {
    share_two_files()
    outcome = check("{a_and_b_no_disks}accept {pattern}")
    expect verdict(outcome) == (1, both_files, [])
    expect not outcome.stdout.contains("Accepted\n")
    expect outcome.stdout.contains("\nAccepted 0 single failures.\n")
    expect not check(a_and_b_no_disks).stdout.contains("Accepted")
  })
}

test "accepting a file system doesn't accept its files, nor the other way round" with scenarios {
  with_callers(() => {
    share_two_files()
    plan = "role paging needs 1\nname pagera\nname pagerb\n"
    outcome = check("{plan}accept file system /shared")
    expect verdict(outcome) == (1, both_files, []) and accepted(outcome) == ["file system /shared"]
    expect verdict(check("{plan}accept file /shared/*")) == (1, ["file system /shared"], [])
  })
}

test "accepting leaves a warning, and a role that's short" with scenarios {
  with_callers(() => {
    share_two_files()
    expect verdict(check("{accepting_both_files}role mapping needs 2\npid 1")) == (1, [], [])

    add_unix_end([(102, 5)])
    warning = "pagerb[102] calls an unknown Unix socket, whose far end /proc doesn't show"
    expect verdict(check(accepting_both_files)) == (3, [], [warning])
  })
}

test "what's only in a pair isn't accepted" with scenarios {
  with_callers(() => {
    outcome = check("{a_and_b_no_disks}accept process pagera[*]")
    expect outcome.exit_code == 0 and outcome.stdout.contains("\nAccepted 0 single failures.\n")
    expect Printed.of(outcome.stdout).pair_labels()
      == [("process pagera[101]", "process pagerb[102]")]
  })
}

test "a bare accept is a wrong plan" with scenarios {
  with_callers(() => {
    expect check("role paging needs 1\nname pagera\nname pagerb\naccept\n")
      == refused("line 4: something has to follow that word")
  })
}

test "the evidence for what lies beyond an accepted failure starts at the copies" with scenarios {
  with_pagers(() => {
    start(61, "runsv")
    open(61, 3, "/east/runsv.log")
    for pid in [101, 102] { start(pid, "pagerd", parent: 61) }
    shown = Printed.of(check("{paging_no_disks}accept process runsv[61]").stdout)
    expect shown.accepted == ["process runsv[61]"]
    expect shown.singles[0].group.members[0].evidence.map(link => link.statement) == [
      "pagerd[101] is a child of runsv[61]",
      "runsv[61] has open /east/runsv.log",
      "pagerd[102] is a child of runsv[61]",
    ]
  })
}
