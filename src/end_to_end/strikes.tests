// Striking out assumptions.
import server/scenarios
import ../fake_proc { deny, open, start }
import ../printed { Printed }
import ./outcomes { check, singles }
import ./plans { paging }
import ./scenes { with_pagers }

// Both copies have one supervisor, and one file.
fn share_supervisor_and_file() {
  start(61, "runsv")
  for pid in [101, 102] {
    start(pid, "pagerd", parent: 61)
    open(pid, 3, "/shared/units*.db")
  }
}

test "a strike removes its own assumption, and leaves the others" with scenarios {
  with_pagers(() => {
    share_supervisor_and_file()
    outcome = check("{paging}strike pagerd[*] is a child of runsv[*]")
    expect singles(outcome) == ["file /shared/units%2a.db", "file system /shared"]
    expect outcome.stdout.contains("line 3 matches 2 assumptions: pagerd[*] is a child of runsv[*]")

    // Part of a statement isn't enough.
    outcome_of_part = check("{paging}strike is a child of")
    expect singles(outcome_of_part).size == 3
    expect outcome_of_part.stdout.contains("line 3 matches 0 assumptions")
  })
}

test "any statement that's printed can be struck out by copying it" with scenarios {
  with_pagers(() => {
    share_supervisor_and_file()
    lines = check(paging, "--graph").stdout.lines().map(line => "{line}")
    assumptions = lines.filter(line => line.starts_with("  assumed from /proc/"))
    expect assumptions.size == 5
    for line in assumptions {
      statement = line.cut_text(": ").1 else panic("it has a statement")
      stdout = check("{paging}strike {statement}", "--graph").stdout
      expect stdout.contains("matches 1 assumption:")
      expect stdout.contains("  struck out, {line.trim()}\n") and stdout.count(line.trim()) == 1
    }
  })
}

test "a copied statement strikes its own reliance, though a name ends in a space" with scenarios {
  with_pagers(() => {
    open(101, 3, "/east/log")
    open(101, 4, "/east/log ")
    reliances = Printed.of(check(paging, "--graph").stdout).reliances
    after = Printed.of(check("{paging}strike {reliances[1].statement}", "--graph").stdout).reliances
    expect after.filter(link => link.is_struck).map(link => link.source) == ["/proc/101/fd/4"]
  })
}

test "a resource that only one copy still relies on moves to the pairs" with scenarios {
  with_pagers(() => {
    share_supervisor_and_file()
    outcome = check("{paging}strike pagerd[101] has open *\nstrike pagerd[102] is a child of *")
    expect outcome.exit_code == 0
    expect outcome.stdout.contains("Found 0 single failures and 6 paired failures.")
  })
}

test "a process that's been struck out causes no warning" with scenarios {
  with_pagers(() => {
    share_supervisor_and_file()
    deny("/proc/61/fd")
    expect check("{paging}strike * has open *").stdout.contains("Warnings")
    expect check("{paging}strike * has open *\nstrike * is a child of *").exit_code == 0
  })
}
