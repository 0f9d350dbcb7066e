import ./printable

test "reads each kind of line" {
  plan = parse("""
    # Dispatch
    role paging needs 1
      pid 12
      pidfile /run/pager b.pid

    role mapping needs 2
      name\tmapd
      command  */mapd --site #2\r
    """)

  expect plan.roles.map(role => (role.name, role.needs)) == [("paging", 1), ("mapping", 2)]
  expect plan.roles[0].entries.map(entry => entry.selector)
    == [:pid(12), :pidfile("/run/pager b.pid")]
  expect plan.roles[1].entries.map(entry => entry.selector)
    == [:name("mapd"), :command("*/mapd --site #2")]
  expect plan.roles[1].entries.map(entry => entry.line_number) == [7, 8]
}

test "an accept line may stand anywhere, and doesn't end a role" {
  plan = parse("accept file /a b\nrole a needs 1\n  accept\t*.log \npid 1\naccept host *")
  expect plan.accepts.map(accept => accept.pattern) == ["file /a b", "*.log", "host *"]
  expect plan.roles[0].entries.size == 1
}

fn refusal(text: Str) -> (Size, Problem)? {
  _ = parse(text) catch e { return (e.line_number, e.problem) }
  none
}

expect refusal("") == (1, :no_roles)
expect refusal("pid 1") == (1, :outside_role)

expect refusal("role a needs {each("0", "-1", "x", "1 2", "", "99999999999999999999")}")
  == (1, :bad_role)

expect refusal("role a needs 1\npid {each("0", "-1", "1 2", "")}") == (2, :bad_pid)

expect refusal("role a needs 1\n{each("name", "pidfile", "command", "strike", "accept")}")
  == (2, :no_value)

expect refusal("role a needs 1\npids 1") == (2, :unknown_line)
expect refusal("role a needs 1\npid 1\nrole a needs 1") == (3, :repeated_role)
expect refusal("\nrole a needs 1\nrole b needs 1\npid 1") == (2, :empty_role)

test "any text is read or refused" (text: Text) { _ = refusal("role a needs 1\n{text}") }

test "a statement that's copied into a strike matches no other" (name: List<u8>, other: List<u8>) {
  shown = printable.escape(name)
  strike = parse("role a needs 1\npid 1\nstrike {shown}[1] has open {shown}/{shown}").strikes[0]
  for given in [name, other, name.trim()] {
    text = printable.escape(given)
    expect strike.matches("{text}[1] has open {text}/{text}") == (given == name)
  }
}
