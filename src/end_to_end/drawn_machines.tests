// Generated machines, whose reports are compared with the slow model's or with each other.
import server/scenarios
import ../drawn { Machine, Supervised }
import ../drawn_calls { Checked, Namespace, Nested, Network }
import ../fake_proc { deny }
import ../fake_sockets { listen }
import ../main { with_empty_machine }
import ../model { Model, Outages }
import ../printed { Printed }
import ./outcomes { accept_all_of, check, name_in, resource_in }
import ./scenes { call, start_in }

fn outages(shown: Printed) -> Outages {
  pairs = shown.pair_labels().map(((a, b)) => (resource_in(a), resource_in(b)))
  Outages {
    singles: shown.single_labels().map(label => resource_in(label)).sorted(),
    pairs: pairs.map(((a, b)) => if a < b { (a, b) } else { (b, a) }).sorted(),
  }
}

fn compare_with_model(machine: Machine, network: Network = Network {}) {
  with_empty_machine(() => {
    machine.install()
    network.install()
    expected = Model.of(machine, network)
    outcome = check(expected.plan(), machine.options())
    shown = Printed.of(outcome.stdout)
    expect shown.reliances.map(link => (link.statement, link.is_struck)).sorted()
      == expected.listed()
    for link in shown.reliances {
      expect expected.facts.any(
        fact => (fact.statement, fact.source) == (link.statement, link.source)
      )
    }

    expect outages(shown) == expected.outages()
    expect shown.warnings.is_empty() == not expected.has_warning()

    doubts = shown.warnings.filter(warning => warning.contains("--all-pipes"))
    expect doubts.map(doubt => "{doubt.cut(' ').0}").sorted()
      == expected.doubted_supervisors().sorted()

    about_calls = shown.warnings.filter(warning => warning.contains("] calls "))
    expect about_calls.map(warning => "{warning.cut(',').0}").sorted() == expected.doubted_calls()

    has_single = not expected.outages().singles.is_empty()
    expect outcome.exit_code == if has_single { 1 } else if expected.has_warning() { 3 } else { 0 }
  })
}

test "a drawn machine gets the model's reliances and failures" (machine: Machine) with scenarios {
  compare_with_model(machine)
}

test "a drawn machine with a supervisor of two roles gets the model's findings" (
  drawing: Supervised,
) with scenarios {
  compare_with_model(drawing.machine())
}

test "a drawn machine with calls gets the model's findings" (machine: Machine, network: Network)
    with scenarios {
  compare_with_model(machine, network)
}

test "a drawn machine whose supervisor of two roles makes a call gets the model's findings" (
  drawing: Checked,
) with scenarios {
  compare_with_model(drawing.machine(), drawing.network())
}

test "a drawn machine with a supervisor above another gets the model's findings" (drawing: Nested)
    with scenarios {
  compare_with_model(drawing.machine(), drawing.network())
}

fn compare_with_each_role(machine: Machine, network: Network = Network {}) {
  with_empty_machine(() => {
    machine.install()
    network.install()
    strikes = Model.of(machine, network).strikes()
    accepts = accept_all_of(machine.plan(strikes))
    if check(machine.plan(strikes) + accepts).exit_code != 0 { return }
    for role in machine.roles() {
      expect check(machine.with_only(role).plan(strikes) + accepts).exit_code != 1
    }
  })
}

test "a role that fails alone never gets an all-clear beside another" (drawing: Supervised)
    with scenarios {
  compare_with_each_role(drawing.machine())
}

test "adding a role never clears a failing one whose supervisor makes a call" (drawing: Checked)
    with scenarios {
  compare_with_each_role(drawing.machine(), drawing.network())
}

test "adding a role never clears a failing one whose supervisor is above another" (drawing: Nested)
    with scenarios {
  compare_with_each_role(drawing.machine(), drawing.network())
}

// Accepts one of the things that the machine has, or all of a kind, or everything.
type Acceptance = one(u8) | kind(u8) | all

type Acceptances = List<Acceptance> where 1 <= it.size <= 3

// Returns a name, or how some names start and then a star.
fn Acceptance.pattern(self, names: [Text]) -> Text {
  match self {
    :one(at) => names[Int(at) % names.size]
    :kind(at) => "{names[Int(at) % names.size].cut(' ').0} *"
    :all => "*"
  }
}

test "accepting moves the single failures that match, and changes nothing else" (
  machine: Machine,
  network: Network,
  acceptances: Acceptances,
) with scenarios {
  with_empty_machine(() => {
    machine.install()
    network.install()
    plan = Model.of(machine, network).plan()
    before = Printed.of(check(plan, machine.options()).stdout)
    names = (before.single_labels() + before.groups.flat_map(group => group.labels())).map(name_in)
    patterns = acceptances.map(acceptance => acceptance.pattern(names + ["host nowhere"]))
    matching = before.single_labels().filter(line => patterns.any(pattern => {
      if pattern.strip_suffix("*") is some(front) {
        line.starts_with(front)
      } else {
        name_in(line) == pattern
      }
    }))

    outcome = check(plan + patterns.map(text => "accept {text}\n").join(""), machine.options())
    after = Printed.of(outcome.stdout)
    left = before.single_labels().filter(line => not matching.has(line))
    expect after.single_labels() == left and after.accepted.sorted() == matching
    expect Printed { ..after, singles: before.singles, accepted: [], summary: before.summary }
      == before
    expect outcome.exit_code
      == if not left.is_empty() { 1 } else if before.warnings.is_empty() { 0 } else { 3 }
  })
}

fn compare_with_full_view(machine: Machine, network: Network, hidden_path: Str) {
  with_empty_machine(() => {
    machine.install()
    network.install()
    in_full_view = Model.of(machine, network)
    deny(hidden_path)
    outcome = check(in_full_view.plan(), machine.options())
    shown = Printed.of(outcome.stdout)
    if not shown.warnings.is_empty() {
      expect outcome.exit_code is 1 | 3
      return
    }

    // It may find more, since it can't tell that a hidden process is only a copy's worker.
    (found, real) = (outages(shown), in_full_view.outages())
    for single in real.singles { expect found.singles.has(single) }
    for (a, b) in real.pairs {
      expect found.pairs.has((a, b)) or found.singles.has(a) or found.singles.has(b)
    }
  })
}

type Hidden = stat | fd | fdinfo | maps | mountinfo | cwd

test "what's hidden on a drawn machine never hides a failure without a warning" (
  machine: Machine,
  slot: drawn.Slot,
  hidden: Hidden,
) with scenarios {
  compare_with_full_view(machine, Network {}, "{machine.entry(slot)}/{hidden.name}")
}

// What may be hidden on a machine with calls.
type Obstacle = entry(drawn.Slot, Hidden) | namespace(drawn.Slot) | tables(Namespace, Table)

type Table = tcp | tcp6 | unix

fn Obstacle.path(self, machine: Machine) -> Text {
  match self {
    :entry(slot, hidden) => "{machine.entry(slot)}/{hidden.name}"
    :namespace(slot) => "{machine.entry(slot)}/ns/net"
    :tables(namespace, name) => "/namespaces/{namespace.name}/{name.name}"
  }
}

test "what's hidden on a drawn machine with calls never hides a failure without a warning" (
  machine: Machine,
  network: Network,
  obstacle: Obstacle,
) with scenarios {
  compare_with_full_view(machine, network, obstacle.path(machine))
}

test "with every call struck out, sockets make no difference" (
  machine: Machine,
  network: Network,
  obstacle: Obstacle?,
) with scenarios {
  with_empty_machine(() => {
    machine.install()
    plan = Model.of(machine).plan()
    if obstacle is some(hidden) { deny(hidden.path(machine)) }
    before = check(plan, machine.options())
    fake_proc.allow_all()
    network.install()
    if obstacle is some(hidden) { deny(hidden.path(machine)) }
    after = check("{plan}strike * calls *", machine.options())
    (expected, shown) = (Printed.of(before.stdout), Printed.of(after.stdout))
    expect after.exit_code == before.exit_code and outages(shown) == outages(expected)
    expect shown.warnings.sorted() == expected.warnings.sorted()
  })
}

test "being called changes nothing that a process relies on" (machine: Machine, network: Network)
    with scenarios {
  with_empty_machine(() => {
    machine.install()
    network.install()
    plan = Model.of(machine, network).plan()
    before = check(plan, machine.options())
    start_in("host", 200, "console")
    for slot, pid in drawn.pids {
      namespace = network.namespaces[slot].name
      listen([(pid, 80)], "0.0.0.0:{7000 + slot}", namespace)
      call(200, pid, 7000 + slot, 1000 + slot, namespace)
    }

    expect check(plan, machine.options()) == before
  })
}
