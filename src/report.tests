import ./graphs { Edge, Node, graph_of, node_count }
import ./ledger { Ledger }
import ./plan { Accept }
import ./printed { Assumption, Group, Printed }
import ./roster { Role, Roster }

test "a group's evidence leads from every lost copy to every member" (
  edges: List<Edge>,
  copies: Set<Node>,
  members: Set<Node>,
) {
  graph = graph_of(edges)
  lost = copies.map(process => Spare { process, reach: graph.reach(process) })
  listed = members.filter(id => lost.all(spare => spare.reach.has(id)))
  var shown = List<Edge>()
  for id in listed {
    for link in evidence(lost, id, other => listed.any(member => member == other)) {
      reliance = graph.resources[link.from].reliances[link.index]
      expect not reliance.is_struck
      shown.push(Edge { from: link.from, to: reliance.target })
    }
  }

  for id in listed {
    for process in copies { expect graphs.lost_with(shown, [id]).has(process) }
  }
}

// Most roles get a copy or two to spare, or else single failures would hide nearly every pair.
type Margin = Int where 0 <= it <= 5
const to_spare = [1, 1, 1, 2, 0, -1]

data Wanted { copies: [Node; 3], margin: Margin }

data Scene {
  edges: List<Edge>,
  first: Wanted,
  second: Wanted?,
  unreadable: Node?,
  accepts: Accepts,
}

// Few enough that most scenes still have some failure to list.
type Accepts = List<Node> where it.size <= 3

fn Scene.roles(self) -> List<Role> {
  var roles = List<Role>()
  for wanted in [some(@first), @second].filter_map(given => given) {
    copies = Set.of(wanted.copies.map(id => Int(id)))
    needs = max(copies.size - to_spare[wanted.margin], 1)
    roles.push(Role { name: "role{roles.size}", needs, copies })
  }

  roles
}

fn label(id: Int) -> Text { "process r{id}" }

fn node_of(text: Str) -> Int {
  text.trim_prefix("process r").to_int() else panic("{text} isn't a resource")
}

fn Scene.assumption(self, at: Int) -> Assumption {
  edge = @edges[at]
  statement = "r{edge.from} needs r{edge.to} by {at}"
  Assumption { source: "{at}", statement, is_struck: edge.is_struck }
}

fn Scene.assumptions(self) -> List<Assumption> {
  List.filled_by(@edges.size, at => @assumption(at))
}

fn Scene.assessment(self) -> Assessment {
  struck = @assumptions().filter(link => link.is_struck)
  var made = Ledger.new(struck.map(link => Strike { pattern: link.statement, line_number: 9 }))
  for id in 0..node_count { _ = made.add(:process(id), label(id)) }
  for at, link in @assumptions() {
    made.assume(@edges[at].from, @edges[at].to, link.statement, link.source)
  }

  if @unreadable is some(id) { made.add_blind_spot(id, "r{id} can't be read") }
  Assessment.of(made, Roster { roles: @roles() }, @accepts.map(id => Accept { pattern: label(id) }))
}

fn Scene.report(self, shows_graph: Bool) -> Printed {
  Printed.of(render(@assessment(), shows_graph))
}

// What the report should say that this loss leaves, which is empty if every role survives it.
fn Scene.leaves(self, removed: [Int]) -> Text {
  lost = graphs.lost_with(@edges, removed)
  var parts = List<Text>()
  for role in @roles() {
    left = role.copies.count(id => not lost.has(id))
    if left < role.needs <= role.copies.size {
      parts.push("{role.name} with {left} (needs {role.needs})")
    }
  }

  parts.join(", ")
}

fn Scene.copies_lost_with(self, id: Int) -> List<Int> {
  lost = graphs.lost_with(@edges, [id])
  lost.keys().filter(other => @roles().any(role => role.copies.has(other))).sorted()
}

fn Scene.is_relied_on(self, id: Int) -> Bool { not @copies_lost_with(id).is_empty() }

test "the printed singles, pairs and totals are a model's" (scene: Scene, shows_graph: Bool) {
  var singles = List<Text>(), pairs = List<(Text, Text)>()
  for a in 0..node_count {
    if not scene.leaves([a]).is_empty() { singles.push(label(a)) }
  }

  for a in 0..node_count {
    for b in a + 1..node_count {
      if singles.has(label(a)) or singles.has(label(b)) { continue }
      if not scene.leaves([a, b]).is_empty() { pairs.push((label(a), label(b))) }
    }
  }

  patterns = scene.accepts.map(id => label(id))
  accepted = singles.filter(single => patterns.has(single))
  singles.retain(single => not patterns.has(single))

  report = scene.report(shows_graph)
  expect report.single_labels() == singles
  expect report.accepted.sorted() == accepted
  expect report.pair_labels() == pairs
  for single in report.singles {
    for a in single.group.labels() { expect single.leaves == scene.leaves([node_of(a)]) }
  }

  for pair in report.pairs {
    for a in pair.first.labels() {
      for b in pair.second.labels() { expect pair.leaves == scene.leaves([node_of(a), node_of(b)]) }
    }
  }

  expect report.summary[0]
    == "Found {total(singles.size, "single")} and {total(pairs.size, "paired")}."
  expect report.summary.count(line => line.starts_with("Accepted")) == min(patterns.size, 1)
  if not patterns.is_empty() {
    expect report.summary[1] == "Accepted {total(accepted.size, "single")}."
  }
}

fn total(count: Int, kind: Str) -> Text {
  "{count} {kind} failure{if count == 1 { "" } else { "s" }}"
}

test "each printed group takes down what it says, by the links that it shows" (scene: Scene) {
  report = scene.report(false)
  groups = report.singles.map(single => single.group) + report.groups
  labels = groups.flat_map(group => group.labels())
  expect Set.of(labels).size == labels.size
  expect groups.all(group => not group.members.is_empty())
  for group in groups { scene.expect_true(group) }
  for group in report.groups {
    expect report.pairs.any(pair => pair.first == group or pair.second == group)
  }
}

fn Scene.expect_true(self, group: Group) {
  var shown = List<Edge>()
  for link in group.members.flat_map(member => member.evidence) {
    at = @assumptions().find(link) else panic("{link} isn't a reliance")
    expect not link.is_struck
    shown.push(@edges[at])
  }

  for member in group.members {
    id = node_of(member.label)
    lost = @copies_lost_with(id)
    expect group.lost.sorted() == lost.map(process => "r{process}")
    expect member.is_named == lost.has(id)
    expect lost.all(process => graphs.lost_with(shown, [id]).has(process))
  }
}

test "the roles, reliances, strikes and warnings are printed as they are" (scene: Scene) {
  report = scene.report(true)
  var listed = List<Assumption>(), strikes = List<Text>(), warnings = List<Text>()
  for at, link in scene.assumptions() {
    is_listed = scene.is_relied_on(scene.edges[at].from)
    if is_listed { listed.push(link) }
    matched = if is_listed { "1 assumption" } else { "0 assumptions" }
    if link.is_struck { strikes.push("line 9 matches {matched}: {link.statement}") }
  }

  if scene.unreadable is some(id) and scene.is_relied_on(id) {
    warnings.push("r{id} can't be read")
  }

  expect report.reliances.sorted_by(link => link.source) == listed.sorted_by(link => link.source)
  expect report.strikes == strikes
  expect report.warnings == warnings
  expect report.summary.has("There may be more: see the warnings.") == not warnings.is_empty()
  expect report.roles.size == scene.roles().size
  for at, role in scene.roles() {
    is_short = role.copies.size < role.needs
    copies = role.copies.map(id => "r{id}").join(", ")
    remark = if is_short { " (ALREADY SHORT)" } else { "" }
    expect report.roles[at]
      == "{role.name} needs {role.needs} of {role.copies.size}: {copies}{remark}"
    expect report.summary.has("{role.name} is short already, so it wasn't searched.") == is_short
  }
}
