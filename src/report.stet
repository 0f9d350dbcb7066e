// Words an assessment for the administrator.
import ./assessment { Assessment }
import ./failures { GroupId, Spare }
import ./plan { Strike }
import ./printable
import ./reliance { ChainLink, Graph, Reliance, Resource, ResourceId }

pub fn render(outcome: Assessment, shows_graph: Bool) -> Text {
  members = outcome.unaccepted()
  reliances = outcome.reliances()
  sections = [
    section("Roles", roles(outcome)),
    section("Reliances", if shows_graph { indented(reliances.map(assumption)) } else { "" }),
    section("Single failures", singles(outcome, members)),
    section("Paired failures", pairs(outcome, members)),
    section("Accepted", accepted(outcome)),
    section(
      "Struck out",
      indented(outcome.strikes.map(strike => describe_strike(strike, reliances))),
    ),
    section("Warnings", indented(outcome.warnings)),
  ]

  sections.join("") + summary(outcome, members)
}

fn section(title: Str, body: Str) -> Text {
  if body.is_empty() { "" } else { "{title}\n{body}\n" }
}

fn indented(lines: [Text]) -> Text { lines.map(line => "  {line}\n").join("") }

fn roles(outcome: Assessment) -> Text {
  var text = ""
  for role in outcome.roles {
    text.add("  {role.name} needs {role.needs} of {role.spares.size}")
    if not role.spares.is_empty() { text.add(": {titles(outcome.graph, role.spares)}") }
    text.add(if role.is_short() { " (ALREADY SHORT)\n" } else { "\n" })
  }

  text
}

fn singles(outcome: Assessment, members: [List<ResourceId>]) -> Text {
  blocks = outcome.findings.singles.filter(group => not members[group].is_empty()).map(group => {
    heading = "  Losing any one of these leaves {shortfalls(outcome, group, group)}."
    "{heading}\n  Each {describe_group(outcome, members[group])}"
  })

  blocks.join("\n")
}

fn pairs(outcome: Assessment, members: [List<ResourceId>]) -> Text {
  var text = "", numbers = Map<GroupId, Int>()
  for (first, second) in outcome.findings.pairs {
    for group in [first, second] {
      if not numbers.has(group) { numbers[group] = numbers.size + 1 }
    }

    text.add("  Losing one from group {numbers[first]} and one from group {numbers[second]}")
    text.add(" leaves {shortfalls(outcome, first, second)}.\n")
  }

  for group, number in numbers {
    text.add("\n  Each in group {number} {describe_group(outcome, members[group])}")
  }

  text
}

fn accepted(outcome: Assessment) -> Text {
  indented(outcome.accepted.map(id => name_and_detail(outcome.graph.resources[id])))
}

fn shortfalls(outcome: Assessment, first: GroupId, second: GroupId) -> Text {
  effects = outcome.findings.effects
  var parts = List<Text>()
  for at, role in outcome.roles {
    if role.shortfall(effects[first][at], effects[second][at]) is some(left) {
      parts.push("{role.name} with {left} (needs {role.needs})")
    }
  }

  parts.join(", ")
}

fn describe_group(outcome: Assessment, members: [ResourceId]) -> Text {
  var lost = List<Spare>()
  for role in outcome.roles {
    for spare in role.spares {
      is_new = not lost.any(other => other.process == spare.process)
      if spare.reach.has(members[0]) and is_new { lost.push(spare) }
    }
  }

  // A chain isn't cut at an accepted member, whose own evidence isn't shown.
  listed = Set.of(members)
  var text = "takes down {titles(outcome.graph, lost)}:\n"
  for id in members.sorted_by(id => lost[0].reach[id].distance) {
    text.add("    {name_and_detail(outcome.graph.resources[id])}\n")
    if lost.any(spare => spare.process == id) { text.add("      named in the plan\n") }
    for link in evidence(lost, id, other => listed.has(other)) {
      text.add("      {assumption(outcome.graph.resources[link.from].reliances[link.index])}\n")
    }
  }

  text
}

fn name_and_detail(resource: Resource) -> Text {
  if resource.detail.is_empty() { resource.label } else { "{resource.label} ({resource.detail})" }
}

// Returns the links that lead from each lost spare to `target`. A chain is cut where it passes
// through a resource that's listed beside the target, since the rest is shown under that one.
fn evidence(
  lost: [Spare],
  target: ResourceId,
  is_listed: fn(ResourceId) -> Bool,
) -> Set<ChainLink> {
  var links = Set<ChainLink>()
  for spare in lost {
    var chain = List<ChainLink>(), current = target
    while spare.reach[current].link is some(link) {
      chain.push(link)
      current = link.from
      if is_listed(current) { break }
    }

    links.extend(chain.reversed())
  }

  links
}

// The statement comes last, so that it's easy to copy into the plan.
fn assumption(reliance: Reliance) -> Text {
  "{if reliance.is_struck { "struck out, " } else { "" }}assumed from {reliance.source}: {reliance.statement}"
}

fn describe_strike(strike: Strike, reliances: [Reliance]) -> Text {
  count = reliances.count(reliance => strike.matches(reliance.statement))
  matched = count.with_noun("assumption", "assumptions")
  "line {strike.line_number} matches {matched}: {printable.message(strike.pattern)}"
}

fn titles(graph: Graph, spares: [Spare]) -> Text {
  spares.map(spare => graph.resources[spare.process].label.trim_prefix("process ")).join(", ")
}

fn summary(outcome: Assessment, members: [List<ResourceId>]) -> Text {
  single_count = outcome.findings.singles.sum(group => members[group].size)
  pair_count = outcome.findings.pairs.sum(((a, b)) => members[a].size * members[b].size)
  var text = "Found {single_count.with_noun("single failure", "single failures")}"
  text.add(" and {pair_count.with_noun("paired failure", "paired failures")}.\n")
  if not outcome.accepts.is_empty() {
    text.add("Accepted {outcome.accepted.size.with_noun("single failure", "single failures")}.\n")
  }

  text.add("None was tested. UDP, workers, other machines and the disks beneath file systems")
  text.add(" aren't examined.\n")
  for role in outcome.roles {
    if role.is_short() {
      text.add("{role.name} is short already, so it wasn't searched.\n")
    }
  }

  if not outcome.warnings.is_empty() { text.add("There may be more: see the warnings.\n") }
  text
}
