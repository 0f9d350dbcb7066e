import ./graphs { Edge, Node, graph_of, lost_with, node_count }

type Needs = Int where 1 <= it <= 3
data Wanted { needs: Needs, copies: Set<Node> }

// The findings, written out resource by resource.
data Listed { singles: List<Int>, pairs: List<(Int, Int)> }

fn listed(edges: [Edge], wanted: [Wanted]) -> Listed {
  graph = graph_of(edges)
  roles = wanted.map(each_role => RoleInGraph {
    name: "role",
    needs: each_role.needs,
    spares: each_role.copies.map(process => Spare { process, reach: graph.reach(process) }),
  })

  findings = find(roles, node_count)
  members = findings.members()
  var singles = List<Int>(), pairs = List<(Int, Int)>()
  for group in findings.singles {
    for a in members[group] { singles.push(a) }
  }

  for (first, second) in findings.pairs {
    for a in members[first] {
      for b in members[second] { pairs.push((min(a, b), max(a, b))) }
    }
  }

  Listed { singles: singles.sorted(), pairs: pairs.sorted() }
}

fn is_outage(edges: [Edge], wanted: [Wanted], removed: [Int]) -> Bool {
  lost = lost_with(edges, removed)
  wanted.any(role => role.copies.count(id => not lost.has(id)) < role.needs <= role.copies.size)
}

test "matches a model that tries every failure" (edges: List<Edge>, wanted: List<Wanted>) {
  var singles = List<Int>(), pairs = List<(Int, Int)>()
  for a in 0..node_count {
    if is_outage(edges, wanted, [a]) { singles.push(a) }
  }

  for a in 0..node_count {
    for b in a + 1..node_count {
      if singles.has(a) or singles.has(b) { continue }
      if is_outage(edges, wanted, [a, b]) { pairs.push((a, b)) }
    }
  }

  expect listed(edges, wanted) == Listed { singles, pairs }
}

fn needing(needs: Needs, copies: [Node]) -> Wanted { Wanted { needs, copies: Set.of(copies) } }

test "a shared resource is listed alone, and private ones in pairs" {
  edges = [(0, 2), (1, 2), (0, 3), (1, 4)].map(((from, to)) => Edge { from, to })
  expect listed(edges, [needing(1, [0, 1])])
    == Listed { singles: [2], pairs: [(0, 1), (0, 4), (1, 3), (3, 4)] }
}

test "a failure point of one role is in no pair for another" {
  expect listed([], [needing(1, [0]), needing(1, [0, 1])]) == Listed { singles: [0], pairs: [] }
}

test "a role that's short already doesn't hide the pairs of another" {
  expect listed([], [needing(2, [0]), needing(1, [0, 1])])
    == Listed { singles: [], pairs: [(0, 1)] }
}
