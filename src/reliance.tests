import ./graphs { Edge, Node, graph_of, lost_with, node_count }

test "a resource reaches just those whose loss would take it down" (
  edges: List<Edge>,
  start: Node,
) {
  reach = graph_of(edges).reach(start)
  for id in 0..node_count { expect reach.has(id) == lost_with(edges, [id]).has(start) }
}

test "the shortest chain is kept, and a cycle ends" {
  edges = [(0, 1), (1, 2), (2, 0), (2, 3), (0, 3)].map(((from, to)) => Edge { from, to })
  reach = graph_of(edges).reach(0)
  expect reach[3] == Arrival { link: ChainLink { from: 0, index: 1 }, distance: 1 }
  expect reach[0] == Arrival { link: none, distance: 0 }
}
