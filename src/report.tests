import ./graphs { Edge, Node, graph_of }

test "a group's evidence leads from every lost copy to every member" (
  edges: List<Edge>,
  copies: Set<Node>,
  members: Set<Node>,
) {
  graph = graph_of(edges)
  lost = copies.map(process => Spare { process, reach: graph.reach(process) })
  listed = members.filter(id => lost.all(spare => spare.reach.has(id)))
  var shown = List<Edge>()
  for id in listed {
    for link in evidence(lost, id, other => listed.any(member => member == other)) {
      reliance = graph.resources[link.from].reliances[link.index]
      expect not reliance.is_struck
      shown.push(Edge { from: link.from, to: reliance.target })
    }
  }

  for id in listed {
    for process in copies { expect graphs.lost_with(shown, [id]).has(process) }
  }
}
