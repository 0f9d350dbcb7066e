// Small graphs for the tests of other modules.
import ./reliance { Graph, Reliance, Resource }

pub const node_count = 7

pub type Node = Int where 0 <= it < node_count
pub data Edge { from: Node, to: Node, is_struck: Bool = false }

pub fn graph_of(edges: [Edge]) -> Graph {
  var graph = Graph { resources: List.filled_by(node_count, id => Resource { label: "r{id}" }) }
  for edge in edges {
    graph.resources[edge.from].reliances.push(Reliance {
      target: edge.to,
      statement: "r{edge.from} needs r{edge.to}",
      source: "test",
      is_struck: edge.is_struck,
    })
  }

  graph
}

// A slow model of a failure: removes the resources, and lets the loss spread until it stops.
pub fn lost_with(edges: [Edge], removed: [Int]) -> Set<Int> {
  var lost = Set.of(removed)
  for _ in 0..node_count {
    for edge in edges {
      if not edge.is_struck and lost.has(edge.to) { lost.add(edge.from) }
    }
  }

  lost
}
