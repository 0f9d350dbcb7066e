// The graph of possible reliance, and what can be reached in it.

// A resource's position in its Graph.
pub type ResourceId = Size

// `label` is how people know it, as in "file /srv/units.db". Two resources may have the same label,
// and `detail` then tells them apart.
pub data Resource {
  label: Text,
  detail: Text = "",
  reliances: List<Reliance> = [],
  blind_spots: List<Text> = [],  // reasons why it may have reliances that aren't listed
}

// An assumption that a resource is lost if `target` is.
pub data Reliance {
  target: ResourceId,
  statement: Text,  // as in "pagerd[20] is a child of runsv[10]"
  source: Text,     // the place in /proc that it was inferred from
  is_struck: Bool = false,
}

pub data Graph { resources: List<Resource> = [] }

// The last link of a shortest chain: reliance number `index` of the resource `from`.
pub data ChainLink { from: ResourceId, index: Size }

// How a resource was reached. Only the start of a search has no link.
pub data Arrival { link: ChainLink?, distance: Size }

// All that one resource relies on, directly or not, including itself.
pub type Reach = Map<ResourceId, Arrival>

pub spec fn relies_directly(graph: Graph, from: Int, to: Int) -> Bool {
  0 <= from < graph.resources.size and any reliance in graph.resources[from].reliances {
    reliance.target == to and not reliance.is_struck
  }
}

// Nothing that `reach` relies on is missing from it.
pub spec fn is_closed(graph: Graph, reach: Reach) -> Bool {
  every from, _ in reach { has_targets(graph, reach, from) }
}

spec fn has_targets(graph: Graph, reach: Reach, from: Int) -> Bool {
  0 <= from < graph.resources.size and every reliance in graph.resources[from].reliances {
    reliance.is_struck or reach.has(reliance.target)
  }
}

// Every resource but the start has a link that isn't struck out, from one that's nearer the start.
pub spec fn is_grounded(graph: Graph, start: Int, reach: Reach) -> Bool {
  every to, arrival in reach {
    match arrival.link {
      none => to == start
      some(link) => is_link_to(graph, link, to)
        and reach.get(link.from) is some(before)
        and before.distance < arrival.distance
    }
  }
}

spec fn is_link_to(graph: Graph, link: ChainLink, to: Int) -> Bool {
  link.from < graph.resources.size
    and link.index < graph.resources[link.from].reliances.size
    and graph.resources[link.from].reliances[link.index].target == to
    and not graph.resources[link.from].reliances[link.index].is_struck
}

pub spec fn is_reach_of(graph: Graph, start: ResourceId, reach: Reach) -> Bool {
  reach.has(start) and is_closed(graph, reach) and is_grounded(graph, start, reach)
}

// Searches breadth first, so that the evidence for each resource is as short as it can be.
pub fn Graph.reach(self, start: ResourceId) -> Reach {
  claim is_reach_of(self, start, result)

  var reach = Map<ResourceId, Arrival>(), queue: List<ResourceId> = [start], next = 0
  reach[start] = Arrival { link: none, distance: 0 }
  while next < queue.size {
    invariant reach.has(start) and is_grounded(self, start, reach)
    invariant every id, _ in reach { queue.has(id) }
    invariant every id in queue { reach.has(id) }
    invariant every at in 0..next { has_targets(self, reach, queue[at]) }

    from = queue[next]
    distance = reach[from].distance + 1
    for index, reliance in @resources[from].reliances {
      invariant is_grounded(self, start, reach)
      invariant reach.get(from) is some(arrival) and arrival.distance < distance
      invariant every done in @resources[from].reliances[..index] {
        done.is_struck or reach.has(done.target)
      }

      if reliance.is_struck or reach.has(reliance.target) { continue }
      reach[reliance.target] = Arrival { link: ChainLink { from, index }, distance }
      queue.push(reliance.target)
    }

    next += 1
  }

  reach
}

// Each resource in `chain` relies on the next, by a reliance that isn't struck out.
pub spec fn is_chain(graph: Graph, chain: [ResourceId], from: Int, to: Int) -> Bool {
  chain.size > 0
    and chain[0] == from
    and chain[chain.size - 1] == to
    and every at in 1..chain.size { relies_directly(graph, chain[at - 1], chain[at]) }
}

// However long a chain of reliances is, the search finds its end.
pub proof fn no_chain_is_missed(
  graph: Graph,
  start: ResourceId,
  reach: Reach,
  chain: [ResourceId],
  end: ResourceId,
) {
  require is_reach_of(graph, start, reach), is_chain(graph, chain, start, end)
  claim reach.has(end)

  if chain.size > 1 {
    no_chain_is_missed(graph, start, reach, chain[..chain.size - 1], chain[chain.size - 2])
  }
}

// The search finds nothing that has no chain of reliances behind it.
pub proof fn all_found_have_chains(graph: Graph, start: ResourceId, reach: Reach, end: ResourceId) {
  require is_reach_of(graph, start, reach), reach.has(end)
  claim is_chain(graph, chain_to(reach, end), start, end)
  decreases reach[end].distance

  if reach[end].link is some(link) { all_found_have_chains(graph, start, reach, link.from) }
}

spec fn chain_to(reach: Reach, end: ResourceId) -> [ResourceId] {
  decreases reach.get(end)?.distance else 0

  arrival = reach.get(end) else return [end]
  link = arrival.link else return [end]
  before = reach.get(link.from) else return [end]
  if before.distance < arrival.distance { chain_to(reach, link.from) + [end] } else { [end] }
}
