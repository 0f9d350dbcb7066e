// The graph while it's being built. Every resource and reliance is added through this module, so
// its claims hold whatever is inferred.
import addr { Addr }
import glob
import ./machine { Address, DeviceKey, FileKey, Pid }
import ./mounts { Device }
import ./plan { Strike }
import ./reliance { Graph, Reliance, Resource, ResourceId }

// What makes two sightings the same resource.
pub type Identity =
  | process(Pid)
  | file(FileKey)
  | device(DeviceKey)
  | file_system(Device)
  | address(Address)
  | host(Addr)

pub type Ledger {
  pub readonly strikes: List<Strike>,
  pub readonly graph: Graph = Graph {},
  pub readonly ids: Map<Identity, ResourceId> = Map(),
  stated: Set<(ResourceId, ResourceId, Text)> = Set(),
}
  // Different things are different resources.
  claim every _, id in @ids { id < @graph.resources.size }
  claim every first, first_id in @ids {
    every second, second_id in @ids { (first_id == second_id) == (first == second) }
  }

  claim every resource in @graph.resources {
    every reliance in resource.reliances { reliance.target < @graph.resources.size }
  }

  claim are_strikes_applied(@graph, @strikes)
  claim every key in @stated { states(@graph, key.0, key.1, key.2) }

  // Nothing that has been recorded is ever changed or taken out.
  claim every method { extends(self, old self) }

// A reliance is struck out exactly when some strike matches its statement.
pub spec fn are_strikes_applied(graph: Graph, strikes: [Strike]) -> Bool {
  every resource in graph.resources {
    every reliance in resource.reliances {
      reliance.is_struck == is_matched(strikes, reliance.statement)
    }
  }
}

pub spec fn is_matched(strikes: [Strike], statement: Str) -> Bool {
  any strike in strikes { glob.matches_wildcard(strike.pattern, statement) }
}

// The graph has this reliance, whether or not it's struck out.
pub spec fn states(graph: Graph, from: Int, target: Int, statement: Str) -> Bool {
  0 <= from < graph.resources.size and any reliance in graph.resources[from].reliances {
    reliance.target == target and reliance.statement == statement
  }
}

pub spec fn extends(after: Ledger, before: Ledger) -> Bool {
  after.strikes == before.strikes
    and (every identity, id in before.ids { after.ids.get(identity) == id })
    and grows_into(before.graph, after.graph)
}

spec fn grows_into(before: Graph, after: Graph) -> Bool {
  before.resources.size <= after.resources.size and every id, resource in before.resources {
    resource.label == after.resources[id].label
      and resource.reliances.is_prefix_of(after.resources[id].reliances)
      and resource.blind_spots.is_prefix_of(after.resources[id].blind_spots)
  }
}

pub fn Ledger.new(strikes: [Strike]) -> Ledger {
  claim result.strikes == strikes

  Ledger { strikes }
}

pub fn Ledger.add(
  edit self,
  identity: Identity,
  take label: Text,
  take detail: Text = "",
) -> ResourceId {
  require not @ids.has(identity)
  claim @ids.get(identity) == result

  id = @graph.resources.size
  @ids[identity] = id
  @graph.resources.push(Resource { label, detail })
  id
}

// A file that's open twice is still one reliance.
pub fn Ledger.assume(edit self, from: ResourceId, target: ResourceId, statement: Str, source: Str) {
  require target < @graph.resources.size

  // The reliance counts unless a strike matches it, whatever else has been struck out.
  claim states(@graph, from, target, statement)
  claim is_matched(@strikes, statement) or reliance.relies_directly(@graph, from, target)

  key: (ResourceId, ResourceId, Text) = (from, target, statement)
  if @stated.has(key) { return }
  is_struck = @is_struck(statement)
  @graph.resources[from].reliances.push(Reliance { target, statement, source, is_struck })
  @stated.add(key)
}

pub fn Ledger.is_struck(self, statement: Str) -> Bool {
  claim result == is_matched(@strikes, statement)

  @strikes.any(strike => strike.matches(statement))
}

pub fn Ledger.add_blind_spot(edit self, id: ResourceId, reason: Str) {
  claim @graph.resources[id].blind_spots.has(reason)

  @graph.resources[id].blind_spots.push_unique(reason)
}
