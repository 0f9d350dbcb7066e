// Everything that a run concludes.
import glob
import ./failures { Findings, RoleInGraph, Spare }
import ./ledger { Ledger }
import ./plan { Accept, Strike }
import ./reliance { Graph, Reliance, ResourceId }
import ./roster { Roster }

pub type Assessment {
  pub readonly graph: Graph,
  pub readonly strikes: List<Strike>,
  pub readonly accepts: List<Accept>,
  pub readonly roles: List<RoleInGraph>,
  pub readonly findings: Findings,
  pub readonly accepted: Set<ResourceId>,  // these stay in `findings`, and so out of its pairs
  pub readonly warnings: List<Text>,
}
  claim ledger.are_strikes_applied(@graph, @strikes)

  // No process is counted twice in a role.
  claim every role in @roles { role.spares.all_distinct(spare => spare.process) }

  // Each spare's reach comes from this graph, and the findings come from those spares.
  claim every role in @roles {
    every spare in role.spares { reliance.is_reach_of(@graph, spare.process, spare.reach) }
  }
  claim failures.is_exact(@findings, @roles, @graph.resources.size)
  claim failures.is_well_grouped(@findings, @roles)

  // What's accepted is just the single failures whose own labels match.
  claim every id in @accepted { id < @graph.resources.size }
  claim every id, resource in @graph.resources {
    @accepted.has(id)
      == (failures.is_fatal(@roles, id, id) and is_matched(@accepts, resource.label))
  }

  // What couldn't be seen is reported, if any copy relies on it.
  claim every id, resource in @graph.resources {
    if is_relied_on(@roles, id) {
      every spot in resource.blind_spots { @warnings.has(spot) }
    }
  }

spec fn is_matched(accepts: [Accept], label: Str) -> Bool {
  any accept in accepts { glob.matches_wildcard(accept.pattern, label) }
}

// `nothing_flagged` doesn't show that the copies are independent. There may be pairs, accepted
// failures, or reliances that the tool doesn't look for.
pub table Verdict | exit_code: u8 {
  nothing_flagged | 0
  exposed         | 1
  uncertain       | 3
}

pub fn Assessment.of(inferred: Ledger, named: Roster, accepts: [Accept]) -> Assessment {
  claim identical(result.graph, inferred.graph) and result.strikes == inferred.strikes
  claim result.accepts == accepts
  claim every warning in named.warnings { result.warnings.has(warning) }
  claim every warning in result.warnings {
    named.warnings.has(warning) or is_blind_spot(result.graph, result.roles, warning)
  }

  claim result.roles.size == named.roles.size
  claim every at, role in named.roles {
    result.roles[at].needs == role.needs
      and result.roles[at].spares.size == role.copies.size
      and every place, pid in role.copies.keys() {
        inferred.ids.get(:process(pid)) == result.roles[at].spares[place].process
      }
  }

  graph = inferred.graph
  roles = named.roles.map(role => RoleInGraph {
    name: role.name,
    needs: role.needs,
    spares: role.copies.keys().map(pid => {
      process = inferred.ids[:process(pid)]
      Spare { process, reach: graph.reach(process) }
    }),
  })

  findings = failures.find(roles, graph.resources.size)
  warnings = with_blind_spots(named.warnings, graph, roles)
  accepted = accepted_singles(graph, findings, accepts)
  Assessment { graph, strikes: inferred.strikes, accepts, roles, findings, accepted, warnings }
}

fn accepted_singles(graph: Graph, findings: Findings, accepts: [Accept]) -> Set<ResourceId> {
  claim every id in result { id < graph.resources.size }
  claim every id, resource in graph.resources {
    result.has(id) == (failures.lists_single(findings, id) and is_matched(accepts, resource.label))
  }

  singles = Set.of(findings.singles)
  var accepted = Set<ResourceId>()
  for id, resource in graph.resources {
    if singles.has(findings.group_of[id]) and plan.is_accepted(accepts, resource.label) {
      accepted.add(id)
    }
  }

  accepted
}

// Returns the resources in each group, without those that are accepted.
pub fn Assessment.unaccepted(self) -> List<List<ResourceId>> {
  claim result.size == @findings.effects.size
  claim every id, group in @findings.group_of { @accepted.has(id) or result[group].has(id) }
  claim every group, listed in result {
    every id in listed {
      @findings.group_of.get(id) == group and not @accepted.has(id)
    }
  }

  @findings.members().map(members => members.filter(id => not @accepted.has(id)))
}

fn with_blind_spots(earlier: [Text], graph: Graph, roles: [RoleInGraph]) -> List<Text> {
  claim every warning in earlier { result.has(warning) }
  claim every id, resource in graph.resources {
    if is_relied_on(roles, id) {
      every spot in resource.blind_spots { result.has(spot) }
    }
  }

  claim every warning in result { earlier.has(warning) or is_blind_spot(graph, roles, warning) }

  var warnings = Set.of(earlier)
  for id, resource in graph.resources {
    invariant every warning in earlier { warnings.has(warning) }
    invariant every done in 0..id {
      if is_relied_on(roles, done) {
        every spot in graph.resources[done].blind_spots { warnings.has(spot) }
      }
    }

    if is_relied_on(roles, id) { warnings.extend(resource.blind_spots) }
  }

  warnings.keys()
}

spec fn is_blind_spot(graph: Graph, roles: [RoleInGraph], warning: Text) -> Bool {
  any id, resource in graph.resources {
    is_relied_on(roles, id) and resource.blind_spots.has(warning)
  }
}

// Returns the reliances of all that some copy still relies on, including the struck ones.
pub fn Assessment.reliances(self) -> List<Reliance> {
  var reliances = List<Reliance>()
  for id, resource in @graph.resources {
    if is_relied_on(@roles, id) { reliances.extend(resource.reliances) }
  }

  reliances
}

fn is_relied_on(roles: [RoleInGraph], id: ResourceId) -> Bool {
  claim result == any role in roles {
    any spare in role.spares { spare.reach.has(id) }
  }

  roles.any(role => role.spares.any(spare => spare.reach.has(id)))
}

// A role is short, or one loss that no accept matches would make it so.
spec fn Assessment.is_exposed(self) -> Bool {
  (any role in @roles { role.spares.size < role.needs }) or any id, resource in @graph.resources {
    failures.is_fatal(@roles, id, id) and not is_matched(@accepts, resource.label)
  }
}

// Pairs don't count against a machine, since losing both of two copies is always one.
pub fn Assessment.verdict(self) -> Verdict {
  claim result.exit_code == if @is_exposed() { 1 } else if @warnings.is_empty() { 0 } else { 3 }

  // An all-clear is never given to a machine that one loss could leave short, unless that loss is
  // accepted, or to one with a doubt.
  claim if result.exit_code == 0 {
    @warnings.is_empty()
      and (every role in @roles { role.needs <= role.spares.size })
      and every id in 0..@graph.resources.size {
        @accepted.has(id) or not failures.is_fatal(@roles, id, id)
      }
  }

  members = @unaccepted()
  has_single = @findings.singles.any(group => not members[group].is_empty())
  if has_single or @roles.any(role => role.is_short()) { return :exposed }
  if @warnings.is_empty() { :nothing_flagged } else { :uncertain }
}
