// Everything that a run concludes.
import ./failures { Findings, Role, Spare }
import ./machine { Pid }
import ./reliance { Graph, Reliance, ResourceId }
import ./roster { Roster }

pub type Assessment {
  pub readonly graph: Graph,
  pub readonly roles: List<Role>,
  pub readonly findings: Findings,
  pub readonly warnings: List<Text>,
}

pub table Verdict | exit_code: u8 {
  independent     | 0
  exposed         | 1
  uncertain       | 3
}

pub fn Assessment.of(take graph: Graph, named: Roster, ids: Map<Pid, ResourceId>) -> Assessment {
  roles = named.roles.map(role => Role {
    name: role.name,
    needs: role.needs,
    spares: role.copies.map(pid => Spare { process: ids[pid], reach: graph.reach(ids[pid]) }),
  })

  findings = failures.find(roles, graph.resources.size)
  var warnings = Set.of(named.warnings)
  for id, resource in graph.resources {
    if is_relied_on(roles, id) { warnings.extend(resource.blind_spots) }
  }

  Assessment { graph, roles, findings, warnings: warnings.keys() }
}

// Returns the reliances of all that some copy still relies on, including the struck ones.
pub fn Assessment.reliances(self) -> List<Reliance> {
  var reliances = List<Reliance>()
  for id, resource in @graph.resources {
    if is_relied_on(@roles, id) { reliances.extend(resource.reliances) }
  }

  reliances
}

fn is_relied_on(roles: [Role], id: ResourceId) -> Bool {
  roles.any(role => role.spares.any(spare => spare.reach.has(id)))
}

// Pairs don't count against a machine, since losing both of two copies is always one.
pub fn Assessment.verdict(self) -> Verdict {
  if not @findings.singles.is_empty() or @roles.any(role => role.is_short()) { return :exposed }
  if @warnings.is_empty() { :independent } else { :uncertain }
}
