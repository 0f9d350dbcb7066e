// Finds the resources, and the pairs of them, whose loss would leave a role short.
import ./reliance { Reach, ResourceId }

// One running copy of a service, and all that it relies on.
pub data Spare { process: ResourceId, reach: Reach }

// A role whose copies have been followed through the graph.
pub data RoleInGraph { name: Text, needs: Size, spares: List<Spare> }

// A role that's short already is reported as that. If it took part in the search, every resource
// would be a failure point, and would hide the pairs of the other roles.
pub fn RoleInGraph.is_short(self) -> Bool { @spares.size < @needs }

// Losing `a` and `b` takes a role from enough copies to too few. For one resource, pass it twice.
pub spec fn is_fatal(roles: [RoleInGraph], a: ResourceId, b: ResourceId) -> Bool {
  any role in roles { survivors(role, a, b) < role.needs <= role.spares.size }
}

spec fn survivors(role: RoleInGraph, a: ResourceId, b: ResourceId) -> Int {
  role.spares.count(spare => not spare.reach.has(a) and not spare.reach.has(b))
}

// For each role, whether each of its spares is lost along with some resource.
pub type Effect = List<List<Bool>>

// Resources with the same effect form a group. Two copies that have a hundred files each make ten
// thousand pairs of files, but only one pair of groups.
pub type GroupId = Size

pub data Findings {
  group_of: List<GroupId>,  // by resource
  effects: List<Effect>,    // by group
  singles: List<GroupId>,
  pairs: List<(GroupId, GroupId)>,  // the lower id comes first
}

pub spec fn lists_single(findings: Findings, a: ResourceId) -> Bool {
  findings.singles.has(findings.group_of[a])
}

spec fn lists_pair(findings: Findings, a: ResourceId, b: ResourceId) -> Bool {
  findings.pairs.has((findings.group_of[a], findings.group_of[b]))
    or findings.pairs.has((findings.group_of[b], findings.group_of[a]))
}

// Just the right resources are listed alone, and just the right pairs.
pub spec fn is_exact(findings: Findings, roles: [RoleInGraph], resource_count: Size) -> Bool {
  findings.group_of.size == resource_count
    and (every a in 0..resource_count { lists_single(findings, a) == is_fatal(roles, a, a) })
    and every a in 0..resource_count {
      every b in 0..resource_count {
        lists_pair(findings, a, b)
          == (is_fatal(roles, a, b) and not is_fatal(roles, a, a) and not is_fatal(roles, b, b))
      }
    }
}

// The report describes each listed group by its effect, and adds up the groups' sizes. So each has
// to have members, which all have that effect, and nothing may be listed twice.
pub spec fn is_well_grouped(findings: Findings, roles: [RoleInGraph]) -> Bool {
  (every resource, group in findings.group_of {
    group < findings.effects.size and is_effect_of(roles, resource, findings.effects[group])
  })
    and (every group in 0..findings.effects.size { findings.group_of.has(group) })
    and (every group in findings.singles { group < findings.effects.size })
    and (every pair in findings.pairs { pair.0 < pair.1 < findings.effects.size })
    and findings.singles.all_distinct(group => group)
    and findings.pairs.all_distinct(pair => pair)
}

pub fn find(roles: [RoleInGraph], resource_count: Size) -> Findings {
  claim is_exact(result, roles, resource_count)
  claim is_well_grouped(result, roles)

  // Nothing is listed both alone and in a pair.
  claim every a in 0..resource_count {
    every b in 0..resource_count {
      if lists_single(result, a) { not lists_pair(result, a, b) }
    }
  }

  (group_of, effects) = group_by_effect(roles, resource_count)
  prove every a in 0..resource_count {
    every b in 0..resource_count {
      are_fatal(roles, effects[group_of[a]], effects[group_of[b]]) == is_fatal(roles, a, b)
        and are_fatal(roles, effects[group_of[b]], effects[group_of[a]]) == is_fatal(roles, a, b)
    }
  } by {
    // This is why it's enough to try each pair of groups.
    effects_decide(roles, a, b, effects[group_of[a]], effects[group_of[b]])
  }

  (singles, pairs) = fatal_groups(roles, effects)
  Findings { group_of, effects, singles, pairs }
}

// Returns the resources in each group.
pub fn Findings.members(self) -> List<List<ResourceId>> {
  claim result.size == @effects.size
  claim every resource, group in @group_of { group < result.size and result[group].has(resource) }
  claim every group, listed in result {
    listed.all_distinct(id => id) and every id in listed { @group_of.get(id) == group }
  }

  var members = List.filled(@effects.size, List<ResourceId>())
  for resource, group in @group_of { members[group].push(resource) }
  members
}

fn group_by_effect(roles: [RoleInGraph], resource_count: Size) -> (List<GroupId>, List<Effect>) {
  claim result.0.size == resource_count
  claim every resource, group in result.0 {
    group < result.1.size and is_effect_of(roles, resource, result.1[group])
  }

  claim every group in 0..result.1.size { result.0.has(group) }

  var group_of = List<GroupId>(), effects = List<Effect>(), known = Map<Effect, GroupId>()
  for resource in 0..resource_count {
    invariant group_of.size == resource
    invariant every key, group in known { group < effects.size and effects[group] == key }

    effect = effect_of(roles, resource)
    if not known.has(effect) {
      known[effect] = effects.size
      effects.push(effect)
    }

    group_of.push(known[effect])
  }

  (group_of, effects)
}

fn effect_of(roles: [RoleInGraph], resource: ResourceId) -> Effect {
  claim is_effect_of(roles, resource, result)

  roles.map(role => role.spares.map(spare => spare.reach.has(resource)))
}

fn fatal_groups(
  roles: [RoleInGraph],
  effects: [Effect],
) -> (List<GroupId>, List<(GroupId, GroupId)>) {
  claim every group, effect in effects { result.0.has(group) == are_fatal(roles, effect, effect) }
  claim every first in 0..effects.size {
    every second in 0..effects.size {
      result.1.has((first, second)) == is_minimal_pair(roles, effects, first, second)
    }
  }

  claim every group in result.0 { group < effects.size }
  claim every pair in result.1 { pair.0 < pair.1 < effects.size }
  claim result.0.all_distinct(group => group) and result.1.all_distinct(pair => pair)

  is_single = effects.map(effect => leaves_short(roles, effect, effect))
  var singles = List<GroupId>(), pairs = List<(GroupId, GroupId)>()
  for first in 0..effects.size {
    invariant every group in 0..effects.size {
      singles.has(group) == (group < first and is_single[group])
    }

    if is_single[first] {
      singles.push(first)
      continue
    }

    for second in first + 1..effects.size {
      invariant every a in 0..effects.size {
        every b in 0..effects.size {
          pairs.has((a, b))
            == ((a < first or (a == first and b < second))
              and is_minimal_pair(roles, effects, a, b))
        }
      }

      if not is_single[second] and leaves_short(roles, effects[first], effects[second]) {
        pairs.push((first, second))
      }
    }
  }

  (singles, pairs)
}

fn leaves_short(roles: [RoleInGraph], first: Effect, second: Effect) -> Bool {
  claim result == are_fatal(roles, first, second)

  for at, role in roles {
    if role.shortfall(first[at], second[at]) is not none { return true }
  }

  false
}

// Returns how many copies would be left after both losses, if that makes the role short.
pub fn RoleInGraph.shortfall(self, first: [Bool], second: [Bool]) -> Size? {
  claim (result is not none) == (standing(first, second, @spares.size) < @needs <= @spares.size)
  claim if result is some(count) { count == standing(first, second, @spares.size) }

  var left: Size = 0
  for at in 0..@spares.size {
    if not first[at] and not second[at] { left += 1 }
  }

  if left < @needs and not @is_short() { left } else { none }
}

// The rest shows that searching groups gives the same answer as searching resources.

spec fn is_effect_of(roles: [RoleInGraph], resource: ResourceId, effect: Effect) -> Bool {
  effect.size == roles.size
    and every at, role in roles { marks_lost(role.spares, resource, effect[at]) }
}

spec fn marks_lost(spares: [Spare], resource: ResourceId, lost: [Bool]) -> Bool {
  lost.size == spares.size and every at, spare in spares { lost[at] == spare.reach.has(resource) }
}

// How many of the first `count` spares neither loss takes.
spec fn standing(first: [Bool], second: [Bool], count: Int) -> Int {
  if count <= 0 { return 0 }
  stands = first.get(count - 1) == false and second.get(count - 1) == false
  standing(first, second, count - 1) + if stands { 1 } else { 0 }
}

spec fn are_fatal(roles: [RoleInGraph], first: Effect, second: Effect) -> Bool {
  any at, role in roles {
    at < first.size
      and at < second.size
      and standing(first[at], second[at], role.spares.size) < role.needs <= role.spares.size
  }
}

spec fn is_minimal_pair(roles: [RoleInGraph], effects: [Effect], a: Int, b: Int) -> Bool {
  0 <= a < b < effects.size
    and are_fatal(roles, effects[a], effects[b])
    and not are_fatal(roles, effects[a], effects[a])
    and not are_fatal(roles, effects[b], effects[b])
}

// A resource's effect is all that matters about it, so any member can stand for its group.
proof fn effects_decide(
  roles: [RoleInGraph],
  a: ResourceId,
  b: ResourceId,
  first: Effect,
  second: Effect,
) {
  require is_effect_of(roles, a, first), is_effect_of(roles, b, second)
  claim are_fatal(roles, first, second) == is_fatal(roles, a, b)
  claim are_fatal(roles, second, first) == is_fatal(roles, a, b)
}
