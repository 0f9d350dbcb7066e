// Finds the strikes and the accepts that match only because of the name that was seen first.
//
// A file or a file system may have several names, and the graph has only the first. That may be
// another role's name for it, so adding a role can make a strike hide a failure, or turn a failure
// into an accepted one.
import ./ledger { Ledger }
import ./plan { Accept }
import ./reliance { Reach, ResourceId }
import ./roster { Role }

// A process sees its files and their file systems, and an overlay sees those of its layers.
pub type Viewer = process(ResourceId) | overlay(ResourceId)

// What one viewer calls a file or a file system.
pub data Sighting {
  viewer: Viewer,
  label: Text,     // for accepts, as in "file /srv/units.db"
  wording: Text?,  // for strikes, as in "/srv/units.db". It's none if no Placement could use it.
}

// How something relies on a file system. Other statements about a file use their own process's name
// for it, so only these depend on which was seen first.
pub table Placement | verb: Str {
  file              | "is on"
  overlay           | "has a layer on"
}

pub fn Placement.statement(self, subject: Str, file_system: Str) -> Text {
  "{subject} {@verb} {file_system}"
}

pub type OtherNames {
  has_several_roles: Bool,                             // with one, nothing needs to be kept
  sightings: Map<ResourceId, List<Sighting>> = Map(),  // each list is in the order seen
  placements: Map<ResourceId, Placement> = Map(),
}

pub fn OtherNames.new(roles: [Role]) -> OtherNames {
  OtherNames { has_several_roles: roles.size > 1 }
}

pub fn OtherNames.add_sighting(edit self, id: ResourceId, take sighting: Sighting) {
  if not @has_several_roles { return }

  // A process sees a file system again with each of its files.
  edit earlier = @sightings.get_or_insert(id, [])
  if earlier.last() != sighting { earlier.push(sighting) }
}

// Notes how the resource's reliances on file systems are worded.
pub fn OtherNames.add_placement(edit self, id: ResourceId, placement: Placement) {
  if @has_several_roles { @placements[id] = placement }
}

const strike_doubt =
  "a strike matches only because of the name that was seen first, and wouldn't match"

// Returns a warning for each other wording of a struck reliance that no strike matches.
pub fn OtherNames.warnings_about_strikes(self, made: Ledger) -> List<(ResourceId, Text)> {
  var warnings = List<(ResourceId, Text)>(), file_systems = Map<ResourceId, List<Text>>()
  for id, placement in @placements {
    for reliance in made.graph.resources[id].reliances {
      if not reliance.is_struck { continue }

      subjects = @wordings(id)
      objects = file_systems.get_or_insert_by(reliance.target, () => @wordings(reliance.target))
      if subjects.size == 1 and objects.size == 1 { continue }

      for subject in subjects {
        for statement in objects.map(object => placement.statement(subject, object)) {
          if not made.is_struck(statement) { warnings.push((id, "{strike_doubt}: {statement}")) }
        }
      }
    }
  }

  warnings
}

// A device that a node stands for has none.
fn OtherNames.wordings(self, id: ResourceId) -> List<Text> {
  var wordings = List<Text>()
  for sighting in @sightings.get(id) else [] {
    if sighting.wording is some(wording) { wordings.push_unique(wording) }
  }

  wordings
}

// Returns a warning for each label that isn't accepted, by which a role that was checked alone
// might report a failure that's accepted here.
pub fn OtherNames.warnings_about_accepts(
  self,
  accepts: [Accept],
  roles: [Role],
  made: Ledger,
) -> List<(ResourceId, Text)> {
  doubted = @sightings.keys().filter(id => {
    plan.is_accepted(accepts, made.graph.resources[id].label)
      and @sightings[id].any(sighting => not plan.is_accepted(accepts, sighting.label))
  })

  if doubted.is_empty() { return [] }

  var warnings = List<(ResourceId, Text)>()
  for role in roles {
    copies = role.copies.map(pid => made.ids[:process(pid)])
    reaches = copies.map(process => made.graph.reach(process))
    for id in doubted {
      is_fatal = reaches.count(reach => not reach.has(id)) < role.needs <= copies.size
      if not is_fatal { continue }

      doubt = "{made.graph.resources[id].label} is accepted by the name that was seen first"
      for label in possible_labels(@sightings[id], copies, reaches) {
        if plan.is_accepted(accepts, label) { continue }
        warnings.push(
          (id, "{doubt}, but {role.name} may know it by one that isn't accepted: {label}")
        )
      }
    }
  }

  warnings
}

// Returns the labels that might be seen first if these were the only copies.
fn possible_labels(sightings: [Sighting], copies: [ResourceId], reaches: [Reach]) -> List<Text> {
  var first_labels = Map<Viewer, Str>()
  for sighting in sightings {
    _ = first_labels.get_or_insert(sighting.viewer, sighting.label)
  }

  // The copies are examined in order, and before any other process.
  first_copy = copies.first_where(process => first_labels.has(:process(process)))
  viewers = first_labels.keys().filter(viewer => match viewer {
    :overlay(_) => true  // Its layers are seen only once, so that might have been for any role.
    :process(id) if first_copy is some(process) => id == process
    :process(id) => reaches.any(reach => reach.has(id))
  })

  viewers.map(viewer => "{first_labels[viewer]}")
}
