// Finds the single failures that are accepted only because of the name that was seen first.
//
// A file or a file system may have several names, and an accept is matched against the first. That
// may be another role's name for it, so adding a role can turn a failure into an accepted one.
import ./ledger { Ledger }
import ./plan { Accept }
import ./reliance { Reach, ResourceId }
import ./roster { Role }

// The first label that a resource had for each viewer, which is a process or an overlay.
type Sightings = Map<ResourceId, Text>

pub type Labels { accepts: List<Accept>, seen: Map<ResourceId, Sightings> = Map() }

pub fn Labels.new(accepts: [Accept]) -> Labels { Labels { accepts } }

pub fn Labels.add(edit self, id: ResourceId, viewer: ResourceId, label: Str) {
  if @accepts.is_empty() { return }
  edit sightings = @seen.get_or_insert(id, Map())
  if not sightings.has(viewer) { sightings[viewer] = label }
}

// Returns a warning for each label that isn't accepted, by which a role that was checked alone
// might report a failure that's accepted here.
pub fn Labels.warnings(self, roles: [Role], made: Ledger) -> List<(ResourceId, Text)> {
  doubted = @seen.keys().filter(id => {
    @is_accepted(made.graph.resources[id].label)
      and @seen[id].any((_, label) => not @is_accepted(label))
  })

  if doubted.is_empty() { return [] }

  var warnings = List<(ResourceId, Text)>()
  for role in roles {
    copies = role.copies.map(pid => made.ids[:process(pid)])
    reaches = copies.map(process => made.graph.reach(process))
    for id in doubted {
      is_fatal = reaches.count(reach => not reach.has(id)) < role.needs <= copies.size
      if not is_fatal { continue }

      doubt = "{made.graph.resources[id].label} is accepted by the name that was seen first"
      for label in @possible_labels(id, copies, reaches).filter(label => not @is_accepted(label)) {
        warnings.push(
          (id, "{doubt}, but {role.name} may know it by one that isn't accepted: {label}")
        )
      }
    }
  }

  warnings
}

fn Labels.is_accepted(self, label: Str) -> Bool { plan.is_accepted(@accepts, label) }

// Returns the labels that might be seen first if these were the only copies. They're examined in
// order, and before any other process. An overlay's layers are seen only once, so they might be any
// role's.
fn Labels.possible_labels(
  self,
  id: ResourceId,
  copies: [ResourceId],
  reaches: [Reach],
) -> List<Text> {
  sightings = @seen[id]
  first_copy = copies.first_where(process => sightings.has(process))
  viewers = sightings.keys().filter(viewer => {
    is_overlay = @seen.has(viewer)
    is_overlay
      or if first_copy is some(process) {
        viewer == process
      } else {
        reaches.any(reach => reach.has(viewer))
      }
  })

  viewers.map(viewer => sightings[viewer])
}
