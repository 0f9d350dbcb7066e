// Finds the strikes that match only because of the name that was seen first.
//
// A file or a file system may have several names, and its own reliances are worded with the first.
// That may be another role's name for it, so adding a role can make a strike hide a failure.
import ./ledger { Ledger }
import ./reliance { ResourceId }

pub type Aliases { names: Map<ResourceId, List<Text>> = Map() }

pub fn Aliases.new() -> Aliases { Aliases {} }

pub fn Aliases.add(edit self, id: ResourceId, name: Str) {
  @names.get_or_insert(id, []).push_unique(name)
}

// Returns a warning for each other wording of a struck reliance that no strike matches.
pub fn Aliases.warnings(self, made: Ledger) -> List<(ResourceId, Text)> {
  var warnings = List<(ResourceId, Text)>()
  for id, subjects in @names {
    for reliance in made.graph.resources[id].reliances {
      objects = @names.get(reliance.target) else continue
      if not reliance.is_struck or subjects.size + objects.size == 2 { continue }

      verb = reliance.statement.strip_prefix(subjects[0])?.strip_suffix(objects[0])
        else panic("a statement has the first names")
      wordings = subjects.flat_map(subject => objects.map(object => "{subject}{verb}{object}"))
      for wording in wordings.filter(wording => not made.is_struck(wording)) {
        warnings.push((id, "{doubt}: {wording}"))
      }
    }
  }

  warnings
}

const doubt = "a strike matches only because of the name that was seen first, and wouldn't match"
