// What the tool should say of a drawn machine, worked out slowly from README.md and NOTES.md. It
// calls none of the tool's code, and knows a resource by its label.
import ./drawn { Machine, Pipe, pids, title }
import ./fake_proc { End, pipe_path }

pub data Fact { from: Text, to: Text, statement: Text, source: Text, way: Way = :other }

// Whether the reliance is on a pipe that's read or its writer, or on one that's written or its
// reader.
pub type Way = input | output | other

type Pattern = whole(Text) | starting(Text) | ending(Text) | containing(Text)

fn Pattern.written(self) -> Text {
  match self {
    :whole(text) => text
    :starting(text) => "{text}*"
    :ending(text) => "*{text}"
    :containing(text) => "*{text}*"
  }
}

fn Pattern.matches(self, statement: Str) -> Bool {
  match self {
    :whole(text) => statement == text
    :starting(text) => statement.starts_with(text)
    :ending(text) => statement.ends_with(text)
    :containing(text) => statement.contains(text)
  }
}

pub type Model { machine: Machine, patterns: List<Pattern> = [], pub facts: List<Fact> = [] }

// The machine has to be installed, since a pipe is known by its inode.
pub fn Model.of(machine: Machine) -> Model {
  var model = Model.unstruck(machine)
  whole = Model.unstruck(Machine { ..machine, all_pipes: true })
  model.patterns = machine.strikes.filter_map(strike => whole.pattern(strike))
  if not machine.all_pipes { model.drop_inputs_of_loggers() }
  model
}

fn Model.unstruck(machine: Machine) -> Model {
  var model = Model { machine }
  for slot in 0..pids.size { model.add_process(slot) }
  for at, held in machine.pipe_ends {
    source = "{machine.entry(held.holder)}/fd/{drawn.pipe_descriptor(at)}"
    if held.end != :writing { model.add_pipe(held.holder, held.pipe, :input, source) }
    if held.end != :reading { model.add_pipe(held.holder, held.pipe, :output, source) }
  }

  model
}

fn Model.pattern(self, strike: drawn.Strike) -> Pattern? {
  match strike {
    :all(verb) => :containing(verb.words)
    :all_by(slot) => :starting(title(slot))
    :all_on(slot) => :ending(title(slot))
    :on_pipes => :ending(pipe_path)
    :one(_) if @facts.is_empty() => none
    :one(at) => :whole(@facts[Int(at) % @facts.size].statement)
  }
}

pub fn Model.plan(self) -> Text { @machine.plan(@strikes()) }
pub fn Model.strikes(self) -> List<Text> { @patterns.map(pattern => pattern.written()) }

pub fn Model.is_struck(self, fact: Fact) -> Bool {
  @patterns.any(pattern => pattern.matches(fact.statement))
}

fn slots() -> List<Int> { List.filled_by(pids.size, slot => slot) }
fn process(slot: Int) -> Text { "process {title(slot)}" }

fn Model.add(edit self, from: Str, to: Str, statement: Str, source: Str, way: Way = :other) {
  @facts.push(Fact { from, to, statement, source, way })
}

fn Model.add_process(edit self, slot: Int) {
  held = @machine.processes[slot]
  folder = @machine.entry(slot)
  if @machine.parent(slot) is some(above) {
    statement = "{title(slot)} is a child of {title(above)}"
    @add(process(slot), process(above), statement, "/proc/{pids[slot]}/stat")
  }

  for number, file in held.open {
    @add_file(slot, "has open", "file", file.path, file.disk, "{folder}/fd/{number}")
  }

  for file in held.maps() {
    verb = if held.program == file { "runs" } else { "maps" }
    @add_file(slot, verb, "file", file.path, file.disk, "{folder}/maps")
  }

  if held.folder is some(place) {
    @add_file(slot, "works in", "folder", place.path, place.disk, "{folder}/cwd")
  }

  if held.container is some(box) {
    @add_file(slot, "maps", "file", "{box.point}/app", box.point, "{folder}/maps")
    for disk in [box.lower, box.upper] {
      (overlay, below) = ("file system {box.point}", "file system {disk}")
      @add(overlay, below, "{overlay} has a layer on {below}", "/proc/*/mountinfo, mount 9")
    }
  }
}

fn Model.add_file(edit self, slot: Int, verb: Str, noun: Str, path: Str, disk: Str, source: Str) {
  @add(process(slot), "{noun} {path}", "{title(slot)} {verb} {path}", source)
  @add("{noun} {path}", "file system {disk}", "{path} is on file system {disk}", source)
}

fn pipe_label(pipe: Pipe) -> Text { "pipe {fake_proc.pipe_inode(pipe.name)}" }

// Who holds any end of the pipe but `except`.
fn Model.holders(self, pipe: Pipe, except: End?) -> List<Int> {
  ends = @machine.pipe_ends.filter(held => held.pipe == pipe and held.end != except)
  ends.map(held => Int(held.holder))
}

fn Model.add_pipe(edit self, slot: Int, pipe: Pipe, way: Way, source: Str) {
  others = @holders(pipe, none).filter(other => other != slot)
  if not others.is_empty() and others.all(other => @supervises(slot, other)) { return }

  (verb, done) = if way == :input { ("reads from", "written") } else { ("writes to", "read") }
  statement = "{title(slot)} {verb} {pipe_path}"
  @add(process(slot), pipe_label(pipe), statement, source, way)
  @add(pipe_label(pipe), "file system /shared", "{pipe_path} is on file system /shared", source)
  for other in @holders(pipe, except: if way == :input { End.reading } else { End.writing }) {
    if other == slot or @supervises(slot, other) { continue }
    whole = "{statement}, {done} by {title(other)}"
    @add(process(slot), process(other), whole, "{source} and {@machine.entry(other)}/fd", way)
  }
}

// One branch below `slot` holds both `other` and a copy.
fn Model.supervises(self, slot: Int, other: Int) -> Bool {
  if @machine.all_pipes or @is_copy(slot) { return false }

  slots().any(child => {
    branch = slots().filter(below => below == child or @is_below(below, child))
    @machine.parent(child) == slot and branch.has(other) and branch.any(below => @is_copy(below))
  })
}

// A process only takes output if every chain from a copy to it passes through some output.
fn Model.drop_inputs_of_loggers(edit self) {
  var upstream = Set<Text>()
  for slot in slots().filter(slot => @is_copy(slot)) {
    upstream.add_all(@reached(process(slot), @facts.filter(fact => fact.way != :output)))
  }

  @facts.retain(fact => fact.way != :input or upstream.has(fact.from))
}

// The resource, and all that it needs.
fn Model.needs(self, start: Str) -> Set<Text> { @reached(start, @facts) }

fn Model.reached(self, start: Str, facts: [Fact]) -> Set<Text> {
  counting = facts.filter(fact => not @is_struck(fact))
  var found = Set<Text>()
  found.add(start)
  while counting.first_where(fact => found.has(fact.from) and not found.has(fact.to))
      is some(next) {
    found.add(next.to)
  }

  found
}

fn Model.is_copy(self, slot: Int) -> Bool { @machine.roles().any(role => role.copies().has(slot)) }

fn Model.relied_on(self) -> Set<Text> {
  var found = Set<Text>()
  for slot in 0..pids.size {
    if @is_copy(slot) { found.add_all(@needs(process(slot))) }
  }

  found
}

// What --graph lists: each statement and whether it's struck out, sorted.
pub fn Model.listed(self) -> List<(Text, Bool)> {
  relied_on = @relied_on()
  facts = @facts.filter(fact => relied_on.has(fact.from))
  distinct = Set.of(facts.map(fact => Fact { ..fact, source: "" }))
  distinct.map(fact => (fact.statement, @is_struck(fact))).sorted()
}

pub data Outages { singles: List<Text>, pairs: List<(Text, Text)> }

pub fn Model.outages(self) -> Outages {
  needs = List.filled_by(pids.size, slot => @needs(process(slot)))
  resources = @relied_on().keys().sorted()
  singles = resources.filter(a => is_outage(@machine, needs, a, a))
  others = resources.filter(a => not singles.has(a))
  var pairs = List<(Text, Text)>()
  for at, a in others {
    for b in others[at + 1..] {
      if is_outage(@machine, needs, a, b) { pairs.push((a, b)) }
    }
  }

  Outages { singles, pairs }
}

fn is_outage(machine: Machine, needs: [Set<Text>], a: Str, b: Str) -> Bool {
  machine.roles().any(role => {
    role.copies().count(slot => not needs[slot].has(a) and not needs[slot].has(b)) < role.needs()
  })
}

fn Model.is_below(self, slot: Int, ancestor: Int) -> Bool {
  @machine.parent(slot) is some(above) and (above == ancestor or @is_below(above, ancestor))
}

// The supervisors that one role's copy relies on, and that lose a reliance to the other role.
pub fn Model.doubted_supervisors(self) -> List<Text> {
  slots().filter(slot => @machine.roles().any(role => @loses_reliance(slot, role))).map(title)
}

fn Model.loses_reliance(self, slot: Int, role: drawn.Role) -> Bool {
  Model.unstruck(@machine.with_only(role)).facts.any(fact => {
    if fact.from != process(slot) or @facts.has(fact) or @is_struck(fact) { return false }

    // A logger's inputs are left out whatever the roles are.
    links = @facts.filter(link => fact.way != :input or link.way != :output)
    role.copies().any(named => @reached(process(named), links).has(fact.from))
  })
}

pub fn Model.has_warning(self) -> Bool {
  if not @doubted_supervisors().is_empty() { return true }

  has_worker =
    @machine.roles().any(role => role.named.any(a => role.named.any(b => @is_below(a, b))))
  has_worker or @machine.pipe_ends.any(held => {
    is_one_ended = held.end != :both and @holders(held.pipe, except: held.end).is_empty()
    is_one_ended and @relied_on().has(pipe_label(held.pipe))
  })
}
