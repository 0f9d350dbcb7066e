// What the tool should say of a drawn machine, worked out slowly from README.md and NOTES.md. It
// calls none of the tool's code, and knows a resource by its label.
import ./drawn { DrawnRole, Machine, Pipe, pids, title }
import ./drawn_calls { Call, Network }
import ./fake_proc { PipeMode, pipe_path }
import ./fake_sockets

pub data Fact { from: Text, to: Text, statement: Text, source: Text, way: Way = :other }

// Whether the reliance is on a pipe that's read or its writer, or on one that's written or its
// reader, or on an address that's called or its server.
pub type Way = input | output | call | other

type Pattern = whole(Text) | starting(Text) | ending(Text) | containing(Text)

fn Pattern.written(self) -> Text {
  match self {
    :whole(text) => text
    :starting(text) => "{text}*"
    :ending(text) => "*{text}"
    :containing(text) => "*{text}*"
  }
}

fn Pattern.matches(self, statement: Str) -> Bool {
  match self {
    :whole(text) => statement == text
    :starting(text) => statement.starts_with(text)
    :ending(text) => statement.ends_with(text)
    :containing(text) => statement.contains(text)
  }
}

pub type Model {
  machine: Machine,
  network: Network,
  patterns: List<Pattern> = [],
  pub facts: List<Fact> = [],
}

// The machine has to be installed, since a pipe is known by its inode.
pub fn Model.of(machine: Machine, network: Network = Network {}) -> Model {
  var model = Model.unstruck(machine, network)
  whole = Model.unstruck(Machine { ..machine, all_pipes: true }, network)
  model.patterns = machine.strikes.filter_map(strike => whole.pattern(strike))
  if network.strike is some(strike) { model.patterns.push(:containing(strike.words)) }
  if not machine.all_pipes { model.drop_inputs_of_loggers() }
  model.add_hosts()
  model
}

fn Model.unstruck(machine: Machine, network: Network) -> Model {
  var model = Model { machine, network }
  for slot in 0..pids.size { model.add_process(slot) }
  for at, held in machine.pipe_ends {
    source = "{machine.entry(held.holder)}/fd/{drawn.pipe_descriptor(at)}"
    if held.end != :writing { model.add_pipe(held.holder, held.pipe, :input, source) }
    if held.end != :reading { model.add_pipe(held.holder, held.pipe, :output, source) }
  }

  for at, call in network.calls {
    for holder, slot in call.callers.slots() {
      model.add_call(
        slot,
        call,
        "{machine.entry(slot)}/fd/{drawn_calls.call_descriptor(at, holder)}",
      )
    }
  }

  model
}

fn Model.pattern(self, strike: drawn.Strike) -> Pattern? {
  match strike {
    :all(verb) => :containing(verb.words)
    :all_by(slot) => :starting(title(slot))
    :all_on(slot) => :ending(title(slot))
    :on_pipes => :ending(pipe_path)
    :one(_) if @facts.is_empty() => none
    :one(at) => :whole(@facts[Int(at) % @facts.size].statement)
  }
}

pub fn Model.plan(self) -> Text { @machine.plan(@strikes()) }
pub fn Model.strikes(self) -> List<Text> { @patterns.map(pattern => pattern.written()) }

pub fn Model.is_struck(self, fact: Fact) -> Bool { @is_matched(fact.statement) }

fn Model.is_matched(self, statement: Str) -> Bool {
  @patterns.any(pattern => pattern.matches(statement))
}

fn slots() -> List<Int> { List.filled_by(pids.size, slot => slot) }
fn process(slot: Int) -> Text { "process {title(slot)}" }

fn Model.add(edit self, from: Str, to: Str, statement: Str, source: Str, way: Way = :other) {
  @facts.push(Fact { from, to, statement, source, way })
}

fn Model.add_process(edit self, slot: Int) {
  held = @machine.processes[slot]
  folder = @machine.entry(slot)
  if @machine.parent(slot) is some(above) {
    statement = "{title(slot)} is a child of {title(above)}"
    @add(process(slot), process(above), statement, "/proc/{pids[slot]}/stat")
  }

  for number, file in held.open {
    @add_file(slot, "has open", "file", file.path, file.disk, "{folder}/fd/{number}")
  }

  for file in held.maps() {
    verb = if held.program == file { "runs" } else { "maps" }
    @add_file(slot, verb, "file", file.path, file.disk, "{folder}/maps")
  }

  if held.folder is some(place) {
    @add_file(slot, "works in", "folder", place.path, place.disk, "{folder}/cwd")
  }

  if held.container is some(box) {
    @add_file(slot, "maps", "file", "{box.point}/app", box.point, "{folder}/maps")
    for disk in [box.lower, box.upper] {
      (overlay, below) = ("file system {box.point}", "file system {disk}")
      @add(overlay, below, "{overlay} has a layer on {below}", "/proc/*/mountinfo, mount 9")
    }
  }
}

fn Model.add_file(edit self, slot: Int, verb: Str, noun: Str, path: Str, disk: Str, source: Str) {
  @add(process(slot), "{noun} {path}", "{title(slot)} {verb} {path}", source)
  @add("{noun} {path}", "file system {disk}", "{path} is on file system {disk}", source)
}

fn pipe_label(pipe: Pipe) -> Text { "pipe {fake_proc.pipe_inode(pipe.name)}" }

// Who holds any end of the pipe but `except`.
fn Model.holders(self, pipe: Pipe, except: PipeMode?) -> List<Int> {
  ends = @machine.pipe_ends.filter(held => held.pipe == pipe and held.end != except)
  ends.map(held => Int(held.holder))
}

fn Model.add_pipe(edit self, slot: Int, pipe: Pipe, way: Way, source: Str) {
  others = @holders(pipe, none).filter(other => other != slot)
  if not others.is_empty() and others.all(other => @supervises(slot, other)) { return }

  (verb, done) = if way == :input { ("reads from", "written") } else { ("writes to", "read") }
  statement = "{title(slot)} {verb} {pipe_path}"
  @add(process(slot), pipe_label(pipe), statement, source, way)
  @add(pipe_label(pipe), "file system /shared", "{pipe_path} is on file system /shared", source)
  for other in @holders(
    pipe,
    except: if way == :input { PipeMode.reading } else { PipeMode.writing },
  ) {
    if other == slot or @supervises(slot, other) { continue }
    whole = "{statement}, {done} by {title(other)}"
    @add(process(slot), process(other), whole, "{source} and {@machine.entry(other)}/fd", way)
  }
}

fn Model.address_label(self, call: Call) -> Text {
  namespace = @network.namespace_of(call)
  if namespace == :host or not call.host.is_loopback { return "address {call.address()}" }
  "address {call.address()} (network namespace {fake_sockets.namespace_number(namespace.name)})"
}

fn call_statement(slot: Int, call: Call) -> Text { "{title(slot)} calls {call.address()}" }

fn is_remote(call: Call) -> Bool {
  call.far == :absent and not call.host.is_loopback and not call.is_from_host
}

fn Model.add_call(edit self, slot: Int, call: Call, source: Str) {
  others = call.servers().filter(other => other != slot)
  needed = others.filter(other => not @supervises(slot, other))
  if needed.is_empty() and not others.is_empty() { return }

  statement = call_statement(slot, call)
  @add(process(slot), @address_label(call), statement, source, :call)
  for other in needed {
    whole = "{statement}, served by {title(other)}"
    @add(process(slot), process(other), whole, "{source} and {@machine.entry(other)}/fd", :call)
  }
}

// Only a call that counts puts an address on another machine.
fn Model.add_hosts(edit self) {
  relied_on = @relied_on()
  counting = @facts.filter(fact => relied_on.has(fact.from) and not @is_struck(fact))
  for call in @network.calls.filter(is_remote) {
    (address, host) = (@address_label(call), "host {call.host.plain}")
    for fact in counting.filter(fact => fact.to == address) {
      if call.callers.slots().any(slot => process(slot) == fact.from) {
        @add(address, host, "{call.address()} is on {host}", fact.source)
      }
    }
  }
}

// How each warning about a call begins, sorted.
pub fn Model.doubted_calls(self) -> List<Text> {
  relied_on = @relied_on()
  var doubted = Set<Text>()
  for call in @network.calls.filter(call => call.servers().is_empty() and not is_remote(call)) {
    for slot in call.callers.slots().filter(slot => relied_on.has(process(slot))) {
      statement = call_statement(slot, call)
      if not @is_matched("{statement}, served by anyone[0]") { doubted.add(statement) }
    }
  }

  if @network.unix_caller is some(slot) and relied_on.has(process(slot)) {
    words = "{title(slot)} calls an unknown Unix socket"
    if not @is_matched(words) { doubted.add(words) }
  }

  doubted.keys().sorted()
}

// `other` is a descendant of `slot` that's a copy, is above one, or is beneath a copy or a wrapper
// that's below `slot`.
fn Model.supervises(self, slot: Int, other: Int) -> Bool {
  if @machine.all_pipes or @is_copy(slot) or not @is_below(other, slot) { return false }

  @is_copy(other) or @is_above_copy(other) or slots().any(between => {
    @is_below(other, between)
      and @is_below(between, slot)
      and (@is_copy(between) or @is_wrapper(between))
  })
}

fn Model.is_above_copy(self, slot: Int) -> Bool {
  slots().any(below => @is_copy(below) and @is_below(below, slot))
}

fn Model.is_wrapper(self, slot: Int) -> Bool {
  @is_above_copy(slot)
    and @machine.roles().all(role => role.copies().count(below => @is_below(below, slot)) < 2)
}

fn Model.drop_inputs_of_loggers(edit self) {
  upstream = @upstream(slots().filter(slot => @is_copy(slot)), is_input_listed: false)
  @facts.retain(fact => fact.way != :input or upstream.has(fact.from))
}

// A process only takes output if every chain from a copy to it passes through some output, and
// through no call after that. `is_input_listed` says that the facts have only the inputs that
// count.
fn Model.upstream(self, copies: [Int], is_input_listed: Bool) -> Set<Text> {
  counting = @facts.filter(fact => not @is_struck(fact))
  var found = Set.of(copies.map(process)), upstream = Set.of(copies.map(process))
  loop {
    before = (found.size, upstream.size)
    for fact in counting {
      is_from_upstream = upstream.has(fact.from)
      if not found.has(fact.from) { continue }
      if fact.way != :input or is_from_upstream or is_input_listed { found.add(fact.to) }
      if fact.way == :call or (is_from_upstream and fact.way != :output) { upstream.add(fact.to) }
    }

    if (found.size, upstream.size) == before { return upstream }
  }
}

// The resource, and all that it needs.
fn Model.needs(self, start: Str) -> Set<Text> { @reached(start, @facts) }

fn Model.reached(self, start: Str, facts: [Fact]) -> Set<Text> {
  counting = facts.filter(fact => not @is_struck(fact))
  var found = Set<Text>()
  found.add(start)
  while counting.first_where(fact => found.has(fact.from) and not found.has(fact.to))
      is some(next) {
    found.add(next.to)
  }

  found
}

fn Model.is_copy(self, slot: Int) -> Bool { @machine.roles().any(role => role.copies().has(slot)) }

fn Model.relied_on(self) -> Set<Text> {
  var found = Set<Text>()
  for slot in 0..pids.size {
    if @is_copy(slot) { found.add_all(@needs(process(slot))) }
  }

  found
}

// What --graph lists: each statement and whether it's struck out, sorted.
pub fn Model.listed(self) -> List<(Text, Bool)> {
  relied_on = @relied_on()
  facts = @facts.filter(fact => relied_on.has(fact.from))
  distinct = Set.of(facts.map(fact => Fact { ..fact, source: "" }))
  distinct.map(fact => (fact.statement, @is_struck(fact))).sorted()
}

pub data Outages { singles: List<Text>, pairs: List<(Text, Text)> }

pub fn Model.outages(self) -> Outages {
  needs = List.filled_by(pids.size, slot => @needs(process(slot)))
  resources = @relied_on().keys().sorted()
  singles = resources.filter(a => is_outage(@machine, needs, a, a))
  others = resources.filter(a => not singles.has(a))
  var pairs = List<(Text, Text)>()
  for at, a in others {
    for b in others[at + 1..] {
      if is_outage(@machine, needs, a, b) { pairs.push((a, b)) }
    }
  }

  Outages { singles, pairs }
}

fn is_outage(machine: Machine, needs: [Set<Text>], a: Str, b: Str) -> Bool {
  machine.roles().any(role => {
    role.copies().count(slot => not needs[slot].has(a) and not needs[slot].has(b)) < role.needs()
  })
}

fn Model.is_below(self, slot: Int, ancestor: Int) -> Bool {
  @machine.parent(slot) is some(above) and (above == ancestor or @is_below(above, ancestor))
}

// The supervisors that one role's copy relies on, and that lose a reliance to the other role.
pub fn Model.doubted_supervisors(self) -> List<Text> {
  slots().filter(slot => @machine.roles().any(role => @loses_reliance(slot, role))).map(title)
}

fn Model.loses_reliance(self, slot: Int, role: DrawnRole) -> Bool {
  Model.unstruck(@machine.with_only(role), @network).facts.any(fact => {
    if fact.from != process(slot) or @facts.has(fact) or @is_struck(fact) { return false }

    // A logger's inputs are left out whatever the roles are.
    if fact.way == :input {
      return @upstream(role.copies().keys(), is_input_listed: true).has(fact.from)
    }

    role.copies().any(named => @needs(process(named)).has(fact.from))
  })
}

pub fn Model.has_warning(self) -> Bool {
  if not @doubted_supervisors().is_empty() or not @doubted_calls().is_empty() { return true }

  has_worker =
    @machine.roles().any(role => role.named.any(a => role.named.any(b => @is_below(a, b))))
  has_worker or @machine.pipe_ends.any(held => {
    is_one_ended = held.end != :both and @holders(held.pipe, except: held.end).is_empty()
    is_one_ended and @relied_on().has(pipe_label(held.pipe))
  })
}
