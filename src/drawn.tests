// Small machines for generated tests, and how to put one in the fake /proc.
import ./fake_proc { PipeMode }

// A parent comes earlier in this list than its children, so the ids are in no order.
pub const pids = [50, 12, 71, 33, 94, 25]

pub type Slot = Int where 0 <= it < 6

pub table File | path: Str       | disk: Str | device: Str {
  units        | "/shared/units" | "/shared" | "08:01"
  east_log     | "/east/log"     | "/east"   | "08:02"
  east_tiles   | "/east/tiles"   | "/east"   | "08:02"
  west_log     | "/west/log"     | "/west"   | "08:03"
}

pub table Folder | path: Str     | disk: Str {
  east           | "/east/spool" | "/east"
  west           | "/west/spool" | "/west"
}

// An overlay that only the container's own processes see. Each of them maps a file in it.
pub table Container | point: Str | minor: Int | lower: Str | upper: Str {
  blue              | "/blue"    | 40         | "/east"    | "/west"
  green             | "/green"   | 41         | "/west"    | "/west"
}

// How the mounts spell the folders of their layers.
pub table Route | prefix: Str {
  direct        | ""
  by_link       | "/shared/top"
  up_and_over   | "/shared/.."
}

pub type Pipe = calls | logs | alarms
pub data PipeEnd { holder: Slot, pipe: Pipe, end: PipeMode }

type Files = List<File> where it.size <= 2
type PipeEnds = List<PipeEnd> where it.size <= 8

pub data Process {
  parent: Slot?,  // wraps around to an earlier slot
  open: Files = [],
  mapped: File? = none,
  program: File? = none,
  folder: Folder? = none,
  container: Container? = none,
  has_ended_main_thread: Bool = false,
}

type Named = List<Slot> where 1 <= it.size <= 3
type Margin = Int where 0 <= it <= 1

// A process may be named twice.
pub data DrawnRole { named: Named, to_spare: Margin }

pub table Verb | words: Str {
  child        | " is a child of "
  open         | " has open "
  maps         | " maps "
  reads        | " reads from "
  writes       | " writes to "
  read_by      | ", read by "
  written_by   | ", written by "
  is_on        | " is on file system "
  layer        | " has a layer on "
}

// `one` picks a statement by its position among all that the machine has. `on_pipes` strikes
// the reliances on pipes themselves, and leaves those on their partners.
pub type Strike = all(Verb) | all_by(Slot) | all_on(Slot) | on_pipes | one(u8)

type Strikes = List<Strike> where it.size <= 3

pub data Machine {
  processes: [Process; 6],
  pipe_ends: PipeEnds,
  first: DrawnRole,
  second: DrawnRole?,
  strikes: Strikes,
  all_pipes: Bool,
  route: Route,
}

// A machine whose first process runs a copy of each of two roles. Few of the machines above have
// such a supervisor, and most of them have too much in common to earn an all-clear.
pub data Supervised {
  parents: [Slot?; 3],         // of the last three processes
  piped_to: Slot,              // holds a pipe with the supervisor
  ends: (PipeMode, PipeMode),  // the supervisor's, and that process's
  other_ends: FewPipeEnds,
  open: (Slot, Slot),  // these share a file
  spares: (Slot, Slot),
  strike: Strike?,
}

type FewPipeEnds = List<PipeEnd> where it.size <= 4

pub fn Supervised.machine(self) -> Machine {
  var processes = [
    Process { parent: none },
    Process { parent: 0 },
    Process { parent: 0 },
    Process { parent: @parents[0] },
    Process { parent: @parents[1] },
    Process { parent: @parents[2] },
  ]

  for slot in [@open.0, @open.1] { processes[slot].open = [:units] }

  supervisors_pipe: List<PipeEnd> = [
    PipeEnd { holder: 0, pipe: :calls, end: @ends.0 },
    PipeEnd { holder: 2 + @piped_to % 4, pipe: :calls, end: @ends.1 },
  ]

  Machine {
    processes,
    pipe_ends: supervisors_pipe + @other_ends,
    first: DrawnRole { named: [1, 3 + @spares.0 % 3], to_spare: 1 },
    second: DrawnRole { named: [2, 3 + @spares.1 % 3], to_spare: 1 },
    strikes: if @strike is some(strike) { [strike] } else { [] },
    all_pipes: false,
    route: :direct,
  }
}

// The number of the descriptor that's at this position in `pipe_ends`.
pub fn pipe_descriptor(at: Int) -> Int { 10 + at }

pub fn title(slot: Int) -> Text { "p[{pids[slot]}]" }

pub fn Machine.parent(self, slot: Int) -> Int? {
  if @processes[slot].parent is some(above) and slot > 0 { above % slot } else { none }
}

fn Machine.parent_pid(self, slot: Int) -> Int { @parent(slot).map(above => pids[above]) else 0 }

// The folder in /proc that shows what the process holds.
pub fn Machine.entry(self, slot: Int) -> Text {
  pid = pids[slot]
  if @processes[slot].has_ended_main_thread { fake_proc.thread_folder(pid) } else { "/proc/{pid}" }
}

pub fn Machine.roles(self) -> List<DrawnRole> { [some(@first), @second].filter_map(role => role) }

pub fn Machine.with_only(self, role: DrawnRole) -> Machine {
  Machine { ..self, first: role, second: none }
}

pub fn DrawnRole.copies(self) -> Set<Int> { Set.of(@named.map(slot => Int(slot))) }
pub fn DrawnRole.needs(self) -> Int { max(@copies().size - @to_spare, 1) }

pub fn Process.maps(self) -> List<File> { [@mapped, @program].filter_map(file => file) }

pub fn Machine.plan(self, patterns: [Text]) -> Text {
  var plan = ""
  for at, role in @roles() {
    plan.add("role r{at} needs {role.needs()}\n")
    for slot in role.named { plan.add("pid {pids[slot]}\n") }
  }

  for pattern in patterns { plan.add("strike {pattern}\n") }
  plan
}

pub fn Machine.options(self) -> Text {
  if @all_pipes { "--graph --all-pipes" } else { "--graph" }
}

pub fn Machine.install(self) {
  fake_proc.start(1, "init")
  fake_proc.write("/shared/.keep", "")
  fake_proc.link("/", Route.by_link.prefix)
  for slot, process in @processes {
    fake_proc.start(pids[slot], "p", @parent_pid(slot))
    process.install(pids[slot], @route)
  }

  for at, held in @pipe_ends {
    fake_proc.open_pipe(pids[held.holder], pipe_descriptor(at), held.pipe.name, held.end)
  }

  for slot, process in @processes {
    if process.has_ended_main_thread {
      fake_proc.end_main_thread(pids[slot], "p", @parent_pid(slot))
    }
  }
}

fn Process.install(self, pid: Int, route: Route) {
  for number, file in @open { fake_proc.open(pid, number, file.path) }
  if @folder is some(folder) { fake_proc.work_in(pid, folder.path) }

  var maps = ""
  for file in @maps() {
    fake_proc.write(file.path, "")
    maps.add("1000-2000 r--p 0 {file.device} {fake_proc.inode(file.path)} {file.path}\n")
  }

  if @program is some(file) { fake_proc.link(file.path, "/proc/{pid}/exe") }
  if @container is some(box) {
    (lower, upper) = ("{box.lower}/image", "{box.upper}/changes")
    for folder in [lower, upper] { fake_proc.write("{folder}/.keep", "") }
    layers = "lowerdir={route.prefix}{lower},upperdir={route.prefix}{upper}"
    mount = "9 0 0:{box.minor} / {box.point} rw - overlay overlay rw,{layers}"
    fake_proc.write("/proc/{pid}/mountinfo", "{fake_proc.mount_table}\n{mount}\n")
    maps.add("1000-2000 r--p 0 00:{box.minor.hex(2)} 7 {box.point}/app\n")
  }

  fake_proc.write("/proc/{pid}/maps", maps)
}
