// Reads all the descriptors of a process that matters, while it may be opening and closing them.
// src/descriptor_index.stet has a cheaper reading, for the rest of the machine.
//
// One pass can miss a file that's always open, if it moves from a descriptor that hasn't been read
// yet. So the descriptors are listed again and again, until each that's listed leads to the same
// file after the listing as it did before. All that's seen on the way is kept.
import system { FsError }
import unix { Metadata }
import ./links { Target }
import ./machine { FileKey, Socket, Task }
import ./proc
import ./proc_formats { DescriptorInfo }
import ./rereading

pub data Descriptor { number: Int, info: DescriptorInfo, target: Target }

// A descriptor that can't be read from only names a socket's file, whose inode is a disk's.
pub fn Descriptor.socket(self, task: Task) -> Socket? {
  if @target.file.kind is not :socket or not @info.can_read() { return none }

  source = "{task.folder()}/fd/{@number}"
  Socket { key: proc.key_of(@target.file), number: @number, mount_id: @info.mount_id, source }
}

// `keeps_changing` is true if the descriptors never held still for long enough, so that some file
// may be missing.
pub data Table { descriptors: List<Descriptor>, failures: List<FsError>, keeps_changing: Bool }

// It's `changed` if the descriptor was closed or reused before it had been read.
type Sighting = file(FileKey) | failure(FsError) | changed

type Reader {
  task: Task,
  is_wanted: fn(Metadata) -> Bool,
  found: Map<(Int, FileKey), Descriptor> = Map(),
  pipe_device: Int? = none,
  listed: List<Int> = [],
  latest: Map<Int, Sighting> = Map(),
  restless: Set<Int> = Set(),  // the numbers that have been seen to change
}

// Returns the descriptors whose files are wanted.
pub fn read(task: Task, take is_wanted: fn(Metadata) -> Bool) -> Table {
  var reader = Reader { task, is_wanted }
  is_settled = reader.settle() catch e {
    return Table { descriptors: reader.found.values(), failures: [e.reason], keeps_changing: false }
  }

  failures = reader.listed.filter_map(number => {
    if reader.latest[number] is :failure(reason) { reason } else { none }
  })

  Table { descriptors: reader.found.values(), failures, keeps_changing: not is_settled }
}

fn Reader.list(self) -> List<Int> { proc.numbers_in(proc.path(@task, "fd")) }

// A process that changes very fast may seem to hold still by chance, so once isn't enough.
const calm_listings = 12

fn Reader.settle(edit self) -> Bool {
  @listed = @list()
  _ = @are_as_before(@listed)

  var calm = 0
  for _ in 0..rereading.max_looks {
    if not @list_again() { continue }

    calm += 1
    if calm >= calm_listings
        and @are_as_before(@listed.filter(number => not @restless.has(number))) {
      return true
    }
  }

  false
}

// Returns true if the list and the restless descriptors are as before. Those only have to hold
// still during one listing, which takes far less time than reading the rest.
fn Reader.list_again(edit self) -> Bool {
  earlier = replace(edit @listed, @list())
  is_same = @listed == earlier
  if not is_same {
    @restless.add_all(Set.of(@listed).difference(Set.of(earlier)))
  }

  // They're read three times, since two files that keep swapping numbers may pass one reading.
  restless = @listed.filter(number => @restless.has(number))
  @are_as_before(restless) and is_same and @are_as_before(restless + restless)
}

const glance_interval = 16

fn Reader.are_as_before(edit self, numbers: [Int]) -> Bool {
  // A listing isn't instant either, and skips a file that moves down past it. A file that's opened
  // again gets the lowest free number, so that one gets a glance now and then.
  free = lowest_free(@listed)
  var are_same = true
  for at, number in numbers {
    if at % glance_interval == 0 { _ = @look_at(free) }

    seen = @look_at(number)
    before = @latest.get(number)
    if seen is :changed or (before is some(earlier) and earlier != seen) { @restless.add(number) }
    if seen is :changed or before != seen { are_same = false }
    @latest[number] = seen
  }

  are_same
}

fn lowest_free(sorted_numbers: [Int]) -> Int {
  var free = 0
  while sorted_numbers.get(free) == free { free += 1 }
  free
}

fn Reader.look_at(edit self, number: Int) -> Sighting {
  @add(number) catch e { :failure(e.reason) }
}

fn Reader.add(edit self, number: Int) -> Sighting {
  link = proc.path(@task, "fd/{number}")
  file = proc.follow(link) else return :changed
  key = proc.key_of(file)
  if @is_wanted(file) and not @found.has((number, key)) {
    info = links.info(@task, number, file) else return :changed
    target = links.target(@task, link, file, @pipe_device) else return :changed
    if file.kind is :pipe and file.links > 0 and target.path is none { @pipe_device = file.device }
    @found[(number, key)] = Descriptor { number, info, target }
  }

  :file(key)
}
