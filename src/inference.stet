// Turns what was seen of the machine into a graph of possible reliance.
import ./machine { Pid, Processes }
import ./reliance { Graph, Reliance, Resource, ResourceId }

type Builder {
  graph: Graph = Graph {},
  process_ids: Map<Pid, ResourceId> = Map(),
  unvisited: Deque<Pid> = Deque(),
}

// Returns all that the copies may rely on, and the id of each process in that graph.
pub fn infer(processes: Processes, copies: Set<Pid>) -> (Graph, Map<Pid, ResourceId>) {
  var builder = Builder {}
  for pid in copies { _ = builder.process_id(processes, pid) }
  while builder.unvisited.pop_front() is some(pid) { builder.add_parent(processes, pid) }
  (builder.graph, builder.process_ids)
}

fn Builder.process_id(edit self, processes: Processes, pid: Pid) -> ResourceId {
  if @process_ids.get(pid) is some(id) { return id }

  id = @graph.resources.size
  title = machine.title(processes, pid)
  @graph.resources.push(Resource { label: "process {title}" })
  @process_ids[pid] = id
  if processes.has(pid) {
    @unvisited.push_back(pid)
  } else {
    @graph.resources[id].blind_spots.push("{title} can't be seen, so nor can what it relies on")
  }

  id
}

fn Builder.add_parent(edit self, processes: Processes, pid: Pid) {
  process = processes[pid]
  if process.parent == 0 { return }

  target = @process_id(processes, process.parent)
  @graph.resources[@process_ids[pid]].reliances.push(Reliance {
    target,
    statement: "{process.title()} is a child of {machine.title(processes, process.parent)}",
    source: "/proc/{pid}/stat",
  })
}
