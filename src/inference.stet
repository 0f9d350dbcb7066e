// Builds the graph of possible reliance, working outward from the copies. This module visits each
// process, and hands what it finds to file_reliances, pipe_reliances and call_reliances.
import ./agenda { Side }
import ./call_reliances { Vantage }
import ./calls
import ./connections { Network }
import ./descriptor_index { DescriptorIndex }
import ./file_reliances { FileRecorder, statement_of }
import ./graph_builder { Builder, continues, is_needed }
import ./ledger { Ledger }
import ./machine { Details, Holding, Pid, Processes }
import ./partners { PartnerFilter }
import ./pipe_reliances
import ./plan { Accept, Strike }
import ./reliance { ResourceId }
import ./roster { Role }
import ./survey { Survey }

// What's known of the machine, and carried from one visit to the next.
type Explorer { survey: read Survey, network: Network, index: DescriptorIndex, files: FileRecorder }

// The graph has the process's reliance on its parent, or says that the process can't be seen.
spec fn is_followed(made: Ledger, processes: Processes, pid: Pid) -> Bool {
  id = made.ids.get(:process(pid)) else return false
  resource = made.graph.resources.get(id) else return false
  process = processes.get(pid) else return resource.blind_spots.size > 0
  process.parent == 0 or any reliance in resource.reliances {
    made.ids.get(:process(process.parent)) == reliance.target
  }
}

proof fn stays_followed(before: Ledger, after: Ledger, processes: Processes, pid: Pid) {
  require ledger.extends(after, before)
  claim if is_followed(before, processes, pid) { is_followed(after, processes, pid) }
}

// Returns the copies, and all that they may rely on.
pub fn infer(
  seen: Survey,
  take index: DescriptorIndex,
  filter: PartnerFilter,
  roles: [Role],
  strikes: [Strike],
  accepts: [Accept],
) -> Ledger {
  claim if succeeds { result.strikes == strikes }

  // The search starts at every copy, and no strike stops it at a process that's still relied on.
  claim if succeeds {
    every pid in filter.copies { is_followed(result, seen.processes, pid) }
  }

  claim if succeeds {
    every identity, id in result.ids {
      if identity is :process(pid) and is_needed(result.graph, id) {
        is_followed(result, seen.processes, pid)
      }
    }
  }

  var builder = Builder.new(seen.processes, filter, strikes)
  var explorer = Explorer {
    survey: seen,
    network: Network.scan(),
    index,
    files: FileRecorder.new(seen, roles),
  }

  while builder.next_to_visit() is some((pid, side)) {
    invariant every named in filter.copies { builder.agenda.has(named) }
    invariant every done in builder.agenda.visited {
      is_followed(builder.ledger, seen.processes, done)
    }

    // A visit only adds to the ledger, so the earlier processes stay followed.
    spec before = builder.ledger
    explorer.visit(edit builder, pid, side)
    prove every done in builder.agenda.visited {
      if is_followed(before, seen.processes, done) {
        is_followed(builder.ledger, seen.processes, done)
      }
    } by {
      stays_followed(before, builder.ledger, seen.processes, done)
    }
  }

  for (id, warning) in explorer.doubts_between(builder, roles, accepts) {
    invariant every done in builder.agenda.visited {
      is_followed(builder.ledger, seen.processes, done)
    }

    builder.warn(id, warning)
  }

  builder.finish()
}

// The roles share one graph, which may lack a reliance or a name that one of them would have alone.
fn Explorer.doubts_between(
  self,
  builder: Builder,
  roles: [Role],
  accepts: [Accept],
) -> List<(ResourceId, Text)> {
  if roles.size < 2 { return [] }
  builder.relays.warnings(builder.filter, roles, builder.ledger)
    + @files.names.warnings_about_strikes(builder.ledger)
    + @files.names.warnings_about_accepts(accepts, roles, builder.ledger)
}

fn Explorer.visit(edit self, edit builder: Builder, pid: Pid, side: Side) {
  claim continues(builder, old builder)
  claim if succeeds { is_followed(builder.ledger, builder.processes, pid) }

  id = builder.record_process(pid)
  title = builder.title(pid)
  process = builder.processes.get(pid) else {
    builder.warn(id, "{title} can't be seen, so nor can what it relies on")
    return
  }

  if process.parent != 0 {
    statement = "{title} is a child of {builder.title(process.parent)}"
    builder.assume_on_process(id, process.parent, side, statement, "/proc/{pid}/stat")
  }

  details = @survey.examine(process)
  found = calls.follow(process, details.sockets, edit @network, edit @index)
  @record_details(edit builder, pid, side, details)

  // This comes last, since looking for a pipe's partners may show that the index is incomplete.
  is_complete = @index.is_complete and @network.is_complete
  vantage = Vantage { own_namespace: @network.own_namespace, is_complete }
  call_reliances.record(edit builder, pid, found, vantage)
}

fn Explorer.record_details(
  edit self,
  edit builder: Builder,
  pid: Pid,
  side: Side,
  details: Details,
) {
  claim continues(builder, old builder)

  // Nothing that the survey reports is dropped, apart from the pipes that don't count.
  claim builder.ledger.ids.get(:process(pid)) is some(id)
    and are_recorded(builder.ledger, id, details.blind_spots, details.holdings)

  id = builder.record_process(pid)
  title = builder.title(pid)
  for at, reason in details.blind_spots {
    invariant are_recorded(builder.ledger, id, details.blind_spots[..at], [])

    builder.warn(id, reason)
  }

  for at, holding in details.holdings {
    invariant builder.ledger.ids.get(:process(pid)) == id
    invariant are_recorded(builder.ledger, id, details.blind_spots, details.holdings[..at])

    if holding.kind is :pipe {
      pipe_reliances.record(edit builder, edit @files, edit @index, pid, side, holding)
    } else {
      _ = @files.assume_on_file(edit builder, id, holding, statement_of(title, holding))
    }
  }
}

spec fn are_recorded(made: Ledger, id: ResourceId, reasons: [Text], holdings: [Holding]) -> Bool {
  resource = made.graph.resources.get(id) else return false
  (every reason in reasons { resource.blind_spots.has(reason) }) and every holding in holdings {
    holding.kind is :pipe
      or any reliance in resource.reliances { made.ids.get(:file(holding.key)) == reliance.target }
  }
}
