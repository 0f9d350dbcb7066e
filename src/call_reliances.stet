// Records the reliances on addresses, and on the servers and other machines behind them.
import ./calls { Calls, Traced }
import ./connections { Call }
import ./graph_builder { Builder, continues, leads_to }
import ./machine { Address, Namespace, Pid }
import ./partners { HeldEnd }
import ./reliance { ResourceId }
import ./unseen

// What the tool could see of the machine. `is_complete` is false if any process's descriptors or
// connections couldn't be read.
pub data Vantage { own_namespace: Namespace?, is_complete: Bool }

// Records all of one process's calls, and warns if it may have others.
pub fn record(edit builder: Builder, pid: Pid, found: Calls, vantage: Vantage) {
  claim continues(builder, old builder)

  id = builder.record_process(pid)
  for warning in unseen.other_calls(builder.ledger, pid, builder.title(pid), found) {
    invariant continues(builder, old builder)

    builder.warn(id, warning)
  }

  for traced in found.traced {
    invariant continues(builder, old builder)

    record_if_counted(edit builder, pid, traced, vantage)
  }
}

// Decides whether one call counts, and for which servers. Either way, it warns if one may be
// hidden.
fn record_if_counted(edit builder: Builder, pid: Pid, traced: Traced, vantage: Vantage) {
  claim continues(builder, old builder)

  id = builder.record_process(pid)
  (call, title) = (traced.call, builder.title(pid))
  end = HeldEnd.of_call(pid, title, "{call.address.endpoint}", traced.servers.pids)
  counted = builder.choose_partners(id, end)
  if not (vantage.is_complete and traced.servers.is_complete) {
    builder.warn(id, unseen.hidden_server(builder.ledger, title, end, is_left_out: counted is none))
  }

  if counted is some(servers) {
    assume_on_far_end(edit builder, id, call, end, servers, traced.socket.source, vantage)
  }
}

// Adds the reliances of a call that counts.
fn assume_on_far_end(
  edit builder: Builder,
  from: ResourceId,
  call: Call,
  end: HeldEnd,
  servers: [Pid],
  source: Str,
  vantage: Vantage,
) {
  claim continues(builder, old builder)

  // The call leads to its address, and to each server that it's given.
  claim leads_to(builder.ledger, from, :address(call.address))
  claim every pid in servers { leads_to(builder.ledger, from, :process(pid)) }

  // If nobody was seen to serve it, it leads to another machine or a warning, unless that's struck.
  claim if call.is_to_another_machine() and not builder.ledger.is_struck(end.statement) {
    builder.ledger.ids.get(:address(call.address)) is some(id)
      and leads_to(builder.ledger, id, :host(call.address.endpoint.address))
  }

  claim if not call.is_to_another_machine() and end.far.is_empty() {
    unseen.is_every_partner_struck(builder.ledger, end)
      or builder.ledger.graph.resources[from].blind_spots.size > 0
  }

  address = record_address(edit builder, call.address, vantage.own_namespace)
  builder.assume(from, address, end.statement, source)
  builder.assume_on_partners(from, end, servers, source)
  if not call.is_to_another_machine() {
    builder.warn(from, unseen.end_of_call(builder.ledger, end))
  } else if not builder.ledger.is_struck(end.statement) {
    // A call that's struck out says nothing about where the address is to its other callers.
    assume_on_host(edit builder, address, call.address, source)
  }
}

// Adds the address to the graph, unless it's there already.
fn record_address(
  edit builder: Builder,
  address: Address,
  own_namespace: Namespace?,
) -> ResourceId {
  claim continues(builder, old builder)
  claim builder.ledger.ids.get(:address(address)) == result

  if builder.ledger.ids.get(:address(address)) is some(id) { return id }

  detail = if address.namespace is some(number) and number != own_namespace {
    "network namespace {number}"
  } else {
    ""
  }

  builder.add(:address(address), "address {address.endpoint}", detail)
}

fn assume_on_host(edit builder: Builder, from: ResourceId, address: Address, source: Str) {
  claim continues(builder, old builder)
  claim leads_to(builder.ledger, from, :host(address.endpoint.address))

  host = address.endpoint.address
  target = builder.ledger.ids.get(:host(host)) else builder.add(:host(host), "host {host}")
  builder.assume(from, target, "{address.endpoint} is on host {host}", source)
}
