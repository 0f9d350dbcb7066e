// The warnings that a pipe or a call may lead to a process that wasn't seen. Most are left out if
// the strikes cover all that they might hide, since seeing it would then change nothing.
import ./calls { Calls }
import ./ledger { Ledger }
import ./machine { Pid }
import ./partners { HeldEnd }

// To ask whether a strike covers a process whatever it's called, it's tried on a title that only
// stars can match. A plan's line has no newline in it, and the name and the id here are longer than
// any real one, so a row of question marks that fits a real title won't fit this.
const any_title: Text = "{"\n".repeat(256)}[{"\n".repeat(16)}]"

// The same for an address that couldn't be read.
const any_address: Text = "{"\n".repeat(64)}:{"\n".repeat(16)}"

// Whether a reliance on whoever holds the far end would be struck out, whatever process that is.
pub fn is_every_partner_struck(made: Ledger, end: HeldEnd) -> Bool {
  claim result == ledger.is_matched(made.strikes, end.with_partner(any_title))

  made.is_struck(end.with_partner(any_title))
}

// The same, and so is the reliance on the pipe or the address itself.
fn is_wholly_struck(made: Ledger, end: HeldEnd) -> Bool {
  made.is_struck(end.statement) and is_every_partner_struck(made, end)
}

const hidden_partners = "some processes couldn't be read, so pipe partners may be missing"

// For the holder of a pipe. A hidden partner would count even where the pipe itself doesn't.
pub fn pipe_partner(made: Ledger, end: HeldEnd, is_in_full_view: Bool) -> Text? {
  if is_in_full_view or is_every_partner_struck(made, end) { none } else { hidden_partners }
}

// For the pipe itself, so it's only reported if a copy relies on the pipe.
pub fn end_of_pipe(end: HeldEnd, is_in_full_view: Bool) -> Text? {
  if not is_in_full_view { return hidden_partners }
  if not end.far.is_empty() { return none }
  "{end.statement}, but no process was seen at its other end"
}

// For a process that may have calls besides those that were traced.
pub fn other_calls(made: Ledger, pid: Pid, title: Str, found: Calls) -> List<Text> {
  var warnings = List<Text>()
  unix_call = "{title} calls an unknown Unix socket"
  if found.are_hidden or found.keep_changing {
    any_call = HeldEnd.of_call(pid, title, any_address, servers: Set())
    if not (is_wholly_struck(made, any_call) and made.is_struck(unix_call)) {
      doubt = if found.are_hidden {
        "couldn't be read"
      } else {
        "changed while it was being examined, so a call may have been missed"
      }

      warnings.push("the connections of {title} {doubt}")
    }
  }

  if found.has_unix_call and not made.is_struck(unix_call) {
    warnings.push("{unix_call}, whose far end /proc doesn't show")
  }

  warnings
}

// For a caller, when some process couldn't be read. A hidden server would count. So would the
// address, if the call is only left out for want of such a server.
pub fn hidden_server(made: Ledger, title: Str, end: HeldEnd, is_left_out: Bool) -> Text? {
  is_covered = if is_left_out {
    is_wholly_struck(made, end)
  } else {
    is_every_partner_struck(made, end)
  }

  if is_covered { return none }
  "{title} has a call, but some processes couldn't be read, so a server may be missing"
}

// For the caller of an address on this machine.
pub fn end_of_call(made: Ledger, end: HeldEnd) -> Text? {
  if not end.far.is_empty() or is_every_partner_struck(made, end) { return none }
  "{end.statement}, but no process was seen at its far end"
}
