# Notes

## Open questions about the spec
None.

## Rules that must always hold
1. If losing one resource, or two, would leave a role short, I'm told. A single failure is named in the
   report even if I've accepted it, and gives exit 1 if I haven't.
2. Whatever is listed really would leave a role short, and I'm shown the chain of reliances that
   says so, unless I've accepted it.
3. A pair is never listed if either member is a failure point alone, of any role, accepted or not.
4. Every reliance that was read from /proc is marked as an assumption. One that I strike out counts
   for nothing, and the others still count.
5. If the tool couldn't see something that matters, it says so, and doesn't give me an all-clear. So
   every call that counts leads to its server, to another machine or to a warning. And if a process keeps
   renewing a file or a call, and is never without it, I get that reliance or a warning that names the
   process.
6. Nothing is ever stopped, signaled, started or written to test a finding.
7. If a role checked alone has a single failure that's real, and that I haven't accepted, then adding
   roles to that plan never gets me exit 0.
8. A copy whose pid file may be stale, or that a `command` line matches though it started this check or
   reads its output, is always named in a warning.
9. A listening server never relies on a process just because that process called it.
10. With `strike * calls *`, the single failures, pairs, warnings and exit code are those of a run that
    doesn't look at sockets. The exception is a file with " calls " in its name: a strike matches text,
    so that one strikes the statements about such a file too.
11. No file is ever listed, struck or accepted under another file's name.
12. A process whose descriptors hold still gets no warning that they changed.

## Other rules
### Roles and copies
- A role that's short already is left out of the search.
- A line of the plan that matches no running process, or whose pid file can't be read, is a warning
  and not an error, since a copy may really be down.
- One process may be in several roles. A zombie isn't a copy, and nor is the tool itself.
- A process whose main thread has ended is alive while another thread is, and is read through that one.
- A copy that's stopped, even for a moment by a tracer, or that descends from another copy of its
  role, counts, with a warning.
- `name` is compared with the kernel's name for the process, which is cut to 15 bytes. The rest is
  taken from the first file name in the command line that starts the same. If that doesn't give the
  plan's name, the process counts, with a warning.
- If one of the tool's ancestors other than init can't be seen, any process might be above it. So each
  one that a `command` line matches then gets a warning that it may have started the check.
- A process that both started the check and reads its output gets one warning, which says both.
- A pid file's first line is its process id. A relative path starts at the working folder.
- A plan may begin with a byte order mark, and its lines may end in CR LF.

### Names, strikes and accepts
- Command lines are never printed, since they may hold secrets.
- In a name, control characters, bytes that aren't UTF-8, `% * ? \` and a space at either end are
  shown as `%xx`. A strike is matched against the name as it's shown.
- A strike applies to the whole plan, wherever it stands. The report says how many assumptions each
  one matched, and matching none isn't a warning. A process that only struck reliances lead to isn't
  examined.
- The warning that a strike matches only by the name that was seen first is for `is on` and
  `has a layer on` statements. Striking the wording that it gives removes it.
- For an `accept`, the ` (deleted)` that may end a path is part of the name. Resources that have the same
  name are all accepted, and each gets its own line.
- A chain of evidence is shown whole where it passes through an accepted failure.

### Files and devices
- A file is known by its file system and inode, so hard links and bind mounts are one file, and a
  replaced file is another.
- A file's name is believed if it leads to that file. One that doesn't, as when it's deleted or on a
  detached disk, is believed only if it stays the same while it's read many times over.
- An overlay's layers count if any process that uses it shows its mount. Each layer's path is looked up
  from the tool's own root, following links, and one that's relative or can't be reached is a warning.
- /dev/null, zero, full, random and urandom aren't resources, and nor are epolls, eventfds and the
  like. Devices, shared memory and unnamed pipes are, but they're on no file system.
- Nodes with the same kind and numbers stand for one device, except /dev/tty, /dev/ptmx and those in
  /dev/pts, which are shared only where the node itself is. A device that's only mapped is taken for
  a file, unless its node is found below a folder named dev, or another process in the graph has it
  open. So adding a role may remove a false finding of that node's file system, with no warning.

### Pipes and calls
- Processes that hold the same end of a pipe or a call don't rely on each other.
- All the pipes and calls of a supervisor that's a copy itself count. Any other supervisor's call is left
  out only if it's taken to outlive every other holder of the far end.
- A supervisor gets just one warning about the plan's other roles. It names the processes at the other
  ends of what was left out, or the pipe's other holders if there are none. To remove it, strike both the
  reliance on the pipe or the address, and those on its partners or servers.
- If a copy relies on a pipe, there's a warning when nobody is seen at its other end, or when any
  process's descriptors can't be read. The second is also given for a pipe that's struck out, or left
  out as a supervisor's, since a hidden partner would still count.
- A strike that ends in `*` after `read by`, `written by` or `served by`, or sooner, covers any hidden
  partner or server. For a call that's left out as a supervisor's, the address has to be struck too.
- A listener on `[::]` is a wildcard for IPv4 and IPv6, and one on `0.0.0.0` for IPv4 alone.
- A connection is in the network namespace where it was made, even if its holder is in another. A far
  end in that namespace is taken before any other. A loopback address is shown with its namespace's
  number, unless that's the tool's own.
- A process's connections count as unreadable if it holds a socket that may have been passed to it from
  a namespace that couldn't be read.
- If any call that counts finds an address on another machine, it's lost with that host for all its
  callers.
- A far end that hasn't been accepted, or has been closed, is on this machine and has no holder.
- A process that calls itself needs the address, and gets no warning. The tool is nobody's server, and a
  call that only it serves is left out.

### Processes that keep changing
- A process is read again up to 100 times, and the tables of connections up to 10 times for each process.
- No strike removes the warning that a process's open or mapped files changed, except by striking the
  reliances on that process.
- A far end whose holder started during the run, or had no socket on that port before, may not be seen.
  The caller then gets the warning that no process was seen there.
