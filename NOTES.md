# Notes

## Open questions about the spec
None.

## Rules that must always hold
1. If losing one resource, or two, would leave a role short, I'm told.
2. Whatever is listed really would leave a role short, and I'm shown the chain of reliances that
   says so, unless I've accepted it.
3. A pair is never listed if either member is a failure point alone, even one that I've accepted.
4. Every reliance that was read from /proc is marked as an assumption. One that I strike out counts
   for nothing, and the others still count.
5. If the tool couldn't see something that matters, it says so, and doesn't give me an all-clear.
6. Nothing is ever stopped, signaled, started or written to test a finding.
7. If a role checked alone has a single failure that's real, and that I haven't accepted, then adding
   roles to that plan never gets me exit 0.
8. A copy whose pid file may be stale, or that a `command` line matches though it started this check or
   reads its output, is always named in a warning.
9. Those warnings, and the ones behind rule 7, change no copy, single failure or pair.
10. Every call that counts leads to its server, to another machine, or to a warning.
11. A listening server never relies on a process just because that process called it.
12. With `strike * calls *`, the single failures, pairs, warnings and exit code are those of a run
    that doesn't look at sockets.
13. A single failure that no `accept` line matches is always listed, and gives exit 1.
14. An accepted single failure is always named in the report.
15. No file is ever listed, struck or accepted under another file's name.
16. If a process that matters keeps renewing a file or a call, and is never without it, I get that
    reliance or a warning that names the process.
17. A process whose descriptors hold still gets no warning that they changed.

## Other rules
- A role that's short already is reported as that, and is left out of the search.
- A failure point of any role is in no pair, even one that would take down another role.
- A line of the plan that matches no running process, or whose pid file can't be read, is a warning
  and not an error, since a copy may really be down.
- A process that a role names twice is one copy. One process may be in several roles. A zombie isn't
  a copy, and nor is the tool itself.
- A process whose main thread has ended is alive while another thread is, and is read through that one.
- A copy that's stopped, even for a moment by a tracer, or that descends from another copy of its
  role, counts, with a warning.
- `name` is compared with the kernel's name for the process, which is cut to 15 bytes. The rest is
  taken from the first file name in the command line that starts the same. If that doesn't give the
  plan's name, the process counts, with a warning.
- If one of the tool's ancestors other than init can't be seen, any process might be above it. So each
  one that a `command` line matches then gets a warning that it may have started the check.
- A process that both started the check and reads its output gets one warning, which says both.
- A pid file's first line is its process id. A relative path starts at the working folder.
- Command lines are never printed, since they may hold secrets.
- In a name, control characters, bytes that aren't UTF-8, `% * ? \` and a space at either end are
  shown as `%xx`. A strike is matched against the name as it's shown.
- A strike applies to the whole plan, wherever it stands. The report says how many assumptions each
  one matched, and matching none isn't a warning. A process that only struck reliances lead to isn't
  examined.
- A file is known by its file system and inode, so hard links and bind mounts are one file, and a
  replaced file is another. Two btrfs files that are taken for one may be listed as a single failure
  that isn't real, in place of their pairs.
- A process that changes while it's examined is read again, up to 100 times. No strike removes the
  warning that its open or mapped files changed, except by striking the reliances on the process.
- A file's name is believed if it leads to that file. One that doesn't, as when it's deleted or on a
  detached disk, is believed only if it stays the same while it's read many times over.
- Files and file systems are named as they were first seen. An overlay's layers count if any process
  that uses it shows its mount. Each layer's path is looked up from the tool's own root, following
  links, and one that's relative or can't be reached is a warning.
- The first name may be another role's. So with several roles, it's a warning if a strike matches an
  `is on` or `has a layer on` statement, but wouldn't under other names that were seen. Striking the
  wording that the warning gives removes it.
- An `accept` is matched against the name as it's shown. The ` (deleted)` that may end a path is part
  of the name. Resources that have the same name are all accepted, and each gets its own line.
- A chain of evidence is shown whole where it passes through an accepted failure.
- With several roles, it's a warning if a single failure is accepted by the name that was seen first,
  but one of the roles that it would leave short might know it by a name that no `accept` matches. It's
  still listed as accepted, and accepting the name that the warning gives removes the warning.
- /dev/null, zero, full, random and urandom aren't resources, and nor are epolls, eventfds and the
  like. Devices, shared memory and unnamed pipes are, but they're on no file system.
- Nodes with the same kind and numbers stand for one device, except /dev/tty, /dev/ptmx and those in
  /dev/pts, which are shared only where the node itself is. A device that's only mapped is taken for
  a file, unless its node is found below a folder named dev, or another process in the graph has it
  open. So adding a role may remove a false finding of that node's file system, with no warning.
- Processes that hold the same end of a pipe don't rely on each other.
- A wrapper is a process that's above a copy, but not above two or more copies of one role. A
  supervisor's pipe to a descendant is left out only if that descendant is a copy, is above one, or is
  beneath a copy or a wrapper that's below the supervisor. All the pipes of a supervisor that's a copy
  itself count.
- A supervisor gets one warning if a copy relies on it, and it has an unstruck reliance by a pipe or a
  call that's left out, but wouldn't be if that copy's role were the only one. A logger's inputs are
  left out either way. The reliance on the pipe or the address, and those on its partners or servers,
  all have to be struck to remove the warning. It names the processes at the other ends, or the pipe's
  other holders if there are none.
- If a copy relies on a pipe, there's a warning when nobody is seen at its other end, or when any
  process's descriptors can't be read. The second is also given for a pipe that's struck out, or left
  out as a supervisor's, since a hidden partner would still count. A strike that ends in `*` after
  `read by` or `written by`, or sooner, covers every partner, and so removes it.
- A listener on `[::]` is a wildcard for IPv4 and IPv6, and one on `0.0.0.0` for IPv4 alone.
- A connection is in the network namespace where it was made, even if its holder is in another. A far
  end in that namespace is taken before any other. A loopback address is shown with its namespace's
  number, unless that's the tool's own.
- A call whose two ends have the same IP address is to this machine. It adds no host, but another call
  to that address and port may, and the address is then lost with that host for all its callers.
- A far end that hasn't been accepted, or has been closed, is on this machine and has no holder.
- A process that calls itself needs the address, and gets no warning. Processes that hold the same end
  of a call don't rely on each other. The tool is nobody's server, and a call that only it serves is
  left out.
- A supervisor's call is left out if every other holder of its far end is a descendant to which its
  pipes would be. Who else holds the supervisor's own end makes no difference.
- A server's inputs count even if it's also a logger, or only a logger calls it.
- A warning that a call's server wasn't seen, or may be missing, is removed by a strike that ends in `*`
  after `served by`, or sooner. Striking the address alone leaves it, since a server would still count.
  If the call is left out as a supervisor's, the address has to be struck too.
- A warning that a process's connections couldn't be read is removed once every call, server and Unix
  socket that it might have is struck, as by `A calls *`. It's also given for a socket that may have
  been passed to the process from a namespace that couldn't be read.
- If a process's sockets have changed since the run began, and the tables don't explain them all, the
  tables are read again, up to 10 times. The warning that its connections changed is removed by the
  same strikes as the one above.
- A far end whose holder started during the run, or had no socket on that port before, may not be seen.
  The caller then gets the warning that no process was seen there.
- Both ends of a socket pair are connected Unix sockets with no name, even if one process holds both.
