# Notes

## Open questions about the spec
- **Is a pair hidden by a failure point of another role?** The spec says that a pair is never listed
  if either member is a failure point alone. That is taken across all roles, so a file that takes
  down paging alone is in no pair, even one that would take down mapping. The pair appears once the
  single failure is mended or struck out.
- **Should a file system with no visible mount be a warning?** If neither the tool nor any process
  that uses it shows its mount, it's listed as "no mount was found", with no warning. It could be an
  overlay, whose layers are then missed. But the kernel's own file systems look the same, so a
  warning would often be false.
- **Should sockets, terminals and workers count?** Copies get an all-clear if they share only a socket,
  a file that their workers hold, or a terminal that one of them has open as /dev/tty. And two that
  each made a terminal of their own are said to share /dev/ptmx. Following these would find more, and
  leave more to strike out.
- **Should a statement say which file it means?** Two containers may each have a /bin/pagerd on a
  "file system /". A copied statement then strikes both reliances, as the count in the report shows.
  Device numbers would tell them apart, but a plan that had them wouldn't survive a restart.
- **How many processes may hold both ends of one pipe?** Each relies on all the others, so the cost
  grows with the square. Two servers with 800 such workers each took 4 seconds and 1.3 GB. One reliance
  for each end would be cheap, but couldn't be struck out for just one holder.

## Rules that must always hold
1. If losing one resource, or two, would leave a role short, I'm told.
2. Whatever is listed really would leave a role short, and I'm shown the chain of reliances that
   says so.
3. A pair is never listed if either member is a failure point alone.
4. Every reliance that was read from /proc is marked as an assumption. One that I strike out counts
   for nothing, and the others still count.
5. If the tool couldn't see something that matters, it says so, and doesn't give me an all-clear.
6. Nothing is ever stopped, signaled, started or written to test a finding.
7. If a role checked alone has a single failure, then adding roles to that plan never gets me exit 0.

## Other rules
- A role that's short already is reported as that, and is left out of the search.
- A line of the plan that matches no running process, or whose pid file can't be read, is a warning
  and not an error, since a copy may really be down.
- A process that a role names twice is one copy. One process may be in several roles. A zombie isn't
  a copy, and nor is the tool itself.
- A process whose main thread has ended is alive while another thread is, and is read through that one.
- A copy that's stopped, even for a moment by a tracer, or that descends from another copy of its
  role, counts, with a warning.
- `name` is compared with the kernel's name for the process, which is cut to 15 bytes. The rest is
  taken from the first file name in the command line that starts the same. If that doesn't give the
  plan's name, the process counts, with a warning.
- If one of the tool's ancestors other than init can't be seen, any process might be above it. So each
  one that a `command` line matches then gets a warning that it may have started the check.
- A pid file's first line is its process id. A relative path starts at the working folder.
- Command lines are never printed, since they may hold secrets.
- In a name, control characters, bytes that aren't UTF-8, `% * ? \` and a space at either end are
  shown as `%xx`. A strike is matched against the name as it's shown.
- A strike applies to the whole plan, wherever it stands. The report says how many assumptions each
  one matched, and matching none isn't a warning. A process that only struck reliances lead to isn't
  examined.
- A file is known by its file system and inode, so hard links and bind mounts are one file, and a
  replaced file is another. Files in different btrfs subvolumes may have the same inode, and are then
  taken for one. That may list a single failure that isn't real, in place of its pairs.
- Files and file systems are named as they were first seen. An overlay's layers count if any process
  that uses it shows its mount. Each layer's path is looked up from the tool's own root, following
  links, and one that's relative or can't be reached is a warning.
- The first name may be another role's. So with several roles, it's a warning if a strike matches an
  `is on` or `has a layer on` statement, but wouldn't under other names that were seen. Striking the
  wording that the warning gives removes it.
- /dev/null, zero, full, random and urandom aren't resources, and nor are epolls, eventfds and the
  like. Devices, shared memory and unnamed pipes are, but they're on no file system.
- Nodes with the same kind and numbers stand for one device, except /dev/tty, /dev/ptmx and those in
  /dev/pts, which are shared only where the node itself is. A device that's only mapped is taken for
  a file, unless its node is found below a folder named dev.
- Processes that hold the same end of a pipe don't rely on each other.
- A supervisor's pipes to a copy's wrappers and workers are left out, like those to the copy. Its pipes
  to its other children count, and so do all the pipes of a supervisor that's a copy itself.
- A supervisor gets one warning if a copy relies on it, and it has an unstruck pipe reliance that's left
  out, but wouldn't be if that copy's role were the only one. A logger's inputs are left out either
  way. The reliance on the pipe and those on its partners all have to be struck to remove the warning.
  It names the processes at the other ends, or the pipe's other holders if there are none.
- If a copy relies on a pipe, there's a warning when nobody is seen at its other end, or when any
  process's descriptors can't be read. The second is also given for a pipe that's struck out, or left
  out as a supervisor's, since a hidden partner would still count. A strike that ends in `*` after
  `read by` or `written by`, or sooner, covers every partner, and so removes it.
