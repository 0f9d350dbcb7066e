# Reviews

Bugs 1, 2, 5 and 6 below have since been fixed, and the check's own pipeline now gets a warning. The rest
stand, and README.md's Limits names those that can hide a failure or give a false one.

## 2027-01-09, at b099b2a
I read the code and ran the built tool as root on real processes. Cases marked *made-up* ran on the
tests' fake /proc. Unless a case says otherwise, paging needs 1 of pagera and pagerb, and the plan
strikes out file systems, programs, libraries, working folders and what's above the scene, as
test/stage.py does.

These went right: odd bytes in names, and accepting each by its printed name; pid files that are empty,
old, links, loops or pipes; plans with CR LF or a byte order mark, given twice, through a link, or piped
from the tool itself; a full or closed output; epolls, pidfds and the like; shared memory that's really
shared; and 1,100 runs while other processes churned 4,000 Unix sockets.

### Bugs, worst first
**1. Copies that keep renewing their calls to one server get an all-clear.**
- Input: db listens on 127.0.0.1. Once a second, each copy opens a new connection to it and then closes
  its old one, so it always has a call open. 100 unrelated processes hold 1,000 descriptors each, and a
  run takes 0.9 s.
- Right answer: exit 1 with db and its address, or at least a warning (rules 1, 5 and 10 in NOTES.md).
  README.md's "only calls that are open at that moment" doesn't cover it, since at every moment one is.
- It did: exit 0, with no single failure and no warning, in 17 of 20 runs. With lasting connections, it
  found both in all 20. On an idle machine, renewing every 20 ms gave exit 0 in 6 of 30 runs.

**2. A server is missed if it runs under an inner supervisor, and the outer one calls it.**
- Input: outer runs inner, and inner runs pagera, pagerb and db. outer calls db at 127.0.0.1:5432. The
  plan has `accept process outer[*]` and `accept process inner[*]`.
- Right answer: exit 1, with db and the address. NOTES.md leaves out a supervisor's call only if it's to
  a copy, or a copy's wrapper or worker, and db is none of those. Both are listed if db is outer's child.
- It did: exit 0, with no warning (made-up). The same goes for a feed under inner that outer reads by a
  pipe. On real processes db was missed too. That run exited with 3, but only by the warning that every
  call gets on this machine, where some process can't be read. src/model.tests leaves db out as well.

**3. It takes minutes when many copies share files unevenly.**
- Input: a role needs 1 of 1,000 copies. Each has 100 files open, drawn at random from 50,000, as map
  servers might with tiles.
- Right answer: no failures, in seconds. README.md gives 5 s for 1,000 copies with 100,000 open files,
  and here it took 8 s when each copy had 100 files of its own.
- It did: the right report after 168 s, or 99 s with 30,000 files to draw from.

**4. Unrelated shared memory is listed as a single failure.**
- Input: pagera alone has attached a private System V segment. pagerb alone has a memfd, whose inode
  number equals that segment's id. I made memfds until one did, but both numbers start small at boot.
- Right answer: exit 0, with the two as a pair, since the copies share nothing (rule 2).
- It did: exit 1, with the single failure `file /SYSV00000000 (deleted)`. Its evidence is that pagera
  maps that, and that pagerb `has open unnamed file 10223648`.

### For the owner to decide
Each of these gave exit 0 and no warning. README.md's Limits doesn't name the first three.
- **Named Unix callers.** Both copies call one server over Unix sockets that have names of their own.
  The warning is only for nameless ones, as the ticket asked. But the kernel names a caller's socket
  unasked if it has set SO_PASSCRED. Should those be warned of too?
- **A call from a port that the copy listens on,** by SO_REUSEPORT, is taken for an accepted one, as
  the ticket's rule says. So the server that both copies call is missed.
- **Terminals.** Each copy has its own pseudo-terminal, and one unrelated process holds both masters.
- **Workers.** Each copy has a worker, and both workers have units.db open. This is the likeliest one,
  since a pid file usually names a master whose workers hold the files and calls.
- Both copies use one server by UDP, or their calls to it have just been reset.
- Both have one terminal open, one of them as /dev/tty.
- Made-up: one copy calls db by a container's published port, and the other by its own address; a copy
  calls another of this machine's addresses, and the far end has gone; the calls were made in a
  namespace with no visible process; the copies' mounts, which may be overlays, can't be seen.

These gave exit 1 for nothing new, and so could fail a nightly check.
- A shared file that's accepted by `accept file /srv/*` is deleted while it's open, as a rotated log may
  be. It becomes `unnamed file 9977934`, which that line doesn't match.
- The copies' supervisor runs `timeout 60 spares PLAN` and collects its output. `timeout` and its pipes
  are then single failures.
- After their listener has closed, the copies rely on a console that called them.
- Copies that each made a terminal of their own share /dev/ptmx.
- A backslash in a pattern escapes the next character, which README.md doesn't say. So a `command` line
  that's copied exactly matches nothing if it has one. There's a warning, and the role is short.

Not tried: btrfs, dead network disks, reused addresses, steps of the clock, a thread's own descriptors,
and hundreds of holders of both ends of a pipe.

## 2027-01-09, a second look, at 4da381b
The code is the same as above, so those four bugs stand. I looked where that review didn't: copies that
are busy with files during a run, what lies above a logger, and most of what it names as not tried. The
setup and the word *made-up* are as above.

These went right: 636 runs with 400 lasting calls, while other processes churned 4,000 TCP sockets; pid
files with extreme old times, and paths with a NUL or 5,000 bytes; accepting names that end in a Unicode
space; a shared file whose path is 5,000 bytes; io_uring, AIO and inotify handles; 500 roles, or 999
needed of 1,000 (under 5 s each); and 600 copies that hold both ends of one pipe (4 s).

### Bugs, worst first
**5. Copies that keep reopening one shared file get an all-clear.** This is like bug 1, but needs no
socket, and no other process on the machine.
- Input: each copy holds 10,000 memfds of its own, and then opens units.db. Once a second it opens
  units.db again and only then closes the old descriptor, so it always has the file open.
- Right answer: exit 1 with units.db, or at least a warning (rules 1 and 5 in NOTES.md). README.md leaves
  out only "files that aren't open at that moment", and at every moment this one is.
- It did: exit 0, with no single failure and no warning, in 17 of 100 runs. With 1,000 memfds and a
  reopening every 0.1 s, 21 of 100. With no memfds and one every 10 ms, none of 100.

**6. A shared file can be given another file's name, and be accepted under it.**
- Input: both copies keep units.db open throughout, pagera as descriptor 50. pagera also runs a loop: it
  opens units.db, reads it, waits 0.1 ms and closes it, and then does the same with one of its own files
  in tiles/. Those all get one low descriptor. The plan accepts `file FOLDER/tiles/*`, and there are no links.
- Right answer: exit 1 with units.db on every run, since no `accept` matches any name that it has (rule 13).
- It did: exit 0 with no warning in 19 of 2,000 runs, or 2 of 2,000 with a wait of 1 ms. units.db was
  nowhere in the report. "Accepted" had `file FOLDER/tiles/a7.png (inode 9978028 on 254:0)`, and that
  inode is units.db's.
- It goes the other way too. With both copies looping and only units.db accepted, 2 of 600 runs (waits
  of 0.2 and 1 ms) exited with 1. One listed a tile that only pagera uses, and one an `unnamed file`.

**7. The inputs of a logger's supervisor are left out, though it takes no output from the copies.**
- Input: both copies write to a pipe that logger reads. logger is a child of logsup, which isn't above
  the copies and doesn't hold that pipe. logsup reads another pipe, which feed writes.
- Right answer: feed is a single failure. README.md says that reliance is passed on, and leaves out just
  a supervisor's pipes to its copies, and the inputs of "a process that only takes output". This pipe is
  neither. If it's meant to be left out, README.md and NOTES.md don't say so.
- It did: on real processes it listed logger, logsup and the log's pipe, but not feed or its pipe. With
  the listed ones accepted, exit 0 and no warning (made-up). `--all-pipes` finds feed, but then makes each
  copy a single failure too. src/model.tests leaves feed out as well.

### For the owner to decide
Each of these gave exit 0 and no warning.
- **`strike * calls *` also strikes files.** Both copies have `911 calls 2027.db` open. That strike,
  which README.md offers for turning calls off, matches their `has open` statements. Without it, exit 1.
  Patterns work as described, but rule 12 reads as if only sockets were affected.
- **The check's own pipeline makes a spare.** One copy runs, and the plan has `command *pagerd*`. In
  `spares PLAN | tee pagerd.report`, tee counts as the second. Only ancestors get the warning.
- **With one role, the order of its lines decides an `accept`.** The copies hold one file by two hard
  links, and one name is accepted. It's exit 0 in one order, and 1 in the other.
- An IPv6-only listener on `[::]` starts on the port that pagera's IPv4 call is from. The call is then
  taken for an accepted one, and the shared server is missed. The real kernel allows this, and db was
  missed there too, but the exit code is from a made-up case.
- Both copies hold units.db only as a file that's registered with io_uring, which Limits doesn't name,
  or only in a thread's own descriptors, which it does.
- A pid file that's dated in the future is never doubted.

These could fail or swamp a nightly check.
- **Accepting a server makes the report huge,** since each of its files then shows every copy's chain.
  1,000 copies call a db that holds 10,000 files. The report is 1.6 MB, and with `accept process db[*]`
  it's 1.1 GB, and takes 3 GB of memory. With 200 copies it's 227 MB.
- Copies that Python's multiprocessing has forked inherit pipes to each other. With 100 of them, of which
  1 is needed, there were 301 single failures. 800 took 26 s and 1.1 GB.
- A supervisor that keeps both ends of each copy's log pipe makes each copy's own logger a single failure.
- Copies that each have their own POSIX message queue, or their own memfd_secret, share the single failure
  `file system 0:N (no mount was found)`. It's the kernel's own, and its name is only that number.
- Copies that only open and close their own files in a tight loop got exit 3 in 2 of 300 runs, with
  "the open files of pagerb[N] couldn't be read: no such file or folder".
- Made-up: two private networks that each have their own server at 10.0.0.9 share that address, as
  Limits says. A layer given as `lowerdir+=/shared/sha256:ab` "couldn't be located", though it's there.

Not tried: btrfs, dead network disks, real containers and steps of the clock. This kernel has no SCTP,
multipath TCP or named anonymous memory.
