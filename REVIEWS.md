# Reviews

## 2027-01-09, at b099b2a
I read the code and ran the built tool as root on real processes. Cases marked *made-up* ran on the
tests' fake /proc. Unless a case says otherwise, paging needs 1 of pagera and pagerb, and the plan
strikes out file systems, programs, libraries, working folders and what's above the scene, as
test/stage.py does.

These went right: odd bytes in names, and accepting each by its printed name; pid files that are empty,
old, links, loops or pipes; plans with CR LF or a byte order mark, given twice, through a link, or piped
from the tool itself; a full or closed output; epolls, pidfds and the like; shared memory that's really
shared; and 1,100 runs while other processes churned 4,000 Unix sockets.

### Bugs, worst first
**1. Copies that keep renewing their calls to one server get an all-clear.**
- Input: db listens on 127.0.0.1. Once a second, each copy opens a new connection to it and then closes
  its old one, so it always has a call open. 100 unrelated processes hold 1,000 descriptors each, and a
  run takes 0.9 s.
- Right answer: exit 1 with db and its address, or at least a warning (rules 1, 5 and 10 in NOTES.md).
  README.md's "only calls that are open at that moment" doesn't cover it, since at every moment one is.
- It did: exit 0, with no single failure and no warning, in 17 of 20 runs. With lasting connections, it
  found both in all 20. On an idle machine, renewing every 20 ms gave exit 0 in 6 of 30 runs.

**2. A server is missed if it runs under an inner supervisor, and the outer one calls it.**
- Input: outer runs inner, and inner runs pagera, pagerb and db. outer calls db at 127.0.0.1:5432. The
  plan has `accept process outer[*]` and `accept process inner[*]`.
- Right answer: exit 1, with db and the address. NOTES.md leaves out a supervisor's call only if it's to
  a copy, or a copy's wrapper or worker, and db is none of those. Both are listed if db is outer's child.
- It did: exit 0, with no warning (made-up). The same goes for a feed under inner that outer reads by a
  pipe. On real processes db was missed too. That run exited with 3, but only by the warning that every
  call gets on this machine, where some process can't be read. src/model.tests leaves db out as well.

**3. It takes minutes when many copies share files unevenly.**
- Input: a role needs 1 of 1,000 copies. Each has 100 files open, drawn at random from 50,000, as map
  servers might with tiles.
- Right answer: no failures, in seconds. README.md gives 5 s for 1,000 copies with 100,000 open files,
  and here it took 8 s when each copy had 100 files of its own.
- It did: the right report after 168 s, or 99 s with 30,000 files to draw from.

**4. Unrelated shared memory is listed as a single failure.**
- Input: pagera alone has attached a private System V segment. pagerb alone has a memfd, whose inode
  number equals that segment's id. I made memfds until one did, but both numbers start small at boot.
- Right answer: exit 0, with the two as a pair, since the copies share nothing (rule 2).
- It did: exit 1, with the single failure `file /SYSV00000000 (deleted)`. Its evidence is that pagera
  maps that, and that pagerb `has open unnamed file 10223648`.

### For the owner to decide
Each of these gave exit 0 and no warning. README.md's Limits doesn't name the first three.
- **Named Unix callers.** Both copies call one server over Unix sockets that have names of their own.
  The warning is only for nameless ones, as the ticket asked. But the kernel names a caller's socket
  unasked if it has set SO_PASSCRED. Should those be warned of too?
- **A call from a port that the copy listens on,** by SO_REUSEPORT, is taken for an accepted one, as
  the ticket's rule says. So the server that both copies call is missed.
- **Terminals.** Each copy has its own pseudo-terminal, and one unrelated process holds both masters.
- **Workers.** Each copy has a worker, and both workers have units.db open. This is the likeliest one,
  since a pid file usually names a master whose workers hold the files and calls.
- Both copies use one server by UDP, or their calls to it have just been reset.
- Both have one terminal open, one of them as /dev/tty.
- Made-up: one copy calls db by a container's published port, and the other by its own address; a copy
  calls another of this machine's addresses, and the far end has gone; the calls were made in a
  namespace with no visible process; the copies' mounts, which may be overlays, can't be seen.

These gave exit 1 for nothing new, and so could fail a nightly check.
- A shared file that's accepted by `accept file /srv/*` is deleted while it's open, as a rotated log may
  be. It becomes `unnamed file 9977934`, which that line doesn't match.
- The copies' supervisor runs `timeout 60 spares PLAN` and collects its output. `timeout` and its pipes
  are then single failures.
- After their listener has closed, the copies rely on a console that called them.
- Copies that each made a terminal of their own share /dev/ptmx.
- A backslash in a pattern escapes the next character, which README.md doesn't say. So a `command` line
  that's copied exactly matches nothing if it has one. There's a warning, and the role is short.

Not tried: btrfs, dead network disks, reused addresses, steps of the clock, a thread's own descriptors,
and hundreds of holders of both ends of a pipe.
