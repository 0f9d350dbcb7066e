# How Independent Are the Spares

If you run two copies of a service, you probably assume that either one can carry on alone. `spares`
checks that on a running Linux machine. You name the copies, and say how many have to survive. It reads
/proc to find the supervisors, servers, pipes, files and file systems that they rely on. Then it lists
each one, and each pair, whose loss would leave too few copies, along with the evidence.

It only reads. Nothing is ever stopped to test a finding, and it never uses the network, even to look up
a name.

Build it, and put it on your path:

    stet release -o out/spares
    export PATH="$PWD/out:$PATH"

Run it as root, on the host if there are containers. As another user it warns of what it can't see.

## A first check
Paste these steps into a terminal, one at a time. Your process ids and other numbers will differ, and
`...` marks lines that are left out here.

**1. Start two copies.** Here `sleep` stands in for a paging service. Both copies read one database,
and both write to one log.

```sh
mkdir /tmp/spares-demo && cd /tmp/spares-demo
touch units.db
nohup sleep 600 <units.db >>debug.log 2>&1 & echo $! >a.pid
nohup sleep 600 <units.db >>debug.log 2>&1 & echo $! >b.pid
```

**2. Name the copies, and read the failures.** A *plan* gives each service a *role*, and says how many of
its copies that role needs.

```sh
cat >paging.plan <<END
role paging needs 1
  pidfile a.pid
  pidfile b.pid
END
spares paging.plan
```
```text
Roles
  paging needs 1 of 2: sleep[101], sleep[102]

Single failures
  Losing any one of these leaves paging with 0 (needs 1).
  Each takes down sleep[101], sleep[102]:
    process bash[90]
      assumed from /proc/101/stat: sleep[101] is a child of bash[90]
      assumed from /proc/102/stat: sleep[102] is a child of bash[90]
    file /tmp/spares-demo/units.db (inode 4711 on 8:1)
      assumed from /proc/101/fd/0: sleep[101] has open /tmp/spares-demo/units.db
      assumed from /proc/102/fd/0: sleep[102] has open /tmp/spares-demo/units.db
    file /tmp/spares-demo/debug.log (inode 4712 on 8:1)
      assumed from /proc/101/fd/1: sleep[101] has open /tmp/spares-demo/debug.log
      assumed from /proc/102/fd/1: sleep[102] has open /tmp/spares-demo/debug.log
...
Paired failures
  Losing one from group 1 and one from group 2 leaves paging with 0 (needs 1).
...
```

A *single failure* is one thing whose loss would leave a role short. The first list is long, since it also
has the program, its libraries, the working folder, the file systems and all that your shell relies on.
Below each failure are the *reliances* that lead to it. They're marked as assumed, because /proc shows
what a process holds, and not whether it needs it. A *paired failure* takes two losses, such as both copies.

**3. Strike the reliances that are false.** These copies would outlive your shell, and would carry on
without their log. Copy those statements from the report, with a `*` for the parts that vary.

```sh
cat >>paging.plan <<END
strike sleep[*] is a child of *
strike sleep[*] has open */debug.log
END
spares paging.plan
```
```text
...
Struck out
  line 4 matches 2 assumptions: sleep[*] is a child of *
  line 5 matches 2 assumptions: sleep[*] has open */debug.log
...
```

The log and the shell are no longer listed, and nor is anything that only the shell led to.

**4. Accept the failures that you know of, and can live with.** The copies really do need their program,
its libraries, their folder and the file systems that those are on.

```sh
cat >>paging.plan <<END
accept file /usr/*
accept folder /tmp/spares-demo
accept file system *
END
spares paging.plan
```
```text
...
Single failures
  Losing any one of these leaves paging with 0 (needs 1).
  Each takes down sleep[101], sleep[102]:
    file /tmp/spares-demo/units.db (inode 4711 on 8:1)
...
Accepted
...
Found 1 single failure and 1 paired failure.
...
```

That leaves the database, which is the finding that matters. If you see more, your shell may have passed
an open file or a pipe of its own to both copies. Strike or accept that in the same way.

**5. Check every night.** The exit code says whether anything needs your attention. This script is silent
when nothing does, so cron would only send mail for something new.

```sh
cat >nightly.sh <<END
cd /tmp/spares-demo
$(command -v spares) paging.plan >report.txt
case \$? in
  0) exit 0 ;;
  1) echo "There's a single failure, or a role is short. See report.txt." ;;
  3) echo "Something may have been missed. See the warnings in report.txt." ;;
  *) echo "The check couldn't run." ;;
esac
exit 1
END
sh nightly.sh
```
```text
There's a single failure, or a role is short. See report.txt.
```

Now mend the failure, by restarting the second copy with a database of its own:

```sh
kill $(cat b.pid)
cp units.db units-b.db
nohup sleep 600 <units-b.db >>debug.log 2>&1 & echo $! >b.pid
```

The check then passes:

```sh
sh nightly.sh && echo passed
```
```text
passed
```

When you've finished, stop the copies and remove their folder:

```sh
kill $(cat a.pid b.pid)
cd / && rm -r /tmp/spares-demo
```

## How far you can trust it
The tool first builds a graph of reliances from /proc, and then searches that graph.

**The search is proved.** For any graph, it finds exactly the single failures that would leave a role
short, and the pairs that would though neither member is a single failure. Strikes and accepts apply to
just what they match, and the exit code follows from the findings and the warnings. The build also
enforces that the tool can't write a file, use the network, or start or signal a process.

**That the graph has every reliance, or else a warning, is only tested.** So are reading the plan, finding
the copies and printing the report. The tests use made-up machines, and some real processes.
There are also things that the tool doesn't look at, such as UDP and a copy's workers.

So exit 0 means that nothing was flagged. It doesn't prove that the copies are independent. See
[Limits](#limits), and [the full account of the proofs and tests](#whats-proved-and-whats-tested).

## The command and its report
    spares [--graph] [--all-pipes] PLAN    # or - for standard input

Resources that take down the same copies are shown as a group. A chain of evidence that passes
through another member of the group starts at that member.

| Exit code | Meaning |
|-|-|
| 0 | There's no warning, and no single failure but those accepted. There may be pairs: losing both of two copies is always one. |
| 1 | There's a single failure that isn't accepted, or a role is short already. |
| 2 | The command line or the plan is wrong, or /proc couldn't be read. |
| 3 | No single failure was found but those accepted. There's a warning, so some may have been missed. |

## The plan
    # A comment takes a whole line.
    role paging needs 1
      pidfile /run/pager-a.pid
      pidfile /run/pager-b.pid
    role mapping needs 2
      name mapd
      command */tileserver --site *
    strike * has open /var/log/debug.log
    accept process systemd[1]
    accept file /usr/lib/*

Each running process that a `pid`, `pidfile`, `name` or `command` line matches is one copy. A
`command` is a pattern for the whole command line, and a `strike` is one for the whole statement of an
assumption, which you can copy from the report. In a pattern, `*` is any text and `?` is one character.
`--graph` lists every assumption, including the struck ones.

A process that started more than 5 seconds after its pid file was last modified still counts, with a
warning that the file may be stale. So does one for which either time can't be read. An ancestor of
the tool that a `command` line matches, such as the `sudo` in `sudo spares pagerd.plan`, also counts,
with a warning that it started this check. So does one that holds the read end of the tool's standard
output or error, such as the `tee` in `spares PLAN | tee pagerd.report`, with a warning that it reads
this check's output.

| Statement | What's assumed |
|-|-|
| `A is a child of B` | A needs its parent, and so all of its ancestors. |
| `A has open F`, `A runs F`, `A maps F`, `A works in F` | A needs that file, folder or device. |
| `A writes to P`, `A reads from P` | A needs that pipe. |
| `A writes to P, read by B`, `A reads from P, written by B` | A needs each holder of the other end. |
| `A calls 127.0.0.1:5432` | A needs the resource `address 127.0.0.1:5432`. |
| `A calls 127.0.0.1:5432, served by B` | A needs each other process that holds that connection's far end. |
| `10.0.0.9:5432 is on host 10.0.0.9` | An address on another machine is lost with the resource `host 10.0.0.9`. |
| `F is on file system S` | A file is lost with its file system. |
| `F stands for character device 4:64` | A device's node is lost with the device, which may have other nodes. |
| `file system S has a layer on file system T` | An overlay is lost with the ones that it's made from. |

Reliance is passed on, so a supervisor's or a logger's files count too. Two kinds of pipe reliance are
left out unless you give `--all-pipes`: a supervisor's on the copies that it runs, and that of a
process that only takes output, such as a logger, on its inputs. But a supervisor may be relaying one
role's output to another, so there's a warning if a copy relies on it, and one of its pipes is left out
only because of the plan's other roles. Give `--all-pipes` to count those pipes, or strike them out, as
in `strike runsv[*] reads from *`. There's also a warning if a strike may match only because another
role has a different name for a file or a file system.

With a copy, a supervisor is taken to outlive the processes between them, and all that's beneath that
copy or its wrappers. A wrapper is a process that's above a copy, but not above two or more copies of one
role. So a server or a feed that runs beside the copies under an inner supervisor counts.

## Accept or strike?
**Strike a reliance that's false:** the process would carry on without that thing. It then counts for
nothing, so whatever only it leads to is no longer found.

**Accept a single failure that's real, but that you can live with,** such as init, the root file system
or a library. A nightly check then fails only for something new.

    accept process systemd[1]
    accept file system /
    accept file /usr/lib/*

An `accept` applies to the whole plan, wherever it stands. Its pattern is for a resource's whole name as
the report shows it, without the details in parentheses. The name starts with its kind, so `file *`
matches file systems too. Matching nothing isn't a warning.

A single failure that matches moves to the section "Accepted", as one line with no evidence. It's counted
apart from the others, and doesn't cause exit 1. That accepts nothing else, not even what it relies on:
init's own files are still listed. Pairs, warnings and roles that are short can't be accepted.

A file or a file system may have several names, and is shown by the first that was seen. So with several
roles, there's a warning if one of them, checked alone, might report an accepted failure by a name that
you haven't accepted. Accept that name too, to remove it.

## Calls
Every run follows TCP connections, over IPv4 and IPv6. A connection that a process holds, in any state,
is a call, unless something in its network namespace listens on its local port, at that address or a
wildcard. Then it was accepted, and is no reliance. Nor is listening.

The caller's own port is never shown, and repeated calls give each statement once. An IPv6 address is
in its shortest lowercase form, as in `[2001:db8::9]:5432`, and an IPv4-mapped one is shown as IPv4.

A server is followed onward: its parents, files, calls and pipes count, including its inputs, even if it's
also a logger. So do the calls of anything else that a copy relies on.

**Containers.** A loopback address belongs to its network namespace, and its far end is sought only
there. Any other address is one resource for the whole machine, and its far end may be in any
namespace. If it's in none, the address is on another machine, which is no cause for a warning. But a
call whose two ends have the same IP address is always to this machine.

**Heartbeats and health checks.** A call from one copy to another counts until you strike it out. The
last `*` here covers both the address and its server:

    strike pagera[*] calls 127.0.0.1:7001*

A supervisor's calls to the copies that it runs are left out like its pipes, with the same warning
about other roles. `--all-pipes` counts them.

**Warnings.** A copy, or a process that one relies on, gets a warning in these cases. A strike that
covers all that the warning might hide removes it.

| When | A strike that removes it |
|-|-|
| It calls an address on this machine, and no process is seen to hold the far end. | `A calls 127.0.0.1:5432*` |
| It has a call, and some process's descriptors or connections can't be read, so a server may be missing. | The same, for each address that it calls |
| It holds a socket, and its own connections can't be read. | `A calls *` |
| Its connections change too fast to be followed, so a call may have been missed. | `A calls *` |
| It holds a connected Unix socket that has no name. /proc doesn't show that far end, so it adds no single failure or pair. | `A calls an unknown Unix socket` |

The last is common, since each end of a socket pair is one, and so is a service's output to systemd's
journal. `strike * calls *` turns off everything in this section.

## Busy processes
A process goes on opening and closing things while it's read. So a copy, or a process that one relies
on, is read again until it holds still for a moment, and the tables of connections are read again for a
call that's newer than they are. All that it was seen to hold counts. A file or a call that it keeps
renewing, and is never without, is found that way. If it never holds still, a warning says that its open
files, its mapped files or its connections changed while it was being examined. With 1,000 descriptors,
reopening a file 1,000 times a second gave no warning, and 6,000 times usually did.

In a process that keeps changing, a run can still miss these with no warning:
- A file or a call that it has only now and then.
- One that moves between descriptors or addresses so that every look misses it, while the process looks
  the same each time. That takes a tight loop and bad luck.
- A call that it shuts down just as the tables are read, but doesn't close.
- One of several holders of a pipe's other end, or of a call's far end. The rest of the machine is read
  in one pass, which may miss a holder that starts, or swaps its descriptors, meanwhile.

A file that's deleted during a run may pass its inode to a new one, and the two are then taken for one.
A call that's made between the readings of two namespaces' tables may seem to go to another machine.

## Limits
It doesn't examine UDP, other machines, the disks beneath file systems, files that aren't open at that
moment or are held only through io_uring, descriptors that a thread keeps to itself, or a copy's workers
and other children, except as pipe partners or servers. It can hang on a dead network disk that's in use
by a process or an overlay in the graph.

**These can hide a failure.**
- A helper beside a lone copy, under that copy's wrapper, is taken for part of the copy. So the pipes
  and calls that a supervisor above the wrapper has to it are left out, unless you give `--all-pipes`.
- The inputs of a logger's supervisor are left out like the logger's own, unless you give `--all-pipes`.
- Only calls that are open at that moment are seen. /proc doesn't list one that has been reset.
- A call over a Unix socket that has a name of its own, as SO_PASSCRED gives it, gets no warning.
- A call from a port that something listens on is taken for an accepted one. That can happen with
  SO_REUSEPORT, or when an IPv6-only listener on `[::]` has the port of an IPv4 call.
- A call to a container's published port may seem to go to another machine.
- A call to one of this machine's own addresses, from a different one, seems to go to another machine
  if its far end has gone or hasn't answered yet. Unless it's to a loopback address, it then gets a
  `host` and no warning.
- A network namespace with no visible process in it isn't seen, and nor are the sockets made there.
- A file system whose mount can't be seen is listed as "no mount was found", with no warning. If it's
  an overlay, its layers are missed.
- A terminal that a copy has open as /dev/tty isn't matched with that terminal's own name. Nor is a
  pseudo-terminal followed to the process that holds its master.
- A strike matches text, so `strike * calls *` also strikes a file named `911 calls 2027.db`. A
  statement has no device numbers, so one strike may match like-named files in two containers.
- A file with several hard links is accepted by the name that's seen first, so within one role the order
  of the plan's lines can decide it.
- A step of the clock, a pid file that's dated in the future, or an id from inside a container can fool
  the check of pid files.
- A loose `command` can still match unrelated programs, so check the copies under Roles. Of the check's
  own pipeline, only the stage that reads its output from a pipe is noticed. Later stages aren't, such as
  the `tee` in `spares PLAN | cat | tee pagerd.report`.

**These can give a false one.**
- Once a listener has closed, its accepted connections look like calls.
- One address in two private networks is taken for one resource.
- Copies that each made a terminal of their own are said to share /dev/ptmx.
- Files in different btrfs subvolumes may have the same inode, and are then taken for one. So may a
  System V segment and a memfd whose inode is that segment's id.
- Copies that each have their own POSIX message queue or memfd_secret are said to share the kernel's
  file system for those, as "no mount was found".
- A file that's deleted while it's open becomes an `unnamed file`, which an `accept` of its path no
  longer matches.
- If the copies' supervisor runs the check through a program such as `timeout`, and collects its output,
  that program and its pipes are single failures.
- Pipes that are held but not used count. So copies that were forked with pipes to each other, as by
  Python's multiprocessing, rely on each other. A supervisor that keeps both ends of each copy's log
  pipe makes each logger a single failure.
- A backslash in a pattern escapes the next character. So a `command` that's copied with one in it
  matches nothing, and its role may seem short.
- An overlay's layer with a colon in its path, given by `lowerdir+`, gets a false warning that it
  couldn't be located.

**These can be costly.** By hand, 1,000 copies with 100,000 open files of their own took 3 seconds. 200
copies with 20,000 calls took 1, or 8 when each renewed a call every second. But some machines cost more:
- Copies that share files unevenly are slow to search. 1,000 copies that each held 100 files, drawn from
  50,000, took 83 seconds. 300 copies drawing from 15,000 took 2.
- Accepting a server can make the report huge, since each of its files then shows every caller's chain.
  For a server with 10,000 files and 200 callers, the report grew from 1.4 MB to 219 MB.
- Very busy servers seldom get exit 0. Copies that each served 1,000 short calls a second nearly always got
  the warning that their connections changed. At 100 a second they got none, unless they also held 1,000
  other descriptors.
- Holders of both ends of a pipe each rely on all the others, so the cost grows with the square of their
  number. Two servers with 800 such workers each took 4 seconds and 1.3 GB.

## What's proved, and what's tested
This is the full account, which [How far you can trust it](#how-far-you-can-trust-it) sums up.

These are proved about building the graph, whatever is read from /proc:
- Each copy was seen alive, and counts once in its role. Different copies are different resources.
- A reliance is struck out exactly when one of the plan's strikes matches its statement. Once a
  reliance is in the graph, nothing changes it or takes it out.
- Every copy is followed to its parent, and so is every process that an unstruck reliance leads to,
  whatever else is struck out. One that can't be seen at all gets a warning.
- The step that records a process's files, folders, devices and warnings drops none that it's given.
- The step that records a call adds its address, and each server that it's given. A call that was found
  to go to another machine also adds the host. For any other, the caller gets a warning if no process
  was seen at the far end. Only a strike stops the host or the warning.

These are proved about the search, for any graph:
- A copy counts as lost with a resource exactly when a chain of reliances leads from it to that
  resource, with no link struck out.
- The single failures are exactly the resources whose loss takes a role from enough copies to too few.
  The pairs are exactly those that do so where neither member is a single failure, even of another
  role. Nothing is found twice.
- A single failure is accepted exactly when one of the plan's `accept` lines matches its name. Each
  single failure is passed to the report, as accepted or not.
- The report is given each warning about the plan's lines and copies, and each that was recorded for a
  copy or for something that one relies on. It's given no others.
- A run that prints its report exits with 1 exactly when a role is short already, or there's a single
  failure that isn't accepted. Otherwise it exits with 3 if there's a warning, and with 0 if there's none.

All that feeds those steps, or words their answers, is only tested:
- Reading the plan, finding each role's copies and doubting them, and passing the roles on.
- Finding a process's files, and following them to file systems, layers and devices.
- Finding pipes and calls, where they lead and which of them count, and recording the pipes.
- Wording the names, statements and warnings, and printing the report.

The proofs are about runs that finish. They don't show that the tool never panics or hangs. The build
enforces that it can't write a file, use the network, or start or signal a process.

These are only tested, on generated cases:
- **Which reliances there are.** The whole tool runs on small drawn machines, with families, files,
  overlays, pipes, calls, network namespaces, roles and strikes, with and without `--all-pipes`. Its
  reliances, failures and exit code have to be those of a slow model (src/model.tests).
- **Calls.** The warnings of unserved calls and Unix sockets have to be the model's too. A new process
  that calls all the others may change nothing in the report. With `strike * calls *`, the findings,
  warnings and exit code have to be those of the same machine with no sockets.
- **Adding a role.** The supervisors that get a warning have to be the model's too. A role that fails
  alone may not get an all-clear beside another, whether they share a supervisor or have different
  names for a file or a file system. Nor may it when the single failures of the two together are accepted.
- **Accepting.** On those drawn machines, `accept` lines have to move just the single failures that
  they match, and leave the roles, reliances, pairs and warnings as they were.
- **Doubtful copies.** With drawn start times, families and pipes, just the pid files that may be stale,
  and the tool's ancestors and readers that a `command` matches, have to get a warning. Every match has
  to count.
- **Noticing what can't be read.** When one process's entry in such a /proc, or one table of sockets, can't
  be read, no failure may go missing without a warning.
- **Processes that keep changing.** The made-up /proc is changed between the tool's reads, in drawn
  rhythms. A file or a call that's renewed has to be found or warned of, and after one renewal it has to
  be found with no warning. A descriptor that's reused may change no name.
- **The printed report.** Reports of drawn graphs are read back. Their singles, accepted failures,
  pairs, groups and totals have to be a model's, each link has to be marked as assumed, and the links
  have to lead from every lost copy to each single failure that isn't accepted, and each pair's members.

These are only tested, on chosen cases: reading the plan and the formats of /proc, finding the copies,
hard links, deleted files, devices, shared memory, unnamed pipes and ids that are reused during a run.
Some of those tests use real processes. Overlays, btrfs, detached disks, mapped devices, network
namespaces, other machines and unreadable processes are tested only on made-up /proc files. The tests
of device numbers need root, and are skipped without it. slow/many_runs.sh makes thousands of runs on
real processes that keep changing.

## Where things are
src/main.stet shows a whole run. src/inference.stet visits each process that matters, and builds the
graph. src/failures.stet searches it, and src/report.stet words the result. For how a process that keeps
changing is read, start at src/rereading.stet.

src/end_to_end/ has a file of tests for each subject, which run the whole tool on a made-up /proc. The
scripts in test/ try it on real processes, and one of them runs the example above. NOTES.md has the rules
that must always hold, and the small ones that this page leaves out.
