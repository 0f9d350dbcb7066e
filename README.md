# How Independent Are the Spares

`spares` finds the supervisors, pipes, files and file systems that supposedly redundant Linux
processes share. It lists each resource, and each pair, whose loss would leave a role short, with the
evidence. It only reads: nothing is ever stopped to test a finding.

    stet release -o out/spares
    out/spares [--graph] [--all-pipes] PLAN    # or - for standard input

Run it as root, on the host if there are containers. As another user it warns of what it can't see.

## Try it
Two "copies" that one shell started, and that log to one file:

    sleep 60 </dev/null >>pager.log 2>&1 & a=$!
    sleep 60 </dev/null >>pager.log 2>&1 & b=$!
    out/spares - <<END
    role paging needs 1
      pid $a
      pid $b
    strike * is a child of *
    strike * runs *
    strike * maps *
    strike * works in *
    strike * pipe *
    strike * is on file system *
    END

The strikes leave only the open files, so the report begins like this. Take them out to see the rest.

    Roles
      paging needs 1 of 2: sleep[101], sleep[102]

    Single failures
      Losing any one of these leaves paging with 0 (needs 1).
      Each takes down sleep[101], sleep[102]:
        file /srv/pager.log (inode 4711 on 8:1)
          assumed from /proc/101/fd/1: sleep[101] has open /srv/pager.log
          assumed from /proc/102/fd/1: sleep[102] has open /srv/pager.log

    Paired failures
      Losing one from group 1 and one from group 2 leaves paging with 0 (needs 1).

Resources that take down the same copies are shown as a group. A chain of evidence that passes
through another member of the group starts at that member.

| Exit code | Meaning |
|-|-|
| 0 | No single failure and no warning. There may be pairs: losing both of two copies is always one. |
| 1 | There's a single failure, or a role is short already. |
| 2 | The command line or the plan is wrong, or /proc couldn't be read. |
| 3 | No single failure was found, but there's a warning, so some may have been missed. |

## The plan
    # A comment takes a whole line.
    role paging needs 1
      pidfile /run/pager-a.pid
      pidfile /run/pager-b.pid
    role mapping needs 2
      name mapd
      command */tileserver --site *
    strike * maps /usr/lib/*
    strike * is a child of systemd[1]

Each running process that a `pid`, `pidfile`, `name` or `command` line matches is one copy. A
`command` is a pattern for the whole command line, and a `strike` is one for the whole statement of an
assumption, which you can copy from the report. In a pattern, `*` is any text and `?` is one character.
`--graph` lists every assumption, including the struck ones.

| Statement | What's assumed |
|-|-|
| `A is a child of B` | A needs its parent, and so all of its ancestors. |
| `A has open F`, `A runs F`, `A maps F`, `A works in F` | A needs that file, folder or device. |
| `A writes to P`, `A reads from P` | A needs that pipe. |
| `A writes to P, read by B`, `A reads from P, written by B` | A needs each holder of the other end. |
| `F is on file system S` | A file is lost with its file system. |
| `file system S has a layer on file system T` | An overlay is lost with the ones that it's made from. |

Reliance is passed on, so a supervisor's or a logger's files count too. Two kinds of pipe reliance are
left out unless you give `--all-pipes`: a supervisor's on the copies that it runs, and that of a
process that only takes output, such as a logger, on its inputs.

It doesn't examine sockets, the disks beneath file systems, files that aren't open at that moment, or
a copy's children, other than as pipe partners. It can hang on a dead network disk that's in use by a
process in the graph.

## What's proved, and what's tested
Proved, for any graph of reliances:
- A copy counts as lost with a resource exactly when a chain of reliances leads from it to that
  resource, with no link struck out.
- The search finds exactly the resources whose loss takes a role from enough copies to too few, and
  exactly the pairs that do so where neither member does alone.
- The verdict for exit code 0 is only reached if no role is short, no one resource would leave one
  short, and there's no warning. Each blind spot that was recorded for something that a copy relies
  on becomes a warning.

The build enforces that the program can't write a file, use the network, or start or signal a process.

Only tested: reading the plan and /proc, building the graph from them, matching strikes, noticing
blind spots, and printing the findings and their evidence. The tests use a simulated /proc, a slow
model of the search, and real processes. Overlays, btrfs and unreadable processes are tested only on
made-up /proc files. By hand, 1,000 copies with 100,000 open files took 5 seconds.
