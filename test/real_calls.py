#!/usr/bin/env python3
"""Tries the built program on real processes that call each other over the loopback."""
import os
import re
import resource
import socket
import sys
import time

sys.dont_write_bytecode = True
from stage import HERE, NO_DISKS, expect, role, run_tests, unix_call, warnings

MANY_CALLS = 5000


def listen(host):
    if ":" in host:
        return socket.create_server((host, 0), family=socket.AF_INET6, dualstack_ipv6=True)
    return socket.create_server((host, 0))


def port_of(listener):
    return listener.getsockname()[1]


def connect(listener, host="127.0.0.1"):
    """Returns the caller's end of a new connection, and the server's."""
    return socket.create_connection((host, port_of(listener))), listener.accept()[0]


def hand_over(stage, name, held, setup=lambda: None):
    """Starts a process that alone holds these sockets and files."""
    pid = stage.start(name, {each.fileno() for each in held}, setup)
    for each in held:
        each.close()
    return pid


def has_ipv6():
    try:
        listen("::1").close()
    except (OSError, ValueError):
        print("skipped a test, since there's no IPv6")
        return False
    return True


def share_a_database(stage, host, first_calls):
    listener = listen(host)
    address = f"address 127.0.0.1:{port_of(listener)}"
    calls = [connect(listener) for _ in range(first_calls + 1)]
    db = hand_over(stage, "db", [listener, open("units.db", "w")] + [far for _, far in calls])
    groups = (calls[1:], calls[:1])
    copies = [hand_over(stage, "pagerd", [near for near, _ in group]) for group in groups]
    plan = role(copies) + NO_DISKS
    started = time.monotonic()
    expect(plan, [address, f"process db[{db}]", f"file {HERE}/units.db"], code=1, pairs=1)
    assert time.monotonic() - started < 10
    expect(plan + "strike * served by db[*]\n", [address], code=1, pairs=1)
    expect(plan + "strike * calls *\n", [], code=0, pairs=1)


def a_database_is_shared(stage):
    share_a_database(stage, "127.0.0.1", first_calls=1)


def a_database_that_listens_on_ipv6_is_shared(stage):
    if has_ipv6():
        share_a_database(stage, "::", first_calls=1)


def a_database_with_many_calls_is_shared(stage):
    _, limit = resource.getrlimit(resource.RLIMIT_NOFILE)
    needed = 2 * MANY_CALLS + 100
    resource.setrlimit(resource.RLIMIT_NOFILE, (needed, max(limit, needed)))
    share_a_database(stage, "127.0.0.1", first_calls=MANY_CALLS)


def fork_holders(name, groups):
    """Forks a child that alone holds each group of sockets. It returns in the children too."""
    everything = [each for group in groups for each in group]
    for group in [*groups, []]:
        if not group or os.fork() == 0:
            for each in everything:
                if each not in group:
                    each.close()
            if group:
                with open("/proc/self/comm", "w") as comm:
                    comm.write(name)
            return


def a_database_hands_each_call_to_a_child(stage):
    if not has_ipv6():
        return
    listener = listen("::1")
    address = f"address [::1]:{port_of(listener)}"
    calls = [connect(listener, "::1") for _ in range(2)]
    accepted = [far for _, far in calls]
    groups = [[far] for far in accepted]
    db = hand_over(stage, "db", [listener] + accepted, lambda: fork_holders("backend", groups))
    copies = [hand_over(stage, "pagerd", [near]) for near, _ in calls]
    expect(role(copies) + NO_DISKS, [address, f"process db[{db}]"], code=1, pairs=4)


def a_console_is_no_reliance(stage):
    listeners = [listen("127.0.0.1") for _ in range(2)]
    calls = [connect(listener) for listener in listeners]
    hand_over(stage, "console", [near for near, _ in calls])
    copies = [hand_over(stage, "pagerd", [own, far]) for own, (_, far) in zip(listeners, calls)]
    result = expect(role(copies) + NO_DISKS, [], code=0, pairs=1, options=["--graph"])
    assert "console" not in result.stdout, result.stdout


def a_heartbeat_counts(stage):
    listener = listen("127.0.0.1")
    port = port_of(listener)
    near, far = connect(listener)
    copies = [hand_over(stage, "pagera", [near]), hand_over(stage, "pagerb", [listener, far])]
    plan = role(copies) + NO_DISKS
    expect(plan, [f"process pagerb[{copies[1]}]"], code=1, pairs=0)
    expect(plan + f"strike pagera[*] calls 127.0.0.1:{port}*\n", [], code=0, pairs=1)


def health_checks_are_left_out(stage):
    listeners = [listen("127.0.0.1") for _ in range(2)]
    addresses = [f"address 127.0.0.1:{port_of(listener)}" for listener in listeners]
    calls = [connect(listener) for listener in listeners]
    groups = [[own, far] for own, (_, far) in zip(listeners, calls)]
    name = f"copy{os.getpid()}"

    def run_copies():
        supervisor = os.getpid()
        fork_holders(name, groups)
        if os.getpid() != supervisor:
            for near, _ in calls:
                near.close()

    sup = hand_over(stage, "sup", [*listeners, *calls[0], *calls[1]], run_copies)
    plan = f"role paging needs 1\nname {name}\n" + NO_DISKS
    result = expect(plan, [f"process sup[{sup}]"], code=1, pairs=1)
    copies = [f"process {title}" for title in set(re.findall(rf"{name}\[\d+\]", result.stdout))]
    everything = [f"process sup[{sup}]"] + copies + addresses
    expect(plan, everything, code=1, pairs=0, options=["--all-pipes"])


def unseen_servers_are_warnings(stage):
    listener = listen("127.0.0.1")
    port = port_of(listener)
    waiting = socket.create_connection(("127.0.0.1", port))
    by_name = socket.create_server("db.sock", family=socket.AF_UNIX)
    unix_calls = [socket.socket(socket.AF_UNIX) for _ in range(2)]
    for near in unix_calls:
        near.connect("db.sock")
    hand_over(stage, "db", [listener])

    # The first copy accepts one of the second's calls, which is no call of its own.
    first = hand_over(stage, "pagerd", [waiting, by_name.accept()[0], by_name])
    second = hand_over(stage, "pagerd", unix_calls)
    unserved = f"pagerd[{first}] calls 127.0.0.1:{port}, but no process was seen at its far end"
    strike = f"strike pagerd[{second}] calls an unknown Unix socket\n"
    for extra, expected in (("", [unserved, unix_call(second)]), (strike, [unserved])):
        result = expect(role([first, second]) + NO_DISKS + extra, [], code=3, pairs=2)
        assert [line for line in warnings(result) if "] calls " in line] == expected, result.stdout


run_tests(
    a_database_is_shared,
    a_database_that_listens_on_ipv6_is_shared,
    a_database_hands_each_call_to_a_child,
    a_console_is_no_reliance,
    a_heartbeat_counts,
    health_checks_are_left_out,
    unseen_servers_are_warnings,
    a_database_with_many_calls_is_shared,
)
