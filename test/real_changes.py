#!/usr/bin/env python3
"""Tries the built program on real processes that keep opening and closing things.

The gate makes a few runs of each case. slow/many_runs.sh makes as many as it takes to see a rare slip.
"""
import collections
import itertools
import os
import socket
import sys
import threading
import time

sys.dont_write_bytecode = True
from stage import HERE, NO_DISKS, check, create, forever, role, run_tests, singles, warnings

IS_FULL = "--full" in sys.argv
UNITS = f"file {HERE}/units.db"


def run_often(plan, runs):
    results = [check(plan + NO_DISKS) for _ in range(runs if IS_FULL else 3)]
    counts = collections.Counter((each.returncode, len(singles(each))) for each in results)
    print("  runs by exit code and single failures:", dict(counts))
    return results


def renew(make, seconds):
    """Keeps making a new descriptor, and only then closing the old one."""
    held = [make()]

    def step():
        if seconds:
            time.sleep(seconds)
        held.append(make())
        os.close(held.pop(0))

    forever(step)


def hold_memfds():
    return [os.memfd_create("own") for _ in range(1000)]


def start_crowd(stage):
    """Starts unrelated processes, whose descriptors make a run take about a second."""
    for _ in range(100 if IS_FULL else 10):
        stage.start("other", setup=hold_memfds)


def names_any(result, pids):
    return any(f"[{pid}]" in warning for warning in warnings(result) for pid in pids)


def dial(port):
    return socket.create_connection(("127.0.0.1", port)).detach()


def serve(listener):
    def hold(call):
        with call:
            call.recv(1)

    forever(lambda: threading.Thread(target=hold, args=[listener.accept()[0]]).start())


def renewed_calls_are_followed(stage, seconds):
    with socket.create_server(("127.0.0.1", 0)) as listener:
        port = listener.getsockname()[1]
        db = stage.start("db", [listener.fileno()], lambda: serve(listener))
    copies = [stage.start("pagerd", setup=lambda: renew(lambda: dial(port), seconds)) for _ in range(2)]
    start_crowd(stage)
    expected = [f"address 127.0.0.1:{port}", f"process db[{db}]"]
    results = run_often(role(copies), 20)
    for result in results:
        # The warning that some process can't be read doesn't count, since it may be on every call.
        doubts = [line for line in warnings(result) if "changed while" in line or "was seen" in line]
        is_warned = any(f"pagerd[{pid}]" in line for line in doubts for pid in copies)
        assert singles(result) == expected or is_warned, result.stdout
        assert result.returncode in (1, 3), result.stdout
    assert seconds < 1 or any(singles(result) == expected for result in results)


def a_reopened_file_is_found(stage, seconds):
    def setup():
        hold_memfds()
        renew(lambda: create("units.db"), seconds)

    copies = [stage.start("pagerd", setup=setup) for _ in range(2)]
    results = run_often(role(copies), 100)
    for result in results:
        is_warned = result.returncode == 3 and names_any(result, copies)
        assert singles(result) == [UNITS] or is_warned, result.stdout
    assert seconds < 0.1 or any(singles(result) == [UNITS] for result in results)


def busy_copies_that_share_nothing_pass(stage):
    def start_copy(name):
        def setup():
            renew(lambda: create(name), 1)
            renew(lambda: listener.accept()[0].detach(), 0)

        with socket.create_server(("127.0.0.1", 0)) as listener:
            port = listener.getsockname()[1]
            stage.start("console", setup=lambda: renew(lambda: dial(port), 1))
            return stage.start(name, [listener.fileno()], setup)

    copies = [start_copy(name) for name in ("pagera", "pagerb")]
    start_crowd(stage)
    codes = [result.returncode for result in run_often(role(copies), 20)]
    assert codes.count(0) + codes.count(3) == len(codes) and codes.count(3) <= 2, codes


def a_file_keeps_its_name(stage, seconds):
    os.makedirs("tiles", exist_ok=True)
    names = itertools.cycle(name for tile in range(10) for name in ("units.db", f"tiles/a{tile}.png"))

    def read_next():
        descriptor = create(next(names))
        if seconds:
            time.sleep(seconds)
        os.close(descriptor)

    def setup():
        descriptor = create("units.db")
        os.dup2(descriptor, 50)
        os.close(descriptor)
        forever(read_next)

    copies = [stage.start("pagera", setup=setup), stage.start("pagerb", [create("units.db")])]
    for result in run_often(role(copies) + f"accept file {HERE}/tiles/*\n", 2000):
        assert result.returncode == 1 and singles(result) == [UNITS], result.stdout
        assert "\nAccepted 0 single failures.\n" in result.stdout, result.stdout


run_tests(
    (renewed_calls_are_followed, 1),
    (renewed_calls_are_followed, 0.02),
    (a_reopened_file_is_found, 0.1),
    (a_reopened_file_is_found, 0),
    busy_copies_that_share_nothing_pass,
    (a_file_keeps_its_name, 0.0001),
    (a_file_keeps_its_name, 0),
)
