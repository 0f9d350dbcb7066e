#!/usr/bin/env python3
"""Tries the built program on real processes, for what a simulated /proc can't show."""
import ctypes
import itertools
import mmap
import os
import select
import shutil
import signal
import socket
import stat
import subprocess
import sys
import threading
import time

sys.dont_write_bytecode = True
from stage import (
    HERE, LIFETIME_SECONDS, NO_DISKS, OUTSIDE,
    check, create, expect, forever, role, run_tests, singles, unix_call, warnings,
)


def kernel_objects_are_not_shared(stage):
    def setup():
        return open("/dev/null"), select.epoll(), socket.socketpair(), os.memfd_create("own")

    copies = [stage.start("pagerd", setup=setup) for _ in range(2)]
    result = expect(role(copies), [])
    assert result.returncode == 3 and warnings(result) == [unix_call(pid) for pid in copies]
    expect(role(copies) + "strike * Unix socket\n", [], code=0)


def only_a_new_failure_fails_the_check(stage):
    copies = [stage.start("pagerd", keep=[create("units")]) for _ in range(2)]
    plan = role(copies) + f"accept file {HERE}/units\naccept file system /*\n"
    result = expect(plan, [])
    assert result.returncode == 0 and "\nAccepted 2 single failures.\n" in result.stdout
    assert f"\n  file {HERE}/units (inode {os.stat('units').st_ino} on " in result.stdout

    # Once it has been replaced, the old file has another name.
    os.link("units", "kept")
    os.remove("units")
    expect(plan, [f"file {HERE}/units (deleted)"], code=1)


def separate_files_share_a_file_system(stage):
    copies = [stage.start("pagerd", keep=[create(name)]) for name in ("a.log", "b.log")]
    result = check(role(copies))
    [only] = singles(result)
    assert only.startswith("file system /") and result.returncode == 1, result.stdout


def a_file_is_known_by_its_inode(stage):
    first = stage.start("pagerd", keep=[create("units")])
    os.link("units", "alias")
    linked = stage.start("pagerd", keep=[create("alias")])
    expect(role([first, linked]) + NO_DISKS, [f"file {HERE}/units"])

    os.remove("units")
    replaced = stage.start("pagerd", keep=[create("units")])
    expect(role([first, replaced]) + NO_DISKS, [])
    expect(role([first, linked]) + NO_DISKS, [f"file {HERE}/units (deleted)"])

    inode = os.stat("alias").st_ino
    os.remove("alias")
    expect(role([first, linked]) + NO_DISKS, [f"unnamed file {inode}"])


def a_mapping_and_a_descriptor_are_one_file(stage):
    def map_and_close():
        # Python's own mmap would keep a descriptor.
        descriptor = create("tiles", size=4096)
        ctypes.CDLL(None).mmap(None, 4096, mmap.PROT_READ, mmap.MAP_SHARED, descriptor, 0)
        os.close(descriptor)

    copies = [stage.start("mapd", setup=map_and_close), stage.start("mapd", keep=[create("tiles")])]
    expect(role(copies) + NO_DISKS, [f"file {HERE}/tiles"])


def a_system_v_segment_is_shared(stage):
    libc = ctypes.CDLL(None)
    ipc_private, ipc_rmid = 0, 0
    first, second = segments = [libc.shmget(ipc_private, 4096, 0o600) for _ in range(2)]
    try:
        assert min(segments) >= 0
        a, b, c = [
            stage.start("pagerd", setup=lambda: libc.shmat(segment, None, 0))
            for segment in (first, first, second)
        ]
        expect(role([a, b]), ["file /SYSV00000000 (deleted)"], code=1)
        expect(role([a, c]), [], code=0)
    finally:
        for segment in segments:
            libc.shmctl(segment, ipc_rmid, None)


def hold_device(stage, kind, major, minor):
    """Makes a new node for a device, as a container does. O_PATH leaves the driver alone."""
    name = f"node{len(stage.pids)}"
    os.mknod(name, kind, os.makedev(major, minor))
    pid = stage.start("pagerd", setup=lambda: os.open(name, os.O_PATH))
    os.remove(name)
    return pid


def may_make_devices():
    try:
        os.mknod("node", stat.S_IFCHR, os.makedev(240, 0))
    except PermissionError:
        print("skipped a test, since this user can't make a device's node")
        return False
    os.remove("node")
    return True


def two_nodes_are_one_modem(stage):
    if may_make_devices():
        copies = [hold_device(stage, stat.S_IFCHR, 240, 7) for _ in range(2)]
        expect(role(copies), ["character device 240:7"])


def nodes_are_shared_just_when_their_device_is(stage):
    if not may_make_devices():
        return
    real = list(itertools.product((stat.S_IFCHR, stat.S_IFBLK), (240, 241), (0, 256)))

    # /dev/null, /dev/tty, /dev/ptmx, and the /dev/pts/0 that each container has.
    apart = [(stat.S_IFCHR, *number) for number in ((1, 3), (5, 0), (5, 2), (136, 0))]
    held = [(device, hold_device(stage, *device)) for device in (real + apart) * 2]
    for (first, a), (second, b) in itertools.combinations(held, 2):
        result = check(role([a, b]))
        assert result.returncode == int(first == second and first in real), (first, second)


def a_deleted_program_is_still_run(stage):
    shutil.copy(shutil.which("sleep"), "sleep")
    arguments = ["sleep", str(LIFETIME_SECONDS)]
    pid = stage.start("pagerd", setup=lambda: os.execv("sleep", arguments))
    while f"{HERE}/sleep" not in open(f"/proc/{pid}/maps").read():
        time.sleep(0.05)
    os.remove("sleep")
    result = check(role([pid]))
    assert "matches 1 assumption: * runs *" in result.stdout, result.stdout


def a_supervisor_is_shared(stage):
    def fork_copies():
        for _ in range(2):
            if os.fork() == 0:
                with open("/proc/self/comm", "w") as comm:
                    comm.write(f"copy{script}")
                return

    script = os.getpid()
    supervisor = stage.start("a) S 1 (\n", setup=fork_copies)
    plan = f"role paging needs 1\nname copy{script}\n"
    expect(plan, [f"process a) S 1 (%0a[{supervisor}]"])


def pipes_are_followed_and_left_unread(stage):
    log_out, log_in = os.pipe()
    os.mkfifo("feed")
    feed_out = os.open("feed", os.O_RDONLY | os.O_NONBLOCK)
    feed_in = os.open("feed", os.O_WRONLY)
    logger = stage.start("logger", keep=[log_out])
    radio = stage.start("radio", keep=[feed_in])
    copies = [stage.start("pagerd", keep=[log_in, feed_out]) for _ in range(2)]
    os.write(log_in, b"paged")
    os.write(feed_in, b"call")
    log_inode = os.fstat(log_in).st_ino
    for descriptor in (log_out, log_in, feed_out, feed_in):
        os.close(descriptor)

    expect(
        role(copies) + NO_DISKS + "strike radio[*] writes to *, read by *\n",
        [
            f"unnamed pipe {log_inode}",
            f"pipe {HERE}/feed",
            f"process logger[{logger}]",
            f"process radio[{radio}]",
        ],
    )

    assert "was left out" in check(role(copies) + "pidfile feed\n").stdout
    for path, waiting in ((f"/proc/{logger}/fd/{log_out}", b"paged"), ("feed", b"call")):
        assert os.read(os.open(path, os.O_RDONLY | os.O_NONBLOCK), 9) == waiting


def a_copy_outlives_its_main_thread(stage):
    def end_main_thread_on_request():
        threading.Thread(target=time.sleep, args=[LIFETIME_SECONDS]).start()
        signal.signal(signal.SIGUSR1, lambda *_: ctypes.CDLL(None).pthread_exit(None))

    calls = create("calls")
    copies = [stage.start("pagerd", [calls], end_main_thread_on_request) for _ in range(2)]
    while ") Z " not in open(f"/proc/{copies[0]}/stat").read():
        os.kill(copies[0], signal.SIGUSR1)
        time.sleep(0.05)
    result = expect(role(copies) + NO_DISKS, [f"file {HERE}/calls"])
    assert "Warnings" not in result.stdout, result.stdout


def the_tool_is_no_copy(stage):
    # The plan's own name makes the tool's command line the only one that matches.
    name = f"plan{os.getpid()}"
    with open(name, "w") as plan:
        plan.write(f"role paging needs 1\ncommand * {name}\n" + OUTSIDE)
    result = subprocess.run([os.environ["PROGRAM"], name], capture_output=True, text=True)
    assert "paging needs 1 of 0 (ALREADY SHORT)" in result.stdout, result.stdout


def start_sleeping(stage, name):
    """Starts a process whose command line begins with `name`."""
    arguments = [name, str(LIFETIME_SECONDS)]
    pid = stage.start("pagerd", setup=lambda: os.execv(shutil.which("sleep"), arguments))
    while name not in open(f"/proc/{pid}/cmdline").read():
        time.sleep(0.05)
    return pid


def what_reads_the_report_is_doubted(stage):
    name = f"pagerd{os.getpid()}"
    pid = start_sleeping(stage, name)
    plan = f"role paging needs 1\ncommand *{name}*\nstrike tee[*] *\n" + OUTSIDE
    for report, code, copies in ((f"{name}.report", 3, 2), ("nightly.report", 1, 1)):
        tee = subprocess.Popen(["tee", report], stdin=subprocess.PIPE, stdout=subprocess.DEVNULL)
        result = subprocess.run([os.environ["PROGRAM"], "-"], input=plan.encode(), stdout=tee.stdin)
        tee.communicate()
        result.stdout = open(report).read()
        assert result.returncode == code and f"needs 1 of {copies}:" in result.stdout, result.stdout
        doubt = f"line 2 (command *{name}*) matches tee[{tee.pid}], which reads this check's output"
        expected = ([], [doubt]) if copies == 2 else ([f"process sleep[{pid}]"], [])
        assert (singles(result), warnings(result)) == expected, result.stdout


def what_started_the_check_is_doubted(stage):
    name = f"pagerd{os.getpid()}"
    start_sleeping(stage, name)
    with open(f"{name}.plan", "w") as plan:
        plan.write(f"role paging needs 1\ncommand *{name}*\nstrike timeout[*] *\n" + OUTSIDE)

    # The first shell drops the plan's name, and the second stays as the tool's parent.
    shell = ["sh", "-c", '''exec sh -c '"$PROGRAM" *.plan; exit $?' ''']
    for between in ([os.environ["PROGRAM"]], shell):
        command = ["timeout", "20", *between, f"{name}.plan"]
        result = subprocess.run(command, capture_output=True, text=True)
        assert result.returncode == 3 and "needs 1 of 2" in result.stdout, result.stdout
        [warning] = warnings(result)
        assert "matches timeout[" in warning and "which started this check" in warning, warning


def an_old_pid_file_is_doubted(stage):
    before = time.time()
    copies = [stage.start("pagerd") for _ in range(2)]
    after = time.time()
    plan = "role paging needs 1\npidfile a.pid\npidfile b.pid\n"
    for modified, is_stale in ((before - 86400, True), (before - 5.5, True), (after - 4.5, False)):
        for name, pid, written in zip(("a.pid", "b.pid"), copies, (after + 1, modified)):
            with open(name, "w") as file:
                file.write(f"{pid}\n")
            os.utime(name, (written, written))
        result = check(plan)
        assert "needs 1 of 2" in result.stdout and "line 2" not in result.stdout, result.stdout
        assert (f"b.pid) matches pagerd[{copies[1]}]" in result.stdout) == is_stale, result.stdout
        assert result.returncode == (3 if is_stale else 0), result.stdout


def other_processes_come_and_go(stage):
    def churn():
        descriptors = os.pipe()
        if os.fork() == 0:
            os._exit(0)
        os.wait()
        for descriptor in descriptors:
            os.close(descriptor)

    for _ in range(2):
        stage.start("churn", setup=lambda: forever(churn))
    copies = [stage.start("pagerd") for _ in range(2)]
    for _ in range(50):
        result = check(role(copies) + "command no such command\n")
        assert result.returncode == 3 and "matches no running process" in result.stdout, result.stdout


run_tests(
    other_processes_come_and_go,
    the_tool_is_no_copy,
    what_reads_the_report_is_doubted,
    what_started_the_check_is_doubted,
    an_old_pid_file_is_doubted,
    a_copy_outlives_its_main_thread,
    kernel_objects_are_not_shared,
    only_a_new_failure_fails_the_check,
    separate_files_share_a_file_system,
    a_file_is_known_by_its_inode,
    a_mapping_and_a_descriptor_are_one_file,
    a_system_v_segment_is_shared,
    two_nodes_are_one_modem,
    nodes_are_shared_just_when_their_device_is,
    a_deleted_program_is_still_run,
    a_supervisor_is_shared,
    pipes_are_followed_and_left_unread,
)
