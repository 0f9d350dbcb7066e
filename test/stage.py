"""Starts real processes for the scripts beside this file, and runs the tool on them."""
import os
import re
import signal
import subprocess
import threading
import time

# The scene ends at this script. What's above it, and the interpreter's own files, are struck out.
OUTSIDE = f"""
strike * is a child of *[{os.getpid()}]
strike * maps /*.so*
strike * maps /usr/*
strike * runs *
strike * works in *
"""
NO_DISKS = "strike * is on file system *\n"
HERE = os.getcwd()
LIFETIME_SECONDS = 120


class Stage:
    """Ends the processes that it started when its `with` block does."""

    def __enter__(self):
        self.pids = []
        return self

    def __exit__(self, *_):
        for pid in self.pids:
            os.killpg(pid, signal.SIGKILL)
            os.waitpid(pid, 0)

    def start(self, name, keep=(), setup=lambda: None):
        """Forks a process that holds only the descriptors in `keep`, and what `setup` opens."""
        ready, say_ready = os.pipe()
        pid = os.fork()
        if pid == 0:
            try:
                os.setsid()
                for number in map(int, os.listdir("/proc/self/fd")):
                    if number not in keep and number != say_ready:
                        os.closerange(number, number + 1)
                with open("/proc/self/comm", "w") as comm:
                    comm.write(name)
                _held = setup()
                os.close(say_ready)
                time.sleep(LIFETIME_SECONDS)
            finally:
                os._exit(0)
        self.pids.append(pid)
        os.close(say_ready)
        os.read(ready, 1)
        os.close(ready)
        return pid


def run_tests(*tests):
    """Runs each test on a stage of its own. One that has arguments is given as a tuple."""
    for entry in tests:
        test, *arguments = entry if isinstance(entry, tuple) else (entry,)
        print(test.__name__, *arguments, flush=True)
        with Stage() as stage:
            test(stage, *arguments)
            for pid in stage.pids:
                assert os.waitpid(pid, os.WNOHANG | os.WUNTRACED) == (0, 0), "a process was stopped"


def create(name, size=0):
    """Opens a file, and makes it if it's missing. Returns the descriptor."""
    descriptor = os.open(name, os.O_RDWR | os.O_CREAT)
    if size:
        os.ftruncate(descriptor, size)
    return descriptor


def forever(step):
    """Repeats `step` in the background."""

    def loop():
        while True:
            step()

    threading.Thread(target=loop, daemon=True).start()


def role(pids, needs=1):
    return f"role paging needs {needs}\n" + "".join(f"pid {pid}\n" for pid in pids)


def check(plan, options=()):
    command = [os.environ["PROGRAM"], *options, "-"]
    result = subprocess.run(command, input=plan + OUTSIDE, capture_output=True, text=True)
    assert result.stderr == "", result.stderr
    return result


def singles(result):
    """Returns the labels of the resources that are listed as single failures."""
    section = result.stdout.partition("Single failures\n")[2].partition("Paired failures\n")[0]
    lines = [line for line in section.splitlines() if line.startswith("    ") and line[4] != " "]
    return sorted(re.sub(r" \([^(]* on \d+:\d+\)$", "", line.strip()) for line in lines)


def warnings(result):
    section = result.stdout.partition("Warnings\n")[2].partition("\n\n")[0]
    return [line.strip() for line in section.splitlines()]


def expect(plan, failures, code=None, pairs=None, options=()):
    """Checks the plan's single failures, and its exit code and number of pairs if they're given."""
    result = check(plan, options)
    assert singles(result) == sorted(failures), result.stdout
    assert code is None or result.returncode == code, result.stdout
    assert pairs is None or re.search(rf" and {pairs} paired failures?\.", result.stdout), result.stdout
    return result


def unix_call(pid):
    return f"pagerd[{pid}] calls an unknown Unix socket, whose far end /proc doesn't show"
