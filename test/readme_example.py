#!/usr/bin/env python3
"""Runs the steps of README.md's first check, and compares what they print with what it shows."""
import os
import re
import signal
import subprocess
from pathlib import Path

README = Path(__file__).resolve().parent.parent / "README.md"
END_OF_STEP = "end of step"


def without_numbers(text):
    return re.sub(r"\d+:\d+\)|(?<=\[)\d+|(?<=/proc/)\d+|(?<=inode )\d+", "N", text)


def as_pattern(shown):
    """A line of three dots stands for any number of lines."""
    return "(.*\n)*".join(re.escape(part) for part in without_numbers(shown).split("...\n"))


example = README.read_text().replace("/tmp/spares-demo", f"{os.getcwd()}/demo")
steps = re.findall(r"```sh\n(.*?)```\n(?:```text\n(.*?)```\n)?", example, re.DOTALL)
assert len(steps) == 8, steps

os.mkdir("bin")
os.symlink(os.environ["PROGRAM"], "bin/spares")
environment = dict(os.environ, PATH=f"{os.getcwd()}/bin:{os.environ['PATH']}")

# The pause is the reader's, and lets a new copy finish starting.
script = "".join(f"{commands}echo {END_OF_STEP}; sleep 0.5\n" for commands, _ in steps)
shell = subprocess.Popen(
    ["bash", "-c", script], env=environment, stdout=subprocess.PIPE, text=True, start_new_session=True
)
try:
    outputs = shell.communicate(timeout=60)[0].split(f"{END_OF_STEP}\n")
finally:
    try:
        os.killpg(shell.pid, signal.SIGKILL)
    except ProcessLookupError:
        pass

assert len(outputs) == len(steps) + 1, outputs
for (commands, shown), output in zip(steps, outputs):
    assert re.fullmatch(as_pattern(shown), without_numbers(output)), f"{commands}printed:\n{output}"
