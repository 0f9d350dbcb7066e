#!/usr/bin/env python3
"""Runs the built program on 200 copies that hold 100,000 descriptors, and checks its counts."""
import os
import sys
import time

sys.dont_write_bytecode = True
from stage import Stage, check, role

COPIES = 200
FILES_EACH = 500


def open_own_files():
    return [os.memfd_create("own") for _ in range(FILES_EACH)]


with Stage() as stage:
    copies = [stage.start("pagerd", setup=open_own_files) for _ in range(COPIES)]
    started = time.monotonic()

    # With one copy to spare, any two resources of different copies are a pair.
    result = check(role(copies, needs=COPIES - 1))
    pairs = COPIES * (COPIES - 1) // 2 * (FILES_EACH + 1) ** 2
    assert f"Found 0 single failures and {pairs} paired failures." in result.stdout.replace(",", "")
    print(f"{time.monotonic() - started:.1f} s")

    # With none to spare, each is a single failure, and only the copies themselves aren't accepted.
    started = time.monotonic()
    result = check(role(copies, needs=COPIES) + "accept unnamed file *\n")
    totals = f"Found {COPIES} single failures and 0 paired failures.\nAccepted {COPIES * FILES_EACH} "
    assert totals in result.stdout.replace(",", "") and result.returncode == 1
    assert result.stdout.count("\n  unnamed file ") == COPIES * FILES_EACH
    print(f"{time.monotonic() - started:.1f} s")
