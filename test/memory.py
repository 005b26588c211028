#!/usr/bin/env python3
"""Measures the built program's peak of resident memory while it makes a plan."""
import os
import subprocess

PAGE = 1 << 12
BASE = 0x7F0000000000


def write(name, lines):
    """A child's peak starts at this script's own, so no file is ever held whole."""
    with open(name, "w") as file:
        file.writelines(lines)


def measure(*arguments):
    """Returns what the program prints, and its peak in MB."""
    with subprocess.Popen([os.environ["PROGRAM"], *arguments], stdout=subprocess.PIPE, text=True) as child:
        printed = child.stdout.read()
        _, status, usage = os.wait4(child.pid, 0)
    assert status == 0, (arguments, status)
    return printed, usage.ru_maxrss / 1024


def scattered_guest(pages):
    for n in range(pages):
        yield f"guest {BASE + n * PAGE:x} {n * 40503 % pages * PAGE:x} 4K 4K rw\n"
    yield "host 0 100000000 4G 4K rwx\n"


write("trace", [f"r {BASE:x}\n"])

# README.md's figure.
write("map", scattered_guest(1 << 20))
plan, peak = measure("--plan", "1", "map", "trace")
assert plan == (
    "move 0x7f0000000000  # 1 access, 11 reads\n"
    "# total: 1 access, 11 reads\n"
    "# after the moves: 11 reads, 0.0% removed\n"
), plan
assert peak <= 120, f"a plan for a million scattered pages took {peak:.0f} MB"
