#!/usr/bin/env python3
"""Measures the built program's peak of resident memory, on mappings of several shapes."""
import itertools
import os
import subprocess

PAGE, REGION = 1 << 12, 1 << 21
BASE = 0x7F0000000000
PADDING = 48  # MB of comments
SLACK = 8  # MB, since memory comes in 2M pages, and not all that's freed is given back at once


def write(name, *parts):
    """A child's peak starts at this script's own, so no file is ever held whole."""
    with open(name, "w") as file:
        file.writelines(itertools.chain(*parts))


def measure(*arguments):
    """Returns what the program prints, and its peak in MB."""
    with subprocess.Popen([os.environ["PROGRAM"], *arguments], stdout=subprocess.PIPE, text=True) as child:
        printed = child.stdout.read()
        _, status, usage = os.wait4(child.pid, 0)
    assert status == 0, (arguments, status)
    return printed, usage.ru_maxrss // 1024


def peak_of(*arguments):
    return measure(*arguments)[1]


def scattered_guest(pages=1 << 18):
    for n in range(pages):
        yield f"guest {BASE + n * PAGE:x} {n * 40503 % pages * PAGE:x} 4K 4K rw\n"
    yield "host 0 100000000 4G 4K rwx\n"


def scattered_host(pages=1 << 18):
    yield f"guest {BASE:x} 0 1G 4K rw\n"
    for n in range(pages):
        yield f"host {n * PAGE:x} {n * 40503 % pages * PAGE:x} 4K 4K rwx\n"
    yield "host 40000000 40000000 3G 4K rwx\n"


def many_tables():
    yield f"guest {BASE:x} 0 1G 4K rw\nguest 0 100000000 200G 4K rw\nhost 0 0 204G 4K rwx\n"


def padding():
    return itertools.repeat("#" * 1023 + "\n", PADDING * 1024)


write("trace", [f"r {BASE:x}\n"])
write("unmapped", ["r 7e0000000000\n"])

earlier_moves = {
    "no moves": [],
    "plain moves": [f"move {BASE + n * REGION:x}\n" for n in range(1, 65)],
    "moves with to": [f"move {BASE + n * REGION:x} to {(512 + n) * REGION:x}\n" for n in range(1, 65)],
}

for machine in [scattered_guest, scattered_host, many_tables]:
    for kind, moves in earlier_moves.items():
        case = f"{machine.__name__} with {kind}"
        write("map", machine(), moves)
        write("padded", machine(), moves, padding())

        # No command holds the mappings' text twice.
        for options in [[], ["--each"], ["--plan", "1"]]:
            growth = peak_of(*options, "padded", "trace") - peak_of(*options, "map", "trace")
            assert growth <= PADDING + SLACK, f"{case}, {options}: {PADDING} MB of comments took {growth} MB"

        # A plan needs no more than the larger of its passes would alone. The first is a plan that
        # finds nothing to move, and the second is the report with the moves appended.
        plan, peak = measure("--plan", "1", "padded", "trace")
        assert plan.startswith("move "), (case, plan)
        first = peak_of("--plan", "1", "padded", "unmapped")
        write("padded", machine(), moves, padding(), [plan])
        second = peak_of("padded", "trace")
        assert peak <= max(first, second) + SLACK, f"{case}: passes of {first} and {second} MB took {peak} MB"

# README.md's figure.
write("map", scattered_guest(1 << 20))
plan, peak = measure("--plan", "1", "map", "trace")
assert plan == (
    "move 0x7f0000000000  # 1 access, 11 reads\n"
    "# total: 1 access, 11 reads\n"
    "# after the moves: 11 reads, 0.0% removed\n"
), plan
assert peak <= 120, f"a plan for a million scattered pages took {peak} MB"
