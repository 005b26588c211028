#!/usr/bin/env python3
"""Runs the built program on three million accesses, with pages scattered by both layers."""
import os
import random
import subprocess

PAGES = 200_000
BASE = 0x7F0000000000
REPEATS = 15

rng = random.Random(2)
guest = rng.sample(range(PAGES), PAGES)
host = rng.sample(range(1 << 30), PAGES)
with open("map", "w") as file:
    for page in range(PAGES):
        guest_permissions = "r" if page % 7 == 0 else "rw"
        host_permissions = "r" if page % 5 == 0 else "rw"
        file.write(f"guest {BASE + (page << 12):x} {guest[page] << 12:x} 4K 4K {guest_permissions}\n")
        file.write(f"host {page << 12:x} {host[page] << 12:x} 4K 4K {host_permissions}\n")

accesses = [(rng.choice("rw"), rng.randrange(PAGES << 12)) for _ in range(200_000)]
trace = "".join(f"{kind} {BASE + offset:x}\n" for kind, offset in accesses)


def result(kind, offset):
    page, within = divmod(offset, 4096)
    if kind == "w" and page % 7 == 0:
        return "guest fault: not allowed"
    if kind == "w" and guest[page] % 5 == 0:
        return f"host fault: not allowed at {guest[page] * 4096 + within:#x}"
    return f"{host[guest[page]] * 4096 + within:#x}"


def run(text, *options):
    command = [os.environ["PROGRAM"], "map", *options]
    done = subprocess.run(command, input=text, stdout=subprocess.PIPE, text=True, check=True)
    return done.stdout.splitlines()


def run_on_file(text):
    with open("trace", "w") as file:
        file.write(text)
    return run("", "trace")


def totals(report):
    return next(line.split() for line in report if line.startswith("  total"))


results = [result(*access) for access in accesses]
listed = run(trace, "--each")
assert [line.split(" -> ")[1].split(" (")[0] for line in listed] == results

total = REPEATS * len(accesses)
by_guest = REPEATS * sum(text.startswith("guest") for text in results)
by_host = REPEATS * sum(text.startswith("host") for text in results)
report = run(trace * REPEATS)
assert report[0] == (
    f"Accesses: {total:,} ({total - by_guest - by_host:,} translated, "
    f"{by_guest:,} refused by the guest, {by_host:,} by the host)"
), report[0]

# With no shortcuts a walk takes 24 reads, or 20 if the guest refuses the access.
assert totals(report)[1] == f"{24 * total - 4 * by_guest:,}", totals(report)

# A file is cut into other pieces than a pipe is.
assert run_on_file(trace * REPEATS) == report

# The report counts the same reads as `--each`, which makes every walk in full.
reads = sum(int(line.split(" (")[1].split()[0]) for line in listed)
assert totals(run_on_file(trace))[3] == f"{reads:,}", reads

# The shortest lines put the most accesses in a piece. Address 0 faults at the guest's root.
densest = "r 0\n" * 1_000_000
assert totals(run(densest))[1] == "5,000,000" and run_on_file(densest) == run(densest)


def refusal(mappings, source, text):
    with open("trace", "w") as file:
        file.write(text)
    command = [os.environ["PROGRAM"], mappings, source]
    done = subprocess.run(command, input=text if source == "-" else "", capture_output=True, text=True)
    assert (done.returncode, done.stdout) == (1, ""), done.returncode
    return done.stderr


# Text after a carriage return is found deep in a large input, or in a line of millions of accesses.
stray = "a carriage return doesn't end a line: use LF or CR LF"
for source in ["trace", "-"]:
    one_line = "# trace\r" + trace.replace("\n", "\r") * REPEATS
    assert refusal("map", source, one_line) == f"nestwalk: {source}:1: {stray}\n"
    deep = f"{trace}r 0 # note\rw 0\n{trace}"
    assert refusal("map", source, deep) == f"nestwalk: {source}:{len(accesses) + 1}: {stray}\n"

with open("map") as file, open("stray", "w") as changed:
    changed.write(f"{file.read()}guest 0 0 4K 4K r # note\rmove 0\n{'#' * 99}\n")
assert refusal("stray", "trace", "") == f"nestwalk: stray:{2 * PAGES + 1}: {stray}\n"
