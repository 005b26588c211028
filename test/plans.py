#!/usr/bin/env python3
"""Runs `--plan` in the built program: on a million mappings, on hostile ones, and on a named pipe."""
import os
import random
import re
import subprocess

PAGE, REGION = 1 << 12, 1 << 21
BASE = 0x7F0000000000
rng = random.Random(4)


def write(name, lines, repeats=1):
    text = "".join(lines)
    with open(name, "w") as file:
        for _ in range(repeats):
            file.write(text)


def run(*options):
    """The time limit is only there to catch quadratic work."""
    command = [os.environ["PROGRAM"], "map", "trace", *options]
    done = subprocess.run(command, capture_output=True, text=True, check=True, timeout=120)
    return done.stdout


def number(text):
    return int(text.replace(",", ""))


def reported_total():
    return number(next(line for line in run().splitlines() if line.startswith("  total")).split()[3])


def check_plan(count):
    """Appends a plan to the mappings, and returns its rows' names and accesses."""
    plan = run("--plan", str(count))
    found = re.findall(r"^(?:move (\w+)  #|# (.+):) ([\d,]+) access(?:es)?, ([\d,]+) read", plan, re.M)
    *rows, total = [(start or name, number(accesses), number(reads)) for start, name, accesses, reads in found]
    assert total == ("total", sum(row[1] for row in rows), sum(row[2] for row in rows)), plan
    assert total[2] == reported_total(), plan

    with open("map", "a") as file:
        file.write(plan)
    promise = re.search(r"after the moves: ([\d,]+)", plan)
    assert reported_total() == (number(promise[1]) if promise else total[2]), plan
    return {name: accesses for name, accesses, _ in rows}


# A million scattered pages and 20 million accesses, most of them in 64 of the 2,048 regions.
pages = 2048 * 512
frames = rng.sample(range(pages), pages)
hot = rng.sample(range(2048), 64)
lines = [f"guest {BASE + n * PAGE:x} {frame * PAGE:x} 4K 4K rw\n" for n, frame in enumerate(frames)]
write("map", lines + ["host 0 100000000 4G 4K rwx\n"])
regions = [rng.choice(hot) if rng.random() < 0.6 else rng.randrange(2048) for _ in range(200_000)]
write("trace", (f"r {BASE + n * REGION + rng.randrange(REGION):x}\n" for n in regions), 100)
rows = check_plan(64)
assert set(rows) == {f"{BASE + n * REGION:#x}" for n in hot} | {"not chosen"}
assert sum(rows.values()) == 20_000_000

# A second plan takes all the others, which shifts the fresh pages of the first.
write("trace", (f"r {BASE + n * REGION:x}\n" for n in range(2048)))
rows = check_plan(1_000_000)
assert len(rows) == 2048 - 64 + 1 and rows["already large"] == 64

# A thousand moves in the guest alone, to memory that it didn't use. The last line has no end.
moves = [f"move {BASE + n * REGION:x} to {(2048 + n) * REGION:x}\n" for n in range(1000)]
write("map", moves + lines + ["host 0 100000000 8G 4K rwx  # half of it was spare"])
listed = [int(line.split()[3], 16) for line in run("--each").splitlines()]
targets = [(2048 + n) * REGION if n < 1000 else frames[n * 512] * PAGE for n in range(2048)]
assert listed == [0x100000000 + target for target in targets]
rows = check_plan(64)
assert len(rows) == 64 + 2 and rows["already large"] == 1000

# Each of 100,000 guest lines leads through every one of 262,144 host lines.
lines = [f"guest {n << 30:x} 0 1G 1G rw\n" for n in range(100_000)]
write("map", lines + [f"host {n * PAGE:x} {2 * n * PAGE:x} 4K 4K rw\n" for n in range(1 << 18)])
write("trace", (f"r {rng.randrange(100_000 << 30):x}\n" for _ in range(500_000)))
assert check_plan(1) == {"in a 1G page": 500_000}

# Nothing ever writes to this pipe, so opening it would wait for ever.
os.mkfifo("pipe")
command = [os.environ["PROGRAM"], "--plan", "1", "map", "pipe"]
done = subprocess.run(command, capture_output=True, timeout=120)
assert (done.returncode, done.stdout) == (2, b""), done
