#!/usr/bin/env python3
"""Checks that `--each` takes about as long wherever the host puts the guest's tables."""
import os
import random
import subprocess

TABLES = 20_000

# Fibonacci numbers are the worst strides for a hash that multiplies by the golden ratio, and powers
# of two for one that masks.
STRIDES = [75_025, 832_040, 1 << 9, 1 << 18]

rng = random.Random(3)
with open("trace", "w") as file:
    file.writelines(f"r {rng.randrange(TABLES << 21):x}\n" for _ in range(500_000))


def cpu_seconds(stride):
    with open("map", "w") as file:
        file.write(f"guest 0 0 {2 * TABLES}M 4K r\n")
        file.writelines(f"host {n << 12:x} {n * stride << 12:x} 4K 4K r\n" for n in range(TABLES + 99))
    before = os.times().children_user
    command = [os.environ["PROGRAM"], "map", "trace", "--each"]
    subprocess.run(command, stdout=subprocess.DEVNULL, check=True)
    return os.times().children_user - before


usual = cpu_seconds(1)
for stride in STRIDES:
    taken = cpu_seconds(stride)
    assert taken < 4 * usual + 0.2, f"stride {stride} took {taken:.2f} s, against {usual:.2f} s"
