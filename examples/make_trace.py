"""Prints a trace for database.map: python3 examples/make_trace.py COUNT"""
import random
import sys

rng = random.Random(1)
scanned = 0


def access():
    global scanned
    roll = rng.random()
    if roll < 0.30:  # Most of the code that runs is in a few hot pages.
        return "x", 0x400000 + int(rng.random() ** 6 * (4 << 20))
    if roll < 0.45:
        return rng.choice("rw"), 0x7FFFFFFFC000 + rng.randrange(16 << 10)
    if roll < 0.50:
        return "x", 0xFFFFFFFF80000000 + rng.randrange(16 << 20)
    if roll < 0.70:  # A table scan moves steadily through the buffer pool.
        scanned = (scanned + 256) % (2 << 30)
        return "r", 0x7F0000000000 + scanned
    if roll < 0.9999:  # Index lookups land anywhere in it.
        return rng.choice("rrrw"), 0x7F0000000000 + rng.randrange(2 << 30)
    return "r", rng.randrange(4096)  # A null pointer.


for _ in range(int(sys.argv[1])):
    print("%s 0x%x" % access())
