"""Prints the mappings of a 4 GB virtual machine that has long been running, or a trace for them:

    python3 examples/make_scattered.py > scattered.map
    python3 examples/make_scattered.py COUNT > scattered.trace
"""
import random
import sys

PAGE, LARGE_PAGE = 4 << 10, 2 << 20
CODE, HEAP, STACK = 0x400000, 0x7F0000000000, 0x7FFFFFF00000

rng = random.Random(1)
heap = sorted(rng.sample(range(1_250_000), 1_000_000))  # A fifth of the heap's pages are gone.
scanned = 0


def print_mappings():
    pages = [(CODE + n * PAGE, "r-x") for n in range(1024)]
    pages += [(HEAP + n * PAGE, "rw-") for n in heap]
    pages += [(STACK + n * PAGE, "rw-") for n in range(256)]
    for (address, permissions), frame in zip(pages, rng.sample(range(1 << 20), len(pages))):
        print(f"guest {address:#x} {frame * PAGE:#x} 4K 4K {permissions}")

    for n, frame in enumerate(rng.sample(range(1 << 15), 2048)):
        page = "4K" if rng.random() < 0.25 else "2M"
        permissions = "r-x" if n % 700 == 699 else "rwx"
        print(f"host {n * LARGE_PAGE:#x} {frame * LARGE_PAGE:#x} 2M {page} {permissions}")


def access():
    global scanned
    roll = rng.random()
    if roll < 0.30:  # Most of the code that runs is in a few hot pages.
        return "x", CODE + int(rng.random() ** 6 * (4 << 20))
    if roll < 0.47:
        return rng.choice("rw"), STACK + 0xFC000 + rng.randrange(16 << 10)
    if roll < 0.67:  # A scan moves steadily through the heap.
        scanned = (scanned + 256) % (len(heap) * PAGE)
        return "r", HEAP + heap[scanned // PAGE] * PAGE + scanned % PAGE
    if roll < 0.9999:  # Lookups land anywhere in it.
        return rng.choice("rrrw"), HEAP + rng.choice(heap) * PAGE + rng.randrange(PAGE)
    return "r", rng.randrange(PAGE)  # A null pointer.


if len(sys.argv) == 1:
    print_mappings()
else:
    for _ in range(int(sys.argv[1])):
        print("%s 0x%x" % access())
