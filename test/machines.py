#!/usr/bin/env python3
"""Compares the built report with `--each`, on made-up machines and traces of many pieces.

The other tests run vector code a lane at a time, on traces too short for the stores to fill up and
settle. This runs the real instructions, on all cores.
"""
import os
import random
import subprocess

PAGES = {"4K": 1 << 12, "2M": 1 << 21, "1G": 1 << 30}
STORES = ["tlb", "guest-walk", "nested-tlb", "host-walk"]


def make_lines(rng, starts, targets):
    lines = []
    for address in starts:
        for _ in range(rng.randint(2, 5)):
            page = rng.choice(["4K", "4K", "4K", "2M", "2M", "1G"])
            size = PAGES[page]
            address = -(-(address + rng.choice([0, 0, 0x3000, 1 << 21, 1 << 30])) // size) * size
            length = size * (rng.choice([1, 3, 512, 700]) if page == "4K" else rng.randint(1, 2))
            permissions = rng.choice(["rwx", "rwx", "rwx", "rw", "rx", "wx"])
            lines.append((address, rng.choice(targets) // size * size, length, page, permissions))
            address += length
    return lines


def make_trace(rng, guest):
    """Each part of the trace keeps to a few mappings, so that settled stores get upset again."""
    trace = []
    for _ in range(6):
        lines = rng.sample(guest, rng.randint(1, 4))
        for _ in range(8000):
            first, _, length, _, _ = rng.choice(lines)
            offset = rng.randrange(min(length + 0x1000, rng.choice([0x8000, 1 << 23, 1 << 40])))
            trace.append(f"{rng.choice('rwx')} {first + offset:x}\n")
    return "".join(trace)


def write_map(guest, host):
    with open("map", "w") as file:
        for side, lines in [("guest", guest), ("host", host)]:
            for first, target, length, page, permissions in lines:
                file.write(f"{side} {first:x} {target:x} {length} {page} {permissions}\n")


def run(sizes, *options):
    flags = [word for store in STORES for word in [f"--{store}", str(sizes.get(store, 0))]]
    command = [os.environ["PROGRAM"], "map", "trace", *flags, *options]
    return subprocess.run(command, stdout=subprocess.PIPE, text=True, check=True).stdout


def listed_reads(sizes):
    return sum(int(part.split(" ", 1)[0]) for part in run(sizes, "--each").split(" (")[1:])


def rows(report, title):
    section = next(part for part in report.split("\n\n") if part.startswith(title))
    return [[cell.strip() for cell in line.split("  ") if cell] for line in section.splitlines()[1:]]


def check(seed):
    rng = random.Random(seed)

    # Some hosts map pages beyond the 63 GB that can settle, or too high for a 32-bit tag.
    host_starts = rng.choice([[0], [0], [0, 62 << 30], [0, 1 << 44]])
    host = make_lines(rng, host_starts, [1 << 32, (1 << 32) + 0x1000, 1 << 51])
    host.append((30 << 30, 0, 1 << 26, "2M", "r"))  # There's always room for the guest's tables.
    targets = [first + end for first, _, length, _, _ in host for end in [0, length - 1]]
    guest = make_lines(rng, [0, 1 << 39, 0xFFFF800000000000], targets)
    write_map(guest, host)
    trace = make_trace(rng, guest)
    with open("trace", "w") as file:
        file.write(trace)

    sizes = {store: rng.choice([0, 1, 2, 16, 16, 64, 1024]) for store in STORES}
    report, listing = run(sizes), run(sizes, "--each")
    total = trace.count("\n")
    by_guest, by_host = listing.count("guest fault"), listing.count("host fault")
    assert report.startswith(
        f"Accesses: {total:,} ({total - by_guest - by_host:,} translated, "
        f"{by_guest:,} refused by the guest, {by_host:,} by the host)"
    ), seed

    for label, reads, *_ in rows(report, "Shortcuts"):
        mix = dict(part.split() for part in label.split(", ")) if label != "none" else {}
        assert reads == f"{listed_reads(mix):,}", (seed, label)

    # One of the other layouts is easy to write out, which is that with only 4K pages.
    write_map(*([(*line[:3], "4K", line[4]) for line in lines] for lines in [guest, host]))
    row = next(row for row in rows(report, "Reads per") if row[0].count("4K") == 2)
    for shown, mix in [(row[2], {}), (row[4], sizes)]:
        thousandths = (2000 * listed_reads(mix) + total) // (2 * total)
        assert shown == f"{thousandths // 1000}.{thousandths % 1000:03}", (seed, row)


for seed in range(24):
    check(seed)
