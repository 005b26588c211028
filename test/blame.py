#!/usr/bin/env python3
"""Runs the built program on 100,000 moves, of which only the last causes sharing."""
import os
import subprocess

PAGE, REGION = 1 << 12, 1 << 21
COUNT = 100_000

# The others stay where they are. The host leads the last one's target into the first two regions.
last, target = (COUNT - 1) * REGION, COUNT * REGION
with open("map", "w") as file:
    file.writelines(f"move {start:x} to {start:x}\n" for start in range(0, last, REGION))
    file.write(f"move {last:x} to {target:x}\n")
    file.write(f"guest 0 0 {target} 4K rw\nhost 0 0 {target} 2M rw\n")
    file.writelines(f"host {target + n * PAGE:x} {(600 - n) * PAGE:x} 4K 4K rw\n" for n in range(512))

# The time limit is only there to catch quadratic work.
done = subprocess.run([os.environ["PROGRAM"], "map"], input="", capture_output=True, text=True, timeout=60)
message = f"nestwalk: map:{COUNT}: {last:#x} can't be moved to {target:#x}: shared with line 1\n"
assert (done.returncode, done.stdout, done.stderr) == (1, "", message), done
