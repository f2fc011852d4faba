#!/usr/bin/env python3
"""Sees that no way of spreading 10,000 places makes a width take minutes. It's too slow for the gate.
Run it in an empty folder, with the built program's path in $PROGRAM."""
import itertools
import sys
import time
from pathlib import Path

sys.path.insert(0, str(Path(__file__).resolve().parent.parent / "test"))
from checks import gathered, run, scattered

MOST_CPU_SECONDS = 90

# How many places gather at one point, and how far they spread around it in the map's units.
CROWDS = [(40, 0), (40, 1), (10_000, 0), (10_000, 1), (10_000, 40), (0, 0)]

for (count, spread), essentials, width in itertools.product(CROWDS, [0, 40, 10_000], [320, 4000]):
    print(f"{count} within {spread}, {essentials} essential, {width} px: ", end="", flush=True)
    source = gathered(scattered(10_000, essentials, [width]), count, spread)
    start = time.monotonic()
    [result] = run(source, most_cpu_seconds=MOST_CPU_SECONDS)
    print(f"{result['status']} in {time.monotonic() - start:.0f} s")
