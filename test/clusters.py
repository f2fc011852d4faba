#!/usr/bin/env python3
"""Tries 10,000 places in clusters, where thousands of markers lie around each name."""
import random

from checks import run, scattered

# This takes about 35 seconds, and once took over four minutes. The rest is for a slower machine.
MOST_CPU_SECONDS = 120

rng = random.Random(1)
source = scattered(10_000, 0, [320, 760, 1200])
for index, place in enumerate(source["places"]):
    x, y = (250, 250) if index % 5 else (750, 450)
    place.update(x=round(rng.gauss(x, 40)), y=round(rng.gauss(y, 40)))

phone, tablet, desktop = run(source, exit_code=0, most_cpu_seconds=MOST_CPU_SECONDS)
assert 15 <= len(phone["labels"]) < len(tablet["labels"]) < len(desktop["labels"])
