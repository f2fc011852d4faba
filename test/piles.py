#!/usr/bin/env python3
"""Tries places that share a point, as they do when addresses are only known to the nearest city."""
from checks import gathered, run, scattered

# Each run takes under 20 seconds. The rest is for a slower machine.
MOST_CPU_SECONDS = 90

# Too many essential names for one point, on a poster that has gaps everywhere.
[poster] = run(gathered(scattered(10_000, 40, [4000]), 40, spread=0), 1, MOST_CPU_SECONDS)
assert len(poster["unplaced"]) <= 25

# The same names all kept to the left, so that the room on the right is of no use to them.
one_sided = gathered(scattered(10_000, 40, [4000]), 40, spread=0)
for place in one_sided["places"]:
    place["overrides"] = [{"side": "left"}]
[poster] = run(one_sided, 1, MOST_CPU_SECONDS)
assert len(poster["unplaced"]) <= 32

[tablet] = run(gathered(scattered(10_000, 0, [760]), 10_000, spread=0), 0, MOST_CPU_SECONDS)
assert len(tablet["labels"]) >= 10
