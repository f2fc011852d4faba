#!/usr/bin/env python3
"""Tries large and extreme maps."""
from checks import run, scattered

# A busy news map loses names on a phone, and none on a desktop.
phone, _, desktop = run(scattered(150, 8, [320, 640, 1200]), exit_code=0)
assert len(phone["labels"]) >= 25 and phone["omitted"] and not desktop["omitted"]

[poster] = run(scattered(10_000, 20, [4000]), exit_code=0)
assert len(poster["labels"]) >= 8000

# Each place has a priority of its own, as when they're ranked by population.
ranked = scattered(10_000, 20, [4000])
for index, place in enumerate(ranked["places"]):
    place["priority"] = index
[poster] = run(ranked, exit_code=0)
assert len(poster["labels"]) >= 8000

# On a phone, only the 30 largest are left, with the 20 essential ones.
[phone] = run(dict(ranked, widths=[400], hide_below=[{"width": 400, "priority": 9970}]), exit_code=0)
assert len(phone["markers"]) == 50 and len(phone["hidden"]) == 9950

results = run(scattered(300, 300, [1, 320, 1_000_000]), exit_code=1)
assert [result["status"] for result in results] == ["failed", "failed", "placed"]

# Every size at its limit, and the priorities at theirs.
extreme = scattered(3, 0, [1_000_000])
extreme["gap"] = 1_000_000
extreme["places"][0].update(width=1_000_000, height=1_000_000, priority=2**63 - 1)
extreme["places"][1].update(marker_radius=1_000_000, priority=-(2**63))
extreme["places"][2].update(essential=True)
run(extreme, exit_code=1)

for cutoff, hidden in [(-(2**63), []), (2**63 - 1, [1])]:
    [result] = run(dict(extreme, hide_below=[{"width": 1_000_000, "priority": cutoff}]), exit_code=1)
    assert [entry["place"] for entry in result.get("hidden", [])] == hidden

# Pins at their limit, and then a thousand with parallel lines right across the largest map.
for place, offset in zip(extreme["places"], [1_000_000, -1_000_000, 0]):
    place["overrides"] = [{"pin": {"x": offset, "y": offset}}]
assert len(run(extreme, exit_code=1)[0]["unplaced"]) == 3

hatched = scattered(1000, 0, [1_000_000]) | {"keep_clear": []}
for index, place in enumerate(hatched["places"]):
    place.update(x=index / 5, y=0, overrides=[{"pin": {"x": 690_000, "y": 690_000}}])
run(hatched, exit_code=0, most_cpu_seconds=15)
