#!/usr/bin/env python3
"""Tries drawn map files that use every field: fractional and extreme units, legends, wide gaps, large
markers, and places that share a point or lie on the edge. An argument sets how many."""
import random
import sys
from pathlib import Path

from checks import is_hidden, run

CORNERS = ["top_left", "top_right", "bottom_left", "bottom_right"]


def odd_map(rng):
    units = rng.choice([1e-9, 1, 360, 1000, 1e11]) * rng.uniform(0.5, 2)
    size = {"width": units, "height": units * rng.uniform(0.2, 1.5)}

    def position(extent):
        return extent * rng.choice([0, 0.4321, 1, rng.random(), rng.random(), rng.random()])

    def measured(most):
        return {"width": rng.uniform(0.1, most), "height": rng.choice([0.5, 9, 13.5, 30])}

    def area():
        if rng.random() < 0.5:
            offsets = {"x": rng.uniform(0, 30), "y": rng.uniform(0, 30)}
            return {"name": "Legend", "corner": rng.choice(CORNERS), **offsets, **measured(90)}
        return {
            "name": "Lake",
            "x": size["width"] * rng.uniform(-0.1, 0.99),
            "y": size["height"] * rng.uniform(-0.1, 0.99),
            "width": size["width"] * rng.uniform(0.11, 0.4),
            "height": size["height"] * rng.uniform(0.11, 0.4),
        }

    places = [
        {
            "name": f"Town {index}", "x": position(size["width"]), "y": position(size["height"]),
            **measured(70), "priority": rng.randrange(-2, 3), "essential": rng.random() < 0.1,
            "marker_radius": rng.choice([1, 1, 2, 3, 3, 3, 8, rng.randint(1, 130)]),
            "short_forms": [{"text": f"T{n}", **measured(30)} for n in range(rng.randrange(3))],
        }
        for index in range(rng.randrange(25))
    ]
    return {
        "map": size, "widths": rng.sample(range(10, 600), 2), "places": places,
        "keep_clear": [area() for _ in range(rng.randrange(4))], "gap": rng.choice([0, 1, 2, 5, 60]),
    }


def overrule(source, rng):
    def entry(place):
        form = {"form": rng.randint(0, len(place["short_forms"]))}
        side = {"side": rng.choice(["left", "right", "above", "below"])}
        x = rng.choice([place["marker_radius"] + source["gap"], rng.randint(-120, 70)])
        pin = {"pin": {"x": x, "y": rng.randint(-30, 10)}}
        if rng.random() < 0.12:
            return rng.choice([pin, pin | form])
        return rng.choice([{}, form, side, side | form, {"hide": not place["essential"]}])

    for place in source["places"]:
        scopes = [{}] + [{"widths": [width]} for width in source["widths"]]
        place["overrides"] = [scope | entry(place) for scope in rng.sample(scopes, rng.randrange(4))]
    return source


def without_numbers(value):
    """Leaves out the hidden list, and each `place`. The names in these maps are unique."""
    if isinstance(value, dict):
        return {key: without_numbers(part) for key, part in value.items() if key not in ("place", "hidden")}
    return [without_numbers(part) for part in value] if isinstance(value, list) else value


def check_as_if_deleted(source, result):
    """The others are arranged as if the hidden places weren't in the file."""
    visible = [place for place in source["places"] if not is_hidden(source, place, result["width"])]
    alone = run(dict(source, places=visible, hide_below=[]))[source["widths"].index(result["width"])]
    assert without_numbers(alone) == without_numbers(result)


def check_can_be_pinned(source, result):
    """Pins every label where it is, as README.md says to."""
    places = [dict(place, overrides=[]) for place in source["places"]]
    for label in result["labels"]:
        place, dot = places[label["place"]], result["markers"][label["place"]]
        texts = [place["name"]] + [form["text"] for form in place["short_forms"]]
        pin = {axis: label[axis] - dot[axis] for axis in "xy"}
        place["overrides"] = [{"form": texts.index(label["text"]), "pin": pin}]
    [kept] = run(dict(source, places=places, widths=[result["width"]]), exit_code=0)
    assert kept["labels"] == [dict(label, pinned=True) for label in result["labels"]]


def saved():
    return [Path("out", name).read_bytes() for name in ("layout.json", "preview.svg")]


def check_repeatable(source, second):
    """The file that was just run gives the same results again, and its second width does so alone."""
    before = saved()
    run(source)
    assert saved() == before
    assert run(dict(source, widths=source["widths"][1:])) == [second]


def labels_in(results):
    return [label for result in results for label in result.get("labels", [])]


def try_plain_maps(seeds):
    results = []
    for seed in seeds:
        print("seed", seed)
        source = odd_map(random.Random(seed))
        first, second = run(source)
        results += [first, second]
        if seed % 5 == 0:
            check_repeatable(source, second)
        if seed % 5 == 1 and first["status"] == "placed":
            check_can_be_pinned(source, first)

    # A program that placed nothing would pass the checks, so see that they had work to do.
    labels = labels_in(results)
    assert sum("pointer" in label for label in labels) >= 100 and len(labels) >= 1000
    assert any(result.get("omitted") for result in results)
    assert any(result["status"] == "failed" for result in results)


def try_overrides(seeds):
    results = []
    for seed in seeds:
        print("seed", seed, "with overrides")
        rng = random.Random(seed)
        source = overrule(odd_map(rng), rng)
        first, second = run(source)
        results += [first, second]
        check_as_if_deleted(source, first)

    pins = [label for label in labels_in(results) if "pinned" in label]
    assert sum("pointer" in pin for pin in pins) >= 20 and sum("pointer" not in pin for pin in pins) >= 20
    assert sum("hidden" in result for result in results) >= 100


def try_hide_below(seeds):
    spared = []
    for seed in seeds:
        print("seed", seed, "with hide_below")
        rng = random.Random(seed)
        plain = overrule(odd_map(rng), rng)
        named, cutoff = rng.randrange(2), rng.randrange(-2, 4)
        source = dict(plain, hide_below=[{"width": plain["widths"][named], "priority": cutoff}])
        results = run(source)
        check_as_if_deleted(source, results[named])
        labels = results[named].get("labels", [])
        spared += [label for label in labels if source["places"][label["place"]]["priority"] < cutoff]

        # The width that isn't named gives the same results as without the setting.
        assert results[1 - named] == run(plain)[1 - named]

    # Both pinned and essential names were shown from below a cutoff.
    assert sum("pinned" in label for label in spared) >= 5 and sum("pinned" not in label for label in spared) >= 5


def main():
    seeds = range(int(sys.argv[1]) if sys.argv[1:] else 500)
    try_plain_maps(seeds)
    try_overrides(seeds)
    try_hide_below(seeds[::2])


if __name__ == "__main__":
    main()
