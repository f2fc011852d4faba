"""What the scripts share: runs the built program, $PROGRAM, and checks what it saves against the map
file. It shares no code with the program."""
import json
import os
import random
import resource
import subprocess
import xml.etree.ElementTree
from fractions import Fraction
from math import ceil, floor, isqrt, trunc


def run(source, exit_code=None, most_cpu_seconds=None):
    def limit_time():
        if most_cpu_seconds:
            resource.setrlimit(resource.RLIMIT_CPU, (most_cpu_seconds, most_cpu_seconds))

    with open("map.json", "w") as file:
        json.dump(source, file)
    command = [os.environ["PROGRAM"], "map.json", "out"]
    code = subprocess.run(command, stdout=subprocess.DEVNULL, preexec_fn=limit_time).returncode
    assert code >= 0, "it ran out of time, or was killed"
    assert code in (0, 1) and exit_code in (None, code), code
    with open("out/layout.json") as file:
        results = json.load(file)["widths"]
    assert code == any(result["status"] == "failed" for result in results)
    assert [result["width"] for result in results] == source["widths"]
    panels = xml.etree.ElementTree.parse("out/preview.svg").findall("{*}g")
    for result, panel in zip(results, panels, strict=True):
        height = result["width"] * Fraction(source["map"]["height"]) / Fraction(source["map"]["width"])
        assert abs(result["height"] - height) <= 0.5
        overrides = [override_at(place, result["width"]) for place in source["places"]]
        hidden = [
            {"place": index, "name": place["name"]}
            for index, place in enumerate(source["places"])
            if is_hidden(source, place, result["width"])
        ]
        assert result.get("hidden") == (hidden or None)
        if result["status"] == "placed":
            check_names(source, result)
            check_overrides(source, result, overrides)
            check_boxes(source, result)
            check_pointer_ends(source, result)
            check_pointers(result)
            check_preview(result, panel)
        else:
            assert result["unplaced"] and "labels" not in result
            are_pins = "pin" in overrides[result["unplaced"][0]["place"]]
            for entry in result["unplaced"]:
                assert entry["blocked_by"] and ("pin" in overrides[entry["place"]]) == are_pins
                assert are_pins or source["places"][entry["place"]]["essential"]
    return results


def override_at(place, width):
    entries = place.get("overrides", [])
    listed = [entry for entry in entries if width in entry.get("widths", [])]
    return (listed + [entry for entry in entries if "widths" not in entry] + [{}])[0]


def is_hidden(source, place, width):
    override = override_at(place, width)
    if place["essential"] or "pin" in override:
        return False
    cutoffs = [entry["priority"] for entry in source.get("hide_below", []) if entry["width"] == width]
    return override.get("hide") or any(place["priority"] < cutoff for cutoff in cutoffs)


def check_overrides(source, result, overrides):
    visible = [index for index, place in enumerate(source["places"]) if not is_hidden(source, place, result["width"])]
    assert [marker["place"] for marker in result["markers"]] == visible
    markers = dict(zip(visible, result["markers"]))
    assert not any("pin" in overrides[entry["place"]] for entry in result["omitted"])
    for label in result["labels"]:
        place, override, dot = (table[label["place"]] for table in (source["places"], overrides, markers))
        x, y = label["x"] - dot["x"], label["y"] - dot["y"]
        assert label.get("pinned") == ("pin" in override or None)
        if "pin" in override:
            assert override["pin"] == {"x": x, "y": y}
        if "pin" in override or "form" in override:
            texts = [place["name"]] + [form["text"] for form in place["short_forms"]]
            assert label["text"] == texts[override.get("form", 0)]
        if "side" in override:
            beyond = {"left": -x - label["width"], "right": x, "above": -y - label["height"], "below": y}
            assert beyond[override["side"]] >= dot["radius"] + source.get("gap", 2)


def check_names(source, result):
    places = source["places"]
    listed = sorted(entry["place"] for entry in result["labels"] + result["omitted"] + result.get("hidden", []))
    assert listed == list(range(len(places)))
    for entry in result["omitted"]:
        assert entry["blocked_by"] and not places[entry["place"]]["essential"]
    for label in result["labels"]:
        place = places[label["place"]]
        forms = [dict(place, text=place["name"])] + place["short_forms"]
        approved = [(form["text"], ceil(form["width"]), ceil(form["height"])) for form in forms]
        assert (label["text"], label["width"], label["height"]) in approved


def check_boxes(source, result):
    """Paints everything, with an integer's bits for each row of pixels."""
    rows = {}
    width, height, gap = result["width"], result["height"], source.get("gap", 2)
    across = width / Fraction(source["map"]["width"])
    down = height / Fraction(source["map"]["height"])

    def pixels(left, top, right, bottom):
        bits = (1 << max(right, 0)) - (1 << max(left, 0))
        return [(y, bits) for y in range(max(top, 0), min(bottom, height))]

    def paint(left, top, right, bottom, margin):
        for y, bits in pixels(left - margin, top - margin, right + margin, bottom + margin):
            rows[y] = rows.get(y, 0) | bits

    for area in source["keep_clear"]:
        x, y, wide, tall = (Fraction(area[key]) for key in ("x", "y", "width", "height"))
        if corner := area.get("corner"):
            x = width - x - wide if "right" in corner else x
            y = height - y - tall if "bottom" in corner else y
        else:
            x, y, wide, tall = x * across, y * down, wide * across, tall * down
        paint(floor(x), floor(y), ceil(x + wide), ceil(y + tall), margin=0)
    for marker in result["markers"]:
        place = source["places"][marker["place"]]
        x, y, radius = marker["x"], marker["y"], marker["radius"]
        assert abs(x - Fraction(place["x"]) * across) <= 0.5
        assert abs(y - Fraction(place["y"]) * down) <= 0.5
        assert radius == place.get("marker_radius", 3)
        paint(x - radius, y - radius, x + radius, y + radius, margin=gap)
    for label in result["labels"]:
        left, top = label["x"], label["y"]
        right, bottom = left + label["width"], top + label["height"]
        assert 0 <= left and right <= width and 0 <= top and bottom <= height
        assert not any(rows.get(y, 0) & bits for y, bits in pixels(left, top, right, bottom)), label
        paint(left, top, right, bottom, margin=gap)


def check_preview(result, panel):
    """The editor judges by the picture, so it has to show what layout.json says."""

    def drawn(tag, keys, kind=None):
        shapes = [shape for shape in panel.findall("{*}" + tag) if kind in (None, shape.get("class"))]
        return [[int(shape.get(key)) for key in keys] for shape in shapes]

    box, labels = ("x", "y", "width", "height"), result["labels"]
    assert drawn("rect", box, "frame") == [[0, 0, result["width"], result["height"]]]
    assert drawn("rect", box, "box") == [[label[key] for key in box] for label in labels]
    assert drawn("circle", ("cx", "cy", "r")) == [
        [marker["x"], marker["y"], marker["radius"]] for marker in result["markers"]
    ]
    assert drawn("line", ("x1", "y1", "x2", "y2")) == [
        [label["pointer"][end][axis] for end in ("from", "to") for axis in "xy"]
        for label in labels
        if "pointer" in label
    ]
    _caption, *texts = panel.findall("{*}text")
    assert [text.text for text in texts] == [label["text"] for label in labels]


def check_pointer_ends(source, result):
    """A label's position decides its line, so pinning it there changes nothing."""
    dots = {marker["place"]: marker for marker in result["markers"]}
    for label in result["labels"]:
        dot = dots[label["place"]]
        across = min(max(dot["x"], label["x"]), label["x"] + label["width"]) - dot["x"]
        down = min(max(dot["y"], label["y"]), label["y"] + label["height"]) - dot["y"]
        share = Fraction(dot["radius"], isqrt(across**2 + down**2))
        line = {
            "from": {"x": dot["x"] + trunc(across * share), "y": dot["y"] + trunc(down * share)},
            "to": {"x": dot["x"] + across, "y": dot["y"] + down},
        }
        is_at_gap = max(abs(across), abs(down)) == dot["radius"] + source.get("gap", 2)
        assert label.get("pointer") == (None if is_at_gap else line), label


def check_pointers(result):
    """Solves for the point where each pair of lines would meet."""
    lines = [
        (line["from"]["x"], line["from"]["y"], line["to"]["x"], line["to"]["y"])
        for line in (label.get("pointer") for label in result["labels"])
        if line
    ]
    for index, (ax, ay, bx, by) in enumerate(lines):
        for cx, cy, dx, dy in lines[:index]:
            divisor = (bx - ax) * (dy - cy) - (by - ay) * (dx - cx)
            first = (cx - ax) * (dy - cy) - (cy - ay) * (dx - cx)
            second = (cx - ax) * (by - ay) - (cy - ay) * (bx - ax)
            if divisor != 0:
                assert not (0 <= first / divisor <= 1 and 0 <= second / divisor <= 1)
            elif first == 0 and second == 0:
                ours, theirs = sorted([(ax, ay), (bx, by)]), sorted([(cx, cy), (dx, dy)])
                assert ours[1] < theirs[0] or theirs[1] < ours[0]


def scattered(count, essentials, widths):
    rng = random.Random(count)
    places = []
    for index in range(count):
        width = rng.uniform(30, 90)
        places.append({
            "name": f"Town <{index}>", "x": rng.randint(0, 1000), "y": rng.randint(0, 700),
            "width": width, "height": 13.5, "priority": rng.randrange(10),
            "essential": index < essentials,
            "short_forms": [{"text": f"T{index}", "width": width * 0.6, "height": 13.5}],
        })
    lake = {"name": "Lake", "x": 401, "y": 303, "width": 120, "height": 55}
    size = {"width": 1000, "height": 700}
    return {"map": size, "widths": widths, "places": places, "keep_clear": [lake]}


def gathered(source, count, spread):
    """Moves the first places to the middle of the map. Very short forms make the gaps many."""
    rng = random.Random(1)
    for index, place in enumerate(source["places"]):
        place["short_forms"][0]["width"] = 25
        if index < count:
            place.update(x=rng.gauss(500, spread), y=rng.gauss(350, spread))
        else:
            place.update(x=rng.uniform(0, 1000), y=rng.uniform(0, 700))
    return dict(source, keep_clear=[])
