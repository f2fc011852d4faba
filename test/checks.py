"""What the scripts share: runs the built program, $PROGRAM, and checks what it saves against the map
file. It shares no code with the program."""
import json
import os
import random
import subprocess
import xml.etree.ElementTree
from fractions import Fraction
from math import ceil


def run(source, exit_code):
    with open("map.json", "w") as file:
        json.dump(source, file)
    command = [os.environ["PROGRAM"], "map.json", "out"]
    assert subprocess.run(command, stdout=subprocess.DEVNULL).returncode == exit_code
    xml.etree.ElementTree.parse("out/preview.svg")
    with open("out/layout.json") as file:
        results = json.load(file)["widths"]
    assert [result["width"] for result in results] == source["widths"]
    for result in results:
        if result["status"] == "placed":
            check_names(source, result)
            check_boxes(source, result)
            check_pointers(result)
    return results


def check_names(source, result):
    places = source["places"]
    listed = sorted(entry["place"] for entry in result["labels"] + result["omitted"])
    assert listed == list(range(len(places)))
    for entry in result["omitted"]:
        assert entry["blocked_by"] and not places[entry["place"]]["essential"]
    for label in result["labels"]:
        place = places[label["place"]]
        forms = [dict(place, text=place["name"])] + place["short_forms"]
        approved = [(form["text"], ceil(form["width"]), ceil(form["height"])) for form in forms]
        assert (label["text"], label["width"], label["height"]) in approved


def check_boxes(source, result):
    """Paints everything, with an integer's bits for each row of pixels."""
    rows = {}
    across = Fraction(result["width"], source["map"]["width"])
    down = Fraction(result["height"], source["map"]["height"])

    def paint(left, top, right, bottom):
        bits = (1 << right) - (1 << max(left, 0))
        was_empty = not any(rows.get(y, 0) & bits for y in range(top, bottom))
        rows.update({y: rows.get(y, 0) | bits for y in range(top, bottom)})
        return was_empty

    for area in source["keep_clear"]:
        right, bottom = area["x"] + area["width"], area["y"] + area["height"]
        paint(int(area["x"] * across), int(area["y"] * down), ceil(right * across), ceil(bottom * down))
    for place, marker in zip(source["places"], result["markers"], strict=True):
        x, y, radius = marker["x"], marker["y"], marker["radius"]
        assert abs(x - place["x"] * across) <= 0.5 and abs(y - place["y"] * down) <= 0.5
        paint(x - radius, y - radius, x + radius, y + radius)
    for label in result["labels"]:
        left, top = label["x"], label["y"]
        right, bottom = left + label["width"], top + label["height"]
        assert 0 <= left and right <= result["width"] and 0 <= top and bottom <= result["height"]
        assert paint(left, top, right, bottom), label


def check_pointers(result):
    """Solves for the point where each pair of lines would meet."""
    lines = [
        (line["from"]["x"], line["from"]["y"], line["to"]["x"], line["to"]["y"])
        for line in (label.get("pointer") for label in result["labels"])
        if line
    ]
    for index, (ax, ay, bx, by) in enumerate(lines):
        for cx, cy, dx, dy in lines[:index]:
            divisor = (bx - ax) * (dy - cy) - (by - ay) * (dx - cx)
            first = (cx - ax) * (dy - cy) - (cy - ay) * (dx - cx)
            second = (cx - ax) * (by - ay) - (cy - ay) * (bx - ax)
            if divisor != 0:
                assert not (0 <= first / divisor <= 1 and 0 <= second / divisor <= 1)
            elif first == 0 and second == 0:
                ours, theirs = sorted([(ax, ay), (bx, by)]), sorted([(cx, cy), (dx, dy)])
                assert ours[1] < theirs[0] or theirs[1] < ours[0]


def scattered(count, essentials, widths):
    rng = random.Random(count)
    places = []
    for index in range(count):
        width = rng.uniform(30, 90)
        places.append({
            "name": f"Town <{index}>", "x": rng.randint(0, 1000), "y": rng.randint(0, 700),
            "width": width, "height": 13.5, "priority": rng.randrange(10),
            "essential": index < essentials,
            "short_forms": [{"text": f"T{index}", "width": width * 0.6, "height": 13.5}],
        })
    lake = {"name": "Lake", "x": 401, "y": 303, "width": 120, "height": 55}
    size = {"width": 1000, "height": 700}
    return {"map": size, "widths": widths, "places": places, "keep_clear": [lake]}
