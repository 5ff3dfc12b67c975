#!/usr/bin/env python3
"""Compares the built program with plain geometry, on random pages where every shape has its own angle.

The program cuts regions by their sides. This works from corners, and adds up vertical strips.
"""
import collections
import itertools
import json
import math
import os
import random
import re
import subprocess

rng = random.Random(1)


def number(low, high):
    return round(rng.uniform(low, high), 4)


def placed(size):
    frame = {"x": number(0, 40), "y": number(0, 40), "angle": number(-360, 360)}
    return frame, [number(-size, -1), number(-size, -1), number(1, size), number(1, size)]


def edges(frame, box):
    left, top, right, bottom = box
    turn = complex(math.cos(math.radians(frame["angle"])), math.sin(math.radians(frame["angle"])))
    corners = [
        complex(frame["x"], frame["y"]) + complex(x, y) * turn
        for x, y in [(left, top), (right, top), (right, bottom), (left, bottom)]
    ]
    return list(zip(corners, corners[1:] + corners[:1]))


def cross(a, b):
    return a.real * b.imag - a.imag * b.real


def crossings(first, second):
    for (a, b), (c, d) in itertools.product(first, second):
        scale = cross(b - a, d - c)
        if scale and 0 <= cross(c - a, d - c) / scale <= 1 and 0 <= cross(c - a, b - a) / scale <= 1:
            yield a + (b - a) * cross(c - a, d - c) / scale


def heights(shape, x):
    return sorted(
        a.imag + (b - a).imag * (x - a.real) / (b - a).real
        for a, b in shape
        if (a.real < x) != (b.real < x)
    )


def areas(character, covers):
    """Returns the areas that are hidden and that show."""
    shapes = [character] + covers
    xs = {a.real for shape in shapes for a, _ in shape}
    xs |= {p.real for pair in itertools.combinations(shapes, 2) for p in crossings(*pair)}
    xs = sorted(xs)
    totals = {True: 0, False: 0}
    for left, right in zip(xs, xs[1:]):
        own, *spans = [heights(shape, (left + right) / 2) for shape in shapes]
        ys = sorted(y for y in itertools.chain(own, *spans) if own and own[0] <= y <= own[1])
        for top, bottom in zip(ys, ys[1:]):
            is_hidden = any(span and span[0] < (top + bottom) / 2 < span[1] for span in spans)
            totals[is_hidden] += (right - left) * (bottom - top)
    return totals[True], totals[False]


seen = collections.Counter()
for _ in range(150):
    # The first six characters are withheld, and each has a block to itself.
    characters = [placed(4) for _ in range(10)]
    blackouts = [placed(16) for _ in range(6)]
    page = {
        "blocks": [
            {"frame": frame, "characters": [{"text": text, "box": box}]}
            for text, (frame, box) in zip("ABCDEFwxyz", characters)
        ],
        "blackouts": [{"frame": frame, "box": box} for frame, box in blackouts],
        "withhold": [{"text": "ABCDEF"}],
    }
    with open("page.json", "w") as file:
        json.dump(page, file)
    command = [os.environ["PROGRAM"], "page.json", "--cleaned", "clean.json"]
    report = subprocess.run(command, capture_output=True, text=True).stdout
    with open("clean.json") as file:
        proposed = json.load(file)["proposed"]

    shapes = [edges(*character) for character in characters]
    for index, shape in enumerate(shapes[:6]):
        hidden, showing = areas(shape, [edges(*blackout) for blackout in blackouts])
        verdict = re.search(rf"^  block {index + 1}, character 1(.*)$", report, re.M)[1]
        if showing == 0:
            seen["covered"] += 1
            assert verdict == "", (page, index)
        elif hidden == 0:
            seen["bare"] += 1
            assert verdict == ": all shows, with no blackout", (page, index)
        else:
            seen["partly"] += 1
            beyond, percent = re.match(r": (under |over )?([\d.]+)% shows", verdict).groups()
            error = abs(float(percent) - 100 * showing / (hidden + showing))
            assert error <= (0.1 if beyond else 0.0501), (page, index)

        touches = any(areas(shape, [other])[0] > 0 for other in shapes[6:])
        seen[f"touches {touches}"] += 1
        assert proposed[index]["touches_other_text"] == touches, (page, index)

assert len(seen) == 5 and min(seen.values()) >= 50, seen
