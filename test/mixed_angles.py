#!/usr/bin/env python3
"""Compares the built program with plain geometry, on random pages where every shape has its own angle.

The program cuts regions by their sides. This works from corners, and adds up vertical strips.
"""
import collections
import itertools
import json
import math
import random
import re

from harness import cleaned_page, run, write_page

TEXT = "ABCDEFwxyz"
EMPTIED = {"frame": {"x": 0, "y": 0, "angle": 0}, "characters": []}
PERCENT = r"(under |over )?([\d.]+)%"
PROPOSAL = r"^  block \d+, character 1: box (.*) in frame x (.*), y (.*), angle (.*)\n((?:    .*\n)*)"
WITHHELD_LINES = {
    "covered": "",
    "partly": f": {PERCENT} shows, within .*",
    "see-through": ": all shows through a blackout that isn't opaque",
    "bare": ": all shows, with no blackout",
}
INNOCENT_LINES = {
    "covered": "hidden",
    "partly": f"{PERCENT} hidden",
    "see-through": "under a blackout that isn't opaque",
    "bare": None,
}

rng = random.Random(1)
seen = collections.Counter()


def number(low, high):
    return round(rng.uniform(low, high), 4)


def placed(size, spread=40):
    frame = {"x": number(0, spread), "y": number(0, spread), "angle": number(-360, 360)}
    return frame, [number(-size, -1), number(-size, -1), number(1, size), number(1, size)]


def edges(frame, box):
    left, top, right, bottom = box
    turn = complex(math.cos(math.radians(frame["angle"])), math.sin(math.radians(frame["angle"])))
    corners = [
        complex(frame["x"], frame["y"]) + complex(x, y) * turn
        for x, y in [(left, top), (right, top), (right, bottom), (left, bottom)]
    ]
    return list(zip(corners, corners[1:] + corners[:1]))


def cross(a, b):
    return a.real * b.imag - a.imag * b.real


def crossings(first, second):
    for (a, b), (c, d) in itertools.product(first, second):
        scale = cross(b - a, d - c)
        if scale and 0 <= cross(c - a, d - c) / scale <= 1 and 0 <= cross(c - a, b - a) / scale <= 1:
            yield a + (b - a) * cross(c - a, d - c) / scale


def heights(shape, x):
    return sorted(
        a.imag + (b - a).imag * (x - a.real) / (b - a).real
        for a, b in shape
        if (a.real < x) != (b.real < x)
    )


def areas(character, covers):
    """Returns the areas that are hidden and that show."""
    shapes = [character] + covers
    xs = {a.real for shape in shapes for a, _ in shape}
    xs |= {p.real for pair in itertools.combinations(shapes, 2) for p in crossings(*pair)}
    xs = sorted(xs)
    totals = {True: 0, False: 0}
    for left, right in zip(xs, xs[1:]):
        own, *spans = [heights(shape, (left + right) / 2) for shape in shapes]
        ys = sorted(y for y in itertools.chain(own, *spans) if own and own[0] <= y <= own[1])
        for top, bottom in zip(ys, ys[1:]):
            is_hidden = any(span and span[0] < (top + bottom) / 2 < span[1] for span in spans)
            totals[is_hidden] += (right - left) * (bottom - top)
    return totals[True], totals[False]


def scattered_page():
    """The blackouts are opaque, and fall anywhere."""
    return [placed(4) for _ in range(10)], [(*placed(16), 1) for _ in range(6)]


def careful_page():
    """Each withheld character has its own blackout, so a page passes, or fails for few reasons."""
    characters = [placed(4, spread=90) for _ in range(10)]
    blackouts = [
        (frame, [round(edge * 1.5, 4) for edge in box], 0.9 if rng.random() < 0.05 else 1)
        for frame, box in characters[:6]
    ]
    return characters, blackouts + [(*placed(16, spread=90), rng.choice([0, 0.5])) for _ in range(2)]


def page_of(characters, blackouts):
    """The first six characters are named, and each character has a block to itself."""
    return {
        "blocks": [
            {"frame": frame, "characters": [{"text": text, "box": box}]}
            for text, (frame, box) in zip(TEXT, characters)
        ],
        "blackouts": [
            {"frame": frame, "box": box, "opacity": opacity} for frame, box, opacity in blackouts
        ],
        "withhold": [{"text": TEXT[:6]}],
    }


def withheld_of(characters, shapes):
    """The named characters, and those that are mostly within the ones at most twice as high."""
    withheld = list(range(6))
    height = [box[3] - box[1] for _, box in characters]
    for index in range(6, 10):
        over = [shapes[named] for named in range(6) if height[named] <= 2 * height[index]]
        within, outside = areas(shapes[index], over)
        seen["beneath", within > outside] += 1
        if within > outside:
            withheld.append(index)
    return withheld


def cover(shape, blackouts):
    """Returns how the character fares, and the percentage of it that shows."""
    opaque = [edges(frame, box) for frame, box, opacity in blackouts if opacity == 1]
    tinted = [edges(frame, box) for frame, box, opacity in blackouts if 0 < opacity < 1]
    hidden, showing = areas(shape, opaque)
    if showing == 0:
        return "covered", 0
    if hidden > 0:
        return "partly", 100 * showing / (hidden + showing)
    return "see-through" if areas(shape, tinted)[0] > 0 else "bare", 100


def check_line(lines, expected, percent):
    """`expected` is a pattern for the only line about a character, or None if it should have none."""
    assert len(lines) == (expected is not None), lines
    for line in lines:
        found = re.fullmatch(expected, line)
        assert found, (line, expected)
        if found.groups():
            assert abs(float(found[2]) - percent) <= (0.1 if found[1] else 0.0501), (line, percent)


def check_characters(report, shapes, withheld, blackouts):
    """Returns the numbers of exposed and of obscured characters."""
    exposed = obscured = 0
    for index, shape in enumerate(shapes):
        kind, percent = cover(shape, blackouts)
        lines = re.findall(rf"^  block {index + 1}, character 1(?!: box)(.*)$", report, re.M)
        if index in withheld:
            seen["withheld", kind] += 1
            exposed += kind != "covered"
            check_line(lines, WITHHELD_LINES[kind], percent)
        else:
            seen["innocent", kind] += 1
            obscured += kind != "bare"
            ending = INNOCENT_LINES[kind]
            check_line(lines, ending and f': "{TEXT[index]}" is {ending}', 100 - percent)
    return exposed, obscured


def check_proposals(report, characters, shapes, withheld):
    """Returns the number that are flagged."""
    entries = re.findall(PROPOSAL, report, re.M)
    assert len(entries) == len(withheld)
    for index, (box, x, y, angle, flagged) in zip(withheld, entries):
        frame = {"x": float(x), "y": float(y), "angle": float(angle)}
        assert (frame, json.loads(box)) == characters[index]
        flags = "".join(
            f'    FLAGGED: overlaps "{TEXT[other]}" at block {other + 1}, character 1\n'
            for other in range(6, 10)
            if other not in withheld and areas(shapes[index], [shapes[other]])[0] > 0
        )
        seen["flagged", bool(flags)] += 1
        assert flagged == flags, index
    return sum(bool(entry[-1]) for entry in entries)


def check(characters, blackouts):
    original = page_of(characters, blackouts)
    write_page(**original)
    outcome = run()
    report = outcome.report
    shapes = [edges(*character) for character in characters]
    withheld = withheld_of(characters, shapes)
    exposed, obscured = check_characters(report, shapes, withheld, blackouts)
    flagged = check_proposals(report, characters, shapes, withheld)
    kept = [EMPTIED if at in withheld else block for at, block in enumerate(original["blocks"])]
    assert cleaned_page() == {"blocks": kept, "blackouts": original["blackouts"], "withhold": []}
    seen["exposes, obscures", exposed > 0, obscured > 0] += 1
    assert outcome.exit_code == (1 if exposed or obscured else 0)
    assert report.splitlines()[:4] == [
        "FAIL" if exposed or obscured else "PASS",
        f"Withheld characters: {len(withheld)} ({len(withheld) - exposed} covered, {exposed} exposed)",
        f"Innocent characters obscured: {obscured}",
        f"Proposed rectangles: {len(withheld)} ({flagged} flagged)",
    ]


for make_page in [scattered_page] * 150 + [careful_page] * 450:
    page = make_page()
    try:
        check(*page)
    except AssertionError as error:
        raise AssertionError(page) from error

# Every outcome came up often, including a pass, and a failure for each reason alone.
assert len(seen) == 16 and min(seen.values()) >= 50, seen
