#!/usr/bin/env python3
"""However a large page is laid out, and however much of it is withheld, the work stays in step with
its size: a run takes only a few times as long as one that withholds nothing from the same page.

This compares processor time, so a slow or busy machine makes no difference.
"""
from harness import line, run, write_page

ROWS = 500
TEXT = "Paid to 98765432 on the first of March. " * 5
MAX_RATIO = 6


def lines(row):
    return [line(TEXT, {"y": 14 * row})]


def turned_lines(row):
    return [line(TEXT, {"x": -14 * row, "angle": 90})]


def columns(row):
    characters = [{"text": c, "box": [0, 10 * i, 10, 10 * i + 10]} for i, c in enumerate(TEXT)]
    return [{"frame": {"x": -14 * row}, "characters": characters}]


def lone_characters(row):
    return [line(c, {"x": 6 * i, "y": 14 * row}) for i, c in enumerate(TEXT)]


def numbers(_blocks):
    """Returns the passages, and the number of characters that they name."""
    return [{"text": "9876 5432"}], 20_000


def first_half(blocks):
    spans = [
        {"span": {"block": at + 1, "first": 1, "last": len(block["characters"])}}
        for at, block in enumerate(blocks[: len(blocks) // 2])
    ]
    return spans, 50_000


def seconds_for(blocks, passages, withheld):
    """The best of two runs."""
    write_page(blocks, withhold=passages)
    outcomes = [run(timeout=20) for _ in range(2)]
    for outcome in outcomes:
        assert f"Withheld characters: {withheld} (" in outcome.report, outcome.errors
        assert "(0 flagged)" in outcome.report
    return min(outcome.seconds for outcome in outcomes)


too_slow = []
for layout in [lines, turned_lines, columns, lone_characters]:
    blocks = [block for row in range(ROWS) for block in layout(row)]
    baseline = seconds_for(blocks, [], 0)
    for choice in [numbers, first_half]:
        ratio = seconds_for(blocks, *choice(blocks)) / baseline
        print(f"{layout.__name__}, {choice.__name__}: {ratio:.1f} times {baseline:.2f} s", flush=True)
        if ratio > MAX_RATIO:
            too_slow.append((layout.__name__, choice.__name__))

assert not too_slow, too_slow
