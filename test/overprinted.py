#!/usr/bin/env python3
"""Runs large pages whose characters are printed more than once."""
import re

from harness import cleaned_lines, line, run, skewed, write_page

TEXT = "Paid to 98765432 on the first of March. " * 5


def left_of(blocks, passage):
    write_page(blocks, withhold=[passage])
    outcome = run(timeout=30)
    assert outcome.exit_code == 1, outcome.errors
    return cleaned_lines()


# 100,000 characters, of which every second one is a copy.
page = [line(TEXT, skewed(row), (0, 0.25)) for row in range(250)]
kept = "".join(c * 2 for c in "Paid to  on the first of March. " * 5)
assert left_of(page, {"text": "9876 5432"}) == [kept] * 250

# 5,000 printings in one spot, and then as many that each reach only the next.
first = {"span": {"block": 1, "first": 1, "last": 1}}
for step in (0, 2):
    stack = [{"text": "7", "box": [step * i, 0, step * i + 6, 10]} for i in range(5000)]
    assert left_of([{"characters": stack}], first) == [""]

# A second layer with a word to a box, which misreads the number, and a watermark over all of it.
page = []
for row in range(400):
    frame = skewed(row)
    words = [
        {"text": word[0].replace("8", "B"), "box": [6 * word.start(), 1, 6 * word.end(), 11]}
        for word in re.finditer(r"\S+", TEXT)
    ]
    page += [line(TEXT, frame), {"frame": frame, "characters": words}]
page.append({"frame": {"angle": 1}, "characters": [{"text": "X", "box": [0, 0, 1100, 5500]}]})
kept = TEXT.replace("98765432", "")
assert left_of(page, {"text": "9876 5432"}) == [kept, kept.replace(" ", "")] * 400 + ["X"]

# The text repeats, so in its own layer it also runs from each line into the next. With all but the
# page's last space withheld, most of the watermark is within their boxes.
assert left_of(page, {"text": TEXT}) == ["", ""] * 399 + [" ", ""] + [""]
