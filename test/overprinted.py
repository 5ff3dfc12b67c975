#!/usr/bin/env python3
"""Runs large pages whose characters are printed more than once."""
import json
import os
import re
import subprocess


def cleaned_lines(blocks, passage):
    with open("page.json", "w") as file:
        json.dump({"blocks": blocks, "blackouts": [], "withhold": [passage]}, file)
    command = [os.environ["PROGRAM"], "page.json", "--cleaned", "clean.json"]
    run = subprocess.run(command, capture_output=True, text=True, timeout=30)
    assert run.returncode == 1, run.stderr
    with open("clean.json") as file:
        cleaned = json.load(file)["blocks"]
    return ["".join(character["text"] for character in block["characters"]) for block in cleaned]


def bold(text, row):
    characters = [
        {"text": c, "box": [6 * i + shift, 0, 6 * i + 6 + shift, 10]}
        for i, c in enumerate(text)
        for shift in (0, 0.25)
    ]
    return {"frame": {"y": 14 * row, "angle": 0.3}, "characters": characters}


# 100,000 characters, of which every second one is a copy.
page = [bold("Paid to 98765432 on the first of March. " * 5, row) for row in range(250)]
kept = "".join(c * 2 for c in "Paid to  on the first of March. " * 5)
assert cleaned_lines(page, {"text": "9876 5432"}) == [kept] * 250

# 5,000 printings in one spot, and then as many that each reach only the next.
first = {"span": {"block": 1, "first": 1, "last": 1}}
for step in (0, 2):
    stack = [{"text": "7", "box": [step * i, 0, step * i + 6, 10]} for i in range(5000)]
    assert cleaned_lines([{"characters": stack}], first) == [""]

# A second layer with a word to a box, which misreads the number, and a watermark over all of it.
TEXT = "Paid to 98765432 on the first of March. " * 5
page = []
for row in range(400):
    frame = {"y": 14 * row, "angle": 0.3}
    letters = [{"text": c, "box": [6 * i, 0, 6 * i + 6, 10]} for i, c in enumerate(TEXT)]
    words = [
        {"text": word[0].replace("8", "B"), "box": [6 * word.start(), 1, 6 * word.end(), 11]}
        for word in re.finditer(r"\S+", TEXT)
    ]
    page += [{"frame": frame, "characters": letters}, {"frame": frame, "characters": words}]
page.append({"frame": {"angle": 1}, "characters": [{"text": "X", "box": [0, 0, 1100, 5500]}]})
kept = TEXT.replace("98765432", "")
assert cleaned_lines(page, {"text": "9876 5432"}) == [kept, kept.replace(" ", "")] * 400 + ["X"]

# The text repeats, so in its own layer it also runs from each line into the next. With all but the
# page's last space withheld, most of the watermark is within their boxes.
assert cleaned_lines(page, {"text": TEXT}) == ["", ""] * 399 + [" ", ""] + [""]
