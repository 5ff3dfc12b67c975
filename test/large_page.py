#!/usr/bin/env python3
"""Runs a slightly skewed page of 100,000 characters and 5,000 blackouts, which has one thin seam."""
import json
import os
import subprocess

blocks, blackouts = [], []
for row in range(500):
    frame = {"y": 14 * row, "angle": 0.3}
    text = "Paid to 98765432 on the first of March. " * 5
    characters = [{"text": c, "box": [6 * i, 0, 6 * i + 6, 10]} for i, c in enumerate(text)]
    blocks.append({"frame": frame, "characters": characters})
    for left in range(48, 1200, 240):
        seam = 0.0001 if (row, left) == (321, 528) else 0
        blackouts.append({"frame": frame, "box": [left - 1, -1, left + 20, 11]})
        blackouts.append({"frame": frame, "box": [round(left + 20 + seam, 4), 0, left + 49, 10]})

with open("page.json", "w") as file:
    json.dump({"blocks": blocks, "blackouts": blackouts, "withhold": [{"text": "9876 5432"}]}, file)

command = [os.environ["PROGRAM"], "page.json", "--cleaned", "clean.json"]
run = subprocess.run(command, capture_output=True, text=True)
assert run.returncode == 1, run.stderr
assert run.stdout.startswith("""FAIL
Withheld characters: 20000 (19999 covered, 1 exposed)
Innocent characters obscured: 0
Proposed rectangles: 2500 (0 flagged)

Withheld but exposed (removed from the cleaned page):
  block 322, character 92: under 0.1% shows"""), run.stdout[:500]

with open("clean.json") as file:
    cleaned = json.load(file)["blocks"]
lines = ["".join(character["text"] for character in block["characters"]) for block in cleaned]
assert lines == ["Paid to  on the first of March. " * 5] * 500
