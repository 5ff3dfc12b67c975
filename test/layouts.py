#!/usr/bin/env python3
"""Runs a page of 100,000 characters that has a block for each, as some extractors write it."""
import json
import os
import subprocess

TEXT = "Paid to 98765432 on the first of March. " * 5
blocks = [
    {"frame": {"x": 6 * column, "y": 14 * row}, "characters": [{"text": c, "box": [0, 0, 6, 10]}]}
    for row in range(500)
    for column, c in enumerate(TEXT)
]
with open("page.json", "w") as file:
    json.dump({"blocks": blocks, "blackouts": [], "withhold": [{"text": "9876 5432"}]}, file)

command = [os.environ["PROGRAM"], "page.json", "--cleaned", "clean.json"]
run = subprocess.run(command, capture_output=True, text=True, timeout=20)
assert "Proposed rectangles: 20000 (0 flagged)" in run.stdout, run.stderr
