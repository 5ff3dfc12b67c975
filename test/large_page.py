#!/usr/bin/env python3
"""Runs a slightly skewed page of 100,000 characters and 5,000 blackouts, which has one thin seam."""
from harness import cleaned_lines, line, run, skewed, write_page

blocks, blackouts = [], []
for row in range(500):
    frame = skewed(row)
    blocks.append(line("Paid to 98765432 on the first of March. " * 5, frame))
    for left in range(48, 1200, 240):
        seam = 0.0001 if (row, left) == (321, 528) else 0
        blackouts.append({"frame": frame, "box": [left - 1, -1, left + 20, 11]})
        blackouts.append({"frame": frame, "box": [round(left + 20 + seam, 4), 0, left + 49, 10]})

write_page(blocks, blackouts, [{"text": "9876 5432"}])
outcome = run()
assert outcome.exit_code == 1, outcome.errors
assert outcome.report.startswith("""FAIL
Withheld characters: 20000 (19999 covered, 1 exposed)
Innocent characters obscured: 0
Proposed rectangles: 2500 (0 flagged)

Withheld but exposed (removed from the cleaned page):
  block 322, character 92: under 0.1% shows"""), outcome.report[:500]

assert cleaned_lines() == ["Paid to  on the first of March. " * 5] * 500
