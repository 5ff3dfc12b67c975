#!/usr/bin/env python3
"""Runs pages of 100,000 characters against lists of 200 lines."""
import json
import os
import re
import resource
import subprocess

# The ticket allows a few seconds. This is processor time, with room for a slower machine.
MAX_SECONDS = 10


def row(text, at, shifts=(0,)):
    characters = [
        {"text": c, "box": [6 * i + shift, 0, 6 * i + 6 + shift, 10]}
        for i, c in enumerate(text)
        for shift in shifts
    ]
    return {"frame": {"y": 14 * at, "angle": 0.3}, "characters": characters}


def check(name, blocks, lines, left, kept, absent, options=()):
    """`left` is the text that remains in each block. Returns the report."""
    assert len(lines) == 200 and sum(len(block["characters"]) for block in blocks) == 100_000
    with open("page.json", "w") as file:
        file.write(json.dumps({"blocks": blocks, "blackouts": [], "withhold": []}))
    with open("list.txt", "w") as file:
        file.write("\n".join(lines))

    command = [os.environ["PROGRAM"], "page.json", "--cleaned", "clean.json", "--list", "list.txt"]
    before = sum(resource.getrusage(resource.RUSAGE_CHILDREN)[:2])
    run = subprocess.run([*command, *options], capture_output=True, text=True, timeout=60)
    seconds = sum(resource.getrusage(resource.RUSAGE_CHILDREN)[:2]) - before
    print(f"{name}: {seconds:.1f} s", flush=True)

    assert run.returncode == 1, run.stderr
    assert run.stdout.split("\n")[4] == f"Listed but kept: {kept}", run.stdout[:300]
    assert run.stdout.count("\n  line ") == absent
    with open("clean.json") as file:
        cleaned = json.load(file)["blocks"]
    assert {"".join(c["text"] for c in block["characters"]) for block in cleaned} == {left}
    assert seconds < MAX_SECONDS
    return run.stdout


TEXT = "Bob paid 98765432 to Bobby, Bob Street. " * 5
LEFT = " paid  to Bobby, Bob Street. " * 5
LINES = ["Bob", "9876 5432"] + [f"Customer {n}" for n in range(98)] + ["keep: Bob Street"] * 100
check("plain", [row(TEXT, at) for at in range(500)], LINES, LEFT, 5000, 98)

bold = [row(TEXT, at, (0, 0.25)) for at in range(250)]
check("bold", bold, LINES, "".join(c * 2 for c in LEFT), 2500, 98)

# Two layers that take turns, by letter and then by word. The first misreads the number.
by_letter = [row(TEXT, at, (0, 0)) for at in range(250)]
for block in by_letter:
    for character in block["characters"][::2]:
        character["text"] = character["text"].upper().replace("8", "B")
check("layers by letter", by_letter, LINES, "".join(c.upper() + c for c in LEFT), 5000, 98)


def by_word(text, at):
    letters, characters = row(text, at)["characters"], []
    for word in re.finditer(r"(\S+) ", text):
        box = [6 * word.start(), 0, 6 * word.end(1), 10]
        characters += [{"text": word[1].replace("8", "B"), "box": box}]
        characters += letters[word.start() : word.end()]
    return {**row("", at), "characters": characters}


blocks = [by_word("Bob paid 98 76 5432 to me on a weekday. " * 5, at) for at in range(400)]
check("layers by word", blocks, LINES, " paidpaid  toto meme onon aa weekday.weekday. " * 5, 0, 98)

# Every line occurs at nearly every character, and no phrase is long enough to spare an entry.
zeros = [row("0" * 200, at) for at in range(500)]
check("overlapping entries", zeros, ["0" * n for n in range(6, 206)], "", 0, 0)
lines = ["keep: " + "王" * n for n in range(1, 101)] + ["王" * n for n in range(101, 201)]
check("overlapping phrases", [row("王" * 200, at) for at in range(500)], lines, "", 0, 0)

# The widest context, at nearly every character.
blocks = [row("Bob " + "0" * 196, at) for at in range(500)]
lines = ["Bob", "00"] + [f"Customer {n}" for n in range(198)]
report = check("quoted", blocks, lines, " " + "0" * 196, 500 * 195, 198, ["--context", "100"])
shown = "███ " + "0" * 196
assert "".join(
    f'  block {block + 1}, character {at + 1}: line 2, inside a word: '
    f'"{shown[max(at - 100, 0):at + 101]}"\n'
    for block in range(500)
    for at in range(4, 199)
) in report
