#!/usr/bin/env python3
"""Runs pages of 100,000 characters against lists of 200 lines."""
import re

from harness import cleaned_lines, line, run, skewed, write_page

# Each run should take a few seconds at most. This leaves room for a slower machine.
MAX_SECONDS = 10


def row(text, at, shifts=(0,)):
    return line(text, skewed(at), shifts)


def check(name, blocks, lines, left, kept, absent, options=()):
    """`left` is the text that remains in each block. Returns the report."""
    assert len(lines) == 200 and sum(len(block["characters"]) for block in blocks) == 100_000
    write_page(blocks)
    with open("list.txt", "w") as file:
        file.write("\n".join(lines))

    outcome = run("--list", "list.txt", *options)
    print(f"{name}: {outcome.seconds:.1f} s", flush=True)

    assert outcome.exit_code == 1, outcome.errors
    assert outcome.report.split("\n")[4] == f"Listed but kept: {kept}", outcome.report[:300]
    assert outcome.report.count("\n  line ") == absent
    assert set(cleaned_lines()) == {left}
    assert outcome.seconds < MAX_SECONDS
    return outcome.report


TEXT = "Bob paid 98765432 to Bobby, Bob Street. " * 5
LEFT = " paid  to Bobby, Bob Street. " * 5
LINES = ["Bob", "9876 5432"] + [f"Customer {n}" for n in range(98)] + ["keep: Bob Street"] * 100
check("plain", [row(TEXT, at) for at in range(500)], LINES, LEFT, 5000, 98)

bold = [row(TEXT, at, (0, 0.25)) for at in range(250)]
check("bold", bold, LINES, "".join(c * 2 for c in LEFT), 2500, 98)

# Two layers that take turns, by letter and then by word. The first misreads the number.
by_letter = [row(TEXT, at, (0, 0)) for at in range(250)]
for block in by_letter:
    for character in block["characters"][::2]:
        character["text"] = character["text"].upper().replace("8", "B")
check("layers by letter", by_letter, LINES, "".join(c.upper() + c for c in LEFT), 5000, 98)


def by_word(text, at):
    letters, characters = row(text, at)["characters"], []
    for word in re.finditer(r"(\S+) ", text):
        box = [6 * word.start(), 0, 6 * word.end(1), 10]
        characters += [{"text": word[1].replace("8", "B"), "box": box}]
        characters += letters[word.start() : word.end()]
    return {**row("", at), "characters": characters}


blocks = [by_word("Bob paid 98 76 5432 to me on a weekday. " * 5, at) for at in range(400)]
check("layers by word", blocks, LINES, " paidpaid  toto meme onon aa weekday.weekday. " * 5, 0, 98)

# Every line occurs at nearly every character, and no phrase is long enough to spare an entry.
zeros = [row("0" * 200, at) for at in range(500)]
check("overlapping entries", zeros, ["0" * n for n in range(6, 206)], "", 0, 0)
lines = ["keep: " + "王" * n for n in range(1, 101)] + ["王" * n for n in range(101, 201)]
check("overlapping phrases", [row("王" * 200, at) for at in range(500)], lines, "", 0, 0)

# The widest context, at nearly every character.
blocks = [row("Bob " + "0" * 196, at) for at in range(500)]
lines = ["Bob", "00"] + [f"Customer {n}" for n in range(198)]
report = check("quoted", blocks, lines, " " + "0" * 196, 500 * 195, 198, ["--context", "100"])
shown = "███ " + "0" * 196
assert "".join(
    f'  block {block + 1}, character {at + 1}: line 2, inside a word: '
    f'"{shown[max(at - 100, 0):at + 101]}"\n'
    for block in range(500)
    for at in range(4, 199)
) in report
