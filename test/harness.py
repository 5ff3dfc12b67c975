"""How the other scripts build a page and run the built program on it."""
import dataclasses
import json
import os
import resource
import subprocess

PROGRAM = os.environ["PROGRAM"]


def line(text, frame, shifts=(0,)):
    """A block of characters that are 6 wide and 10 high. Each is printed once for each shift."""
    characters = [
        {"text": c, "box": [6 * i + shift, 0, 6 * i + 6 + shift, 10]}
        for i, c in enumerate(text)
        for shift in shifts
    ]
    return {"frame": frame, "characters": characters}


def skewed(row):
    """The frame of one row of a page that was scanned slightly askew."""
    return {"y": 14 * row, "angle": 0.3}


def write_page(blocks, blackouts=(), withhold=()):
    with open("page.json", "w") as file:
        file.write(json.dumps({"blocks": blocks, "blackouts": blackouts, "withhold": withhold}))


@dataclasses.dataclass
class Outcome:
    exit_code: int
    report: str
    errors: str
    seconds: float  # This is processor time, so a busy machine makes no difference.


def processor_seconds():
    return sum(resource.getrusage(resource.RUSAGE_CHILDREN)[:2])


def run(*options, timeout=60):
    """Runs the program on the page that was last written."""
    command = [PROGRAM, "page.json", "--cleaned", "clean.json", *options]
    before = processor_seconds()
    done = subprocess.run(command, capture_output=True, text=True, timeout=timeout)
    return Outcome(done.returncode, done.stdout, done.stderr, processor_seconds() - before)


def cleaned_page():
    with open("clean.json") as file:
        return json.load(file)


def cleaned_lines():
    """The text of each block of the cleaned page."""
    return ["".join(c["text"] for c in block["characters"]) for block in cleaned_page()["blocks"]]
