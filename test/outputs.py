#!/usr/bin/env python3
"""The page and the report never go to one place, whatever it is and however it's named."""
import os
import pty
import socket
import subprocess

from harness import PROGRAM, write_page

write_page([])
os.symlink("/dev/stdout", "to-stdout")
os.symlink("/dev/null", "to-null")


def regular_file():
    """Like the others, returns an end to write, an end to read, and the names that it has."""
    output = os.open("out", os.O_WRONLY | os.O_CREAT)
    os.symlink("out", "soft")
    os.link("out", "hard")
    return output, os.open("out", os.O_RDONLY), ["out", "./out", "soft", "hard"]


def pipe():
    source, output = os.pipe()
    return output, source, []


def named_pipe():
    os.mkfifo("fifo")
    source = os.open("fifo", os.O_RDONLY | os.O_NONBLOCK)
    return os.open("fifo", os.O_WRONLY), source, ["fifo"]


def connection():
    return *(end.detach() for end in socket.socketpair()), []


def terminal():
    source, output = pty.openpty()
    return output, source, [os.ttyname(output), "/dev/tty"]


def run(cleaned, output):
    def adopt_terminal():
        if os.isatty(output):
            os.close(os.open(os.ttyname(output), os.O_RDWR))

    return subprocess.run(
        [PROGRAM, "page.json", "--cleaned", cleaned],
        stdout=output,
        stderr=subprocess.PIPE,
        pass_fds=[output],
        start_new_session=True,
        preexec_fn=adopt_terminal,
        timeout=20,
    )


for place in [regular_file, pipe, named_pipe, connection, terminal]:
    output, source, names = place()
    for cleaned in names + ["/dev/stdout", "/dev/fd/1", f"/dev/fd/{output}", "to-stdout"]:
        outcome = run(cleaned, output)
        assert outcome.returncode == 2 and b"--cleaned" in outcome.stderr, (place.__name__, outcome)

    # Any other place is accepted. The report comes first, so the refused runs wrote nothing.
    for cleaned in ["clean.json", "/dev/null"]:
        assert run(cleaned, output).returncode == 0, (place.__name__, cleaned)
    written = os.read(source, 4096)
    assert written.startswith(b"PASS") and b"blocks" not in written, (place.__name__, written)

nowhere = os.open("/dev/null", os.O_WRONLY)
for cleaned in ["/dev/null", "to-null", "/dev/stdout", "clean.json"]:
    outcome = run(cleaned, nowhere)
    assert outcome.returncode == 0, outcome
