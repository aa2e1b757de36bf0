#!/usr/bin/env python3
"""Gives the built program its requests on standard input, and --out each name for their file."""

import itertools
import os
import socket
import subprocess
import sys
from pathlib import Path

HEADER = b"# export\n"
REQUESTS = b'[{"order": "A1", "current": [], "requested": [{"sku": "TEA", "quantity": 1}]}]\n'
RECORDS = b"A1          0001I001LTEA                 000001\n"
WHOLE = HEADER + REQUESTS

failures = []


def check(case, got, expected):
    if got != expected:
        failures.append(f"{case}: expected {str(expected):.80}, but got {str(got):.80}")


def run(source, out, stdin, stderr=subprocess.PIPE):
    command = [os.environ["PROGRAM"], source, "--out", out]
    return subprocess.run(command, stdin=stdin, stdout=subprocess.DEVNULL, stderr=stderr, timeout=60)


def opened_at(offset, mode="rb"):
    """Makes the file of requests afresh, with two links, and opens it with `offset` bytes read."""
    for name in ["in.json", "hard", "symbolic"]:
        Path(name).unlink(missing_ok=True)
    Path("in.json").write_bytes(WHOLE)
    os.link("in.json", "hard")
    os.symlink("in.json", "symbolic")
    file = open("in.json", mode, buffering=0)
    file.seek(offset)
    return file


# What's left to read may be the requests, something that isn't JSON, or nothing.
offsets = [0, 1, len(HEADER) - 1, len(HEADER), len(HEADER) + 1, len(WHOLE) - 1, len(WHOLE)]
names = ["in.json", os.path.abspath("in.json"), "hard", "symbolic", "/dev/stdin", "/dev/fd/0"]
for offset, mode, source, out in itertools.product(offsets, ["rb", "r+b"], ["-", "/dev/stdin"], names):
    with opened_at(offset, mode) as file:
        ran = run(source, out, file)
    check(
        f"{source} --out {out}, opened as {mode} with {offset} bytes read",
        (ran.returncode, ran.stderr, Path("in.json").read_bytes(), Path("hard").read_bytes()),
        (2, b"amend: --out is the file of requests\n", WHOLE, WHOLE),
    )

# Any other file takes the records, even a copy of that one.
Path("copy").write_bytes(WHOLE)
with opened_at(len(HEADER)) as file:
    check("a copy", (run("-", "copy", file).returncode, Path("copy").read_bytes()), (0, RECORDS))

# So does standard input's, if the requests don't come from there.
Path("named.json").write_bytes(REQUESTS)
with opened_at(0) as file:
    ran = run("named.json", "in.json", file)
check("standard input isn't read", (ran.returncode, Path("in.json").read_bytes()), (0, RECORDS))

# A socket or a terminal holds no requests to lose, so the records may go back the way those came.
ours, theirs = socket.socketpair()
ours.sendall(REQUESTS)
ours.shutdown(socket.SHUT_WR)
ran = run("-", "/dev/stderr", theirs, stderr=theirs)
theirs.close()
check("a socket", (ran.returncode, ours.recv(4096)), (0, RECORDS))

sys.exit("\n".join(failures) or None)
