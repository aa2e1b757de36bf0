#!/usr/bin/env python3
"""Gives the built program its requests in each way, and checks that --out never replaces them."""

import itertools
import os
import socket
import subprocess
import sys
from pathlib import Path

sys.dont_write_bytecode = True

from checks import EXAMPLE, EXAMPLE_RECORDS, EXAMPLE_REPORT, check, finish

HEADER = b"# export\n"
REQUESTS = b'[{"order": "A1", "current": [], "requested": [{"sku": "TEA", "quantity": 1}]}]\n'
RECORDS = b"A1          0001I001LTEA                 000001\n"
WHOLE = HEADER + REQUESTS
OUT_IS_SOURCE = b"amend: --out is the file of requests\n"


def run(source, out, stdin, stderr=subprocess.PIPE):
    command = [os.environ["PROGRAM"], source, "--out", out]
    return subprocess.run(command, stdin=stdin, stdout=subprocess.DEVNULL, stderr=stderr, timeout=60)


def run_in_shell(command, *args):
    return subprocess.run(["sh", "-c", command, "sh", *args], capture_output=True, timeout=60)


def make_requests(contents):
    """Makes the file of requests afresh, with two links."""
    for name in ["in.json", "hard", "symbolic"]:
        Path(name).unlink(missing_ok=True)
    Path("in.json").write_bytes(contents)
    os.link("in.json", "hard")
    os.symlink("in.json", "symbolic")


def opened_at(offset, mode="rb"):
    """Makes a file of requests that has a header, and opens it with `offset` bytes read."""
    make_requests(WHOLE)
    file = open("in.json", mode, buffering=0)
    file.seek(offset)
    return file


ran = run("missing", "records", subprocess.DEVNULL)
check("a missing file", (ran.returncode, ran.stderr), (2, b'amend: "missing": no such file or folder\n'))

# However the requests arrive, and whatever --out calls their file, they're never replaced. Any
# other file is, even one of the same size.
example = (EXAMPLE / "requests.json").read_bytes()
make_requests(example)
names = ["in.json", os.path.abspath("in.json"), "hard", "symbolic"]
for reading in [
    '"$PROGRAM" in.json',
    '"$PROGRAM" symbolic',
    '"$PROGRAM" - < in.json',
    '"$PROGRAM" - <> in.json',
    '"$PROGRAM" /dev/stdin < in.json',
    'cat in.json | "$PROGRAM" -',
    'cat in.json | "$PROGRAM" /dev/stdin',
]:
    ran = run_in_shell(reading)
    check(reading, (ran.returncode, ran.stdout), (1, EXAMPLE_REPORT))

    for out in names:
        ran = run_in_shell(f'{reading} --out "$1"', out)
        check(f"{reading} --out {out}", (ran.returncode, ran.stderr, Path(out).read_bytes()), (2, OUT_IS_SOURCE, example))

    Path("other").write_bytes(example.replace(b"A", b"B"))
    ran = run_in_shell(f"{reading} --out other")
    check(f"{reading} --out other", (ran.returncode, Path("other").read_bytes()), (1, EXAMPLE_RECORDS))

# Standard input's file is spared even if some of it was already read, as by a shell.
make_requests(HEADER + example)
ran = run_in_shell('{ read -r header; "$PROGRAM" - --out in.json; } < in.json')
check("after a header", (ran.returncode, ran.stderr, Path("in.json").read_bytes()), (2, OUT_IS_SOURCE, HEADER + example))

# What's left to read may be the requests, something that isn't JSON, or nothing.
offsets = [0, 1, len(HEADER) - 1, len(HEADER), len(HEADER) + 1, len(WHOLE) - 1, len(WHOLE)]
names += ["/dev/stdin", "/dev/fd/0"]
for offset, mode, source, out in itertools.product(offsets, ["rb", "r+b"], ["-", "/dev/stdin"], names):
    with opened_at(offset, mode) as file:
        ran = run(source, out, file)
    check(
        f"{source} --out {out}, opened as {mode} with {offset} bytes read",
        (ran.returncode, ran.stderr, Path("in.json").read_bytes(), Path("hard").read_bytes()),
        (2, OUT_IS_SOURCE, WHOLE, WHOLE),
    )

# Any other file takes the records, even a copy of that one.
Path("copy").write_bytes(WHOLE)
with opened_at(len(HEADER)) as file:
    check("a copy", (run("-", "copy", file).returncode, Path("copy").read_bytes()), (0, RECORDS))

# So does standard input's, if the requests don't come from there.
Path("named.json").write_bytes(REQUESTS)
with opened_at(0) as file:
    ran = run("named.json", "in.json", file)
check("standard input isn't read", (ran.returncode, Path("in.json").read_bytes()), (0, RECORDS))

# A socket or a terminal holds no requests to lose, so the records may go back the way those came.
ours, theirs = socket.socketpair()
ours.sendall(REQUESTS)
ours.shutdown(socket.SHUT_WR)
ran = run("-", "/dev/stderr", theirs, stderr=theirs)
theirs.close()
check("a socket", (ran.returncode, ours.recv(4096)), (0, RECORDS))

finish()
