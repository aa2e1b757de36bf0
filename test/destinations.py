#!/usr/bin/env python3
"""Sends the built program's report to each kind of place, and its records to each name for one."""

import fcntl
import os
import socket
import subprocess
import sys
import termios
import tty
from pathlib import Path

EXAMPLE = Path(__file__).resolve().parent.parent / "example"
REPORT = (EXAMPLE / "report.txt").read_bytes()
RECORDS = b"".join(line[2:] for line in REPORT.splitlines(True) if line.startswith(b"  A100"))

# Each kind of place returns a descriptor that writes there, one that reads what arrives, and the
# names that only this kind has.


def file():
    writer = os.open("place", os.O_WRONLY | os.O_CREAT | os.O_APPEND)
    os.link("place", "hard")
    return writer, os.open("place", os.O_RDONLY), ["place", os.path.abspath("place"), "hard"]


def named_pipe():
    os.mkfifo("place")
    reader = os.open("place", os.O_RDONLY | os.O_NONBLOCK)
    return os.open("place", os.O_WRONLY), reader, ["place"]


def pipe():
    reader, writer = os.pipe()
    return writer, reader, []


def socket_pair():
    writer, reader = socket.socketpair()
    return writer.detach(), reader.detach(), []


def terminal():
    reader, writer = os.openpty()
    tty.setraw(writer)
    return writer, reader, [os.ttyname(writer), "/dev/tty"]


def run(out, stdout):
    """Descriptor `stdout` is passed under its own number too, and a terminal becomes /dev/tty."""
    return subprocess.run(
        [os.environ["PROGRAM"], EXAMPLE / "requests.json", "--out", out],
        stdout=stdout,
        stderr=subprocess.PIPE,
        pass_fds=[stdout],
        start_new_session=True,
        preexec_fn=(lambda: fcntl.ioctl(1, termios.TIOCSCTTY, 0)) if os.isatty(stdout) else None,
        timeout=60,
    )


def arrived(writer, reader):
    """Returns all that was written since the last call."""
    os.write(writer, b"\0")
    data = b""
    while not data.endswith(b"\0"):
        chunk = os.read(reader, 65536)
        assert chunk, "the place was emptied"
        data += chunk
    return data[:-1]


failures = []


def check(case, got, expected):
    if got != expected:
        failures.append(f"{case}: expected {str(expected):.80}, but got {str(got):.80}")


top = Path.cwd()
for kind in [file, named_pipe, pipe, socket_pair, terminal]:
    (top / kind.__name__).mkdir()
    os.chdir(top / kind.__name__)
    writer, reader, names = kind()

    # Anywhere else, each of the two arrives whole and alone.
    for out in ["records", "/dev/null", "/dev/stderr"]:
        ran = run(out, writer)
        check(f"{kind.__name__}, --out {out}", (ran.returncode, arrived(writer, reader)), (1, REPORT))
        check(f"{kind.__name__}, --out {out}", ran.stderr, RECORDS if out == "/dev/stderr" else b"")
    check(f"{kind.__name__}, the records", Path("records").read_bytes(), RECORDS)

    names += ["/dev/stdout", "/dev/fd/1", "/proc/self/fd/1", f"/dev/fd/{writer}"]
    links = [f"link{n}" for n in range(len(names))]
    for name, link in zip(names, links):
        os.symlink(name, link)
    for out in names + links:
        ran = run(out, writer)
        check(
            f"{kind.__name__}, --out {out}",
            (ran.returncode, ran.stderr, arrived(writer, reader)),
            (2, b"amend: --out is where the report goes\n", b""),
        )

# /dev/null may take both, under any name. No other device may.
os.symlink("/dev/null", "nowhere")
for out in ["/dev/null", "nowhere", "/dev/stdout"]:
    check(f"/dev/null, --out {out}", run(out, os.open("/dev/null", os.O_WRONLY)).returncode, 1)
check("/dev/zero, --out /dev/zero", run("/dev/zero", os.open("/dev/zero", os.O_WRONLY)).returncode, 2)

sys.exit("\n".join(failures) or None)
