#!/usr/bin/env python3
"""Sends the built program's report to each kind of place, and its records to each name for one."""

import fcntl
import os
import socket
import subprocess
import sys
import termios
import tty
from pathlib import Path

sys.dont_write_bytecode = True

from checks import EXAMPLE, EXAMPLE_RECORDS, EXAMPLE_REPORT, check, finish

OUT_IS_REPORT = b"amend: --out is where the report goes\n"

# Each kind of place returns a descriptor that writes there, one that reads what arrives, and the
# names that only this kind has.


def file():
    writer = os.open("place", os.O_WRONLY | os.O_CREAT | os.O_APPEND)
    os.link("place", "hard")
    return writer, os.open("place", os.O_RDONLY), ["place", os.path.abspath("place"), "hard"]


def named_pipe():
    os.mkfifo("place")
    reader = os.open("place", os.O_RDONLY | os.O_NONBLOCK)
    return os.open("place", os.O_WRONLY), reader, ["place"]


def pipe():
    reader, writer = os.pipe()
    return writer, reader, []


def socket_pair():
    writer, reader = socket.socketpair()
    return writer.detach(), reader.detach(), []


def terminal():
    reader, writer = os.openpty()
    tty.setraw(writer)
    return writer, reader, [os.ttyname(writer), "/dev/tty"]


def run(out, stdout, requests=EXAMPLE / "requests.json"):
    """Descriptor `stdout` is passed under its own number too, and a terminal becomes /dev/tty."""
    return subprocess.run(
        [os.environ["PROGRAM"], requests] + (["--out", out] if out else []),
        stdout=stdout,
        stderr=subprocess.PIPE,
        pass_fds=[stdout],
        start_new_session=True,
        preexec_fn=(lambda: fcntl.ioctl(1, termios.TIOCSCTTY, 0)) if os.isatty(stdout) else None,
        timeout=60,
    )


def arrived(writer, reader):
    """Returns all that was written since the last call."""
    os.write(writer, b"\0")
    data = b""
    while not data.endswith(b"\0"):
        chunk = os.read(reader, 65536)
        assert chunk, "the place was emptied"
        data += chunk
    return data[:-1]


top = Path.cwd()
for kind in [file, named_pipe, pipe, socket_pair, terminal]:
    (top / kind.__name__).mkdir()
    os.chdir(top / kind.__name__)
    writer, reader, names = kind()

    # Anywhere else, each of the two arrives whole and alone.
    for out in ["records", "/dev/null", "/dev/stderr"]:
        ran = run(out, writer)
        check(f"{kind.__name__}, --out {out}", (ran.returncode, arrived(writer, reader)), (1, EXAMPLE_REPORT))
        check(f"{kind.__name__}, --out {out}", ran.stderr, EXAMPLE_RECORDS if out == "/dev/stderr" else b"")
    check(f"{kind.__name__}, the records", Path("records").read_bytes(), EXAMPLE_RECORDS)

    names += ["/dev/stdout", "/dev/fd/1", "/proc/self/fd/1", f"/dev/fd/{writer}"]
    links = [f"link{n}" for n in range(len(names))]
    for name, link in zip(names, links):
        os.symlink(name, link)
    for out in names + links:
        ran = run(out, writer)
        check(
            f"{kind.__name__}, --out {out}",
            (ran.returncode, ran.stderr, arrived(writer, reader)),
            (2, OUT_IS_REPORT, b""),
        )

os.chdir(top)

# A file keeps what the shell left in it, after `>>` or `>`.
for mode, left in [("ab", b"earlier\n"), ("wb", b"")]:
    for out in ["log", "/dev/stdout"]:
        Path("log").write_bytes(b"earlier\n")
        with open("log", mode) as log:
            ran = run(out, log.fileno())
        check(f"opened as {mode}, --out {out}", (ran.returncode, ran.stderr, Path("log").read_bytes()), (2, OUT_IS_REPORT, left))

# This is reported ahead of anything that's wrong with the requests, or with their file as --out.
for requests in ["missing", "log"]:
    with open("log", "ab") as log:
        ran = run("log", log.fileno(), requests)
    check(f"{requests} --out log", (ran.returncode, ran.stderr), (2, OUT_IS_REPORT))

# /dev/null may take both, under any name. No other device may.
os.symlink("/dev/null", "nowhere")
for out in ["/dev/null", "nowhere", "/dev/stdout"]:
    check(f"/dev/null, --out {out}", run(out, os.open("/dev/null", os.O_WRONLY)).returncode, 1)
check("/dev/zero, --out /dev/zero", run("/dev/zero", os.open("/dev/zero", os.O_WRONLY)).returncode, 2)

ran = run("missing/records", os.open("/dev/null", os.O_WRONLY))
check("a missing folder", (ran.returncode, b"couldn't save the records" in ran.stderr), (3, True))

# The records are saved even if the report can't be printed.
if os.access("/dev/full", os.W_OK):
    for out, message in [
        ("unreported", b"amend: the records were saved, but the report is incomplete"),
        (None, b"amend: the report is incomplete"),
    ]:
        ran = run(out, os.open("/dev/full", os.O_WRONLY))
        check(f"/dev/full, --out {out}", (ran.returncode, ran.stderr[: len(message)]), (5, message))
    check("/dev/full, the records", Path("unreported").read_bytes(), EXAMPLE_RECORDS)

finish()
