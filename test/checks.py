"""What sources.py and destinations.py share. A failed check doesn't stop the later ones."""

import sys
from pathlib import Path

EXAMPLE = Path(__file__).resolve().parent.parent / "example"
EXAMPLE_REPORT = (EXAMPLE / "report.txt").read_bytes()
EXAMPLE_RECORDS = b"".join(line[2:] for line in EXAMPLE_REPORT.splitlines(True) if line.startswith(b"  A100"))

_failures = []


def check(case, got, expected):
    if got != expected:
        _failures.append(f"{case}: expected {str(expected):.80}, but got {str(got):.80}")


def finish():
    """Exits, with a line for each check that failed."""
    sys.exit("\n".join(_failures) or None)
