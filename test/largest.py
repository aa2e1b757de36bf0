#!/usr/bin/env python3
"""Runs the built program on the largest orders and on a long file, and replays the saved records."""

import json
import os
import random
import subprocess
import sys
import time
from collections import defaultdict
from pathlib import Path

sys.dont_write_bytecode = True
sys.path.insert(0, str(Path(__file__).resolve().parent.parent / "legacy"))

from old_reader import apply_amendment
from records import Line

rng = random.Random(1)


def item(sku):
    """Returns a partly picked line, and a request for it that spares the picks."""
    quantity = rng.randint(1, 999_999)
    picked = rng.randint(0, quantity)
    wanted = rng.randint(max(picked, 1), quantity)
    return {"sku": sku, "quantity": quantity, "picked": picked}, {"sku": sku, "quantity": wanted}


def shuffled(pairs):
    return [current for current, _ in pairs], rng.sample([wanted for _, wanted in pairs], len(pairs))


def bundle(size):
    return tuple({"sku": "KIT", "quantity": 1, "components": side} for side in shuffled([item("MUG") for _ in range(size)]))


def flatten(entries):
    lines = []
    for entry in entries:
        lines.append(Line("B" if "components" in entry else "L", entry["sku"], entry["quantity"], entry.get("picked", 0)))
        lines += [Line("C", c["sku"], c["quantity"], c.get("picked", 0)) for c in entry.get("components", [])]
    return lines


def goods(lines):
    groups = []
    for line in lines:
        if line.kind == "C":
            groups[-1][1].append((line.sku, line.quantity))
        else:
            groups.append(((line.kind, line.sku, line.quantity), []))
    return sorted((head, sorted(components)) for head, components in groups)


def check(name, orders):
    requests = [{"order": f"{n:012}", "current": c, "requested": r} for n, (c, r) in enumerate(orders)]
    Path("requests.json").write_text(json.dumps(requests))
    start = time.monotonic()
    subprocess.run([os.environ["PROGRAM"], "requests.json", "--out", "records"], check=True, stdout=subprocess.DEVNULL)
    print(f"{name}: {time.monotonic() - start:.1f} s")

    saved = defaultdict(list)
    for record in Path("records").read_text().splitlines():
        saved[record[:12]].append(record)
    for request in requests:
        final, canceled = apply_amendment(request["order"], flatten(request["current"]), saved[request["order"]])
        assert canceled == 0 and goods(final) == goods(flatten(request["requested"])), name


# Matching is hardest when every line has the same SKU.
check("999 lines of one SKU", [shuffled([item("TEA") for _ in range(999)])])
check("one bundle of 998", [shuffled([bundle(998)])])
check("333 bundles of 2", [shuffled([bundle(2) for _ in range(333)])])
check("27 bundles of 36", [shuffled([bundle(36) for _ in range(27)])])

# The slowest that's been found: only one matching spares the picks, and it changes every line.
stairs = [{"sku": "TEA", "quantity": n + 1, "picked": n} for n in range(999, 0, -1)]
check("999 lines, each lowered to its picks", [(stairs, [{"sku": "TEA", "quantity": n} for n in range(1, 1000)])])

unpicked = [{"sku": f"OLD{n:017}", "quantity": 999_999, "picked": 0} for n in range(999)]
check("999 lines replaced", [(unpicked, [{"sku": f"NEW{n:017}", "quantity": 999_999} for n in range(999)])])
check("5,000 orders", [shuffled([item("TEA"), item("JAM"), bundle(3)]) for _ in range(5000)])
