#!/usr/bin/env python3
"""Runs the built program on the largest orders and on a long file, and replays the saved records."""

import json
import os
import random
import re
import subprocess
import sys
import time
from collections import Counter, defaultdict
from pathlib import Path

sys.dont_write_bytecode = True
sys.path.insert(0, str(Path(__file__).resolve().parent.parent / "legacy"))

from old_reader import apply_amendment
from records import Line

rng = random.Random(1)


def item(sku):
    """Returns a partly picked line, and a request for it that spares the picks."""
    quantity = rng.randint(1, 999_999)
    picked = rng.randint(0, quantity)
    wanted = rng.randint(max(picked, 1), quantity)
    return {"sku": sku, "quantity": quantity, "picked": picked}, {"sku": sku, "quantity": wanted}


def shuffled(pairs):
    return [current for current, _ in pairs], rng.sample([wanted for _, wanted in pairs], len(pairs))


def bundle(size):
    return tuple({"sku": "KIT", "quantity": 1, "components": side} for side in shuffled([item("MUG") for _ in range(size)]))


def halved(entries):
    """Returns the request with half of each line's units, so that it runs into the picks."""
    return [
        {**entry, "components": halved(entry["components"])} if "components" in entry else {**entry, "quantity": entry["quantity"] // 2 + 1}
        for entry in entries
    ]


def short(pairs):
    current, requested = shuffled(pairs)
    return current, halved(requested)


def padded(entries):
    """Returns the request with 99 lines at 0 before each of its own."""
    zeros = [{"sku": "MUG", "quantity": 0}] * 99
    inner = [{**entry, "components": padded(entry["components"])} if "components" in entry else entry for entry in entries]
    return [line for entry in inner for line in zeros + [entry]]


def flatten(entries):
    lines = []
    for entry in entries:
        lines.append(Line("B" if "components" in entry else "L", entry["sku"], entry["quantity"], entry.get("picked", 0)))
        lines += [Line("C", c["sku"], c["quantity"], c.get("picked", 0)) for c in entry.get("components", [])]
    return lines


def goods(lines):
    groups = []
    for line in lines:
        if line.kind == "C":
            groups[-1][1].append((line.sku, line.quantity))
        else:
            groups.append(((line.kind, line.sku, line.quantity), []))
    return sorted((head, sorted(components)) for head, components in groups)


def nested(lines):
    entries = []
    for line in lines:
        entry = {"sku": line.sku, "quantity": line.quantity}
        entry.update({"components": []} if line.kind == "B" else {"picked": line.picked})
        (entries[-1]["components"] if line.kind == "C" else entries).append(entry)
    return entries


def units(lines):
    counted = Counter()
    for line in lines:
        if line.kind != "B":
            counted[line.kind, line.sku] += line.quantity
    return counted


def run(name, orders, *options, exit_code=0):
    """Returns the report, and the lines that the saved records leave in each order."""
    requests = [{"order": f"{n:012}", "current": c, "requested": r} for n, (c, r) in enumerate(orders)]
    Path("requests.json").write_text(json.dumps(requests))
    start = time.monotonic()
    ran = subprocess.run([os.environ["PROGRAM"], "requests.json", "--out", "records", *options], stdout=subprocess.PIPE, text=True)
    print(f"{name}: {time.monotonic() - start:.1f} s")
    assert ran.returncode == exit_code, name

    saved = defaultdict(list)
    for record in Path("records").read_text().splitlines():
        saved[record[:12]].append(record)
    applied = [apply_amendment(request["order"], flatten(request["current"]), saved[request["order"]]) for request in requests]
    assert all(canceled == 0 for _, canceled in applied), name
    return ran.stdout, [final for final, _ in applied]


def check_accepted(name, orders):
    _, finals = run(name, orders)
    for (_, requested), final in zip(orders, finals):
        assert goods(final) == goods(flatten(requested)), name


def check_nearest(name, orders):
    report, finals = run(f"nearest, {name}", orders, "--nearest", exit_code=1)
    for (_, requested), final, part in zip(orders, finals, report.split("\n\n")):
        assert part.splitlines()[0].endswith(": partial"), name
        expected = units(flatten(requested))
        for sku, count, bundled in re.findall(r"To come back: (\S+) x(\d+)( from)?", part):
            expected["C" if bundled else "L", sku] += int(count)
        assert units(final) == expected, name

    run("  and again", [(nested(final), requested) for (_, requested), final in zip(orders, finals)], "--nearest", exit_code=1)
    assert Path("records").read_text() == "", name


# Matching is hardest when every line has the same SKU.
check_accepted("999 lines of one SKU", [shuffled([item("TEA") for _ in range(999)])])
check_accepted("one bundle of 998", [shuffled([bundle(998)])])
check_accepted("333 bundles of 2", [shuffled([bundle(2) for _ in range(333)])])
check_accepted("27 bundles of 36", [shuffled([bundle(36) for _ in range(27)])])

# The slowest that's been found: only one matching spares the picks, and it changes every line.
stairs = [{"sku": "TEA", "quantity": n + 1, "picked": n} for n in range(999, 0, -1)]
check_accepted("999 lines, each lowered to its picks", [(stairs, [{"sku": "TEA", "quantity": n} for n in range(1, 1000)])])

unpicked = [{"sku": f"OLD{n:017}", "quantity": 999_999, "picked": 0} for n in range(999)]
check_accepted("999 lines replaced", [(unpicked, [{"sku": f"NEW{n:017}", "quantity": 999_999} for n in range(999)])])
check_accepted("5,000 orders", [shuffled([item("TEA"), item("JAM"), bundle(3)]) for _ in range(5000)])

# With --nearest, the same shapes are asked for less than is picked.
check_nearest("999 lines of one SKU", [short([item("TEA") for _ in range(999)])])
check_nearest("one bundle of 998", [short([bundle(998)])])
check_nearest("499 bundles of 1", [short([bundle(1) for _ in range(499)])])
check_nearest("27 bundles of 36", [short([bundle(36) for _ in range(27)])])

# These have the most pairs of bundles to weigh, and the most SKUs to weigh in each.
empty = [{"sku": "KIT", "quantity": n, "components": []} for n in range(1, 999)]
full = [{"sku": f"PART{n:016}", "quantity": 999_999, "picked": 999_999} for n in range(500)]
check_nearest("998 bundles", [([{"sku": "KIT", "quantity": 1, "components": full[:1]}] + empty[1:], empty)])
check_nearest("a bundle of 500 SKUs among 499", [([{"sku": "KIT", "quantity": 1, "components": full}], empty[:499])])

taken = {"sku": "OAT", "quantity": 2, "picked": 2}, {"sku": "OAT", "quantity": 1}
check_nearest("2,000 orders", [shuffled([taken, item("JAM"), bundle(3)]) for _ in range(2000)])

# There's no limit on lines at 0, and they change neither the records nor the report.
current, requested = shuffled([bundle(36) for _ in range(27)])
plain = run("999 lines", [(current, requested)])
assert run("  among 98,901 at 0", [(current, padded(requested))]) == plain
