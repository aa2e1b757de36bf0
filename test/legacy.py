#!/usr/bin/env python3
"""Tests the old writer and the old reader by themselves."""

import sys
import unittest
from pathlib import Path

sys.dont_write_bytecode = True
sys.path.insert(0, str(Path(__file__).resolve().parent.parent / "legacy"))

from old_reader import Rejected, apply_amendment
from old_writer import write_amendment
from records import Line, Record, format_record

TEA, KIT, MUG = Line("L", "TEA", 5, 3), Line("B", "KIT", 1), Line("C", "MUG", 2, 1)
ORDER = [TEA, KIT, MUG]


def records(*edits):
    return [format_record(Record("A1", number, *edit)) for number, edit in enumerate(edits, start=1)]


class Writer(unittest.TestCase):
    def test_cancels_from_the_bottom_and_resends_from_the_top(self):
        self.assertEqual(
            write_amendment("A1", [KIT, MUG], [Line("L", "TEA", 12), KIT]),
            [
                "A1          0001D002CMUG                 000002",
                "A1          0002D001BKIT                 000001",
                "A1          0003I001LTEA                 000012",
                "A1          0004I002BKIT                 000001",
            ],
        )

    def test_loses_the_picks_of_an_unchanged_order(self):
        lines, canceled = apply_amendment("A1", ORDER, write_amendment("A1", ORDER, ORDER))
        self.assertEqual(lines, [Line("L", "TEA", 5), KIT, Line("C", "MUG", 2)])
        self.assertEqual(canceled, 4)

    def test_refuses_a_value_that_overflows_its_field(self):
        with self.assertRaises(ValueError):
            write_amendment("A1", [], [Line("L", "TEA", 1_000_000)])


class Reader(unittest.TestCase):
    def test_positions_shift_after_each_record(self):
        edits = records(("I", 1, "L", "JAM", 1), ("D", 2, "L", "TEA", 5), ("Q", 3, "C", "MUG", 4))
        self.assertEqual(
            apply_amendment("A1", ORDER, edits),
            ([Line("L", "JAM", 1), KIT, Line("C", "MUG", 4, 1)], 3),
        )

    def test_a_quantity_below_the_picks_cancels_the_excess(self):
        self.assertEqual(
            apply_amendment("A1", [TEA], records(("Q", 1, "L", "TEA", 1))),
            ([Line("L", "TEA", 1, 1)], 2),
        )

    def test_rejects_records_that_make_no_sense(self):
        good = records(("Q", 1, "L", "TEA", 4))[0]
        cases = [
            ([good + " "], "it doesn't follow the layout"),
            ([good.replace("A1", "A2")], "it's for another order"),
            ([good, good], "it's out of sequence"),
            (records(("Q", 1, "L", "TEA", 0)), "its quantity is zero"),
            (records(("D", 1, "L", "TEA", 4)), "another line is at that position"),
            (records(("D", 0, "C", "MUG", 2)), "there's no such position"),
            (records(("D", 4, "C", "MUG", 2)), "there's no such position"),
            (records(("I", 0, "L", "JAM", 1)), "there's no such position"),
            (records(("I", 5, "L", "JAM", 1)), "there's no such position"),
            (records(("Q", 1, "L", "JAM", 1)), "another line is at that position"),
            (records(("I", 1, "C", "LID", 1)), "the component has no bundle"),
            (records(("I", 2, "C", "LID", 1)), "the component has no bundle"),
            (records(("I", 3, "B", "BOX", 1)), "it splits a bundle"),
            (records(("D", 2, "B", "KIT", 1)), "the bundle still has components"),
        ]
        for amendment, reason in cases:
            with self.subTest(amendment), self.assertRaisesRegex(Rejected, f"record {len(amendment)}: {reason}"):
                apply_amendment("A1", ORDER, amendment)

    def test_rejects_a_thousandth_line(self):
        with self.assertRaisesRegex(Rejected, "the order is full"):
            apply_amendment("A1", [TEA] * 999, records(("I", 1, "L", "JAM", 1)))


unittest.main()
