"""Order lines, and the fixed records in which the warehouse takes changes to them.

    columns  field
     1-12    order id, padded with spaces
    13-16    the record's number within its amendment, from 0001
    17       action: I inserts a line, D deletes one, Q sets one's quantity
    18-20    line position, from 001, in the order as the earlier records left it
    21       kind: L for a loose item, B for a bundle, C for a component
    22-41    SKU, padded with spaces
    42-47    the line's new quantity, or for D the quantity that it has

A component belongs to the nearest bundle above it.
"""

import re
from dataclasses import dataclass

INSERT, DELETE, SET_QUANTITY = "I", "D", "Q"
ITEM, BUNDLE, COMPONENT = "L", "B", "C"
MAX_LINES = 999

_LAYOUT = re.compile(r"([ -~]{12})([0-9]{4})([IDQ])([0-9]{3})([LBC])([ -~]{20})([0-9]{6})")


@dataclass(frozen=True)
class Line:
    kind: str
    sku: str
    quantity: int
    picked: int = 0


@dataclass(frozen=True)
class Record:
    order_id: str
    number: int
    action: str
    position: int
    kind: str
    sku: str
    quantity: int


def format_record(record):
    text = (
        f"{record.order_id:<12}{record.number:04}{record.action}{record.position:03}"
        f"{record.kind}{record.sku:<20}{record.quantity:06}"
    )
    if not _LAYOUT.fullmatch(text):
        raise ValueError(f"{record} doesn't fit the layout")
    return text


def parse_record(text):
    """Returns the Record, or None if the text doesn't follow the layout."""
    fields = _LAYOUT.fullmatch(text)
    if not fields:
        return None
    order_id, number, action, position, kind, sku, quantity = fields.groups()
    return Record(order_id.rstrip(), int(number), action, int(position), kind, sku.rstrip(), int(quantity))
