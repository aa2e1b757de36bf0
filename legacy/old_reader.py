"""The warehouse's reader, which applies an amendment's records to an order one at a time.

It rejects a record that makes no sense where it lands. It does cancel picked units when a record
says so, and counts them, since somebody has to put them back on the shelf.
"""

from dataclasses import replace

from records import COMPONENT, DELETE, INSERT, ITEM, MAX_LINES, Line, parse_record


class Rejected(Exception):
    def __init__(self, number, reason):
        super().__init__(f"record {number}: {reason}")
        self.number = number
        self.reason = reason


def apply_amendment(order_id, current, records):
    """Returns the final lines and the number of picked units that were canceled."""
    lines = list(current)
    canceled = 0
    for number, text in enumerate(records, start=1):
        record = parse_record(text)
        if record is None:
            raise Rejected(number, "it doesn't follow the layout")
        if record.order_id != order_id:
            raise Rejected(number, "it's for another order")
        if record.number != number:
            raise Rejected(number, "it's out of sequence")
        if record.quantity == 0:
            raise Rejected(number, "its quantity is zero")

        if record.action == INSERT:
            _insert(lines, record)
        elif record.action == DELETE:
            canceled += _delete(lines, record)
        else:
            canceled += _set_quantity(lines, record)
    return lines, canceled


def _insert(lines, record):
    at = record.position - 1
    if not 0 <= at <= len(lines):
        raise Rejected(record.number, "there's no such position")
    if len(lines) == MAX_LINES:
        raise Rejected(record.number, "the order is full")
    if record.kind == COMPONENT:
        if at == 0 or lines[at - 1].kind == ITEM:
            raise Rejected(record.number, "the component has no bundle")
    elif _is_component(lines, at):
        raise Rejected(record.number, "it splits a bundle")
    lines.insert(at, Line(record.kind, record.sku, record.quantity))


def _delete(lines, record):
    at = _index_of_line(lines, record)
    if lines[at].quantity != record.quantity:
        raise Rejected(record.number, "another line is at that position")
    if record.kind != COMPONENT and _is_component(lines, at + 1):
        raise Rejected(record.number, "the bundle still has components")
    return lines.pop(at).picked


def _set_quantity(lines, record):
    at = _index_of_line(lines, record)
    line = lines[at]
    lines[at] = replace(line, quantity=record.quantity, picked=min(line.picked, record.quantity))
    return line.picked - lines[at].picked


def _index_of_line(lines, record):
    at = record.position - 1
    if not 0 <= at < len(lines):
        raise Rejected(record.number, "there's no such position")
    if (lines[at].kind, lines[at].sku) != (record.kind, record.sku):
        raise Rejected(record.number, "another line is at that position")
    return at


def _is_component(lines, at):
    return at < len(lines) and lines[at].kind == COMPONENT
