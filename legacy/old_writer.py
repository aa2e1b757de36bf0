"""The old writer, which cancels every line of an order and sends the requested lines afresh.

It doesn't look at what changed or at what was picked.
"""

from records import DELETE, INSERT, Record, format_record


def write_amendment(order_id, current, requested):
    """Returns the records that turn the current lines into the requested ones."""
    records = []

    def add(action, position, line):
        number = len(records) + 1
        records.append(format_record(Record(order_id, number, action, position, line.kind, line.sku, line.quantity)))

    for position in range(len(current), 0, -1):
        add(DELETE, position, current[position - 1])
    for position, line in enumerate(requested, start=1):
        add(INSERT, position, line)
    return records
