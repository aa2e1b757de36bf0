"""The Python side of legacy.stet, which only converts values for the programs in legacy/."""

import old_reader
import old_writer
import records as layout
from stet import FinalOrder, Goods, Kind, Line, Reading

CODES = {Kind.item: layout.ITEM, Kind.bundle: layout.BUNDLE, Kind.component: layout.COMPONENT}
KINDS = {code: kind for kind, code in CODES.items()}


def to_old(lines):
    return [layout.Line(CODES[line.goods.kind], line.goods.sku, line.goods.quantity, line.picked) for line in lines]


def from_old(lines):
    return [Line(Goods(line.sku, KINDS[line.kind], line.quantity), line.picked) for line in lines]


def write(order_id, current, requested):
    return old_writer.write_amendment(order_id, to_old(current), to_old(requested))


def apply(order_id, current, records):
    try:
        lines, canceled = old_reader.apply_amendment(order_id, to_old(current), records)
    except old_reader.Rejected as rejection:
        return Reading.rejected(str(rejection))
    return Reading.applied(FinalOrder(from_old(lines), canceled))
