// An order as the warehouse holds it: a list of lines, in which each component belongs to the
// nearest bundle above it.
part contents, edits, proofs/contents

// These limits are the widths of a record's fields (legacy/records.py).
pub const max_lines = 999
pub const max_quantity = 999_999
pub type Quantity = Int where 1 <= it <= max_quantity
pub type Picked = Int where 0 <= it <= max_quantity
pub type OrderId = Text where is_code(it, 12), "must be 1 to 12 ASCII characters, with no spaces"
pub type Sku = Text where is_code(it, 20), "must be 1 to 20 ASCII characters, with no spaces"

fn is_code(text: Str, width: Int) -> Bool {
  1 <= text.size <= width and text.bytes.all(byte => byte is '!'..='~')
}

pub type Kind = item | bundle | component

// What a line asks for.
pub data Goods { sku: Sku, kind: Kind, quantity: Quantity }
pub data Line { goods: Goods, picked: Picked = 0 }

// No edit can change this part of a line.
pub data Product { sku: Str, kind: Kind }

pub fn Goods.product(self) -> Product { Product { sku: @sku, kind: @kind } }

pub type Order { pub readonly lines: List<Line> }
  claim @lines.size <= max_lines
  claim every line in @lines { line.picked <= line.goods.quantity }
  claim has_no_orphans(@lines)

pub spec fn has_no_orphans(lines: [Line]) -> Bool {
  every at in 0..lines.size {
    if lines[at].goods.kind == :component { at > 0 and lines[at - 1].goods.kind != :item }
  }
}

// Each `index` counts lines from 0.
pub type InvalidOrder = too_long | overpicked(index: Size) | orphan(index: Size)

pub fn Order.of(lines: [Line]) -> Order {
  claim if succeeds { result.lines == lines }
  claim succeeds
    == (lines.size <= max_lines
      and has_no_orphans(lines)
      and every line in lines { line.picked <= line.goods.quantity })

  if lines.size > max_lines { fail InvalidOrder.too_long }
  for at, line in lines {
    if line.picked > line.goods.quantity { fail InvalidOrder.overpicked(at) }
    if line.goods.kind == :component and (at == 0 or lines[at - 1].goods.kind == :item) {
      fail InvalidOrder.orphan(at)
    }
  }

  Order { lines: copy lines }
}
