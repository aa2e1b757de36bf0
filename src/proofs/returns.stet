// Why a return's bundle is at the line that it gives, and holds its picks.
part of nearest

// Each row that has units is one line.
proof fn lines_are_counted(rows: [Row]) {
  require every row in rows { row.quantity <= max_quantity }
  claim lines_left(rows).size == rows.count(row => row.quantity > 0)

  if rows.size > 0 { lines_are_counted(rows[..rows.size - 1]) }
}

// Among the lines of the rows above `end`, the bundle of the row at `head` has its pile's picks.
proof fn bundle_so_far(rows: [Row], head: Int, sku: Sku, end: Int) {
  require are_safe(rows), every row in rows { row.quantity <= max_quantity }
  require 0 <= head < end <= rows.size <= max_changes
  require rows[head].pile.kind == :bundle, rows[head].quantity > 0

  spec index = lines_left(rows[..head]).size
  spec lines = lines_left(rows[..end])
  spec own = in_pile(rows[..end], Pile { sku, kind: :component, bundle_row: head })
  claim index < lines.size and lines[index].goods.kind == :bundle
  claim if rows[end - 1].pile.bundle_row == head {
    every at in index + 1..lines.size { lines[at].goods.kind == :component }
  }

  claim own.sum(row => row.change.picked()) <= picks_in_bundle(lines, index, sku)

  decreases end

  prove lines == lines_left(rows[..end - 1]) + line_left(rows[end - 1])
  if end > head + 1 { bundle_so_far(rows, head, sku, end - 1) }
}

// A component's pile names a bundle's own row.
proof fn head_is_bundle(rows: [Row], at: Int, head: Int) {
  require are_safe(rows), 0 <= at < rows.size, rows[at].pile.bundle_row == head
  claim 0 <= head <= at and rows[head].pile.kind == :bundle
  decreases at

  if rows[at].pile.kind == :component { head_is_bundle(rows, at - 1, head) }
}

proof fn return_is_in_its_bundle(rows: [Row], at: Int, back: Return) {
  require is_finished(rows), 0 <= at < rows.size
  require back.sku == rows[at].pile.sku, back.units == rows[at].to_come_back > 0
  require back.bundle_line == rows[at].pile.bundle_row.map(head => line_index(rows, head))
  claim is_in_its_bundle(back, lines_left(rows))

  prove is_safe_row(rows, at)

  pile = rows[at].pile
  if pile.bundle_row is some(head) {
    head_is_bundle(rows, at, head)
    own = in_pile(rows, pile)

    // What's to come back is picked, and a bundle with picks stays.
    prove back.units <= own.sum(row => row.to_come_back)
    prove own.sum(row => row.change.wanted()) >= 0
    prove back.units <= own.sum(row => row.change.picked())
    prove rows[head].quantity > 0
    lines_are_counted(rows[..head])
    bundle_so_far(rows, head, pile.sku, rows.size)
  }
}
