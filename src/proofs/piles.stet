// Why each pile's units add up, and with them each SKU's in the whole order.
part of nearest

spec data Units { held: Int, wanted: Int, picked: Int, back: Int }

spec fn units_in(rows: [Row]) -> Units {
  Units {
    held: rows.sum(row => row.quantity),
    wanted: rows.sum(row => row.change.wanted()),
    picked: rows.sum(row => row.change.picked()),
    back: rows.sum(row => row.to_come_back),
  }
}

spec fn in_pile(rows: [Row], pile: Pile) -> [Row] { rows.filter(row => row.pile == pile) }

spec fn of_product(rows: [Row], sku: Str, kind: Kind) -> [Row] {
  rows.filter(row => row.pile.sku == sku and row.pile.kind == kind)
}

// The rows above `end` have taken their picks, and as many of the other wanted units as they can.
proof fn pile_so_far(rows: [Row], changes: [Change], piles: [Pile], pile: Pile, end: Int) {
  require every change in changes { change.picked() <= change.held() }
  require rows.size == changes.size == piles.size, pile.kind != :bundle, 0 <= end <= rows.size
  require every at, row in rows { is_row_of(row, changes, piles, at) }

  spec above = sums(changes, piles, pile, end)
  spec total = sums(changes, piles, pile, changes.size)
  spec spare = max(total.wanted - total.picked, 0)
  spec units = units_in(in_pile(rows[..end], pile))
  claim units.wanted == above.wanted and units.picked == above.picked
  claim units.back == if above.lines > 0 { max(total.picked - total.wanted, 0) } else { 0 }
  claim units.held
    == if not total.cancels_picks {
      above.wanted
    } else if above.lines == total.lines {
      above.picked + spare
    } else {
      above.picked + min(spare, above.unpicked)
    }

  decreases end

  if end > 0 {
    pile_so_far(rows, changes, piles, pile, end - 1)
    sums_grow(changes, piles, pile, end, changes.size)
    unpicked_is_counted(changes, piles, pile, end - 1)
    prove changes[end - 1].picked() <= changes[end - 1].held()
    prove is_row_of(rows[end - 1], changes, piles, end - 1)
    prove in_pile(rows[..end], pile)
      == in_pile(rows[..end - 1], pile) + if piles[end - 1] == pile { [rows[end - 1]] } else { [] }
    prove units.held
      == units_in(in_pile(rows[..end - 1], pile)).held
        + if piles[end - 1] == pile { rows[end - 1].quantity } else { 0 }
  }
}

proof fn pile_is_nearest(rows: [Row], changes: [Change], piles: [Pile], pile: Pile) {
  require can_be_drafted(changes), are_rows_of(rows, changes, piles)
  claim has_nearest_units(rows, pile)

  if pile.kind != :bundle { pile_so_far(rows, changes, piles, pile, rows.size) }
}

// The rows came from `draft`, and records can hold them.
pub spec fn is_finished(rows: [Row]) -> Bool {
  rows.size <= max_changes
    and are_safe(rows)
    and (every pile: Pile { has_nearest_units(rows, pile) })
    and every row in rows { row.quantity <= max_quantity }
}

pub spec fn lists_returns(listed: [Return], rows: [Row], sku: Str) -> Bool {
  units_back(listed, sku, :item) == of_product(rows, sku, :item).sum(row => row.to_come_back)
    and units_back(listed, sku, :component)
      == of_product(rows, sku, :component).sum(row => row.to_come_back)
}

spec fn is_plain(row: Row) -> Bool {
  0 <= row.change.picked() <= row.quantity <= max_quantity
    and row.to_come_back >= 0
    and row.pile.sku == row.change.goods().sku
    and row.pile.kind == row.change.goods().kind
    and (row.pile.kind == :item) == (row.pile.bundle_row is none)
    and if row.change is :kept(line, wanted) { is_same_product(line.goods, wanted) }
}

proof fn rows_are_plain(rows: [Row]) {
  require is_finished(rows), is_well_formed(changes_in(rows))
  claim every row in rows {
    is_plain(row) and 0 <= (row.pile.bundle_row else 0) < rows.size
  }

  claim every row in rows {
    row.pile.kind != :bundle or row.quantity >= row.change.wanted()
  }
}

// What's true of a product's rows is true of its lines.
proof fn lines_of_rows(rows: [Row], sku: Str, kind: Kind) {
  require every row in rows { is_plain(row) }

  spec own = of_product(rows, sku, kind)
  claim units_of(lines_left(rows), sku, kind) == units_in(own).held
  claim picks_of(lines_left(rows), sku, kind) == units_in(own).picked
  claim units_of(lines_after(changes_in(rows)), sku, kind) == units_in(own).wanted
  claim line_count_of(lines_left(rows), sku, kind) == own.count(row => row.quantity > 0)
  claim line_count_of(lines_after(changes_in(rows)), sku, kind)
    == own.count(row => row.change.wanted() > 0)
  claim line_count_of(lines_before(changes_in(rows)), sku, kind)
    == own.count(row => row.change is not :added(_))

  if rows.last() is some(last) {
    rest = rows[..rows.size - 1]
    lines_of_rows(rest, sku, kind)
    prove is_plain(last)
    prove lines_left(rows) == lines_left(rest) + line_left(last)
    prove changes_in(rows) == changes_in(rest) + [last.change]
    prove own
      == of_product(rest, sku, kind)
        + if last.pile.sku == sku and last.pile.kind == kind { [last] } else { [] }
  }
}

spec fn components_above(rows: [Row], sku: Str, end: Int) -> [Row] {
  rows.filter(
    row => row.pile.sku == sku
      and row.pile.kind == :component
      and row.pile.bundle_row is some(head)
      and 0 <= head < end
  )
}

proof fn one_more_bundle(rows: [Row], sku: Sku, head: Int) {
  require 0 <= head <= max_changes

  spec above = units_in(components_above(rows, sku, head))
  spec own = units_in(in_pile(rows, Pile { sku, kind: :component, bundle_row: head }))
  claim units_in(components_above(rows, sku, head + 1)) == Units {
    held: above.held + own.held,
    wanted: above.wanted + own.wanted,
    picked: above.picked + own.picked,
    back: above.back + own.back,
  }

  if rows.size > 0 { one_more_bundle(rows[..rows.size - 1], sku, head) }
}

proof fn bundles_add_up(rows: [Row], sku: Sku, end: Int) {
  require 0 <= end <= max_changes, every pile: Pile { has_nearest_units(rows, pile) }

  spec units = units_in(components_above(rows, sku, end))
  claim units.held == units.wanted + units.back and 0 <= units.back <= units.picked

  decreases end

  if end > 0 {
    bundles_add_up(rows, sku, end - 1)
    one_more_bundle(rows, sku, end - 1)
    pile = Pile { sku, kind: :component, bundle_row: end - 1 }
    prove has_nearest_units(rows, pile)
    own = units_in(in_pile(rows, pile))
    prove own.wanted >= 0 and own.picked >= 0
    prove own.held == own.wanted + own.back and 0 <= own.back <= own.picked
  }
}

pub proof fn units_add_up(rows: [Row], sku: Str, kind: Kind) {
  require is_finished(rows), is_well_formed(changes_in(rows))

  spec held = units_of(lines_left(rows), sku, kind)
  spec picked = picks_of(lines_left(rows), sku, kind)
  spec wanted = units_of(lines_after(changes_in(rows)), sku, kind)
  spec back = of_product(rows, sku, kind).sum(row => row.to_come_back)
  claim match kind {
    :item => held == wanted + back and back == max(picked - wanted, 0)
    :component => held == wanted + back and 0 <= back <= picked
    :bundle => held >= wanted
  }

  rows_are_plain(rows)
  lines_of_rows(rows, sku, kind)
  own = of_product(rows, sku, kind)
  if own.first() is some(first) {
    match kind {
      :item => { prove own == in_pile(rows, first.pile) }
      :component => {
        bundles_add_up(rows, first.pile.sku, rows.size)
        prove own == components_above(rows, first.pile.sku, rows.size)
      }
      :bundle => sum_le(own, row => row.change.wanted(), row => row.quantity)
    }
  }
}

// The nearest order has every requested bundle, and only gains a loose line as the request does.
pub proof fn lines_add_up(rows: [Row], sku: Str) {
  require is_finished(rows), is_well_formed(changes_in(rows))

  spec wanted = lines_after(changes_in(rows))
  claim line_count_of(lines_left(rows), sku, :bundle) >= line_count_of(wanted, sku, :bundle)
  claim line_count_of(lines_left(rows), sku, :item) <= max(
    line_count_of(wanted, sku, :item),
    line_count_of(lines_before(changes_in(rows)), sku, :item),
  )

  rows_are_plain(rows)
  lines_of_rows(rows, sku, :bundle)
  lines_of_rows(rows, sku, :item)
  own = of_product(rows, sku, :item)
  if own.first() is some(first) {
    prove own == in_pile(rows, first.pile)
    prove has_nearest_units(rows, first.pile)
  }
}
