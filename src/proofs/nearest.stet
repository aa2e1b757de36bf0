// Why the rows make a safe plan.
part of nearest

// Each change has its own SKU's pile, in the bundle that it's under.
spec fn are_piles_of(piles: [Pile], changes: [Change]) -> Bool {
  piles.size == changes.size and every at, pile in piles {
    pile.sku == changes[at].goods().sku
      and pile.kind == changes[at].goods().kind
      and match pile.kind {
        :item => pile.bundle_row is none
        :bundle => pile.bundle_row == at
        :component => pile.bundle_row == (if at > 0 { piles[at - 1].bundle_row } else { none })
          and if is_nested(changes) {
            pile.bundle_row is some(head) and is_under(changes, at, head)
          }
      }
  }
}

spec data Sums { lines: Int, picked: Int, unpicked: Int, wanted: Int, cancels_picks: Bool }

// The sums over a pile's changes above `end`.
spec fn sums(changes: [Change], piles: [Pile], pile: Pile, end: Int) -> Sums {
  decreases end
  claim 0 <= result.lines <= max(end, 0)
  claim 0 <= result.picked <= result.lines * max_quantity
  claim -result.picked <= result.unpicked <= result.lines * max_quantity
  claim 0 <= result.wanted <= max(end, 0) * max_quantity
  claim if result.cancels_picks { result.lines > 0 } else { result.picked <= result.wanted }

  if end <= 0 or end > changes.size or end > piles.size {
    return Sums { lines: 0, picked: 0, unpicked: 0, wanted: 0, cancels_picks: false }
  }

  above = sums(changes, piles, pile, end - 1)
  change = changes[end - 1]
  if piles[end - 1] != pile { return above }
  Sums {
    lines: above.lines + Int(change is not :added(_)),
    picked: above.picked + change.picked(),
    unpicked: above.unpicked + change.held() - change.picked(),
    wanted: above.wanted + change.wanted(),
    cancels_picks: above.cancels_picks or change.cancels_picks(),
  }
}

spec fn has_sums(tally: Tally, counted: Sums) -> Bool {
  tally.lines == counted.lines
    and tally.picked == counted.picked
    and tally.unpicked == counted.unpicked
    and tally.wanted == counted.wanted
    and tally.cancels_picks == counted.cancels_picks
}

// What `draft` makes of the change at `at`.
spec fn is_row_of(row: Row, changes: [Change], piles: [Pile], at: Int) -> Bool {
  if not (0 <= at < changes.size == piles.size) { return false }
  change = changes[at]
  above = sums(changes, piles, piles[at], at)
  total = sums(changes, piles, piles[at], changes.size)
  refilled = change.picked() + max(total.wanted - total.picked - above.unpicked, 0)
  is_first = row.pile.kind != :bundle and change is not :added(_) and above.lines == 0
  row.change == change
    and row.pile == piles[at]
    and row.to_come_back == (if is_first { max(total.picked - total.wanted, 0) } else { 0 })
    and row.quantity
      == if row.pile.kind == :bundle {
        stays = change is :removed(_) and holds_picks(changes, at)
        if change.cancels_picks() or stays { change.held() } else { change.wanted() }
      } else if not total.cancels_picks {
        change.wanted()
      } else if change is :added(_) {
        0
      } else if above.lines + 1 == total.lines {
        refilled
      } else {
        min(refilled, change.held())
      }
}

spec fn holds_picks(changes: [Change], head: Int) -> Bool {
  any at in head + 1..changes.size { is_under(changes, at, head) and changes[at].picked() > 0 }
}

spec fn are_rows_of(rows: [Row], changes: [Change], piles: [Pile]) -> Bool {
  rows.size == changes.size
    and are_piles_of(piles, changes)
    and every at, row in rows { is_row_of(row, changes, piles, at) }
}

pub spec fn can_be_drafted(changes: [Change]) -> Bool {
  is_nested(changes) and every change in changes { change.picked() <= change.held() }
}

// The row keeps its picks, and a component is there, before or after, only if its bundle is.
spec fn is_safe_row(rows: [Row], at: Int) -> Bool {
  if not (0 <= at < rows.size) { return false }
  row = rows[at]
  row.quantity >= row.change.picked()
    and row.to_come_back >= 0
    and row.pile.sku == row.change.goods().sku
    and row.pile.kind == row.change.goods().kind
    and (row.change is not :added(_) or row.quantity == 0 or row.quantity == row.change.wanted())
    and match row.pile.kind {
      :item => row.pile.bundle_row is none
      :bundle => row.pile.bundle_row == at and row.to_come_back == 0
      :component => row.pile.bundle_row is some(head)
        and 0 <= head < at
        and rows[at - 1].pile.bundle_row == head
        and (row.change is :added(_) or rows[head].change is not :added(_))
        and (row.quantity == 0 or rows[head].quantity > 0)
    }
}

pub spec fn are_safe(rows: [Row]) -> Bool {
  every at in 0..rows.size { is_safe_row(rows, at) }
}

proof fn sums_grow(changes: [Change], piles: [Pile], pile: Pile, from: Int, to: Int) {
  require 0 <= from <= to <= changes.size == piles.size
  claim sums(changes, piles, pile, from).lines <= sums(changes, piles, pile, to).lines
  claim if sums(changes, piles, pile, from).cancels_picks {
    sums(changes, piles, pile, to).cancels_picks
  }

  decreases to

  if from < to { sums_grow(changes, piles, pile, from, to - 1) }
}

proof fn unpicked_is_counted(changes: [Change], piles: [Pile], pile: Pile, end: Int) {
  require every change in changes { change.picked() <= change.held() }
  claim sums(changes, piles, pile, end).unpicked >= 0
  decreases end

  if end > 0 { unpicked_is_counted(changes, piles, pile, end - 1) }
}

proof fn nothing_is_wanted(changes: [Change], piles: [Pile], pile: Pile, end: Int) {
  require changes.size == piles.size
  require every at, change in changes { piles[at] != pile or change is :removed(_) }
  claim sums(changes, piles, pile, end).wanted == 0
  decreases end

  if end > 0 { nothing_is_wanted(changes, piles, pile, end - 1) }
}

proof fn row_is_safe(rows: [Row], changes: [Change], piles: [Pile], at: Int) {
  require can_be_drafted(changes), are_rows_of(rows, changes, piles), 0 <= at < rows.size
  claim is_safe_row(rows, at)

  sums_grow(changes, piles, piles[at], at + 1, changes.size)
  if piles[at].kind == :component and piles[at].bundle_row is some(head) {
    prove is_under(changes, at, head)
    if changes[head] is :removed(_) {
      nothing_is_wanted(changes, piles, piles[at], changes.size)
      unpicked_is_counted(changes, piles, piles[at], at)
    }
  }
}

// True if a component that stays may come next.
spec fn is_open(changes: [Change]) -> Bool {
  every at, change in changes {
    change is :kept(_, _)
      or change.goods().kind == :component
      or lines_kept(changes[at + 1..]).size > 0
  }
}

proof fn one_more_change(changes: [Change], next: Change) {
  require is_well_formed(changes)
  require if next is :kept(line, wanted) {
    is_same_product(line.goods, wanted) and (wanted.kind != :component or is_open(changes))
  }

  claim is_well_formed(changes + [next])
  claim if next is :kept(_, _) or (next.goods().kind == :component and is_open(changes)) {
    is_open(changes + [next])
  }

  prove every at in 0..changes.size {
    lines_kept((changes + [next])[at + 1..]) == lines_kept(changes[at + 1..]) + lines_kept([next])
  } by {
    prove (changes + [next])[at + 1..] == changes[at + 1..] + [next]
  }
}

pub spec fn changes_in(rows: [Row]) -> [Change] { rows.map(row => row.change) }

// The line that a row ends up as, if it has any units and a record can hold them.
spec fn line_left(row: Row) -> [Line] {
  quantity = Quantity.of(row.quantity) else return []
  [Line { goods: Goods { ..row.change.goods(), quantity }, picked: row.change.picked() }]
}

pub spec fn lines_left(rows: [Row]) -> [Line] { rows.flat_map(row => line_left(row)) }

// The changes are a safe plan for the rows above `end`, and the last bundle can take more
// components.
spec fn is_plan_of(changes: [Change], rows: [Row], end: Int) -> Bool {
  0 <= end <= rows.size
    and lines_before(changes) == lines_before(changes_in(rows[..end]))
    and lines_after(changes) == lines_left(rows[..end])
    and is_well_formed(changes)
    and has_no_orphans(lines_after(changes))
    and (every change in changes { not change.cancels_picks() })
    and if end > 0
        and rows[end - 1].pile.bundle_row is some(head)
        and rows.get(head) is some(bundle)
        and bundle.quantity > 0 {
          (lines_after(changes).last() is some(last) and last.goods.kind != :item)
            and (bundle.change is :added(_) or is_open(changes))
        }
}

proof fn one_more_row(before: [Change], after: [Change], rows: [Row], at: Int) {
  require is_safe_row(rows, at), is_plan_of(before, rows, at), rows[at].quantity <= max_quantity
  require match rows[at].change {
    :kept(line, _) | :removed(line) => if Quantity.of(rows[at].quantity) is some(quantity) {
      after == before + [Change.kept(line, Goods { ..line.goods, quantity })]
    } else {
      after == before + [Change.removed(line)]
    }
    :added(goods) => after
      == if rows[at].quantity > 0 { before + [Change.added(goods)] } else { before }
  }

  claim is_plan_of(after, rows, at + 1)

  prove rows[..at + 1] == rows[..at] + [rows[at]]
  prove lines_before(after) == lines_before(before) + lines_before([rows[at].change])
  prove lines_after(after) == lines_after(before) + line_left(rows[at])

  if after.size > before.size { one_more_change(before, after[before.size]) }
}
