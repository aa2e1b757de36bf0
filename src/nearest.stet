// Turns a plan that may cancel picks into the nearest one that doesn't.
part proofs/nearest, proofs/piles, proofs/returns

import ./assignment { gain_limit }
import ./order { Goods, Kind, Line, Quantity, Sku, has_no_orphans, is_same_product }
import ./order { line_count_of, max_quantity, picks_in_bundle, picks_of, units_of }
import ./plan { Change, is_nested, is_under, is_well_formed, lines_after, lines_before, lines_kept }
import ./plan { max_changes }

// The lines whose picks count together: those of one SKU among the loose items, or in one bundle.
// `bundle_row` is the index of that bundle's own change in the plan, and so of its row.
pub data Pile { sku: Sku, kind: Kind, bundle_row: Int? }

// What becomes of one change. Its line ends up with `quantity` units, which may be none, or more
// than a record can hold. A pile's first current line has all of the pile's units `to_come_back`.
pub data Row { change: Change, pile: Pile, quantity: Int, to_come_back: Int }

// The sums over some of a pile's changes. `lines` and `unpicked` are of its current lines.
data Tally {
  lines: Int = 0,
  picked: Int = 0,
  unpicked: Int = 0,
  wanted: Int = 0,
  cancels_picks: Bool = false,
}

fn Tally.plus(self, change: Change) -> Tally {
  Tally {
    lines: @lines + Int(change is not :added(_)),
    picked: @picked + change.picked(),
    unpicked: @unpicked + change.held() - change.picked(),
    wanted: @wanted + change.wanted(),
    cancels_picks: @cancels_picks or change.cancels_picks(),
  }
}

// The pile ends up with its requested units or its picked ones, whichever are more, and those that
// weren't requested are to come back. It only gets new lines if it's had as requested. A bundle's
// own line has no less than was requested.
spec fn has_nearest_units(rows: [Row], pile: Pile) -> Bool {
  own = rows.filter(row => row.pile == pile)
  if pile.kind == :bundle { return own.all(row => row.quantity >= row.change.wanted()) }

  wanted = own.sum(row => row.change.wanted())
  units = own.sum(row => row.quantity)
  units == max(wanted, own.sum(row => row.change.picked()))
    and own.sum(row => row.to_come_back) == units - wanted
    and (own.all(row => row.quantity == row.change.wanted())
      or own.all(row => row.change is not :added(_) or row.quantity == 0))
}

// The plan has to spare a pile's picks wherever some matching of its lines would.
pub fn draft(changes: [Change]) -> List<Row> {
  proved require changes.size <= max_changes
  claim changes_in(result) == changes
  claim every row in result { 0 <= row.to_come_back <= max_changes * max_quantity }
  claim if can_be_drafted(changes) { are_safe(result) }
  claim if can_be_drafted(changes) {
    every pile: Pile { has_nearest_units(result, pile) }
  }

  claim never panics

  piles = piles_of(changes)
  var totals = Map<Pile, Tally>(), above = List<Tally>()
  for at, change in changes {
    invariant above.size == at
    invariant every i in 0..at {
      totals.has(piles[i]) and has_sums(above[i], sums(changes, piles, piles[i], i))
    }

    invariant every pile: Pile {
      has_sums(totals.get(pile) else Tally {}, sums(changes, piles, pile, at))
    }

    edit total = totals.get_or_insert(piles[at], Tally {})
    above.push(total)
    total = total.plus(change)
  }

  var rows = List<Row>()
  for at, change in changes {
    invariant rows.size == at and every i, row in rows { is_row_of(row, changes, piles, i) }

    total = totals.get(piles[at]) else panic("every pile has a total")
    prove has_sums(total, sums(changes, piles, piles[at], changes.size))
    (quantity, to_come_back) = if piles[at].kind == :bundle {
      (bundle_quantity(changes, at), 0)
    } else {
      (line_quantity(change, above[at], total), units_to_list(change, above[at], total))
    }

    row = Row { change, pile: piles[at], quantity, to_come_back }
    prove is_row_of(row, changes, piles, at)
    rows.push(row)
  }

  prove every at in 0..rows.size {
    if can_be_drafted(changes) { is_safe_row(rows, at) }
  } by {
    row_is_safe(rows, changes, piles, at)
  }

  prove every pile: Pile {
    if can_be_drafted(changes) { has_nearest_units(rows, pile) }
  } by {
    pile_is_nearest(rows, changes, piles, pile)
  }

  rows
}

fn piles_of(changes: [Change]) -> List<Pile> {
  claim are_piles_of(result, changes)

  var piles = List<Pile>(), bundle_row: Int? = none
  for at, change in changes {
    invariant piles.size == at
      and bundle_row == if at > 0 { piles[at - 1].bundle_row } else { none }
    invariant if is_nested(changes) and at > 0 {
      any head in 0..at {
        (head == at - 1 or is_under(changes, at - 1, head))
          and changes[head].goods().kind != :component
          and bundle_row == if changes[head].goods().kind == :bundle { head } else { none }
      }
    }

    goods = change.goods()
    if goods.kind != :component {
      bundle_row = if goods.kind == :bundle { at } else { none }
    }

    piles.push(Pile { sku: goods.sku, kind: goods.kind, bundle_row })
  }

  piles
}

// Where a pile can't be had as requested, each current line keeps its picks. The other wanted units
// refill the lines from the top, which is the same as taking units off from the last line up.
fn line_quantity(change: Change, above: Tally, total: Tally) -> Int {
  if not total.cancels_picks { return change.wanted() }
  if change is :added(_) { return 0 }

  left = max(total.wanted - total.picked - above.unpicked, 0)
  is_last = above.lines + 1 == total.lines
  if is_last { change.picked() + left } else { min(change.picked() + left, change.held()) }
}

fn units_to_list(change: Change, above: Tally, total: Tally) -> Int {
  is_first = change is not :added(_) and above.lines == 0
  if is_first { max(total.picked - total.wanted, 0) } else { 0 }
}

// A bundle that isn't wanted stays as long as anything in it is picked.
fn bundle_quantity(changes: [Change], at: Int) -> Int {
  proved require 0 <= at < changes.size, changes[at].goods().kind == :bundle

  change = changes[at]
  stays = change is :removed(_) and has_picked_component(changes, at)
  if change.cancels_picks() or stays { change.held() } else { change.wanted() }
}

fn has_picked_component(changes: [Change], head: Int) -> Bool {
  proved require 0 <= head < changes.size, changes[head].goods().kind == :bundle
  claim result == holds_picks(changes, head)

  for at in head + 1..changes.size {
    if changes[at].goods().kind != :component { break }
    if changes[at].picked() > 0 { return true }
  }

  false
}

// One unit to come back outweighs all the records that an amendment can have.
const return_cost = max_changes + 1

// This has to be above every cost, as `cost` claims. It also has to be well under half of
// `gain_limit`, since a pair of bundles gains this limit, plus a cost and a number of lines
// (`nearest_gains`, in pairing.stet). A quarter meets both.
pub const cost_limit = gain_limit / 4

// What the nearest plan to this one costs, in units to come back and then in records.
pub fn cost(changes: [Change]) -> Int {
  proved require changes.size <= max_changes
  claim 0 <= result < cost_limit

  rows = draft(changes)
  rows.sum(row => row.to_come_back) * return_cost
    + rows.count(row => row.quantity != row.change.held())
}

// Returns none if a line would have more units than a record can hold.
pub fn plan_of(rows: [Row]) -> List<Change>? {
  proved require are_safe(rows)
  claim (result is none) == rows.any(row => row.quantity > max_quantity)
  claim if result is some(changes) { is_plan_of(changes, rows, rows.size) }

  var changes = List<Change>()
  for at, row in rows {
    // The changes so far are a safe plan for the rows so far.
    invariant is_plan_of(changes, rows, at)

    spec before = changes
    match row.change {
      :kept(line, _) | :removed(line) => if row.quantity == 0 {
        changes.push(:removed(line))
      } else {
        changes.push(:kept(line, Goods { ..line.goods, quantity: try Quantity.of(row.quantity) }))
      }
      :added(goods) => if row.quantity > 0 { changes.push(:added(goods)) }
    }

    proof one_more_row(before, changes, rows, at)
  }

  changes
}

// Picked units that weren't requested. `bundle_line` is the index of their bundle's own line in the
// nearest order, or none for a loose item.
pub data Return { sku: Sku, bundle_line: Int?, units: Int }

pub spec fn units_back(listed: [Return], sku: Str, kind: Kind) -> Int {
  listed.sum(back => if back.sku == sku and (back.bundle_line is none) == (kind == :item) {
    back.units
  } else {
    0
  })
}

// A return from a bundle points to a bundle's own line, and that bundle holds those picked units.
pub spec fn is_in_its_bundle(back: Return, lines: [Line]) -> Bool {
  index = back.bundle_line else return true
  lines.get(index) is some(line)
    and line.goods.kind == :bundle
    and 0 < back.units <= picks_in_bundle(lines, index, back.sku)
}

// Where a row's line is in the nearest order. A row with no units leaves no line, so only the
// others above it count.
fn line_index(rows: [Row], row_index: Int) -> Int {
  proved require 0 <= row_index <= rows.size

  rows[..row_index].count(above => above.quantity > 0)
}

pub fn returns_of(rows: [Row]) -> List<Return> {
  proved require is_finished(rows)
  claim every sku: Text { lists_returns(result, rows, sku) }
  claim every back in result { is_in_its_bundle(back, lines_left(rows)) }
  claim never panics

  var listed = List<Return>()
  for at, row in rows {
    invariant every sku: Text { lists_returns(listed, rows[..at], sku) }
    invariant every back in listed { is_in_its_bundle(back, lines_left(rows)) }

    prove is_safe_row(rows, at)
    if row.to_come_back > 0 {
      bundle_line = row.pile.bundle_row.map(head => line_index(rows, head))
      back = Return { sku: row.pile.sku, bundle_line, units: row.to_come_back }
      proof return_is_in_its_bundle(rows, at, back)
      listed.push(back)
    }
  }

  listed
}
