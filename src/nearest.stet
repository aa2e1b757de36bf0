// Turns a plan that may cancel picks into the nearest one that doesn't.
import ./order { Goods, Kind, Quantity, Sku, max_lines }
import ./plan { Change }

// The lines whose picks count together: those of one SKU among the loose items, or in one bundle.
// `bundle` is the position in the plan of that bundle's own change.
pub data Pile { sku: Sku, kind: Kind, bundle: Int? }

// What becomes of one change. Its line ends up with `quantity` units, which may be none, or more
// than a record can hold. A pile's first current line has all of the pile's units `to_come_back`.
pub data Row { change: Change, pile: Pile, quantity: Int, to_come_back: Int }

// The sums over some of a pile's changes. `lines` and `unpicked` are of its current lines.
data Tally {
  lines: Int = 0,
  picked: Int = 0,
  unpicked: Int = 0,
  wanted: Int = 0,
  cancels_picks: Bool = false,
}

fn Tally.plus(self, change: Change) -> Tally {
  Tally {
    lines: @lines + Int(change is not :added(_)),
    picked: @picked + change.picked(),
    unpicked: @unpicked + change.held() - change.picked(),
    wanted: @wanted + change.wanted(),
    cancels_picks: @cancels_picks or change.cancels_picks(),
  }
}

// The plan has to spare a pile's picks wherever some matching of its lines would.
pub fn draft(changes: [Change]) -> List<Row> {
  piles = piles_of(changes)
  var totals = Map<Pile, Tally>(), above = List<Tally>()
  for at, change in changes {
    edit total = totals.get_or_insert(piles[at], Tally {})
    above.push(total)
    total = total.plus(change)
  }

  List.filled_by(changes.size, at => {
    change = changes[at]
    total = totals.get(piles[at]) else panic("every pile has a total")
    is_first = change is not :added(_) and above[at].lines == 0
    Row {
      change,
      pile: piles[at],
      quantity: if change.goods().kind == :bundle {
        bundle_quantity(change, changes[at + 1..])
      } else {
        line_quantity(change, above[at], total)
      },
      to_come_back: if is_first { max(total.picked - total.wanted, 0) } else { 0 },
    }
  })
}

fn piles_of(changes: [Change]) -> List<Pile> {
  var piles = List<Pile>(), bundle: Int? = none
  for at, change in changes {
    goods = change.goods()
    if goods.kind != :component {
      bundle = if goods.kind == :bundle { at } else { none }
    }

    piles.push(Pile { sku: goods.sku, kind: goods.kind, bundle })
  }

  piles
}

// Where a pile can't be had as requested, each current line keeps its picks. The other wanted units
// refill the lines from the top, which is the same as taking units off from the last line up.
fn line_quantity(change: Change, above: Tally, total: Tally) -> Int {
  if not total.cancels_picks { return change.wanted() }
  if change is :added(_) { return 0 }

  left = max(total.wanted - total.picked - above.unpicked, 0)
  is_last = above.lines + 1 == total.lines
  if is_last { change.picked() + left } else { min(change.picked() + left, change.held()) }
}

// A bundle that isn't wanted stays as long as anything in it is picked.
fn bundle_quantity(change: Change, below: [Change]) -> Int {
  if change.cancels_picks() { return change.held() }
  if change is :removed(_) and has_picked_component(below) {
    change.held()
  } else {
    change.wanted()
  }
}

fn has_picked_component(below: [Change]) -> Bool {
  for change in below {
    if change.goods().kind != :component { break }
    if change.picked() > 0 { return true }
  }

  false
}

// One unit to come back outweighs all the records that an amendment can have.
const return_cost = 2 * max_lines + 1
pub const cost_limit = 1 << 54

// What the nearest plan to this one costs, in units to come back and then in records.
pub fn cost(changes: [Change]) -> Int {
  rows = draft(changes)
  rows.sum(row => row.to_come_back) * return_cost
    + rows.count(row => row.quantity != row.change.held())
}

// Returns none if a line would have more units than a record can hold.
pub fn plan_of(rows: [Row]) -> List<Change>? {
  var changes = List<Change>()
  for row in rows {
    match row.change {
      :kept(line, _) | :removed(line) => if row.quantity == 0 {
        changes.push(:removed(line))
      } else {
        changes.push(:kept(line, Goods { ..line.goods, quantity: try Quantity.of(row.quantity) }))
      }
      :added(goods) => if row.quantity > 0 { changes.push(:added(goods)) }
    }
  }

  changes
}

// Picked units that weren't requested. `bundle` is none for a loose item.
pub data Return { sku: Sku, bundle: Sku?, units: Int }

pub fn returns_of(rows: [Row]) -> List<Return> {
  rows.filter(row => row.to_come_back > 0).map(row => Return {
    sku: row.pile.sku,
    bundle: row.pile.bundle.map(at => rows[at].pile.sku),
    units: row.to_come_back,
  })
}
