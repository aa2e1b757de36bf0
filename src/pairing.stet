// Pairs bundles for the nearest order, where no matching spares all of their picks.
part of matching

// Like `best_plan`, this leads to the requested goods. But where the bundles of a SKU can't be had
// without canceling picks, they're paired so that the nearest plan to this one costs the least.
pub fn plan_for_nearest(current: Order, requested: Order) -> List<Change> {
  held = blocks(current.lines)
  wanted = blocks(requested.lines)
  follow_partners(held, wanted, nearest_partners(held, wanted))
}

fn nearest_partners(current: [Block], requested: [Block]) -> Assignment {
  var found = find_partners(current, requested)
  candidates = indexes_by_product(requested)
  for product, rows in indexes_by_product(current) {
    if product.1 != :bundle { continue }
    columns = candidates.get(product) else continue
    if rows.all(row => spares_picks(current[row], found.rows[row], requested)) { continue }

    best = assignment.best(nearest_gains(current, requested, rows, columns), columns.size)
    copy_places(best.rows, rows, columns, edit found.rows)
    copy_places(best.columns, columns, rows, edit found.columns)
  }

  found
}

fn spares_picks(block: Block, place: Place, requested: [Block]) -> Bool {
  changes = if place.partner is some(at) { change_to(block, requested[at]) } else { removal(block) }
  not changes.any(change => change.cancels_picks())
}

// A pair gains what it saves over leaving both bundles over. Each also gains more than any pair can
// cost, so that as many are made as can be.
fn nearest_gains(
  current: [Block],
  requested: [Block],
  rows: [Int],
  columns: [Int],
) -> List<List<Gain>> {
  rows.map(row => {
    left_over = nearest.cost(removal(current[row]))
    columns.map(column => {
      paired = nearest.cost(change_to(current[row], requested[column]))
      Gain(nearest.cost_limit + left_over + requested[column].size - paired)
    })
  })
}
