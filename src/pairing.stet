// Pairs bundles for the nearest order, where no matching spares all of their picks.
part of matching

// Like `best_plan`, this leads to the requested goods. But where the bundles of a SKU can't be had
// without canceling picks, they're paired so that the nearest plan to this one costs the least.
pub fn plan_for_nearest(current: Order, requested: Order) -> List<Change> {
  claim leads_to(result, current.lines, requested.lines) and is_nested(result)
  claim result.size <= max_changes

  proof blocks_are_whole(current.lines)
  proof blocks_are_whole(requested.lines)
  proof blocks_are_short(blocks_of(current.lines))
  proof blocks_are_short(blocks_of(requested.lines))
  held = blocks(current.lines)
  wanted = blocks(requested.lines)
  changes = follow_partners(held, wanted, nearest_partners(held, wanted))
  proof plan.plan_is_short(changes)
  changes
}

fn nearest_partners(current: [Block], requested: [Block]) -> Assignment {
  proved require have_heads(current), have_heads(requested), are_short(current, requested)
  claim is_matching(current, requested, result.rows, result.columns)

  proof blocks_are_short(current)
  proof blocks_are_short(requested)
  var found = find_partners(current, requested)
  candidates = indexes_by_product(requested)
  for product, rows in indexes_by_product(current) {
    invariant is_matching(current, requested, found.rows, found.columns)

    if product.kind != :bundle { continue }
    columns = candidates.get(product) else continue
    if rows.all(row => spares_picks(current[row], found.rows[row], requested)) { continue }

    best = assignment.best(nearest_gains(current, requested, rows, columns), columns.size)
    spec before = found
    copy_places(best.rows, rows, columns, edit found.rows)
    copy_places(best.columns, columns, rows, edit found.columns)
    proof one_more_product(current, requested, before, found, best, rows, columns, product)
  }

  found
}

fn spares_picks(block: Block, place: Place, requested: [Block]) -> Bool {
  proved require block.size <= max_lines
  proved require if place.partner is some(at) {
    0 <= at < requested.size and can_pair(block, requested[at]) and requested[at].size <= max_lines
  }

  changes = if place.partner is some(at) { change_to(block, requested[at]) } else { removal(block) }
  not changes.any(change => change.cancels_picks())
}

// A pair gains what it saves over leaving both bundles over. Each also gains more than any pair can
// cost, so that as many are made as can be.
fn nearest_gains(
  current: [Block],
  requested: [Block],
  rows: [Int],
  columns: [Int],
) -> List<List<Gain>> {
  proved require can_all_pair(current, requested, rows, columns), columns.size > 0
  claim result.size == rows.size and every gains in result { gains.size == columns.size }

  var gains = List<List<Gain>>()
  for row in rows {
    block = current[row]
    left_over = nearest.cost(removal(block))
    var row_gains = List<Gain>()
    for done, column in columns {
      invariant row_gains.size == done

      wanted = requested[column]
      row_gains.push(nearest.cost_limit + left_over + wanted.size - pair_cost(block, wanted))
    }

    gains.push(row_gains)
  }

  gains
}

fn pair_cost(block: Block, wanted: Block) -> Int {
  proved require can_pair(block, wanted), block.size <= max_lines, wanted.size <= max_lines
  claim 0 <= result < nearest.cost_limit

  changes = change_to(block, wanted)
  proof plan.plan_is_short(changes)
  nearest.cost(changes)
}
