// Why no matching does better. Each block has a share of what its pair saves, and since no pair
// would save more than its two shares, no matching saves more than all the shares do.
part of matching

spec fn weight(score: Score) -> Int { score.refusals * cancellation_cost + score.records }

spec fn plan_cost(changes: [Change]) -> Int { weight(score_of(changes)) }

spec fn removal_cost(block: [Line]) -> Int { picked_lines(block) * cancellation_cost + block.size }

spec fn saved(block: [Line], wanted: [Line]) -> Int {
  opaque
  if can_pair(block, wanted) {
    removal_cost(block) + wanted.size - weight(pair_score(block, wanted))
  } else {
    0
  }
}

spec fn shares(places: [Place]) -> Int { places.sum(place => place.share) }

// What it costs to replace everything, less the shares.
spec fn cost_by_shares(
  current: [[Line]],
  requested: [[Line]],
  rows: [Place],
  columns: [Place],
) -> Int {
  current.sum(block => removal_cost(block)) + line_count(requested) - shares(rows) - shares(columns)
}

spec fn are_short(current: [[Line]], requested: [[Line]]) -> Bool {
  line_count(current) <= max_lines and line_count(requested) <= max_lines
}

// No pair would save more than its two shares.
spec fn are_enough(
  current: [[Line]],
  requested: [[Line]],
  rows: [Place],
  columns: [Place],
) -> Bool {
  rows.size == current.size
    and columns.size == requested.size
    and (every place in rows { place.share >= 0 })
    and (every place in columns { place.share >= 0 })
    and every r in 0..rows.size {
      every c in 0..columns.size {
        rows[r].share + columns[c].share >= saved(current[r], requested[c])
      }
    }
}

// Each pair that was made saves just its two shares.
spec fn are_exact(current: [[Line]], requested: [[Line]], rows: [Place], columns: [Place]) -> Bool {
  is_matching(current, requested, rows, columns) and every at, row in rows {
    if row.partner is some(wanted) {
      row.share + columns[wanted].share == saved(current[at], requested[wanted])
    }
  }
}

spec fn is_within(score: Score, current: [[Line]], requested: [[Line]]) -> Bool {
  0 <= score.refusals <= current.sum(block => picked_lines(block))
    and 0 <= score.records <= line_count(current) + line_count(requested)
}

proof fn score_is_within(current: [[Line]], requested: [[Line]], choices: Int) {
  require 0 <= choices <= requested.size
  claim if current.size > 0 {
    is_within(best_among(current, requested, choices), current, requested)
  }

  claim if choices == requested.size {
    is_within(best_score(current, requested), current, requested)
  }

  decreases (line_count(current), current.size, choices)

  if current.last() is some(block) {
    rest = current[..current.size - 1]
    if choices == 0 {
      score_is_within(rest, requested, requested.size)
    } else {
      score_is_within(current, requested, choices - 1)
      wanted = requested[choices - 1]
      if can_pair(block, wanted) {
        score_is_within(rest, requested.without(choices - 1), requested.size - 1)
      }
    }
  }
}

proof fn pair_is_within(block: [Line], wanted: [Line]) {
  require can_pair(block, wanted)
  claim 0 <= pair_score(block, wanted).refusals <= picked_lines(block)
  claim 0 <= pair_score(block, wanted).records <= block.size + wanted.size
  decreases (block.size, 0, 0)

  score_is_within(singly(block[1..]), singly(wanted[1..]), wanted.size - 1)
  prove singly(block[1..]).sum(line => picked_lines(line)) == picked_lines(block[1..])
}

proof fn none_is_cheaper(
  current: [[Line]],
  requested: [[Line]],
  rows: [Place],
  columns: [Place],
  choices: Int,
) {
  require are_enough(current, requested, rows, columns), 0 <= choices <= requested.size
  claim if current.size > 0 {
    weight(best_among(current, requested, choices))
      >= cost_by_shares(current, requested, rows, columns)
  }

  claim if choices == requested.size {
    weight(best_score(current, requested)) >= cost_by_shares(current, requested, rows, columns)
  }

  decreases (current.size, choices)

  if current.size > 0 {
    last = current.size - 1
    if choices == 0 {
      none_is_cheaper(current[..last], requested, rows[..last], columns, requested.size)
    } else {
      at = choices - 1
      none_is_cheaper(current, requested, rows, columns, at)
      none_is_cheaper(
        current[..last],
        requested.without(at),
        rows[..last],
        columns.without(at),
        requested.size - 1,
      )
      take_pair(current, requested, rows, columns, at)
    }
  }
}

proof fn take_pair(
  current: [[Line]],
  requested: [[Line]],
  rows: [Place],
  columns: [Place],
  at: Int,
) {
  require 0 < current.size == rows.size, 0 <= at < requested.size == columns.size
  claim cost_by_shares(current, requested, rows, columns)
    == cost_by_shares(
      current[..rows.size - 1],
      requested.without(at),
      rows[..rows.size - 1],
      columns.without(at),
    )
      + removal_cost(current[rows.size - 1])
      + requested[at].size
      - rows[rows.size - 1].share
      - columns[at].share
}

// The best score weighs no more than any of the choices that it was the best of.
proof fn best_is_least(current: [[Line]], requested: [[Line]], choices: Int, at: Int) {
  require are_short(current, requested), current.size > 0, 0 <= at <= choices <= requested.size
  claim weight(best_among(current, requested, choices))
    <= weight(best_among(current, requested, at))
  claim if at < choices and can_pair(current[current.size - 1], requested[at]) {
    weight(best_among(current, requested, choices))
      <= weight(pair_score(current[current.size - 1], requested[at]))
        + weight(best_score(current[..current.size - 1], requested.without(at)))
  }

  decreases choices

  if at < choices {
    block = current[current.size - 1]
    rest = current[..current.size - 1]
    best_is_least(current, requested, choices - 1, at)
    score_is_within(current, requested, choices - 1)
    if can_pair(block, requested[choices - 1]) {
      pair_is_within(block, requested[choices - 1])
      score_is_within(rest, requested.without(choices - 1), requested.size - 1)
    }
  }
}

// The place once the column at `gone` has been taken out.
spec fn renumbered(place: Place, gone: Int) -> Place {
  if place.partner is some(at) and at > gone >= 0 {
    Place { ..place, partner: at - 1 }
  } else {
    place
  }
}

proof fn shares_are_reached(
  current: [[Line]],
  requested: [[Line]],
  rows: [Place],
  columns: [Place],
) {
  require are_short(current, requested), are_exact(current, requested, rows, columns)
  claim weight(best_score(current, requested)) <= cost_by_shares(current, requested, rows, columns)
  decreases current.size

  if current.size == 0 {} else {
    last = current.size - 1
    if rows[last].partner is some(at) {
      others = rows[..last].map(row => renumbered(row, at))
      shares_are_reached(current[..last], requested.without(at), others, columns.without(at))
      prove shares(others) == shares(rows[..last])
      best_is_least(current, requested, requested.size, at)
    } else {
      shares_are_reached(current[..last], requested, rows[..last], columns)
      best_is_least(current, requested, requested.size, 0)
    }
  }
}

// What the requested blocks at these indexes cost to add, less their shares.
spec fn added_cost(requested: [[Line]], columns: [Place], indexes: [Int]) -> Int {
  indexes.sum(at => if 0 <= at < requested.size == columns.size {
    requested[at].size - columns[at].share
  } else {
    0
  })
}

proof fn all_are_added(requested: [[Line]], columns: [Place], indexes: [Int]) {
  require requested.size == columns.size, is_permutation(indexes, range_list(0, columns.size))
  claim added_cost(requested, columns, indexes) == line_count(requested) - shares(columns)
}

proof fn blocks_are_short(all: [[Line]]) {
  claim every block in all { block.size <= line_count(all) }
  claim line_count(all) == flattened(all).size

  if all.size > 0 { blocks_are_short(all[..all.size - 1]) }
}

spec fn is_covered(
  current: [[Line]],
  requested: [[Line]],
  rows: [Place],
  columns: [Place],
  r: Int,
) -> Bool {
  0 <= r < rows.size == current.size
    and columns.size == requested.size
    and every c in 0..columns.size {
      rows[r].share + columns[c].share >= saved(current[r], requested[c])
    }
}

spec fn can_all_pair(current: [[Line]], requested: [[Line]], rows: [Int], columns: [Int]) -> Bool {
  are_indexes(rows, current.size) and are_indexes(columns, requested.size) and every row in rows {
    every column in columns {
      can_pair(current[row], requested[column])
        and current[row].size <= max_lines
        and requested[column].size <= max_lines
    }
  }
}

spec fn are_savings(
  gains: [List<Gain>],
  current: [[Line]],
  requested: [[Line]],
  rows: [Int],
  columns: [Int],
) -> Bool {
  are_indexes(rows, current.size)
    and are_indexes(columns, requested.size)
    and gains.size <= rows.size
    and every r in 0..gains.size {
      gains[r].size == columns.size and every c in 0..columns.size {
        gains[r][c] == saved(current[rows[r]], requested[columns[c]])
      }
    }
}

proof fn one_more_is_covered(
  current: [[Line]],
  requested: [[Line]],
  before: Assignment,
  after: Assignment,
  best: Assignment,
  gains: [List<Gain>],
  rows: [Int],
  columns: [Int],
  product: Product,
) {
  require are_exact(current, requested, before.rows, before.columns),
    is_matching(current, requested, after.rows, after.columns)
  require lists_product(rows, current, product), lists_product(columns, requested, product)
  require gains.size == rows.size,
    are_savings(gains, current, requested, rows, columns),
    is_best(gains, best.rows, best.columns)
  require are_copied(best.rows, rows, columns, before.rows, after.rows, rows.size)
  require are_copied(best.columns, columns, rows, before.columns, after.columns, columns.size)
  claim are_exact(current, requested, after.rows, after.columns)
  claim every at, block in current {
    if has_product(block, product)
        or is_covered(current, requested, before.rows, before.columns, at) {
      is_covered(current, requested, after.rows, after.columns, at)
    }
  }

  prove every r in 0..rows.size {
    every c in 0..columns.size {
      gain(gains, r, c) == saved(current[rows[r]], requested[columns[c]])
    }
  }
}
