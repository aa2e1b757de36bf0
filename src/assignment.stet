// Solves the assignment problem: pairs rows with columns, so that the pairs gain the most in total.
//
// Rows join one at a time, and columns have prices that keep each row content with the one that it
// holds. This is the method of shortest augmenting paths, whose worst-case time is the square of
// the smaller dimension times the larger. The graph library has it too, but claims nothing about
// its answer, and whether a request is refused depends on that.
part proofs/assignment

// This leaves room in an Int to add and subtract a few gains.
pub const gain_limit = 1 << 56
pub type Gain = Int where 0 <= it < gain_limit

// The gain of each pair, by row and then by column.
pub type Gains = [List<Gain>]

pub spec fn gain(gains: Gains, row: Int, column: Int) -> Int {
  opaque

  claim 0 <= result < gain_limit

  if 0 <= row < gains.size and 0 <= column < gains[row].size { gains[row][column] } else { 0 }
}

// A row's column or a column's row, and its share of what that pair gains.
pub data Place { partner: Int? = none, share: Int = 0 }
pub data Assignment { rows: List<Place>, columns: List<Place> }

// The pairs gain just what the shares add up to, and no pair could gain more than its two shares.
// So no other pairs gain more in total.
pub spec fn is_best(gains: Gains, rows: [Place], columns: [Place]) -> Bool {
  are_mutual(rows, columns) and are_mutual(columns, rows) and every r, row in rows {
    every c, column in columns {
      row.share + column.share >= gain(gains, r, c)
        and (row.partner != c or row.share + column.share == gain(gains, r, c))
    }
  }
}

pub spec fn are_mutual(places: [Place], others: [Place]) -> Bool {
  every at, place in places {
    if place.partner is some(other) {
      0 <= other < others.size and others[other].partner == at and place.share >= 0
    } else {
      place.share == 0
    }
  }
}

spec fn has_width(gains: Gains, width: Int) -> Bool {
  every row in gains { row.size == width }
}

pub fn best(gains: Gains, width: Size) -> Assignment {
  proved require has_width(gains, width)
  claim result.rows.size == gains.size and result.columns.size == width
  claim is_best(gains, result.rows, result.columns)
  claim never panics
  claim terminates

  if gains.size <= width { return place_every_row(gains, width) }

  turned = List.filled_by(width, column => gains.map(row => row[column]))
  Assignment { rows, columns } = take place_every_row(turned, gains.size)
  Assignment { rows: columns, columns: rows }
}

// `distance` is how much less a joining row would be left with if it made room here, and `via` is
// the position of the column whose holder would move here, or none if the joining row would itself.
data Column { index: Int, holder: Int? = none, price: Int = 0, distance: Int = 0, via: Int? = none }

fn place_every_row(gains: Gains, width: Size) -> Assignment {
  proved require has_width(gains, width), gains.size <= width
  claim result.rows.size == gains.size and result.columns.size == width
  claim is_best(gains, result.rows, result.columns)

  var columns = List.filled_by(width, index => Column { index })
  prove indexes(columns) == range_list(0, width)
  for row in 0..gains.size {
    // The earlier rows each hold a column, and none would rather have another at its price.
    invariant is_stable(gains, columns) and are_placed(holders(columns), row)

    end = search(gains, edit columns, row)
    spec found = columns
    raise_prices(edit columns, end)
    proof way_is_free(gains, found, columns, row, end)
    shift_holders(gains, edit columns, row, end)
    proof one_more_is_placed(holders(found), holders(columns), row, end)
  }

  places(gains, columns)
}

// Finds the nearest free column, by Dijkstra's method, and returns its position. The columns that
// are nearer end up in front of it.
fn search(gains: Gains, edit columns: [Column], row: Int) -> Int {
  proved require 0 <= row < gains.size <= columns.size
  proved require is_stable(gains, columns), are_placed(holders(columns), row)
  claim is_stable(gains, columns) and are_placed(holders(columns), row)
  claim is_permutation(indexes(columns), indexes(old columns))
  claim is_searched(gains, columns, row, result)
    and has_least_distance(columns, result)
    and columns[result].holder is none

  start_search(gains, edit columns, row)
  var at = 0
  loop {
    // The first `at` columns are the nearest, and the rest have their best distance through those.
    invariant is_searched(gains, columns, row, at)
    invariant is_permutation(indexes(columns), indexes(old columns))
    decreases columns.size - at

    spec unswapped = columns
    bring_nearest(edit columns, at)
    proof swap_keeps_search(gains, unswapped, columns, row, at)
    holder = columns[at].holder else return at
    spec before = columns
    look_past(gains, edit columns, row, at, holder)
    proof same_market(gains, columns, before)
    at += 1
  }
}

fn start_search(gains: Gains, edit columns: [Column], row: Int) {
  proved require 0 <= row < gains.size, is_stable(gains, columns)
  claim is_same_market(columns, old columns) and is_searched(gains, columns, row, 0)

  for at in 0..columns.size {
    columns[at].distance = -columns[at].surplus_for(gains[row])
    columns[at].via = none
  }
}

fn Column.surplus_for(self, row: [Gain]) -> Int { row[@index] - @price }

// Moves the nearest of the remaining columns to position `at`. In a tie a free one is taken, since
// that ends the search.
fn bring_nearest(edit columns: [Column], at: Int) {
  proved require 0 <= at < columns.size
  claim any from in at..columns.size { columns == (old columns).swapped(at, from) }
  claim has_least_distance(columns, at)

  var nearest = at, least = columns[at].distance
  for other in at..columns.size {
    invariant at <= nearest < columns.size and least == columns[nearest].distance

    distance = columns[other].distance
    if distance < least or (distance == least and columns[other].holder is none) {
      nearest = other
      least = distance
    }
  }

  columns.swap(at, nearest)
}

// Shortens the distance of each later column that the holder of the one at `at` could move to.
fn look_past(gains: Gains, edit columns: [Column], row: Int, at: Int, holder: Int) {
  proved require is_stable(gains, columns),
    is_searched(gains, columns, row, at),
    has_least_distance(columns, at)
  proved require columns[at].holder == holder
  claim is_same_market(columns, old columns)
  claim is_searched(gains, columns, row, at + 1)

  holder_gains = gains[holder]
  start = columns[at].distance + columns[at].surplus_for(holder_gains)
  for other in at + 1..columns.size {
    invariant is_shortened(gains, columns, old columns, at, other)

    distance = start - columns[other].surplus_for(holder_gains)
    if distance < columns[other].distance {
      columns[other].distance = distance
      columns[other].via = at
    }
  }

  proof one_more_is_searched(gains, old columns, columns, row, at)
}

// Raises the prices of the nearer columns, until each move on the way to `end` costs nothing.
fn raise_prices(edit columns: [Column], end: Int) {
  proved require 0 <= end < columns.size, every column in columns { is_in_range(column) }
  claim is_repriced(columns, old columns, (old columns)[end].distance, end)

  reach = columns[end].distance
  for at in 0..end { columns[at].price += reach - columns[at].distance }
}

// Moves each holder on the way to `end` one step along it, which leaves a column for `row`.
fn shift_holders(gains: Gains, edit columns: [Column], row: Int, end: Int) {
  proved require is_stable(gains, columns), has_free_way(gains, columns, row, end)
  claim is_stable(gains, columns) and indexes(columns) == indexes(old columns)
  claim is_permutation(holders(columns), holders(old columns).with_item_at(end, row))

  var at = end
  while columns[at].via is some(from) {
    invariant 0 <= at <= end and columns.size == (old columns).size
    invariant every i, column in columns {
      column == Column { ..(old columns)[i], holder: column.holder }
        and (i > at or column.holder == (old columns)[i].holder)
    }

    invariant is_permutation(
      holders(columns).with_item_at(at, row),
      holders(old columns).with_item_at(end, row),
    )
    decreases at

    columns[at].holder = columns[from].holder
    at = from
  }

  spec last = holders(columns).with_item_at(at, row)
  columns[at].holder = row
  prove holders(columns) == last
}

// A column's share is its price, and its holder's is the rest.
fn places(gains: Gains, columns: [Column]) -> Assignment {
  proved require is_stable(gains, columns), are_placed(holders(columns), gains.size)
  proved require is_permutation(indexes(columns), range_list(0, columns.size))
  claim result.rows.size == gains.size and result.columns.size == columns.size
  claim is_best(gains, result.rows, result.columns)

  var by_row = List.filled(gains.size, Place {}), by_index = List.filled(columns.size, Place {})
  proof each_is_once(columns, gains.size)
  for at, column in columns {
    invariant every i in 0..at { is_recorded(gains, columns[i], by_row, by_index) }

    by_index[column.index] = Place { partner: column.holder, share: column.price }
    if column.holder is some(row) {
      by_row[row] = Place { partner: column.index, share: column.surplus_for(gains[row]) }
    }
  }

  proof prices_are_shares(gains, columns, by_row, by_index)
  Assignment { rows: by_row, columns: by_index }
}
