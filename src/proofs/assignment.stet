// Why the assignment is the best one.
part of assignment

spec fn indexes(columns: [Column]) -> [Int] { columns.map(column => column.index) }
spec fn holders(columns: [Column]) -> [Int?] { columns.map(column => column.holder) }

// What a row would be left with, after paying for the column.
spec fn surplus(gains: Gains, row: Int, column: Column) -> Int {
  gain(gains, row, column.index) - column.price
}

// No column would leave the row with more than this one does, and nor would going without.
spec fn is_content(gains: Gains, columns: [Column], row: Int, column: Column) -> Bool {
  0 <= row < gains.size
    and surplus(gains, row, column) >= 0
    and every other in columns { surplus(gains, row, other) <= surplus(gains, row, column) }
}

spec fn is_settled(gains: Gains, columns: [Column], column: Column) -> Bool {
  0 <= column.index < columns.size
    and 0 <= column.price < gain_limit
    and if column.holder is some(row) {
      is_content(gains, columns, row, column)
    } else {
      column.price == 0
    }
}

// Every holder is content, and a free column costs nothing.
spec fn is_stable(gains: Gains, columns: [Column]) -> Bool {
  has_width(gains, columns.size) and every column in columns { is_settled(gains, columns, column) }
}

// Each of the first `count` rows holds one column, and the other columns are free.
spec fn are_placed(held_by: [Int?], count: Int) -> Bool {
  held_by.count_of(none) == held_by.size - count
    and (every row in 0..count { held_by.count_of(row) == 1 })
    and every holder in held_by {
      if holder is some(row) { 0 <= row < count and held_by.count_of(holder) == 1 }
    }
}

// Only what a search writes may differ.
spec fn is_same_market(a: [Column], b: [Column]) -> Bool {
  a.size == b.size and every i in 0..a.size {
    a[i].index == b[i].index and a[i].holder == b[i].holder and a[i].price == b[i].price
  }
}

spec fn is_in_range(column: Column) -> Bool {
  0 <= column.price < gain_limit and -gain_limit < column.distance < gain_limit
}

// The distance to a column if the holder of `from` moves there.
spec fn distance_via(gains: Gains, from: Column, to: Column) -> Int {
  holder = from.holder else 0
  from.distance + surplus(gains, holder, from) - surplus(gains, holder, to)
}

// The first `done` columns are the nearest, and are held. Each column's distance is that of the
// shortest way through those, and `via` gives that way.
spec fn is_searched(gains: Gains, columns: [Column], row: Int, done: Int) -> Bool {
  0 <= row < gains.size
    and 0 <= done <= columns.size
    and (every at, column in columns {
      is_in_range(column)
        and column.distance <= -surplus(gains, row, column)
        and (at >= done or column.holder is not none)
        and if column.via is some(from) {
          0 <= from < min(at, done)
            and column.distance == distance_via(gains, columns[from], column)
        } else {
          column.distance == -surplus(gains, row, column)
        }
    })
    and every from in 0..done {
      every at, column in columns {
        column.distance <= distance_via(gains, columns[from], column)
          and (at < from or columns[from].distance <= column.distance)
      }
    }
}

spec fn has_least_distance(columns: [Column], at: Int) -> Bool {
  0 <= at < columns.size
    and every i in at..columns.size { columns[at].distance <= columns[i].distance }
}

// The column at `end` is free, and whoever would move on the way there is content to.
spec fn has_free_way(gains: Gains, columns: [Column], row: Int, end: Int) -> Bool {
  0 <= end < columns.size and every at in 0..end + 1 {
    if columns[at].via is some(from) {
      0 <= from < at
        and columns[from].holder is some(holder)
        and is_content(gains, columns, holder, columns[at])
    } else {
      is_content(gains, columns, row, columns[at])
    }
  }
}

spec fn is_shortened(
  gains: Gains,
  after: [Column],
  before: [Column],
  from: Int,
  done: Int,
) -> Bool {
  0 <= from < before.size and is_same_market(after, before) and every at, column in after {
    distance = distance_via(gains, before[from], before[at])
    if from < at < done and distance < before[at].distance {
      column.distance == distance and column.via == from
    } else {
      column == before[at]
    }
  }
}

spec fn is_repriced(after: [Column], before: [Column], reach: Int, done: Int) -> Bool {
  before.size == after.size and every at, column in after {
    column == Column { ..before[at], price: column.price }
      and column.price == before[at].price + if at < done { reach - before[at].distance } else { 0 }
  }
}

spec fn is_recorded(gains: Gains, column: Column, by_row: [Place], by_index: [Place]) -> Bool {
  by_index.get(column.index) == Place { partner: column.holder, share: column.price }
    and if column.holder is some(row) {
      by_row.get(row) is some(place)
        and place.partner == column.index
        and place.share == surplus(gains, row, column)
    }
}

proof fn one_more_is_placed(before: [Int?], after: [Int?], row: Int, at: Int) {
  require 0 <= row < 1 << 56, are_placed(before, row), 0 <= at < before.size, before[at] is none
  require is_permutation(after, before.with_item_at(at, row))
  claim are_placed(after, row + 1)
}

proof fn same_market(gains: Gains, a: [Column], b: [Column]) {
  require is_same_market(a, b), is_stable(gains, b)
  claim is_stable(gains, a) and indexes(a) == indexes(b) and holders(a) == holders(b)
}

proof fn swap_keeps_search(gains: Gains, before: [Column], after: [Column], row: Int, at: Int) {
  require is_stable(gains, before),
    is_searched(gains, before, row, at),
    are_placed(holders(before), row)
  require any from in at..before.size { after == before.swapped(at, from) }
  claim is_stable(gains, after) and is_searched(gains, after, row, at)
  claim are_placed(holders(after), row) and is_permutation(indexes(after), indexes(before))

  permutation_map(after, before, column => column.holder)
}

proof fn one_more_is_searched(gains: Gains, before: [Column], after: [Column], row: Int, at: Int) {
  require is_stable(gains, before),
    is_searched(gains, before, row, at),
    has_least_distance(before, at)
  require before[at].holder is not none, is_shortened(gains, after, before, at, before.size)
  claim is_searched(gains, after, row, at + 1)
}

proof fn way_is_free(gains: Gains, before: [Column], after: [Column], row: Int, end: Int) {
  require is_stable(gains, before),
    is_searched(gains, before, row, end),
    has_least_distance(before, end)
  require before[end].holder is none, is_repriced(after, before, before[end].distance, end)
  claim is_stable(gains, after) and has_free_way(gains, after, row, end)
  claim indexes(after) == indexes(before) and holders(after) == holders(before)
}

proof fn each_is_once(columns: [Column], count: Int) {
  require are_placed(holders(columns), count),
    is_permutation(indexes(columns), range_list(0, columns.size))
  claim every j in 0..columns.size {
    every i in 0..j {
      columns[i].index != columns[j].index
        and (columns[i].holder is none or columns[i].holder != columns[j].holder)
    }
  }

  prove every j in 0..columns.size {
    every i in 0..j {
      columns[i].holder is none or columns[i].holder != columns[j].holder
    }
  }
}

proof fn prices_are_shares(gains: Gains, columns: [Column], by_row: [Place], by_index: [Place]) {
  require is_stable(gains, columns), are_placed(holders(columns), gains.size)
  require is_permutation(indexes(columns), range_list(0, columns.size))
  require by_row.size == gains.size, by_index.size == columns.size
  require every column in columns { is_recorded(gains, column, by_row, by_index) }
  claim is_best(gains, by_row, by_index)

  // Each place was filled in from some column. Without these steps the search is long.
  prove every index in 0..by_index.size { indexes(columns).has(index) }

  prove every row in 0..by_row.size { holders(columns).has(row) }

  prove are_mutual(by_index, by_row)
  prove are_mutual(by_row, by_index)
}
