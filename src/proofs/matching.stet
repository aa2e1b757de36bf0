// Why the plan leads to the requested goods. Each block's changes do, and so do those changes
// joined together, since each requested block comes up just once.
part of matching

spec fn flattened(all: [[Line]]) -> [Line] { all.flat_map(block => block) }

spec fn have_heads(all: [[Line]]) -> Bool {
  every block in all { block.size > 0 }
}

// True of an order's blocks, and not of the components inside one.
spec fn is_whole(block: [Line]) -> Bool {
  block.size > 0
    and block[0].goods.kind != :component
    and (block.size == 1 or block[0].goods.kind == :bundle)
    and every at in 1..block.size { block[at].goods.kind == :component }
}

spec fn are_whole(all: [[Line]]) -> Bool {
  every block in all { is_whole(block) }
}

// The changes start from these lines, and end with those goods in some sequence.
spec fn converts(changes: [Change], from: [Line], to: [Line]) -> Bool {
  lines_before(changes) == from
    and is_permutation(goods_of(lines_after(changes)), goods_of(to))
    and every change in changes {
      if change is :kept(line, wanted) { is_same_product(line.goods, wanted) }
    }
}

spec fn stands_alone(changes: [Change]) -> Bool {
  is_well_formed(changes)
    and is_nested(changes)
    and not is_component_at(lines_kept(changes), 0)
    and has_no_orphans(lines_after(changes))
}

spec fn line_up(a: [[Line]], b: [[Line]]) -> Bool {
  a.size == b.size and every at in 0..a.size { is_permutation(goods_of(a[at]), goods_of(b[at])) }
}

// The changes turn the blocks `from` into the blocks `to`, in that sequence.
spec fn turns(changes: [Change], from: [[Line]], to: [[Line]]) -> Bool {
  opaque
  converts(changes, flattened(from), flattened(to))
    and if are_whole(from) and are_whole(to) {
      stands_alone(changes) and line_up(blocks_of(lines_after(changes)), to)
    }
}

// The same, in any sequence.
spec fn rearranges(changes: [Change], from: [[Line]], to: [[Line]]) -> Bool {
  after = blocks_of(lines_after(changes))
  converts(changes, flattened(from), flattened(to))
    and if are_whole(from) and are_whole(to) {
      stands_alone(changes)
        and every block in after + to { copies(after, block) == copies(to, block) }
    }
}

proof fn blocks_are_whole(lines: [Line]) {
  require has_no_orphans(lines)
  claim are_whole(blocks_of(lines)) and flattened(blocks_of(lines)) == lines
  claim if lines.last() is some(last) {
    blocks_of(lines).last() is some(block) and block.last() == last
  }

  if lines.size > 0 { blocks_are_whole(lines[..lines.size - 1]) }
}

proof fn one_block(block: [Line]) {
  require is_whole(block)
  claim blocks_of(block) == [block] and has_no_orphans(block)

  if block.size > 1 { one_block(block[..block.size - 1]) }
}

proof fn removal_turns(changes: [Change], block: [Line]) {
  require changes == block.map(line => Change.removed(line))
  claim turns(changes, [block], [])

  prove lines_before(changes) == block and lines_after(changes).size == 0
}

proof fn addition_turns(changes: [Change], block: [Line]) {
  require changes == block.map(line => Change.added(line.goods))
  claim turns(changes, [], [block])

  prove lines_before(changes).size == 0
    and lines_after(changes) == block.map(line => Line { goods: line.goods })
  prove goods_of(lines_after(changes)) == goods_of(block)
  prove every at in 0..changes.size + 1 { lines_kept(changes[at..]).size == 0 }

  if is_whole(block) { one_block(lines_after(changes)) }
}

proof fn singly_joined(lines: [Line]) {
  claim flattened(singly(lines)) == lines

  if lines.size > 0 { singly_joined(lines[..lines.size - 1]) }
}

spec fn are_components(lines: [Line]) -> Bool {
  every line in lines { line.goods.kind == :component }
}

proof fn only_components(changes: [Change]) {
  require are_components(lines_before(changes)), are_components(lines_after(changes))
  claim every change in changes {
    match change {
      :kept(line, _) | :removed(line) => line.goods.kind == :component
      :added(goods) => goods.kind == :component
    }
  }

  if changes.size > 0 { only_components(changes[..changes.size - 1]) }
}

proof fn pair_turns(inner: [Change], block: [Line], wanted: [Line]) {
  require can_pair(block, wanted), rearranges(inner, singly(block[1..]), singly(wanted[1..]))
  claim turns([Change.kept(block[0], wanted[0].goods)] + inner, [block], [wanted])

  singly_joined(block[1..])
  singly_joined(wanted[1..])
  changes = [Change.kept(block[0], wanted[0].goods)] + inner
  prove lines_before(changes) == block
  prove goods_of(lines_after(changes)) == [wanted[0].goods] + goods_of(lines_after(inner))
  prove goods_of(wanted) == [wanted[0].goods] + goods_of(wanted[1..])
  prove converts(changes, block, wanted)
  if is_whole(block) and is_whole(wanted) {
    permutation_all(
      goods_of(lines_after(inner)),
      goods_of(wanted[1..]),
      goods => goods.kind == :component,
    )
    only_components(inner)
    one_block(lines_after(changes))
    prove lines_kept(changes) == [block[0]] + lines_kept(inner)
  }
}

proof fn stand_together(a: [Change], b: [Change]) {
  require stands_alone(a), stands_alone(b)
  claim stands_alone(a + b)

  prove every at in 0..a.size {
    lines_kept((a + b)[at + 1..]) == lines_kept(a[at + 1..]) + lines_kept(b)
  } by {
    prove (a + b)[at + 1..] == a[at + 1..] + b
  }
}

proof fn turns_join(
  a: [Change],
  a_from: [[Line]],
  a_to: [[Line]],
  b: [Change],
  b_from: [[Line]],
  b_to: [[Line]],
) {
  require turns(a, a_from, a_to), turns(b, b_from, b_to)
  claim turns(a + b, a_from + b_from, a_to + b_to)

  prove goods_of(lines_after(a + b)) == goods_of(lines_after(a)) + goods_of(lines_after(b))
  prove goods_of(flattened(a_to + b_to)) == goods_of(flattened(a_to)) + goods_of(flattened(b_to))
  prove converts(a + b, flattened(a_from + b_from), flattened(a_to + b_to))

  if are_whole(a_from + b_from) and are_whole(a_to + b_to) {
    stand_together(a, b)
    order.blocks_join(lines_after(a), lines_after(b))
  }
}

// Where the run of new blocks that begins at `start` ends.
spec fn run_end(places: [Place], start: Int) -> Int {
  decreases places.size - start
  claim start <= result and (result == start or result <= places.size)
  claim every at in start..result { 0 <= at and places[at].partner is none }
  claim if 0 <= result < places.size { places[result].partner is not none }

  if 0 <= start < places.size and places[start].partner is none {
    run_end(places, start + 1)
  } else {
    start
  }
}

// The indexes of the requested blocks, as they come up in the plan for these rows.
spec fn sequence(rows: [Place], columns: [Place]) -> [Int] {
  last = rows.last() else return range_list(0, run_end(columns, 0))
  earlier = sequence(rows[..rows.size - 1], columns)
  wanted = last.partner else return earlier
  earlier + [wanted] + range_list(wanted + 1, run_end(columns, wanted + 1))
}

spec fn chosen(all: [[Line]], indexes: [Int]) -> [[Line]] { indexes.map(at => all.get(at) else []) }

proof fn after_pair(
  earlier: [Change],
  paired: [Change],
  added: [Change],
  current: [[Line]],
  requested: [[Line]],
  rows: [Place],
  columns: [Place],
  at: Int,
) {
  require 0 <= at < current.size == rows.size
  require turns(earlier, current[..at], chosen(requested, sequence(rows[..at], columns)))
  require rows[at].partner is some(wanted)
    and 0 <= wanted < requested.size
    and turns(paired, [current[at]], [requested[wanted]])
    and turns(added, [], chosen(requested, range_list(wanted + 1, run_end(columns, wanted + 1))))
  claim turns(
    earlier + paired + added,
    current[..at + 1],
    chosen(requested, sequence(rows[..at + 1], columns)),
  )

  if rows[at].partner is some(wanted) {
    placed = chosen(requested, sequence(rows[..at], columns))
    run = chosen(requested, range_list(wanted + 1, run_end(columns, wanted + 1)))
    turns_join(earlier, current[..at], placed, paired, [current[at]], [requested[wanted]])
    turns_join(
      earlier + paired,
      current[..at] + [current[at]],
      placed + [requested[wanted]],
      added,
      [],
      run,
    )
  }
}

// The nearest block at or above `at` that has a partner, or -1.
spec fn anchor(columns: [Place], at: Int) -> Int {
  decreases at + 1
  claim -1 <= result <= max(at, -1) and result < columns.size
  claim result == -1 or columns[result].partner is not none
  claim if at < columns.size {
    every i in result + 1..at + 1 { columns[i].partner is none }
  }

  if at < 0 or at >= columns.size {
    -1
  } else if columns[at].partner is none {
    anchor(columns, at - 1)
  } else {
    at
  }
}

proof fn count_in_range(from: Int, to: Int, at: Int) {
  claim range_list(from, to).count_of(at) == Int(from <= at < to)
  decreases to - from

  if from < to { count_in_range(from, to - 1, at) }
}

// A block comes up with its anchor.
proof fn comes_with_anchor(rows: [Place], columns: [Place], done: Int, at: Int) {
  require are_mutual(rows, columns), are_mutual(columns, rows), 0 <= done <= rows.size
  claim sequence(rows[..done], columns).count_of(at) == Int(
    0 <= at < columns.size
      and (anchor(columns, at) == -1 or (columns[anchor(columns, at)].partner else 0) < done)
  )
  decreases done

  if done == 0 {
    count_in_range(0, run_end(columns, 0), at)
  } else {
    comes_with_anchor(rows, columns, done - 1, at)
    if rows[done - 1].partner is some(wanted) {
      count_in_range(wanted + 1, run_end(columns, wanted + 1), at)
    }
  }
}

proof fn each_comes_once(rows: [Place], columns: [Place]) {
  require are_mutual(rows, columns), are_mutual(columns, rows)
  claim is_permutation(sequence(rows, columns), range_list(0, columns.size))

  prove every at in sequence(rows, columns) + range_list(0, columns.size) {
    sequence(rows, columns).count_of(at) == range_list(0, columns.size).count_of(at)
  } by {
    comes_with_anchor(rows, columns, rows.size, at)
    count_in_range(0, columns.size, at)
  }
}

proof fn same_copies(a: [[Line]], b: [[Line]], block: [Line]) {
  require line_up(a, b)
  claim copies(a, block) == copies(b, block)

  if a.size > 0 { same_copies(a[..a.size - 1], b[..b.size - 1], block) }
}

proof fn count_by_blocks(all: [[Line]], line: Line) {
  claim flattened(all).count_of(line) == all.sum(block => block.count_of(line))

  if all.size > 0 { count_by_blocks(all[..all.size - 1], line) }
}

proof fn all_are_turned(changes: [Change], current: [[Line]], requested: [[Line]], indexes: [Int]) {
  require turns(changes, current, chosen(requested, indexes)),
    is_permutation(indexes, range_list(0, requested.size))
  claim rearranges(changes, current, requested)

  placed = chosen(requested, indexes)
  prove chosen(requested, range_list(0, requested.size)) == requested
  prove every line in flattened(placed) + flattened(requested) {
    flattened(placed).count_of(line) == flattened(requested).count_of(line)
  } by {
    count_by_blocks(placed, line)
  }

  prove is_permutation(flattened(placed), flattened(requested))
  prove is_permutation(goods_of(flattened(placed)), goods_of(flattened(requested)))
  if are_whole(current) and are_whole(requested) {
    prove are_whole(placed)
    after = blocks_of(lines_after(changes))
    prove every block in after + requested { copies(after, block) == copies(requested, block) } by {
      same_copies(after, placed, block)
    }
  }
}

// Each block has at most one partner, which is of the same product.
spec fn is_matching(
  current: [[Line]],
  requested: [[Line]],
  rows: [Place],
  columns: [Place],
) -> Bool {
  rows.size == current.size
    and columns.size == requested.size
    and are_mutual(rows, columns)
    and are_mutual(columns, rows)
    and every at, row in rows {
      if row.partner is some(wanted) { can_pair(current[at], requested[wanted]) }
    }
}

spec fn has_product(block: [Line], product: Product) -> Bool {
  block.size > 0 and block[0].goods.sku == product.sku and block[0].goods.kind == product.kind
}

spec fn are_indexes(indexes: [Int], size: Int) -> Bool {
  every j in 0..indexes.size {
    0 <= indexes[j] < size and every i in 0..j { indexes[i] < indexes[j] }
  }
}

spec fn lists_product(indexes: [Int], all: [[Line]], product: Product) -> Bool {
  are_indexes(indexes, all.size)
    and every at, block in all { indexes.has(at) == has_product(block, product) }
}

spec fn is_untouched(all: [[Line]], places: [Place], product: Product) -> Bool {
  all.size == places.size and every at, block in all {
    if has_product(block, product) { places[at] == Place {} }
  }
}

spec fn are_copied(
  places: [Place],
  indexes: [Int],
  partners: [Int],
  before: [Place],
  after: [Place],
  done: Int,
) -> Bool {
  after.size == before.size
    and 0 <= done <= places.size == indexes.size
    and are_indexes(indexes, after.size)
    and (every at in 0..after.size { indexes[..done].has(at) or after[at] == before[at] })
    and every i in 0..done {
      after[indexes[i]].share == places[i].share
        and after[indexes[i]].partner
          == if places[i].partner is some(other) { partners.get(other) } else { none }
    }
}

proof fn one_more_product(
  current: [[Line]],
  requested: [[Line]],
  before: Assignment,
  after: Assignment,
  best: Assignment,
  rows: [Int],
  columns: [Int],
  product: Product,
) {
  require is_matching(current, requested, before.rows, before.columns)
  require lists_product(rows, current, product), lists_product(columns, requested, product)
  require are_mutual(best.rows, best.columns), are_mutual(best.columns, best.rows)
  require are_copied(best.rows, rows, columns, before.rows, after.rows, rows.size)
  require are_copied(best.columns, columns, rows, before.columns, after.columns, columns.size)
  claim is_matching(current, requested, after.rows, after.columns)
  claim every at, block in current {
    has_product(block, product) or after.rows[at] == before.rows[at]
  }

  claim every at, block in requested {
    has_product(block, product) or after.columns[at] == before.columns[at]
  }
}
