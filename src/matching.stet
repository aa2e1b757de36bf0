// Decides which current line becomes which requested line. When a SKU is on several lines there's
// a choice, and a greedy one could refuse a request that another would meet. So each choice is
// solved as an assignment problem: cancel picks on the fewest lines, and then make the fewest
// edits.
part pairing, proofs/cheapest, proofs/matching

import ./assignment { Assignment, Gain, Place, are_mutual, gain, is_best }
import ./nearest
import ./order { Line, Order, Product, max_lines }
import ./order {
  blocks_of, copies, goods_of, has_no_orphans, is_component_at, is_same_product, same_goods,
}
import ./plan { is_nested, is_under, max_changes }
import ./plan { Change, is_well_formed, leads_to, lines_after, lines_before, lines_kept, score_of }
import ./score {
  Score, best_among, best_score, can_pair, line_count, pair_score, picked_lines, singly,
}

// A line and the components under it, which are matched as one.
type Block = [Line]

fn components(block: Block) -> List<Block> {
  proved require block.size > 0
  claim result == singly(block[1..])

  List.filled_by(block.size - 1, at => block[at + 1..at + 2])
}

fn removal(block: Block) -> List<Change> {
  claim turns(result, [block], [])
  claim plan_cost(result) == removal_cost(block) and result.size == block.size

  changes = block.map(line => Change.removed(line))
  proof removal_turns(changes, block)
  changes
}

fn addition(block: Block) -> List<Change> {
  claim turns(result, [], [block])
  claim plan_cost(result) == block.size

  changes = block.map(line => Change.added(line.goods))
  proof addition_turns(changes, block)
  changes
}

fn change_to(block: Block, wanted: Block) -> List<Change> {
  proved require can_pair(block, wanted), block.size <= max_lines, wanted.size <= max_lines
  claim turns(result, [block], [wanted])
  claim plan_cost(result) == weight(pair_score(block, wanted))
  decreases (block.size, 0)

  var changes: List<Change> = [:kept(block[0], wanted[0].goods)]
  inner = match_blocks(components(block), components(wanted))
  proof pair_turns(inner, block, wanted)
  changes.append(inner)
  changes
}

fn blocks(lines: [Line]) -> List<Block> {
  claim result == blocks_of(lines)

  var found = List<Block>(), start = 0
  for end in 1..lines.size + 1 {
    invariant 0 <= start < end
    invariant blocks_of(lines[..min(end, lines.size)])
      == if start < lines.size { found + [lines[start..min(end, lines.size)]] } else { found }

    if end == lines.size or lines[end].goods.kind != :component {
      found.push(lines[start..end])
      start = end
    }
  }

  found
}

// The plan always leads to the requested goods, even where that has to cancel picks.
pub fn best_plan(current: Order, requested: Order) -> List<Change> {
  claim leads_to(result, current.lines, requested.lines)
  claim score_of(result) == best_score(blocks_of(current.lines), blocks_of(requested.lines))

  proof blocks_are_whole(current.lines)
  proof blocks_are_whole(requested.lines)
  proof blocks_are_short(blocks_of(current.lines))
  proof blocks_are_short(blocks_of(requested.lines))
  changes = match_blocks(blocks(current.lines), blocks(requested.lines))
  proof score_is_within(
    blocks_of(current.lines),
    blocks_of(requested.lines),
    blocks_of(requested.lines).size,
  )
  proof plan.plan_is_short(changes)
  changes
}

fn match_blocks(current: [Block], requested: [Block]) -> List<Change> {
  proved require have_heads(current), have_heads(requested), are_short(current, requested)
  claim rearranges(result, current, requested)
  claim plan_cost(result) == weight(best_score(current, requested))
  decreases (line_count(current), 4)

  found = find_partners(current, requested)
  proof none_is_cheaper(current, requested, found.rows, found.columns, requested.size)
  proof shares_are_reached(current, requested, found.rows, found.columns)
  follow_partners(current, requested, found)
}

// Current blocks keep their sequence, and a new one follows the block before it in the request.
fn follow_partners(current: [Block], requested: [Block], found: Assignment) -> List<Change> {
  proved require have_heads(current), have_heads(requested), are_short(current, requested)
  proved require is_matching(current, requested, found.rows, found.columns)
  claim rearranges(result, current, requested)
  claim if are_exact(current, requested, found.rows, found.columns) {
    plan_cost(result) == cost_by_shares(current, requested, found.rows, found.columns)
  }

  decreases (line_count(current), 3)

  proof blocks_are_short(current)
  proof blocks_are_short(requested)
  var changes = additions_from(0, requested, found.columns)
  for at, block in current {
    invariant turns(
      changes,
      current[..at],
      chosen(requested, sequence(found.rows[..at], found.columns)),
    )
    invariant if are_exact(current, requested, found.rows, found.columns) {
      plan_cost(changes)
        == current[..at].sum(done => removal_cost(done))
          - shares(found.rows[..at])
          + added_cost(requested, found.columns, sequence(found.rows[..at], found.columns))
    }

    spec earlier = changes
    if found.rows[at].partner is some(wanted) {
      paired = change_to(block, requested[wanted])
      added = additions_from(wanted + 1, requested, found.columns)
      proof after_pair(earlier, paired, added, current, requested, found.rows, found.columns, at)
      changes.append(paired)
      changes.append(added)
    } else {
      removed = removal(block)
      proof turns_join(
        earlier,
        current[..at],
        chosen(requested, sequence(found.rows[..at], found.columns)),
        removed,
        [block],
        [],
      )
      changes.append(removed)
    }
  }

  proof each_comes_once(found.rows, found.columns)
  proof all_are_added(requested, found.columns, sequence(found.rows, found.columns))
  proof all_are_turned(changes, current, requested, sequence(found.rows, found.columns))
  changes
}

// Adds the run of new blocks that begins at `start`.
fn additions_from(start: Int, requested: [Block], places: [Place]) -> List<Change> {
  proved require 0 <= start <= requested.size == places.size
  proved require every place in places { place.partner is not none or place.share == 0 }
  claim turns(result, [], chosen(requested, range_list(start, run_end(places, start))))
  claim plan_cost(result)
    == added_cost(requested, places, range_list(start, run_end(places, start)))

  var changes = List<Change>(), at = start
  while at < requested.size and places[at].partner is none {
    invariant start <= at <= run_end(places, start)
    invariant turns(changes, [], chosen(requested, range_list(start, at)))
    invariant plan_cost(changes) == added_cost(requested, places, range_list(start, at))

    added = addition(requested[at])
    proof turns_join(
      changes,
      [],
      chosen(requested, range_list(start, at)),
      added,
      [],
      [requested[at]],
    )
    changes.append(added)
    at += 1
  }

  changes
}

// Says which requested block each current block becomes. The current ones are the rows.
fn find_partners(current: [Block], requested: [Block]) -> Assignment {
  proved require have_heads(current), have_heads(requested), are_short(current, requested)
  claim are_exact(current, requested, result.rows, result.columns)
  claim are_enough(current, requested, result.rows, result.columns)
  decreases (line_count(current), 3)

  proof blocks_are_short(current)
  proof blocks_are_short(requested)
  var found = Assignment {
    rows: List.filled(current.size, Place {}),
    columns: List.filled(requested.size, Place {}),
  }

  candidates = indexes_by_product(requested)
  by_product = indexes_by_product(current)
  for product, rows in by_product {
    invariant are_exact(current, requested, found.rows, found.columns)
    invariant every at, block in current {
      _rest.has(block[0].goods.product())
        or is_covered(current, requested, found.rows, found.columns, at)
    }

    invariant every other, _ in by_product {
      if _rest.has(other) {
        is_untouched(current, found.rows, other) and is_untouched(requested, found.columns, other)
      }
    }

    columns = candidates.get(product) else continue
    gains = savings(current, requested, rows, columns)
    best = assignment.best(gains, columns.size)
    spec before = found
    copy_places(best.rows, rows, columns, edit found.rows)
    copy_places(best.columns, columns, rows, edit found.columns)
    proof one_more_product(current, requested, before, found, best, rows, columns, product)
    proof one_more_is_covered(
      current, requested, before, found, best, gains, rows, columns, product,
    )
  }

  found
}

// Copies one product's places into the whole order's, with its indexes turned into the order's.
fn copy_places(places: [Place], indexes: [Int], partners: [Int], edit all: [Place]) {
  proved require places.size == indexes.size, are_indexes(indexes, all.size)
  proved require every place in places {
    if place.partner is some(other) { 0 <= other < partners.size }
  }

  claim are_copied(places, indexes, partners, old all, all, places.size)

  for at, place in places {
    all[indexes[at]] = Place { ..place, partner: place.partner.map(other => partners[other]) }
  }
}

fn indexes_by_product(all: [Block]) -> Map<Product, List<Int>> {
  proved require have_heads(all)
  claim every product: Product { lists_product(result.get(product) else [], all, product) }

  var indexes = Map<Product, List<Int>>()
  for at, block in all {
    invariant every product: Product {
      lists_product(indexes.get(product) else [], all[..at], product)
    }

    indexes.get_or_insert(block[0].goods.product(), []).push(at)
  }

  indexes
}

// One line whose picks are canceled outweighs all the edits that an amendment can have.
const cancellation_cost = max_changes + 1

fn cost(changes: [Change]) -> Int {
  claim result == plan_cost(changes)

  changes.count(change => change.cancels_picks()) * cancellation_cost
    + changes.count(change => change.needs_edit())
}

// A block with no partner has a cost too, so a pair is judged by what it saves.
fn saving(block: Block, wanted: Block) -> Gain {
  proved require can_pair(block, wanted), block.size <= max_lines, wanted.size <= max_lines
  claim result == saved(block, wanted)
  decreases (block.size, 1)

  proof pair_is_within(block, wanted)
  cost(removal(block)) + cost(addition(wanted)) - cost(change_to(block, wanted))
}

fn savings(current: [Block], requested: [Block], rows: [Int], columns: [Int]) -> List<List<Gain>> {
  proved require can_all_pair(current, requested, rows, columns)
  claim result.size == rows.size and are_savings(result, current, requested, rows, columns)
  decreases (line_count(current), 2)

  var gains = List<List<Gain>>()
  for at, row in rows {
    invariant gains.size == at and are_savings(gains, current, requested, rows, columns)

    block = current[row]
    var row_gains = List<Gain>()
    for done, column in columns {
      invariant row_gains.size == done

      // With `map` in place of this loop, a fresh search doesn't find the proof.
      invariant every c in 0..done { row_gains[c] == saved(block, requested[columns[c]]) }

      row_gains.push(saving(block, requested[column]))
    }

    gains.push(row_gains)
  }

  gains
}
