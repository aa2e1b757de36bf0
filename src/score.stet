// The best that any matching of lines can do, found by trying them all. It's only for claims, and
// shares no code with the matching.
part proofs/score

import ./order { Edit, Line, are_allowed, blocks_of, copies, edited, goods_of }
import ./order { is_allowed, is_component_at, is_same_product, replayed, same_goods }

// The lines whose picks would be canceled, and the records that it would take.
pub spec data Score { refusals: Int, records: Int }

spec fn plus(a: Score, b: Score) -> Score {
  Score { refusals: a.refusals + b.refusals, records: a.records + b.records }
}

spec fn better(a: Score, b: Score) -> Score {
  if a.refusals < b.refusals or (a.refusals == b.refusals and a.records <= b.records) {
    a
  } else {
    b
  }
}

pub spec fn line_count(blocks: [[Line]]) -> Int {
  claim result >= 0

  blocks.sum(block => block.size)
}

// Makes each line a block of its own.
pub spec fn singly(lines: [Line]) -> [[Line]] {
  claim line_count(result) == lines.size

  lines.map(line => [line])
}

pub spec fn can_pair(block: [Line], wanted: [Line]) -> Bool {
  block.size > 0 and wanted.size > 0 and is_same_product(block[0].goods, wanted[0].goods)
}

pub spec fn picked_lines(lines: [Line]) -> Int { lines.count(line => line.picked > 0) }

// Each current block is removed, or becomes a requested block of its own with the same SKU and
// kind. The requested blocks that are left over are inserted.
pub spec fn best_score(current: [[Line]], requested: [[Line]]) -> Score {
  decreases (line_count(current), current.size, requested.size + 1)
  claim result.refusals >= 0 and result.records >= 0

  if current.size == 0 { return Score { refusals: 0, records: line_count(requested) } }
  best_among(current, requested, requested.size)
}

// The same, if the last current block may only become one of the first `choices` requested ones.
pub spec fn best_among(current: [[Line]], requested: [[Line]], choices: Int) -> Score {
  require current.size > 0, 0 <= choices <= requested.size
  decreases (line_count(current), current.size, choices)
  claim result.refusals >= 0 and result.records >= 0

  block = current[current.size - 1]
  rest = current[..current.size - 1]
  if choices == 0 {
    return plus(
      Score { refusals: picked_lines(block), records: block.size },
      best_score(rest, requested),
    )
  }

  otherwise = best_among(current, requested, choices - 1)
  wanted = requested[choices - 1]
  if not can_pair(block, wanted) { return otherwise }
  better(
    otherwise,
    plus(pair_score(block, wanted), best_score(rest, requested.without(choices - 1))),
  )
}

// The first line takes the wanted quantity, and the components are matched among themselves.
pub spec fn pair_score(block: [Line], wanted: [Line]) -> Score {
  require can_pair(block, wanted)
  decreases (block.size, 0, 0)
  claim result.refusals >= 0 and result.records >= 0

  quantity = wanted[0].goods.quantity
  head = Score {
    refusals: Int(quantity < block[0].picked),
    records: Int(quantity != block[0].goods.quantity),
  }

  plus(head, best_score(singly(block[1..]), singly(wanted[1..])))
}

// No series of edits, in any sequence, can spare the picks where no matching does.
pub proof fn edits_do_no_better(current: [Line], requested: [Line], edits: [Edit]) {
  require could_be_order(current), not is_component_at(requested, 0)
  require are_allowed(current, edits), same_goods(replayed(current, edits), requested)
  claim best_score(blocks_of(current), blocks_of(requested)).refusals == 0

  final = replayed(current, edits)
  edits_keep_picks(current, edits)
  blocks_have_heads(final)
  blocks_have_heads(requested)
  same_blocks_spare(blocks_of(final), blocks_of(requested))
  only_picks_matter(blocks_of(final), blocks_of(requested))
  only_picks_matter(blocks_of(current), blocks_of(requested))
}
