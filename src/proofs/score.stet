// Why edits can do no better than a matching. Whether the picks can be spared depends only on the
// picks, which no allowed edit changes, and the order that the edits end with spares them.
part of score

spec fn can_spare(current: [[Line]], requested: [[Line]]) -> Bool {
  best_score(current, requested).refusals == 0
}

spec fn fits(block: [Line], wanted: [Line]) -> Bool {
  can_pair(block, wanted) and pair_score(block, wanted).refusals == 0
}

proof fn choices_spare(current: [[Line]], requested: [[Line]], choices: Int) {
  require current.size > 0, 0 <= choices <= requested.size

  spec block = current[current.size - 1]
  spec rest = current[..current.size - 1]
  claim (best_among(current, requested, choices).refusals == 0)
    == ((picked_lines(block) == 0 and can_spare(rest, requested)) or any at in 0..choices {
      fits(block, requested[at]) and can_spare(rest, requested.without(at))
    })

  decreases choices

  if choices > 0 { choices_spare(current, requested, choices - 1) }
}

// A requested block that's left over does no harm.
proof fn one_more_spares(current: [[Line]], requested: [[Line]], extra: Int) {
  require 0 <= extra < requested.size
  claim if can_spare(current, requested.without(extra)) { can_spare(current, requested) }
  decreases current.size

  if current.last() is some(block) {
    rest = current[..current.size - 1]
    fewer = requested.without(extra)
    choices_spare(current, fewer, fewer.size)
    one_more_spares(rest, requested, extra)
    prove every at in 0..fewer.size {
      if fits(block, fewer[at]) and can_spare(rest, fewer.without(at)) {
        can_spare(current, requested)
      }
    } by {
      wanted = if at < extra { at } else { at + 1 }
      moved = if at < extra { extra - 1 } else { extra }
      one_more_spares(rest, requested.without(wanted), moved)
    }
  }
}

// A line without its quantity.
spec fn bare(line: Line) -> Line {
  Line { ..line, goods: order.Goods { ..line.goods, quantity: 1 } }
}

spec fn picks_in(lines: [Line]) -> [Line] {
  lines.flat_map(line => if line.picked > 0 { [bare(line)] } else { [] })
}

// A block's first line, and those of its components that have picks.
spec fn thinned(block: [Line]) -> [Line] {
  head = block.first() else return []
  [bare(head)] + picks_in(block[1..])
}

// The blocks that have picks, each thinned.
spec fn picked_blocks(blocks: [[Line]]) -> [[Line]] {
  blocks.flat_map(block => if picked_lines(block) > 0 { [thinned(block)] } else { [] })
}

proof fn picks_singly(lines: [Line]) {
  claim picked_blocks(singly(lines)) == singly(picks_in(lines))
  claim picked_lines(picks_in(lines)) == picked_lines(lines)

  if lines.size > 0 { picks_singly(lines[..lines.size - 1]) }
}

proof fn thinned_has_the_picks(block: [Line]) {
  claim picked_lines(thinned(block)) == picked_lines(block)

  if block.size > 0 { picks_singly(block[1..]) }
}

proof fn only_picks_matter(current: [[Line]], requested: [[Line]]) {
  claim can_spare(current, requested) == can_spare(picked_blocks(current), requested)
  decreases (line_count(current), current.size)

  if current.last() is some(block) {
    rest = current[..current.size - 1]
    choices_spare(current, requested, requested.size)
    if picked_lines(block) == 0 {
      only_picks_matter(rest, requested)
      prove every at in 0..requested.size {
        if can_spare(rest, requested.without(at)) { can_spare(rest, requested) }
      } by {
        one_more_spares(rest, requested, at)
      }
    } else {
      prove picked_blocks(current) == picked_blocks(rest) + [thinned(block)]
      choices_spare(picked_blocks(current), requested, requested.size)
      picks_singly(block[1..])
      prove every at in 0..requested.size {
        fits(block, requested[at]) == fits(thinned(block), requested[at])
          and can_spare(rest, requested.without(at))
            == can_spare(picked_blocks(rest), requested.without(at))
      } by {
        only_picks_matter(rest, requested.without(at))
        if requested[at].size > 0 {
          only_picks_matter(singly(block[1..]), singly(requested[at][1..]))
        }
      }
    }
  }
}

spec fn none_overpicked(lines: [Line]) -> Bool {
  every line in lines { line.picked <= line.goods.quantity }
}

spec fn could_be_order(lines: [Line]) -> Bool {
  none_overpicked(lines) and not is_component_at(lines, 0)
}

spec fn has_one_head(block: [Line]) -> Bool {
  block.size > 0 and every at, line in block { (line.goods.kind == :component) == (at > 0) }
}

proof fn blocks_have_heads(lines: [Line]) {
  require not is_component_at(lines, 0)
  claim every block in blocks_of(lines) { has_one_head(block) }
  claim if none_overpicked(lines) {
    every block in blocks_of(lines) { none_overpicked(block) }
  }

  claim lines.size == 0 or blocks_of(lines).size > 0

  if lines.size > 0 { blocks_have_heads(lines[..lines.size - 1]) }
}

proof fn same_lines_spare(a: [Line], b: [Line]) {
  require none_overpicked(a), is_permutation(goods_of(a), goods_of(b))
  claim can_spare(singly(a), singly(b))
  decreases a.size

  if a.last() is some(last) {
    rest = a[..a.size - 1]
    prove goods_of(a) == goods_of(rest) + [last.goods]
    if goods_of(b).find(last.goods) is some(at) {
      prove is_permutation(goods_of(rest), goods_of(b).without(at))
      same_lines_spare(rest, b.without(at))
      choices_spare(singly(a), singly(b), b.size)
      prove fits([last], singly(b)[at])
    }
  }
}

proof fn same_block_fits(a: [Line], b: [Line]) {
  require has_one_head(a),
    has_one_head(b),
    none_overpicked(a),
    is_permutation(goods_of(a), goods_of(b))
  claim fits(a, b)

  same_lines_spare(a[1..], b[1..])
}

proof fn same_blocks_spare(a: [[Line]], b: [[Line]]) {
  require every block in a { has_one_head(block) and none_overpicked(block) }
  require every block in b { has_one_head(block) }
  require every block in a + b { copies(a, block) == copies(b, block) }
  claim can_spare(a, b)
  decreases a.size

  if a.last() is some(last) {
    if b.find_where(other => is_permutation(goods_of(other), goods_of(last))) is some(at) {
      rest = a[..a.size - 1]
      prove every block in rest + b.without(at) {
        copies(rest, block) == copies(b.without(at), block)
      } by {
        prove copies(a, block) == copies(b, block)
        prove is_permutation(goods_of(last), goods_of(block))
          == is_permutation(goods_of(b[at]), goods_of(block))
      }

      same_blocks_spare(rest, b.without(at))
      same_block_fits(last, b[at])
      choices_spare(a, b, b.size)
    }
  }
}

// The lines without their quantities, and without the components that have no picks.
spec fn outline(lines: [Line]) -> [Line] {
  lines.flat_map(line => if line.goods.kind != :component or line.picked > 0 {
    [bare(line)]
  } else {
    []
  })
}

proof fn outline_by_blocks(lines: [Line]) {
  require not is_component_at(lines, 0)
  claim blocks_of(outline(lines)) == blocks_of(lines).map(block => thinned(block))

  if lines.last() is some(last) {
    above = lines[..lines.size - 1]
    outline_by_blocks(above)
    if last.goods.kind == :component and blocks_of(above).last() is some(bundle) {
      prove (bundle + [last])[1..] == bundle[1..] + [last]
      prove thinned(bundle + [last]) == thinned(bundle) + picks_in([last])
    } else {
      prove outline(lines) == outline(above) + [bare(last)]
      prove thinned([last]) == [bare(last)]
    }
  }
}

proof fn picks_by_outline(blocks: [[Line]]) {
  claim picked_blocks(blocks)
    == blocks.map(block => thinned(block)).filter(block => picked_lines(block) > 0)

  if blocks.last() is some(last) {
    picks_by_outline(blocks[..blocks.size - 1])
    thinned_has_the_picks(last)
  }
}

proof fn unpicked_head(above: [Line], head: Line, below: [Line]) {
  require head.picked == 0, head.goods.kind != :component, not is_component_at(below, 0)
  claim picked_blocks(blocks_of(above + [head] + below)) == picked_blocks(blocks_of(above + below))

  order.blocks_join(above, below)
  order.blocks_join(above + [head], below)
  prove blocks_of(above + [head]) == blocks_of(above) + [[head]]
}

proof fn edit_keeps_picks(lines: [Line], step: Edit) {
  require could_be_order(lines), is_allowed(lines, step)
  claim could_be_order(edited(lines, step))
  claim picked_blocks(blocks_of(edited(lines, step))) == picked_blocks(blocks_of(lines))

  at = step.index
  after = edited(lines, step)
  if step.action != :insert { prove lines == lines[..at] + [lines[at]] + lines[at + 1..] }
  prove lines == lines[..at] + lines[at..]
  prove could_be_order(after)
  if step.action == :set_quantity or step.goods.kind == :component {
    prove outline(after) == outline(lines)
    outline_by_blocks(lines)
    outline_by_blocks(after)
    picks_by_outline(blocks_of(lines))
    picks_by_outline(blocks_of(after))
  } else if step.action == :insert {
    unpicked_head(lines[..at], Line { goods: step.goods }, lines[at..])
  } else {
    unpicked_head(lines[..at], lines[at], lines[at + 1..])
  }
}

proof fn edits_keep_picks(lines: [Line], edits: [Edit]) {
  require could_be_order(lines), are_allowed(lines, edits)
  claim could_be_order(replayed(lines, edits))
  claim picked_blocks(blocks_of(replayed(lines, edits))) == picked_blocks(blocks_of(lines))

  if edits.last() is some(last) {
    earlier = edits[..edits.size - 1]
    edits_keep_picks(lines, earlier)
    edit_keeps_picks(replayed(lines, earlier), last)
  }
}
