// Why sorted groups are equal just when two orders hold the same goods.
part of order

spec fn is_group_of(group: Group, block: [Line]) -> Bool {
  group.head.kind != :component
    and (every goods in group.components { goods.kind == :component })
    and is_permutation([group.head] + group.components, goods_of(block))
}

spec fn has_sorted_components(group: Group) -> Bool {
  group.components.sorted((a, b) => a.sort_key() < b.sort_key())
}

spec fn stand_for(groups: [Group], blocks: [[Line]]) -> Bool {
  groups.size == blocks.size and every i, group in groups {
    is_group_of(group, blocks[i]) and has_sorted_components(group)
  }
}

proof fn equal_groups(a: Group, x: [Line], b: Group, y: [Line]) {
  require is_group_of(a, x), has_sorted_components(a), is_group_of(b, y), has_sorted_components(b)
  claim (a == b) == is_permutation(goods_of(x), goods_of(y))

  // Only a head isn't a component, so the heads agree. The components have just one sorted order.
  if is_permutation(goods_of(x), goods_of(y)) {
    prove a.head == b.head and is_permutation(a.components, b.components)
    permutation_sorted(a.components, b.components, (p, q) => p.sort_key() < q.sort_key())
  }
}

proof fn count_copies(groups: [Group], blocks: [[Line]], group: Group, block: [Line]) {
  require stand_for(groups, blocks), is_group_of(group, block), has_sorted_components(group)
  claim groups.count_of(group) == copies(blocks, block)

  if groups.size > 0 {
    last = groups.size - 1
    count_copies(groups[..last], blocks[..last], group, block)
    equal_groups(groups[last], blocks[last], group, block)
  }
}

proof fn same_groups(a: [Group], x: [Line], b: [Group], y: [Line]) {
  require stand_for(a, blocks_of(x)), stand_for(b, blocks_of(y))
  claim is_permutation(a, b) == same_goods(x, y)

  groups = a + b
  blocks = blocks_of(x) + blocks_of(y)
  prove every i in 0..groups.size {
    a.count_of(groups[i]) == copies(blocks_of(x), blocks[i])
      and b.count_of(groups[i]) == copies(blocks_of(y), blocks[i])
  } by {
    count_copies(a, blocks_of(x), groups[i], blocks[i])
  }
}

proof fn keys_differ(a: Group, b: Group) {
  claim if a.sort_key() == b.sort_key() { a == b }
}

proof fn one_sorted_order(a: [Group], b: [Group]) {
  require are_sorted(a), are_sorted(b)
  claim if is_permutation(a, b) { a == b }

  if is_permutation(a, b) {
    prove every i in 1..b.size { b[i - 1].sort_key() < b[i].sort_key() or b[i - 1] == b[i] } by {
      keys_differ(b[i - 1], b[i])
    }

    permutation_sorted(a, b, (p, q) => p.sort_key() < q.sort_key())
  }
}

spec fn are_sorted(groups: [Group]) -> Bool { groups.sorted((a, b) => a.sort_key() < b.sort_key()) }

pub proof fn blocks_join(a: [Line], b: [Line]) {
  require not is_component_at(b, 0)
  claim blocks_of(a + b) == blocks_of(a) + blocks_of(b)
  claim b.size == 0 or blocks_of(b).size > 0

  if b.size > 0 { blocks_join(a, b[..b.size - 1]) }
}

pub proof fn block_is_added(lines: [Line], block: [Line]) {
  require block.size > 0, every at, line in block { (line.goods.kind == :component) == (at > 0) }
  claim blocks_of(lines + block) == blocks_of(lines) + [block]

  if block.size > 1 { block_is_added(lines, block[..block.size - 1]) }
}

spec fn lines_with(blocks: [[Line]], goods: Goods) -> Int {
  blocks.sum(block => goods_of(block).count_of(goods))
}

proof fn count_by_blocks(lines: [Line], goods: Goods) {
  claim goods_of(lines).count_of(goods) == lines_with(blocks_of(lines), goods)

  if lines.size > 0 { count_by_blocks(lines[..lines.size - 1], goods) }
}

// Takes a block from one side, and a copy of it from the other, until none are left.
proof fn same_count(a: [[Line]], b: [[Line]], goods: Goods) {
  require every block in a + b { copies(a, block) == copies(b, block) }
  claim lines_with(a, goods) == lines_with(b, goods)
  decreases a.size

  if a.last() is some(last) {
    if b.find_where(other => is_permutation(goods_of(other), goods_of(last))) is some(at) {
      rest = a[..a.size - 1]
      prove every block in rest + b.without(at) {
        copies(rest, block) == copies(b.without(at), block)
      } by {
        prove copies(a, block) == copies(b, block)
        prove is_permutation(goods_of(last), goods_of(block))
          == is_permutation(goods_of(b[at]), goods_of(block))
      }

      same_count(rest, b.without(at), goods)
    }
  }
}

pub proof fn same_goods_loosen_alike(before: [Line], a: [Line], b: [Line]) {
  claim if same_goods(a, b) and loosens_a_bundle(before, a) { loosens_a_bundle(before, b) }

  if not same_goods(a, b) { return }
  same_goods_have_same_lines(a, b)
  prove every line in a {
    line_count_of(a, line.goods.sku, :bundle) == line_count_of(b, line.goods.sku, :bundle)
      and line_count_of(a, line.goods.sku, :item) == line_count_of(b, line.goods.sku, :item)
  }

  prove every line in a { goods_of(b).has(line.goods) }
}
