// What an order holds, and when two orders hold the same goods.
part of order

// Splits lines into blocks. A block is a loose item, or a bundle with its components.
pub spec fn blocks_of(lines: [Line]) -> [[Line]] {
  last = lines.last() else return []
  blocks = blocks_of(lines[..lines.size - 1])
  if last.goods.kind == :component and blocks.last() is some(bundle) {
    blocks[..blocks.size - 1] + [bundle + [last]]
  } else {
    blocks + [[last]]
  }
}

pub spec fn goods_of(lines: [Line]) -> [Goods] { lines.map(line => line.goods) }

// How many of the blocks have the same SKUs, kinds and quantities as `block`, in any sequence.
pub spec fn copies(blocks: [[Line]], block: [Line]) -> Int {
  blocks.count(other => is_permutation(goods_of(other), goods_of(block)))
}

// True if each loose item, and each bundle with its components, is in one as often as in the other.
pub spec fn same_goods(a: [Line], b: [Line]) -> Bool {
  every block in blocks_of(a) + blocks_of(b) {
    copies(blocks_of(a), block) == copies(blocks_of(b), block)
  }
}

// Orders with the same goods never differ by a line, or by a unit on any line.
pub proof fn same_goods_have_same_lines(a: [Line], b: [Line]) {
  require same_goods(a, b)
  claim is_permutation(goods_of(a), goods_of(b))

  prove every goods in goods_of(a) + goods_of(b) {
    goods_of(a).count_of(goods) == goods_of(b).count_of(goods)
  } by {
    count_by_blocks(a, goods)
    count_by_blocks(b, goods)  // Both orders are counted block by block.
    same_count(blocks_of(a), blocks_of(b), goods)
  }
}

// True if, for some SKU, `after` has both fewer bundles and more loose items than `before`.
pub spec fn loosens_a_bundle(before: [Line], after: [Line]) -> Bool {
  any line in after {
    line_count_of(after, line.goods.sku, :bundle) < line_count_of(before, line.goods.sku, :bundle)
      and line_count_of(after, line.goods.sku, :item) > line_count_of(before, line.goods.sku, :item)
  }
}

pub spec fn line_count_of(lines: [Line], sku: Str, kind: Kind) -> Int {
  goods_of(lines).count(goods => goods.sku == sku and goods.kind == kind)
}

pub spec fn units_of(lines: [Line], sku: Str, kind: Kind) -> Int {
  goods_of(lines)
    .sum(goods => if goods.sku == sku and goods.kind == kind { goods.quantity } else { 0 })
}

pub spec fn picks_of(lines: [Line], sku: Str, kind: Kind) -> Int {
  lines.sum(line => if line.goods.sku == sku and line.goods.kind == kind { line.picked } else { 0 })
}

// Returns the SKU of the first loose item in `requested` that would take the place of a bundle.
pub fn Order.loosened_bundle(self, requested: Order) -> Sku? {
  claim (result is not none) == loosens_a_bundle(@lines, requested.lines)

  found = try requested.lines.first_where(line => {
    line.goods.kind == :item
      and requested.count_lines(line.goods.sku, :bundle) < @count_lines(line.goods.sku, :bundle)
      and requested.count_lines(line.goods.sku, :item) > @count_lines(line.goods.sku, :item)
  })

  found.goods.sku
}

pub fn Order.count_lines(self, sku: Str, kind: Kind) -> Int {
  @lines.count(line => line.goods.kind == kind and line.goods.sku == sku)
}

// A loose item, or a bundle with its components.
pub data Group { head: Goods, components: List<Goods> }

fn Goods.sort_key(self) -> (Text, Int, Int) { (@sku, Int(@kind), @quantity) }

fn Group.sort_key(self) -> ((Text, Int, Int), List<(Text, Int, Int)>) {
  (@head.sort_key(), @components.map(goods => goods.sort_key()))
}

// Returns a group for each block, with its components sorted.
fn Order.groups(self) -> List<Group> {
  claim stand_for(result, blocks_of(@lines))

  var groups = List<Group>()
  for at, line in @lines {
    invariant groups.size == blocks_of(@lines[..at]).size
    invariant at == 0 or groups.size > 0
    invariant every i, group in groups { is_group_of(group, blocks_of(@lines[..at])[i]) }

    if line.goods.kind == :component {
      groups[groups.size - 1].components.push(line.goods)
    } else {
      groups.push(Group { head: line.goods, components: [] })
    }
  }

  for edit group in groups { group.components.sort_by(goods => goods.sort_key()) }
  groups
}

// Returns what the order holds, sorted so that the sequence of its lines makes no difference.
pub fn Order.contents(self) -> List<Group> {
  claim is_permutation(result, @groups()) and are_sorted(result)

  var groups = @groups()
  groups.sort_by(group => group.sort_key())
  groups
}

pub fn Order.has_same_goods(self, other: Order) -> Bool {
  claim result == same_goods(@lines, other.lines)

  proof same_groups(@groups(), @lines, other.groups(), other.lines)
  proof one_sorted_order(@contents(), other.contents())
  @contents() == other.contents()
}
