// Decides which current line becomes which requested line. When a SKU is on several lines there's
// a choice, and a greedy one could refuse a request that another would meet. So each choice is
// solved as an assignment problem: cancel picks on the fewest lines, and then make the fewest
// edits.
import ./assignment
import ./order { Line, Order, max_lines }
import ./plan { Change }

// A line and the components under it, which are matched as one.
type Block { lines: [Line] }

fn Block.head(self) -> read Line { @lines[0] }
fn Block.components(self) -> List<Block> { @lines[1..].chunks(1).map(lines => Block { lines }) }
fn Block.removal(self) -> List<Change> { @lines.map(line => Change.removed(line)) }
fn Block.addition(self) -> List<Change> { @lines.map(line => Change.added(line.goods)) }

fn Block.change_to(self, wanted: Block) -> List<Change> {
  var changes: List<Change> = [:kept(@head(), wanted.head().goods)]
  changes.append(match_blocks(@components(), wanted.components()))
  changes
}

fn blocks(lines: [Line]) -> List<Block> {
  var found = List<Block>(), start = 0
  for end in 1..=lines.size {
    if end == lines.size or lines[end].goods.kind != :component {
      found.push(Block { lines: lines[start..end] })
      start = end
    }
  }

  found
}

// The plan always leads to the requested goods, even where that has to cancel picks.
pub fn best_plan(current: Order, requested: Order) -> List<Change> {
  match_blocks(blocks(current.lines), blocks(requested.lines))
}

// Current blocks keep their sequence, and a new one follows the block before it in the request.
fn match_blocks(current: [Block], requested: [Block]) -> List<Change> {
  partners = find_partners(current, requested)
  var is_new = List.filled(requested.size, true)
  for partner in partners {
    if partner is some(wanted) { is_new[wanted] = false }
  }

  var changes = additions_from(0, requested, is_new)
  for at, block in current {
    if partners[at] is some(wanted) {
      changes.append(block.change_to(requested[wanted]))
      changes.append(additions_from(wanted + 1, requested, is_new))
    } else {
      changes.append(block.removal())
    }
  }

  changes
}

// Adds the run of new blocks that begins at `start`.
fn additions_from(start: Int, requested: [Block], is_new: [Bool]) -> List<Change> {
  run = is_new[start..].find(false) else is_new.size - start
  requested[start..start + run].flat_map(block => block.addition())
}

// Returns, for each current block, the index of the requested block that it becomes. Keeping a
// block never costs more than replacing it, so as many as possible get a partner.
fn find_partners(current: [Block], requested: [Block]) -> List<Int?> {
  var partners = List<Int?>.filled(current.size, none)
  candidates = indexes_by_product(requested)
  for product, rows in indexes_by_product(current) {
    columns = candidates.get(product) else continue
    gains = rows.map(row => columns.map(column => saving(current[row], requested[column])))
    for at, place in assignment.best(gains, columns.size).rows {
      if place.partner is some(column) { partners[rows[at]] = columns[column] }
    }
  }

  partners
}

fn indexes_by_product(all: [Block]) -> Map<(Text, order.Kind), List<Int>> {
  var indexes = Map<(Text, order.Kind), List<Int>>()
  for at, block in all {
    goods = block.head().goods
    indexes.get_or_insert((goods.sku, goods.kind), []).push(at)
  }

  indexes
}

// One line whose picks are canceled outweighs all the edits that an amendment can have.
const cancellation_cost = 2 * max_lines + 1

fn cost(changes: [Change]) -> Int {
  changes.count(change => change.cancels_picks()) * cancellation_cost
    + changes.count(change => change.needs_edit())
}

// A block with no partner has a cost too, so a pair is judged by what it saves.
fn saving(block: Block, wanted: Block) -> u32 {
  u32(cost(block.removal()) + cost(wanted.addition()) - cost(block.change_to(wanted)))
}
