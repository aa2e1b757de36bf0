// A plan says what becomes of each line, from the top of the order to the bottom, with no
// positions. This module works out the positions, and the sequence in which the edits are safe.
import ./order { Edit, Goods, Line, replayed }

pub type Change = kept(line: Line, wanted: Goods) | removed(Line) | added(Goods)

pub fn Change.cancels_picks(self) -> Bool {
  match self {
    :kept(line, wanted) => wanted.quantity < line.picked
    :removed(line) => line.picked > 0
    :added(_) => false
  }
}

pub fn Change.needs_edit(self) -> Bool {
  not (self is :kept(line, wanted) and wanted == line.goods)
}

pub spec fn lines_before(plan: [Change]) -> [Line] {
  plan.flat_map(change => match change {
    :kept(line, _) | :removed(line) => [line]
    :added(_) => []
  })
}

pub spec fn lines_after(plan: [Change]) -> [Line] {
  plan.flat_map(change => match change {
    :kept(line, goods) => [Line { ..line, goods }]
    :removed(_) => []
    :added(goods) => [Line { goods }]
  })
}

// The lines between the two passes of `edits_for`.
spec fn lines_kept(plan: [Change]) -> [Line] {
  plan.flat_map(change => if change is :kept(line, _) { [line] } else { [] })
}

// Deletions come first and go from the bottom up, so components leave before their bundle, and the
// order never needs more lines than it starts or ends with. The rest go from the top down, so a
// bundle arrives before its components.
pub fn edits_for(plan: [Change]) -> List<Edit> {
  // Every position is right, however the earlier edits have shifted the lines.
  claim replayed(lines_before(plan), result) == lines_after(plan)

  var edits = List<Edit>()
  var lines_above = plan.count(change => change is not :added(_))
  proof size_before(plan)  // The prover finds this by itself, but only after a long search.
  for at, change in reverse plan {
    invariant lines_above == lines_before(plan[..at]).size
    invariant replayed(lines_before(plan), edits)
      == lines_before(plan[..at]) + lines_kept(plan[at..])

    if change is not :added(_) { lines_above -= 1 }
    if change is :removed(line) {
      edits.push(Edit { action: :delete, index: lines_above, goods: line.goods })
    }
  }

  for at, change in plan {
    invariant lines_above == lines_after(plan[..at]).size
    invariant replayed(lines_before(plan), edits)
      == lines_after(plan[..at]) + lines_kept(plan[at..])

    proof kept_from(plan, at)  // Without this, the search takes so long that it may give up.
    match change {
      :removed(_) => continue
      :added(goods) => edits.push(Edit { action: :insert, index: lines_above, goods })
      :kept(_, goods) => if change.needs_edit() {
        edits.push(Edit { action: :set_quantity, index: lines_above, goods })
      }
    }

    lines_above += 1
  }

  edits
}

proof fn size_before(plan: [Change]) {
  claim lines_before(plan).size == plan.count(change => change is not :added(_))

  if plan.size > 0 { size_before(plan[..plan.size - 1]) }
}

proof fn kept_from(plan: [Change], at: Int) {
  require 0 <= at < plan.size
  claim lines_kept(plan[at..])
    == (if plan[at] is :kept(line, _) { [line] } else { [] }) + lines_kept(plan[at + 1..])
}
