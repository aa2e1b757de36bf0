// A plan says what becomes of each line, from the top of the order to the bottom, with no
// positions. This module works out the positions, and the sequence in which the edits are safe.
part proofs/plan

import ./order { Edit, Goods, Line, max_lines }
import ./order {
  are_allowed, has_no_orphans, is_allowed, is_component_at, is_same_product, replayed, same_goods,
}
import ./score { Score }

pub type Change = kept(line: Line, wanted: Goods) | removed(Line) | added(Goods)

// A plan has at most one change for each current line and one for each requested line. No change
// takes more than one edit, so this bounds an amendment's records too.
pub const max_changes = 2 * max_lines

pub fn Change.cancels_picks(self) -> Bool {
  match self {
    :kept(line, wanted) => wanted.quantity < line.picked
    :removed(line) => line.picked > 0
    :added(_) => false
  }
}

pub fn Change.needs_edit(self) -> Bool {
  not (self is :kept(line, wanted) and wanted == line.goods)
}

// What the line holds now, or for a new one, what it's to hold.
pub fn Change.goods(self) -> read Goods {
  match self {
    :kept(line, _) | :removed(line) => line.goods
    :added(goods) => goods
  }
}

// The line's units before the change, those of them that are picked, and its units afterward.
pub fn Change.held(self) -> Int {
  if self is :kept(line, _) | :removed(line) { line.goods.quantity } else { 0 }
}

pub fn Change.picked(self) -> Int {
  if self is :kept(line, _) | :removed(line) { line.picked } else { 0 }
}

pub fn Change.wanted(self) -> Int {
  if self is :kept(_, goods) | :added(goods) { goods.quantity } else { 0 }
}

pub spec fn lines_before(plan: [Change]) -> [Line] {
  plan.flat_map(change => match change {
    :kept(line, _) | :removed(line) => [line]
    :added(_) => []
  })
}

pub spec fn lines_after(plan: [Change]) -> [Line] {
  plan.flat_map(change => match change {
    :kept(line, goods) => [Line { ..line, goods }]
    :removed(_) => []
    :added(goods) => [Line { goods }]
  })
}

pub fn outcome(plan: [Change]) -> List<Line> {
  claim result == lines_after(plan)

  plan.filter_map(change => match change {
    :kept(line, goods) => Line { ..line, goods }
    :removed(_) => none
    :added(goods) => Line { goods }
  })
}

// The lines between the two passes of `edits_for`.
pub spec fn lines_kept(plan: [Change]) -> [Line] {
  plan.flat_map(change => if change is :kept(line, _) { [line] } else { [] })
}

// True if no line becomes another product, and no item or bundle comes or goes just above a
// component that stays.
pub spec fn is_well_formed(plan: [Change]) -> Bool {
  every at, change in plan {
    match change {
      :kept(line, wanted) => is_same_product(line.goods, wanted)
      :removed(line) =>
        line.goods.kind == :component or not is_component_at(lines_kept(plan[at + 1..]), 0)
      :added(goods) =>
        goods.kind == :component or not is_component_at(lines_kept(plan[at + 1..]), 0)
    }
  }
}

// True if the change at `head` is the nearest one above a component's that isn't a component's too.
pub spec fn is_under(plan: [Change], at: Int, head: Int) -> Bool {
  0 <= head < at < plan.size
    and plan[head].goods().kind != :component
    and every between in head + 1..at + 1 { plan[between].goods().kind == :component }
}

// True if each component's change is under its bundle's, and comes or goes if the bundle does.
pub spec fn is_nested(plan: [Change]) -> Bool {
  (plan.size == 0 or plan[0].goods().kind != :component) and every at in 0..plan.size {
    every head in 0..at {
      if is_under(plan, at, head) {
        plan[head].goods().kind == :bundle
          and (plan[head] is not :added(_) or plan[at] is :added(_))
          and (plan[head] is not :removed(_) or plan[at] is :removed(_))
      }
    }
  }
}

// True if the plan starts from the current lines and ends with the requested goods. It may cancel
// picks on the way.
pub spec fn leads_to(plan: [Change], current: [Line], requested: [Line]) -> Bool {
  is_well_formed(plan)
    and lines_before(plan) == current
    and has_no_orphans(lines_after(plan))
    and same_goods(lines_after(plan), requested)
}

pub spec fn score_of(plan: [Change]) -> Score {
  Score {
    refusals: plan.count(change => change.cancels_picks()),
    records: plan.count(change => change.needs_edit()),
  }
}

pub spec fn is_safe(plan: [Change]) -> Bool {
  is_well_formed(plan)
    and (every change in plan { not change.cancels_picks() })
    and lines_before(plan).size <= max_lines
    and lines_after(plan).size <= max_lines
    and has_no_orphans(lines_after(plan))
}

// Deletions come first and go from the bottom up, so components leave before their bundle, and the
// order never needs more lines than it starts or ends with. The rest go from the top down, so a
// bundle arrives before its components.
pub fn edits_for(plan: [Change]) -> List<Edit> {
  // Every position is right, however the earlier edits have shifted the lines.
  claim replayed(lines_before(plan), result) == lines_after(plan)
  claim if is_safe(plan) { are_allowed(lines_before(plan), result) }
  claim result.size == score_of(plan).records

  var edits = List<Edit>()
  var lines_above = plan.count(change => change is not :added(_))
  proof size_before(plan)  // The prover finds this by itself, but only after a long search.
  for at, change in reverse plan {
    invariant lines_above == lines_before(plan[..at]).size
    invariant replayed(lines_before(plan), edits)
      == lines_before(plan[..at]) + lines_kept(plan[at..])
    invariant if is_safe(plan) { are_allowed(lines_before(plan), edits) }
    invariant edits.size == plan[at..].count(other => other is :removed(_))

    if change is not :added(_) { lines_above -= 1 }
    if change is :removed(line) {
      proof deletion_is_allowed(plan, at, Edit {
        action: :delete,
        index: lines_above,
        goods: line.goods,
      })

      edits.push(Edit { action: :delete, index: lines_above, goods: line.goods })
    }
  }

  for at, change in plan {
    invariant lines_above == lines_after(plan[..at]).size
    invariant replayed(lines_before(plan), edits)
      == lines_after(plan[..at]) + lines_kept(plan[at..])
    invariant if is_safe(plan) { are_allowed(lines_before(plan), edits) }
    invariant edits.size
      == plan[..at].count(other => other.needs_edit())
        + plan[at..].count(other => other is :removed(_))

    proof kept_from(plan, at)  // Without this, the search takes so long that it may give up.
    match change {
      :removed(_) => continue
      :added(goods) => {
        proof insertion_is_allowed(plan, at, Edit { action: :insert, index: lines_above, goods })
        edits.push(Edit { action: :insert, index: lines_above, goods })
      }
      :kept(_, goods) => if change.needs_edit() {
        edits.push(Edit { action: :set_quantity, index: lines_above, goods })
      }
    }

    lines_above += 1
  }

  edits
}
