// Edits by position, and when one is safe to make.
part of order

pub type Action = insert | delete | set_quantity

// `index` counts from 0, in the order as the earlier edits left it. `goods` is what the line will
// hold, or for a deletion what it held.
pub data Edit { action: Action, index: Size, goods: Goods }

// What an edit does to the lines, whether it's safe or not.
pub spec fn edited(lines: [Line], step: Edit) -> [Line] {
  at = step.index
  if at > lines.size or (at == lines.size and step.action != :insert) { return lines }

  match step.action {
    :insert => lines[..at] + [Line { goods: step.goods }] + lines[at..]
    :delete => lines[..at] + lines[at + 1..]
    :set_quantity => lines[..at] + [Line { ..lines[at], goods: step.goods }] + lines[at + 1..]
  }
}

// What a series of edits does, when each is made to the lines that the one before it left.
pub spec fn replayed(lines: [Line], steps: [Edit]) -> [Line] {
  last = steps.last() else return lines
  edited(replayed(lines, steps[..steps.size - 1]), last)
}

pub spec fn picked_total(lines: [Line]) -> Int { lines.sum(line => Int(line.picked)) }

spec fn is_component_of(lines: [Line], component: Int, bundle: Int) -> Bool {
  0 <= bundle < component < lines.size
    and lines[bundle].goods.kind == :bundle
    and every at in bundle + 1..component + 1 { lines[at].goods.kind == :component }
}

// The picked units of a SKU in the bundle whose own line is at `bundle`.
pub spec fn picks_in_bundle(lines: [Line], bundle: Int, sku: Str) -> Int {
  claim result >= 0

  last = lines.last() else return 0
  is_counted = last.goods.sku == sku and is_component_of(lines, lines.size - 1, bundle)
  picks_in_bundle(lines[..lines.size - 1], bundle, sku) + if is_counted { last.picked } else { 0 }
}

// Where the line at `at` is after an edit, unless that deletes it.
spec fn shifted(at: Int, step: Edit) -> Int {
  match step.action {
    :insert => if at >= step.index { at + 1 } else { at }
    :delete => if at > step.index { at - 1 } else { at }
    :set_quantity => at
  }
}

spec fn deletes(step: Edit, at: Int) -> Bool { step.action == :delete and step.index == at }

// True if every component that survives the edit is still under the bundle that it had.
pub spec fn keeps_bundles(lines: [Line], step: Edit) -> Bool {
  every component in 0..lines.size {
    every bundle in 0..component {
      if is_component_of(lines, component, bundle) and not deletes(step, component) {
        not deletes(step, bundle)
          and is_component_of(edited(lines, step), shifted(component, step), shifted(bundle, step))
      }
    }
  }
}

// True if every line with picks survives the edit, as the same product, with the same picks and at
// least that many units.
pub spec fn keeps_picks(lines: [Line], step: Edit) -> Bool {
  every at, line in lines {
    if line.picked > 0 {
      not deletes(step, at)
        and edited(lines, step).get(shifted(at, step)) is some(after)
        and is_same_product(after.goods, line.goods)
        and after.picked == line.picked <= after.goods.quantity
    }
  }
}

pub spec fn is_same_product(a: Goods, b: Goods) -> Bool { a.sku == b.sku and a.kind == b.kind }

pub spec fn is_component_at(lines: [Line], at: Int) -> Bool {
  0 <= at < lines.size and lines[at].goods.kind == :component
}

// Just when an edit may be made. `keeps_picks` and `keeps_bundles` say what this is to prevent.
pub spec fn is_allowed(lines: [Line], step: Edit) -> Bool {
  at = step.index
  is_component = step.goods.kind == :component
  match step.action {
    :insert => at <= lines.size < max_lines
      and if is_component {
        at > 0 and lines[at - 1].goods.kind != :item
      } else {
        not is_component_at(lines, at)
      }
    :delete => at < lines.size
      and lines[at] == Line { goods: step.goods, picked: 0 }
      and (is_component or not is_component_at(lines, at + 1))
    :set_quantity => at < lines.size
      and is_same_product(lines[at].goods, step.goods)
      and lines[at].picked <= step.goods.quantity
  }
}

pub spec fn are_allowed(lines: [Line], steps: [Edit]) -> Bool {
  last = steps.last() else return true
  earlier = steps[..steps.size - 1]
  are_allowed(lines, earlier) and is_allowed(replayed(lines, earlier), last)
}

pub type Hazard = wrong_position | order_is_full | cancels_picks | breaks_bundle

// Makes the edit, or fails if it isn't safe.
pub fn Order.apply(edit self, step: Edit) {
  claim succeeds == is_allowed(old @lines, step)
  claim if succeeds { @lines == edited(old @lines, step) }
  claim if succeeds { picked_total(@lines) == picked_total(old @lines) }
  claim if succeeds {
    keeps_picks(old @lines, step) and keeps_bundles(old @lines, step)
  }

  claim if fails { @lines == old @lines }

  at = step.index
  match step.action {
    :insert => {
      if at > @lines.size { fail Hazard.wrong_position }
      if @lines.size == max_lines { fail Hazard.order_is_full }
      if step.goods.kind == :component {
        if at == 0 or @lines[at - 1].goods.kind == :item { fail Hazard.breaks_bundle }
      } else if @has_component_at(at) {
        fail Hazard.breaks_bundle
      }

      @lines.insert(at, Line { goods: step.goods })
    }
    :delete => {
      if at >= @lines.size or @lines[at].goods != step.goods { fail Hazard.wrong_position }
      if @lines[at].picked > 0 { fail Hazard.cancels_picks }
      if step.goods.kind != :component and @has_component_at(at + 1) { fail Hazard.breaks_bundle }
      _ = @lines.remove(at)
    }
    :set_quantity => {
      if at >= @lines.size or @lines[at].goods.product() != step.goods.product() {
        fail Hazard.wrong_position
      }

      if @lines[at].picked > step.goods.quantity { fail Hazard.cancels_picks }
      @lines[at].goods = step.goods
    }
  }
}

fn Order.has_component_at(self, at: Int) -> Bool {
  @lines.get(at) is some(line) and line.goods.kind == :component
}
