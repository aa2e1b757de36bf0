// Why each edit of a safe plan is allowed when its turn comes.
part of plan

proof fn size_before(plan: [Change]) {
  claim lines_before(plan).size == plan.count(change => change is not :added(_))

  if plan.size > 0 { size_before(plan[..plan.size - 1]) }
}

proof fn kept_from(plan: [Change], at: Int) {
  require 0 <= at < plan.size
  claim lines_kept(plan[at..])
    == (if plan[at] is :kept(line, _) { [line] } else { [] }) + lines_kept(plan[at + 1..])
}

proof fn deletion_is_allowed(plan: [Change], at: Int, step: Edit) {
  require 0 <= at < plan.size, plan[at] is :removed(line) and line.goods == step.goods
  require step.action == :delete, step.index == lines_before(plan[..at]).size
  claim if is_safe(plan) {
    is_allowed(lines_before(plan[..at + 1]) + lines_kept(plan[at + 1..]), step)
  }
}

proof fn insertion_is_allowed(plan: [Change], at: Int, step: Edit) {
  require 0 <= at < plan.size, plan[at] == :added(step.goods)
  require step.action == :insert, step.index == lines_after(plan[..at]).size
  claim if is_safe(plan) {
    is_allowed(lines_after(plan[..at]) + lines_kept(plan[at..]), step)
  }

  kept_from(plan, at)
  kept_lines_stay(plan[at + 1..])
  prove lines_after(plan)
    == lines_after(plan[..at]) + [Line { goods: step.goods }] + lines_after(plan[at + 1..])
}

proof fn kept_lines_stay(plan: [Change]) {
  claim lines_kept(plan).size <= lines_after(plan).size

  if plan.size > 0 { kept_lines_stay(plan[..plan.size - 1]) }
}

pub proof fn plan_is_short(changes: [Change]) {
  claim changes.size <= lines_before(changes).size + lines_after(changes).size

  if changes.size > 0 { plan_is_short(changes[..changes.size - 1]) }
}

pub proof fn picks_are_held(changes: [Change]) {
  require every line in lines_before(changes) { line.picked <= line.goods.quantity }
  claim every change in changes { change.picked() <= change.held() }

  if changes.size > 0 { picks_are_held(changes[..changes.size - 1]) }
}

pub proof fn picks_are_spared(changes: [Change]) {
  require every change in changes { not change.cancels_picks() }
  claim every line in lines_after(changes) { line.picked <= line.goods.quantity }

  if changes.size > 0 { picks_are_spared(changes[..changes.size - 1]) }
}
