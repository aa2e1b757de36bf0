// Gets as near to a request as the picks allow, in place of refusing it.
part of amendment

// `amendment` leads to the nearest order, which stands in for the `requested` one.
pub type Partial {
  pub readonly amendment: Amendment,
  pub readonly requested: Order,
  pub readonly returns: List<Return>,
}

pub fn decide_nearest(current: Order, requested: Order) -> Decision {
  decision = decide(current, requested)
  if decision is :refused(_) and Partial.of(current, requested) is some(partial) {
    return :partial(partial)
  }

  decision
}

// Returns none if the nearest order would have too many lines, or too many units on one.
fn Partial.of(current: Order, requested: Order) -> Partial? {
  rows = nearest.draft(matching.plan_for_nearest(current, requested))
  changes = try nearest.plan_of(rows)
  goal = Order.of(plan.outcome(changes)) catch e {
    if e is :too_long { return none }
    panic("the nearest order is invalid")
  }

  amendment = Amendment.checked(current, goal, plan.edits_for(changes))
    else panic("the nearest plan is wrong")
  Partial { amendment, requested, returns: nearest.returns_of(rows) }
}
