// Gets as near to a request as the picks allow, in place of refusing it.
part of amendment

// `amendment` leads to the nearest order, which stands in for the `requested` one.
pub type Partial {
  pub readonly amendment: Amendment,
  pub readonly requested: Order,
  pub readonly returns: List<Return>,
}
  claim every sku: Text {
    is_near(@amendment.final.lines, @requested.lines, @returns, sku)
  }

  claim every back in @returns { nearest.is_in_its_bundle(back, @amendment.final.lines) }

  // A loose item only takes the place of a bundle if the request has it so.
  claim if loosens_a_bundle(@amendment.current.lines, @amendment.final.lines) {
    loosens_a_bundle(@amendment.current.lines, @requested.lines)
  }

  claim fit_records(@amendment.edits)

// The lines hold every requested unit of the SKU. Their other units are picked, and are just those
// that are to come back. This adds up the components of all bundles, and `nearest.draft` claims it
// of each bundle.
spec fn is_near(lines: [Line], requested: [Line], listed: [Return], sku: Str) -> Bool {
  loose = units_back(listed, sku, :item)
  bundled = units_back(listed, sku, :component)
  units_of(lines, sku, :item) == units_of(requested, sku, :item) + loose
    and loose == max(picks_of(lines, sku, :item) - units_of(requested, sku, :item), 0)
    and units_of(lines, sku, :component) == units_of(requested, sku, :component) + bundled
    and 0 <= bundled <= picks_of(lines, sku, :component)
    and units_of(lines, sku, :bundle) >= units_of(requested, sku, :bundle)
}

pub fn decide_nearest(current: Order, requested: Order) -> Decision {
  // Only a request that would be refused is decided any differently.
  claim match result {
    :partial(partial) => decide(current, requested) is :refused(_)
      and partial.amendment.current == current
      and partial.requested == requested
    :no_nearest(refusals) => decide(current, requested) == :refused(refusals)
    :accepted(_) => result == decide(current, requested)
    :refused(_) => false
  }

  claim never panics except ["deep recursion"]
  claim terminates

  decision = decide(current, requested)
  :refused(refusals) = decision else return decision
  partial = Partial.of(current, requested) else return :no_nearest(refusals)
  :partial(partial)
}

// Returns none if the nearest order would have too many lines, or too many units on one.
fn Partial.of(current: Order, requested: Order) -> Partial? {
  claim if result is some(partial) {
    partial.amendment.current == current and partial.requested == requested
  }

  claim never panics except ["deep recursion"]

  as_requested = matching.plan_for_nearest(current, requested)
  proof plan.picks_are_held(as_requested)
  rows = nearest.draft(as_requested)
  changes = try nearest.plan_of(rows)
  lines = plan.outcome(changes)
  if lines.size > order.max_lines { return none }

  proof plan.picks_are_spared(changes)
  goal = Order.of(lines) catch _ { panic("the nearest order is invalid") }
  edits = plan.edits_for(changes)
  proof plan.plan_is_short(changes)
  proof positions_fit(current.lines, edits)
  amendment = Amendment.checked(current, goal, edits) else panic("the nearest plan is wrong")
  listed = nearest.returns_of(rows)
  prove every sku: Text { is_near(amendment.final.lines, requested.lines, listed, sku) } by {
    rows_are_near(rows, requested.lines, listed, sku)
  }

  proof rows_loosen_alike(rows, requested.lines)
  Partial { amendment, requested, returns: listed }
}
