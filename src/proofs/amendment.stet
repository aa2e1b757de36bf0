// What follows from a plan's leading to the requested goods.
part of amendment

proof fn plan_is_safe(changes: [Change], current: [Line], requested: [Line]) {
  require leads_to(changes, current, requested), score_of(changes).refusals == 0
  require current.size <= order.max_lines, requested.size <= order.max_lines
  claim is_safe(changes)

  order.same_goods_have_same_lines(lines_after(changes), requested)
}

proof fn lines_of_changes(changes: [Change]) {
  claim changes.filter(change => change is not :added(_)).size == lines_before(changes).size
  claim every at, change in changes.filter(other => other is not :added(_)) {
    match change {
      :kept(line, wanted) =>
        line == lines_before(changes)[at] and goods_of(lines_after(changes)).has(wanted)
      :removed(line) => line == lines_before(changes)[at]
      :added(_) => false
    }
  }

  if changes.size > 0 { lines_of_changes(changes[..changes.size - 1]) }
}

proof fn refusals_are_fair(
  refusals: [Refusal],
  changes: [Change],
  current: [Line],
  requested: [Line],
) {
  require leads_to(changes, current, requested), are_refusals_of(refusals, changes)
  claim every refusal in refusals { is_fair(refusal, current, requested) }

  lines_of_changes(changes)
  order.same_goods_have_same_lines(lines_after(changes), requested)
  by_line = changes.filter(change => change is not :added(_))
  prove every refusal in refusals { by_line[refusal.index].cancels_picks() }
  prove every change in by_line {
    if change is :kept(line, wanted) {
      is_same_product(line.goods, wanted) and goods_of(requested).has(wanted)
    }
  }
}

proof fn positions_fit(lines: [Line], edits: [Edit]) {
  require lines.size <= order.max_lines, are_allowed(lines, edits)
  claim replayed(lines, edits).size <= order.max_lines
  claim every step in edits { step.index < order.max_lines }

  if edits.size > 0 { positions_fit(lines, edits[..edits.size - 1]) }
}

proof fn rows_are_near(rows: [Row], requested: [Line], listed: [Return], sku: Text) {
  require nearest.is_finished(rows), plan.is_well_formed(nearest.changes_in(rows))
  require same_goods(lines_after(nearest.changes_in(rows)), requested)
  require nearest.lists_returns(listed, rows, sku)
  claim is_near(nearest.lines_left(rows), requested, listed, sku)

  wanted = lines_after(nearest.changes_in(rows))
  order.same_goods_have_same_lines(wanted, requested)

  nearest.units_add_up(rows, sku, :item)
  nearest.units_add_up(rows, sku, :component)
  nearest.units_add_up(rows, sku, :bundle)
}

proof fn rows_loosen_alike(rows: [Row], requested: [Line]) {
  require nearest.is_finished(rows), plan.is_well_formed(nearest.changes_in(rows))
  require same_goods(lines_after(nearest.changes_in(rows)), requested)
  claim if loosens_a_bundle(lines_before(nearest.changes_in(rows)), nearest.lines_left(rows)) {
    loosens_a_bundle(lines_before(nearest.changes_in(rows)), requested)
  }

  changes = nearest.changes_in(rows)
  prove every line in nearest.lines_left(rows) {
    if line_count_of(nearest.lines_left(rows), line.goods.sku, :bundle)
          < line_count_of(lines_before(changes), line.goods.sku, :bundle)
        and line_count_of(nearest.lines_left(rows), line.goods.sku, :item)
          > line_count_of(lines_before(changes), line.goods.sku, :item) {
      loosens_a_bundle(lines_before(changes), lines_after(changes))
    }
  } by {
    nearest.lines_add_up(rows, line.goods.sku)
  }

  order.same_goods_loosen_alike(lines_before(changes), lines_after(changes), requested)
}
