// The new writer. Its edits are tried on a copy of the order, and the claims say both that no
// Amendment can skip that trial and that the matching's edits always pass it.
part partial, proofs/amendment

import ./matching
import ./nearest { Return, Row, units_back }
import ./order { Edit, Line, Order, Quantity }
import ./order { are_allowed, has_no_orphans, keeps_bundles, keeps_picks, picked_total, replayed }
import ./order { blocks_of, goods_of, is_same_product, same_goods }
import ./order { line_count_of, loosens_a_bundle, picks_of, units_of }
import ./plan { Change, is_safe, leads_to, lines_after, lines_before, score_of }
import ./score

pub type Amendment {
  pub readonly current: Order,
  pub readonly requested: Order,
  pub readonly edits: List<Edit>,
  pub readonly final: Order,
}
  // The edits give the requested items and quantities.
  claim replayed(@current.lines, @edits) == @final.lines
    and same_goods(@final.lines, @requested.lines)
  claim are_allowed(@current.lines, @edits)
  claim is_safe_throughout(@current.lines, @edits)

// No step cancels a picked unit, or parts a component from its bundle.
spec fn is_safe_throughout(lines: [Line], edits: [Edit]) -> Bool {
  last = edits.last() else return true
  earlier = edits[..edits.size - 1]
  is_safe_throughout(lines, earlier)
    and picked_total(replayed(lines, edits)) == picked_total(lines)
    and keeps_picks(replayed(lines, earlier), last)
    and has_no_orphans(replayed(lines, edits))
    and keeps_bundles(replayed(lines, earlier), last)
}

// The edits' numbers and positions fit the records' fields.
spec fn fit_records(edits: [Edit]) -> Bool {
  edits.size <= plan.max_changes and every step in edits { step.index < order.max_lines }
}

spec fn meets(edits: [Edit], current: [Line], requested: [Line]) -> Bool {
  are_allowed(current, edits) and same_goods(replayed(current, edits), requested)
}

// A change that would cancel picked units. `index` is the line's in the current order, and `wanted`
// is none if the line was to be removed.
pub data Refusal { index: Size, wanted: Quantity? }

pub type Decision =
  | accepted(Amendment)
  | partial(Partial)
  | refused(List<Refusal>)
  | no_nearest(List<Refusal>)  // refused, since the nearest order wouldn't fit the records

// The amendment whose records are to go out, if there is one.
pub fn Decision.amendment(self) -> read Amendment? {
  match self {
    :accepted(amendment) => amendment
    :partial(partial) => partial.amendment
    :refused(_) | :no_nearest(_) => none
  }
}

// True if the refusals are just the changes of this plan that would cancel picks, from the top
// down.
spec fn are_refusals_of(refusals: [Refusal], changes: [Change]) -> Bool {
  by_line = changes.filter(change => change is not :added(_))
  refusals.map(refusal => Int(refusal.index))
      == range_list(0, by_line.size).filter(index => by_line[index].cancels_picks())
    and every refusal in refusals {
      by_line.get(refusal.index) is some(change)
        and refusal.wanted == if change is :kept(_, goods) { goods.quantity } else { none }
    }
}

spec fn is_fair(refusal: Refusal, current: [Line], requested: [Line]) -> Bool {
  current.get(refusal.index) is some(line)
    and line.picked > 0
    and if refusal.wanted is some(wanted) {
      wanted < line.picked and any other in requested {
        is_same_product(other.goods, line.goods) and other.goods.quantity == wanted
      }
    }
}

pub fn decide(current: Order, requested: Order) -> Decision {
  claim if result is :accepted(amendment) {
    amendment.current == current and amendment.requested == requested
  }

  // An unchanged order gets no records.
  claim if same_goods(current.lines, requested.lines) {
    result is :accepted(amendment) and amendment.edits.is_empty()
  }

  // A request is refused only if no series of allowed edits would meet it.
  claim if result is :refused(_) {
    every edits: List<Edit> { not meets(edits, current.lines, requested.lines) }
  }

  // No matching of lines would have fewer edits, or fewer lines to refuse.
  spec best = score.best_score(blocks_of(current.lines), blocks_of(requested.lines))
  claim match result {
    :accepted(amendment) => amendment.edits.size <= best.records
    :partial(_) | :no_nearest(_) => false
    :refused(refusals) => refusals.size == best.refusals > 0
  }

  // The listed lines are the ones that stand in the way of a plan that meets the request.
  claim if result is :refused(refusals) {
    any changes: List<Change> {
      leads_to(changes, current.lines, requested.lines) and are_refusals_of(refusals, changes)
    }
  }

  // No line is blamed unless it has picks, or for a quantity that covers them or wasn't asked for.
  claim if result is :refused(refusals) {
    every refusal in refusals { is_fair(refusal, current.lines, requested.lines) }
  }

  claim if result is :accepted(amendment) { fit_records(amendment.edits) }

  // No order stops the others in its file. The recursion only goes from a bundle to its components.
  claim never panics except ["deep recursion"]
  claim terminates

  var edits = List<Edit>()
  if not current.has_same_goods(requested) {
    changes = matching.best_plan(current, requested)
    refusals = refusals_in(changes)
    proof refusals_are_fair(refusals, changes, current.lines, requested.lines)
    prove every steps: List<Edit> {
      if meets(steps, current.lines, requested.lines) { best.refusals == 0 }
    } by {
      score.edits_do_no_better(current.lines, requested.lines, steps)
    }

    if refusals.size > 0 { return :refused(refusals) }
    proof plan_is_safe(changes, current.lines, requested.lines)
    edits = plan.edits_for(changes)
    proof plan.plan_is_short(changes)
    proof positions_fit(current.lines, edits)
  }

  :accepted(
    Amendment.checked(current, requested, edits) else panic("the matching gave a wrong plan")
  )
}

fn refusals_in(changes: [Change]) -> List<Refusal> {
  claim are_refusals_of(result, changes) and result.size == score_of(changes).refusals

  var refusals = List<Refusal>()
  by_line = changes.filter(change => change is not :added(_))
  for index, change in by_line {
    invariant refusals.size == by_line[..index].count(earlier => earlier.cancels_picks())
    invariant refusals.map(refusal => Int(refusal.index))
      == range_list(0, index).filter(at => by_line[at].cancels_picks())
    invariant every refusal in refusals {
      by_line.get(refusal.index) is some(earlier)
        and refusal.wanted == if earlier is :kept(_, goods) { goods.quantity } else { none }
    }

    if change.cancels_picks() {
      wanted = if change is :kept(_, goods) { goods.quantity } else { none }
      refusals.push(Refusal { index, wanted })
    }
  }

  refusals
}

fn Amendment.checked(current: Order, requested: Order, edits: [Edit]) -> Amendment? {
  claim if result is some(amendment) {
    amendment.current == current and amendment.requested == requested and amendment.edits == edits
  }

  claim (result is not none) == meets(edits, current.lines, requested.lines)

  var final = copy current
  for at, step in edits {
    invariant final.lines == replayed(current.lines, edits[..at])
    invariant are_allowed(current.lines, edits[..at])
    invariant is_safe_throughout(current.lines, edits[..at])

    final.apply(step) catch _ { return none }
  }

  if not final.has_same_goods(requested) { return none }
  Amendment { current, requested, edits: copy edits, final }
}
