// The new writer. Nothing is proved about the matching, so its edits are tried on a copy of the
// order, and the claims say that no Amendment can skip that trial.
import ./matching
import ./order { Edit, Line, Order, Quantity }
import ./order {
  are_allowed, has_no_orphans, keeps_bundles, keeps_picks, picked_total, replayed, same_goods,
}
import ./plan { Change }

pub type Amendment {
  pub readonly current: Order,
  pub readonly requested: Order,
  pub readonly edits: List<Edit>,
  pub readonly final: Order,
}
  // The edits give the requested items and quantities.
  claim replayed(@current.lines, @edits) == @final.lines
    and same_goods(@final.lines, @requested.lines)
  claim are_allowed(@current.lines, @edits)
  claim is_safe_throughout(@current.lines, @edits)

// No step cancels a picked unit, or parts a component from its bundle.
spec fn is_safe_throughout(lines: [Line], edits: [Edit]) -> Bool {
  last = edits.last() else return true
  earlier = edits[..edits.size - 1]
  is_safe_throughout(lines, earlier)
    and picked_total(replayed(lines, edits)) == picked_total(lines)
    and keeps_picks(replayed(lines, earlier), last)
    and has_no_orphans(replayed(lines, edits))
    and keeps_bundles(replayed(lines, earlier), last)
}

// A change that would cancel picked units. `index` is the line's in the current order, and `wanted`
// is none if the line was to be removed.
pub data Refusal { index: Size, wanted: Quantity? }

pub type Decision = accepted(Amendment) | refused(List<Refusal>)

pub fn decide(current: Order, requested: Order) -> Decision {
  claim if result is :accepted(amendment) {
    amendment.current == current and amendment.requested == requested
  }

  // An unchanged order gets no records.
  claim if same_goods(current.lines, requested.lines) {
    result is :accepted(amendment) and amendment.edits.is_empty()
  }

  claim if result is :refused(refusals) { refusals.size > 0 }

  var edits = List<Edit>()
  if not current.has_same_goods(requested) {
    changes = matching.best_plan(current, requested)
    refusals = refusals_in(changes)
    if refusals.size > 0 { return :refused(refusals) }
    edits = plan.edits_for(changes)
  }

  :accepted(
    Amendment.checked(current, requested, edits) else panic("the matching gave a wrong plan")
  )
}

fn refusals_in(changes: [Change]) -> List<Refusal> {
  var refusals = List<Refusal>()
  for index, change in changes.filter(change => change is not :added(_)) {
    if change.cancels_picks() {
      wanted = if change is :kept(_, goods) { goods.quantity } else { none }
      refusals.push(Refusal { index, wanted })
    }
  }

  refusals
}

fn Amendment.checked(current: Order, requested: Order, edits: [Edit]) -> Amendment? {
  claim if result is some(amendment) {
    amendment.current == current and amendment.requested == requested and amendment.edits == edits
  }

  claim (result is not none)
    == (are_allowed(current.lines, edits)
      and same_goods(replayed(current.lines, edits), requested.lines))

  var final = copy current
  for at, step in edits {
    invariant final.lines == replayed(current.lines, edits[..at])
    invariant are_allowed(current.lines, edits[..at])
    invariant is_safe_throughout(current.lines, edits[..at])

    final.apply(step) catch _ { return none }
  }

  if not final.has_same_goods(requested) { return none }
  Amendment { current, requested, edits: copy edits, final }
}
