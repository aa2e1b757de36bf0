import ./order { Action }
import ./samples { Entries, Entry, Few, generated_order, line, lines, order_of, returns_text }

fn decision(current: Str, requested: Str) -> Decision {
  decide(order_of(current), order_of(requested))
}

test "an amendment keeps the picks of the lines that it changes" {
  expect decision("TEA:5/3 JAM:1 *KIT:1 +MUG:2/2", "OAT:1 TEA:3 *KIT:2 +MUG:4 +LID:1")
      is :accepted(amendment)
    and amendment.final.lines == lines("OAT:1 TEA:3/3 *KIT:2 +MUG:4/2 +LID:1")
    and amendment.edits.size == 6
}

test "an unchanged order gets no edits, in whatever sequence it's listed" {
  requested = each("TEA:5 *KIT:1 +MUG:2 +LID:1", "*KIT:1 +LID:1 +MUG:2 TEA:5")
  expect decision("TEA:5/3 *KIT:1 +MUG:2/2 +LID:1", requested) is :accepted(amendment)
    and amendment.edits.is_empty()
}

test "every change that would cancel picks is listed" {
  expect decision("JAM:1 TEA:5/3 *KIT:1 +LID:1 +MUG:2/1", "OAT:1 FIG:1 TEA:2") is :refused(refusals)
    and refusals == [Refusal { index: 1, wanted: 2 }, Refusal { index: 4, wanted: none }]
}

test "picks don't pass from one line to another" {
  expect decision("TEA:2/2 TEA:3/3", "TEA:5") is :refused(_)
  expect decision("TEA:4/4", "TEA:2 TEA:2") is :refused(_)
  expect decision("*KIT:1 +MUG:1/1", each("MUG:1", "*BOX:1 +MUG:1")) is :refused(_)
}

test "a full order can be replaced by another" {
  expect decision("TEA:1 ".repeat(999), "JAM:1 ".repeat(999)) is :accepted(amendment)
    and amendment.edits.size == 1998
}

test "in an order of any length, only the line in the way is blamed" {
  above = each(0..60)
  others = "JAM:2/1 ".repeat(above)
  expect decision(others + "TEA:5/3", "TEA:3 " + others) is :accepted(amendment)
    and amendment.edits.size == 1
  expect decision(others + "TEA:5/3", "TEA:2 " + others) is :refused(refusals)
    and refusals == [Refusal { index: above, wanted: 2 }]
}

fn passes_check(requested: Str, action: Action, word: Str) -> Bool {
  edits = [Edit { action, index: 0, goods: line(word).goods }]
  Amendment.checked(order_of("TEA:5/3"), order_of(requested), edits) is not none
}

test "the check refuses edits that are unsafe or give other goods" {
  expect passes_check("TEA:4", :set_quantity, "TEA:4")
  expect not passes_check("TEA:4", :set_quantity, "TEA:3")
  expect not passes_check("TEA:2", :set_quantity, "TEA:2")
  expect not passes_check("", :delete, "TEA:5")
}

test "the check refuses a dip below the picks, even if the next edit undoes it" {
  edits = ["TEA:2", "TEA:4"].map(word => Edit {
    action: :set_quantity,
    index: 0,
    goods: line(word).goods,
  })

  expect Amendment.checked(order_of("TEA:5/3"), order_of("TEA:4"), edits) is none
}

// The model tries every way to keep or remove each line, and calls none of the writer's code.
data Score { refusals: Int, records: Int }

fn Score.plus(self, other: Score) -> Score {
  Score { refusals: @refusals + other.refusals, records: @records + other.records }
}

fn inside(entry: Entry) -> List<Entry> {
  units = entry.components else return []
  units.map(head => Entry { head, components: none })
}

fn picks_on(entry: Entry) -> Int {
  if entry.components is none { entry.head.picked() } else { 0 }
}

fn best_score(current: [Entry], requested: [Entry]) -> Score {
  first = current.first()
    else return Score { refusals: 0, records: requested.sum(entry => 1 + inside(entry).size) }

  removal = Score { refusals: if picks_on(first) > 0 { 1 } else { 0 }, records: 1 }
  var scores: List<Score> = [
    removal.plus(best_score(inside(first), [])).plus(best_score(current[1..], requested)),
  ]
  for at, wanted in requested {
    if wanted.head.name != first.head.name { continue }
    if (wanted.components is none) != (first.components is none) { continue }
    head = Score {
      refusals: if wanted.head.quantity < picks_on(first) { 1 } else { 0 },
      records: if wanted.head.quantity == first.head.quantity { 0 } else { 1 },
    }

    var others = copy requested
    _ = others.remove(at)
    scores.push(
      head.plus(best_score(inside(first), inside(wanted))).plus(best_score(current[1..], others))
    )
  }

  scores.min_by(score => (score.refusals, score.records)) else panic("removal is always a choice")
}

fn expect_best(current: [Entry], requested: [Entry]) {
  best = best_score(current, requested)
  match decide(generated_order(current, true), generated_order(requested, false)) {
    :accepted(amendment) => expect best == Score { refusals: 0, records: amendment.edits.size }
    :partial(_) | :no_nearest(_) => panic("only `decide_nearest` looks for a nearest order")
    :refused(refusals) => expect refusals.size == best.refusals
  }
}

test "it refuses as little and edits as little as trying every match does" (
  current: Entries,
  requested: Entries,
) {
  expect_best(current, requested)
}

// Unrelated orders are mostly refused, so this one asks for the same lines with new quantities.
test "and so it does when the request is close to the order" (
  current: Entries,
  quantities: List<Few>,
) {
  var requested = current.reversed(), left = copy quantities
  for edit entry in requested {
    if left.pop() is some(quantity) { entry.head.quantity = quantity }
    if edit entry.components is some(units) {
      for edit unit in units {
        if left.pop() is some(quantity) { unit.quantity = quantity }
      }
    }
  }

  expect_best(current, requested)
}

fn nearest_decision(current: Str, requested: Str) -> Decision {
  decide_nearest(order_of(current), order_of(requested))
}

// The same changes are refused as when no nearest order is looked for.
fn expect_no_nearest(current: Str, requested: Str) {
  expect decision(current, requested) is :refused(refusals)
    and nearest_decision(current, requested) == :no_nearest(refusals)
}

test "a request that would be refused gets the nearest order" {
  expect nearest_decision("TEA:5/3 JAM:1 TV:1", "TEA:2 JAM:4") is :partial(partial)
    and partial.amendment.final.lines == lines("TEA:3/3 JAM:4")
    and partial.amendment.edits.size == 3
    and returns_text(partial.returns, partial.amendment.final.lines) == "TEA:1"
}

test "the nearest order's lines aren't matched afresh, though that would save a record" {
  expect nearest_decision("A:5/1 A:3/1", "A:4") is :partial(partial)
    and partial.amendment.final.lines == lines("A:3/1 A:1/1")
}

test "a nearest order may have 999 lines, and the request is refused if it would have more" {
  expect nearest_decision("TEA:5/3", "JAM:1 ".repeat(998)) is :partial(partial)
    and partial.amendment.final.lines.size == 999
  too_many = "JAM:1 ".repeat(999)
  expect_no_nearest("TEA:5/3", too_many)
}

test "so is one with too many units on a line, but not for a pair that wasn't made" {
  current = "*K:1 +M:700000/700000"
  requested = "*K:1 +M:500000 +M:500000"
  expect_no_nearest(current, requested)
  expect nearest_decision("{current} +N:1/1", "{requested} *K:1 +M:700000") is :partial(_)
}
