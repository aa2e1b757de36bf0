import ./order { Action }
import ./samples { line, lines, order_of }

fn decision(current: Str, requested: Str) -> Decision {
  decide(order_of(current), order_of(requested))
}

test "an amendment keeps the picks of the lines that it changes" {
  expect decision("TEA:5/3 JAM:1 *KIT:1 +MUG:2/2", "OAT:1 TEA:3 *KIT:2 +MUG:4 +LID:1")
      is :accepted(amendment)
    and amendment.final.lines == lines("OAT:1 TEA:3/3 *KIT:2 +MUG:4/2 +LID:1")
    and amendment.edits.size == 6
}

test "an unchanged order gets no edits, in whatever sequence it's listed" {
  requested = each("TEA:5 *KIT:1 +MUG:2 +LID:1", "*KIT:1 +LID:1 +MUG:2 TEA:5")
  expect decision("TEA:5/3 *KIT:1 +MUG:2/2 +LID:1", requested) is :accepted(amendment)
    and amendment.edits.is_empty()
}

test "every change that would cancel picks is listed" {
  expect decision("JAM:1 TEA:5/3 *KIT:1 +LID:1 +MUG:2/1", "OAT:1 FIG:1 TEA:2") is :refused(refusals)
    and refusals == [Refusal { index: 1, wanted: 2 }, Refusal { index: 4, wanted: none }]
}

test "picks don't pass from one line to another" {
  expect decision("TEA:2/2 TEA:3/3", "TEA:5") is :refused(_)
  expect decision("TEA:4/4", "TEA:2 TEA:2") is :refused(_)
  expect decision("*KIT:1 +MUG:1/1", each("MUG:1", "*BOX:1 +MUG:1")) is :refused(_)
}

test "a full order can be replaced by another" {
  expect decision("TEA:1 ".repeat(999), "JAM:1 ".repeat(999)) is :accepted(amendment)
    and amendment.edits.size == 1998
}

fn passes_check(requested: Str, action: Action, word: Str) -> Bool {
  edits = [Edit { action, index: 0, goods: line(word).goods }]
  Amendment.checked(order_of("TEA:5/3"), order_of(requested), edits) is not none
}

test "the check refuses edits that are unsafe or give other goods" {
  expect passes_check("TEA:4", :set_quantity, "TEA:4")
  expect not passes_check("TEA:4", :set_quantity, "TEA:3")
  expect not passes_check("TEA:2", :set_quantity, "TEA:2")
  expect not passes_check("", :delete, "TEA:5")
}
