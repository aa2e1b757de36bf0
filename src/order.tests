import ./samples { line, lines, order_of, picked_units }

test "lines that no warehouse could hold aren't an order" {
  expect order_of("+MUG:1") fails :orphan(0)
  expect order_of("*KIT:1 TEA:1 +MUG:1") fails :orphan(2)
  expect order_of("JAM:1 TEA:2/3") fails :overpicked(1)
  expect order_of("TEA:1 ".repeat(1000)) fails :too_long
  expect order_of("TEA:1 ".repeat(999)).lines.size == 999
}

test "the sequence of lines, and what's picked, make no difference to the goods" {
  one = order_of("TEA:1 TEA:2/2 *KIT:1 +MUG:1 +LID:1 *KIT:1 +MUG:2")
  expect one.has_same_goods(order_of("*KIT:1 +MUG:2/1 TEA:2 *KIT:1 +LID:1 +MUG:1 TEA:1"))
  expect picked_units(one) == 2
}

test "any other difference does" {
  other = each(
    "TEA:2 *KIT:1 +MUG:1 *BOX:1",
    "JAM:1 *KIT:1 +MUG:1 *BOX:1",
    "*TEA:1 *KIT:1 +MUG:1 *BOX:1",
    "TEA:1 TEA:1 *KIT:1 +MUG:1 *BOX:1",
    "TEA:1 *KIT:2 +MUG:1 *BOX:1",
    "TEA:1 *KIT:1 +MUG:2 *BOX:1",
    "TEA:1 *KIT:1 *BOX:1 +MUG:1",
    "TEA:1 *KIT:1 MUG:1 *BOX:1",
    "",
  )
  expect not order_of("TEA:1 *KIT:1 +MUG:1 *BOX:1").has_same_goods(order_of(other))
}

fn loosened(current: Str, requested: Str) -> Sku? {
  order_of(current).loosened_bundle(order_of(requested))
}

test "a loosened bundle is found by counting lines, and not units or components" {
  expect loosened("*KIT:1 *KIT:1 KIT:9", "*KIT:2 KIT:1 KIT:1") == "KIT"
  expect loosened("*KIT:1 +KIT:1", "KIT:1") == "KIT"
  expect loosened("*KIT:2 KIT:1", "*KIT:1 KIT:2") is none
  expect loosened("*KIT:1", each("", "kit:1", "*BOX:1 +KIT:1")) is none
  expect loosened("*KIT:1 +MUG:1", "MUG:1") is none
}

test "of several, the one whose loose item comes first is found" {
  expect loosened("*BOX:1 *BOX:1 *KIT:1", "*BOX:1 +BOX:1 TEA:1 KIT:1 BOX:1") == "KIT"
}

fn after(action: Action, index: Size, word: Str) -> List<Line> {
  var order = order_of("TEA:5/3 JAM:1 *KIT:1 +MUG:2")
  order.apply(Edit { action, index, goods: line(word).goods })
  order.lines
}

test "safe edits are made" {
  expect after(:insert, 0, "OAT:1") == lines("OAT:1 TEA:5/3 JAM:1 *KIT:1 +MUG:2")
  expect after(:insert, 3, "+LID:1") == lines("TEA:5/3 JAM:1 *KIT:1 +LID:1 +MUG:2")
  expect after(:insert, 4, "*BOX:1") == lines("TEA:5/3 JAM:1 *KIT:1 +MUG:2 *BOX:1")
  expect after(:delete, 1, "JAM:1") == lines("TEA:5/3 *KIT:1 +MUG:2")
  expect after(:delete, 3, "+MUG:2") == lines("TEA:5/3 JAM:1 *KIT:1")
  expect after(:set_quantity, 0, "TEA:3") == lines("TEA:3/3 JAM:1 *KIT:1 +MUG:2")
}

test "unsafe edits are not" {
  expect after(:delete, 0, "TEA:5") fails :cancels_picks
  expect after(:set_quantity, 0, "TEA:2") fails :cancels_picks
  expect after(:delete, 2, "*KIT:1") fails :breaks_bundle
  expect after(:insert, 3, each("OAT:1", "*BOX:1")) fails :breaks_bundle
  expect after(:insert, each(0, 2), "+LID:1") fails :breaks_bundle
  expect after(:insert, 5, "OAT:1") fails :wrong_position
  expect after(each(:delete, :set_quantity), each(0, 4), "JAM:1") fails :wrong_position
}

test "a new quantity can't make a line another product" {
  expect after(:set_quantity, 0, each("JAM:5", "*TEA:5", "+TEA:5")) fails :wrong_position
  expect after(:set_quantity, 3, "MUG:2") fails :wrong_position
}

test "a full order takes no more lines" {
  var order = order_of("TEA:1 ".repeat(999))
  step = Edit { action: :insert, index: 0, goods: line("JAM:1").goods }
  expect order.apply(step) fails :order_is_full
}
