import ./samples { lines, order_of }

test "lines that no warehouse could hold aren't an order" {
  expect order_of("+MUG:1") fails :orphan(0)
  expect order_of("*KIT:1 TEA:1 +MUG:1") fails :orphan(2)
  expect order_of("JAM:1 TEA:2/3") fails :overpicked(1)
  expect order_of("TEA:1 ".repeat(1000)) fails :too_long
  expect order_of("TEA:1 ".repeat(999)).lines.size == 999
}

test "the sequence of lines, and what's picked, make no difference to the goods" {
  one = order_of("TEA:1 TEA:2/2 *KIT:1 +MUG:1 +LID:1 *KIT:1 +MUG:2")
  expect one.has_same_goods(order_of("*KIT:1 +MUG:2/1 TEA:2 *KIT:1 +LID:1 +MUG:1 TEA:1"))
  expect one.picked_units() == 2
}

test "any other difference does" {
  other = each(
    "TEA:2 *KIT:1 +MUG:1 *BOX:1",
    "JAM:1 *KIT:1 +MUG:1 *BOX:1",
    "*TEA:1 *KIT:1 +MUG:1 *BOX:1",
    "TEA:1 TEA:1 *KIT:1 +MUG:1 *BOX:1",
    "TEA:1 *KIT:2 +MUG:1 *BOX:1",
    "TEA:1 *KIT:1 +MUG:2 *BOX:1",
    "TEA:1 *KIT:1 *BOX:1 +MUG:1",
    "TEA:1 *KIT:1 MUG:1 *BOX:1",
    "",
  )
  expect not order_of("TEA:1 *KIT:1 +MUG:1 *BOX:1").has_same_goods(order_of(other))
}
