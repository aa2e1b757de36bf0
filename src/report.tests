import ./comparison { Request }
import ./samples { order_of }

fn report(current: Str, requested: Str) -> Text {
  text([
    Comparison.of(Request { id: "A1", current: order_of(current), requested: order_of(requested) }),
  ])
}

test "an amended order shows its records" {
  expect report("TEA:5/1", "TEA:4") == """
    Order A1: amended
      A1          0001Q001LTEA                 000004
      New writer: 1 record, 0 picked units canceled
      Old writer: 2 records, 1 picked unit canceled
      Final orders: the same items and quantities

    1 order: 1 amended, 0 unchanged, 0 refused

    """
}

test "a refused order shows each refused change, and how the final orders differ" {
  expect report(
    "JAM:1 JAM:1 TEA:5/3 *BOX:1 *KIT:1 +LID:1 +MUG:2/1",
    "JAM:1 TEA:2 *BOX:1 *KIT:1 +LID:1",
  ) == """
    Order A1: refused
      Line 3, TEA: can't be lowered to 2, with 3 of 5 picked
      Line 7, MUG in bundle KIT: can't be removed, with 1 of 2 picked
      New writer: 0 records, 0 picked units canceled
      Old writer: 12 records, 4 picked units canceled
      Final orders: different
        Only with the new writer: JAM x1
        Only with the new writer: KIT x1 (LID x1, MUG x2)
        Only with the new writer: TEA x5
        Only with the old writer: KIT x1 (LID x1)
        Only with the old writer: TEA x2

    1 order: 0 amended, 0 unchanged, 1 refused

    """
}

expect text([]) == "0 orders: 0 amended, 0 unchanged, 0 refused\n"
expect text([], allows_partial: true) == "0 orders: 0 amended, 0 unchanged, 0 partial, 0 refused\n"

test "a partial order shows its records, and then what's to come back" {
  current = order_of("TEA:5/3 *KIT:1 +MUG:2/2")
  request = Request { id: "A1", current, requested: order_of("TEA:2 *KIT:1") }
  expect text([Comparison.of(request, allows_partial: true)], allows_partial: true) == """
    Order A1: partial
      A1          0001Q001LTEA                 000003
      To come back: TEA x1
      To come back: MUG x2 from bundle KIT
      New writer: 1 record, 0 picked units canceled
      Old writer: 5 records, 5 picked units canceled
      Final orders: different
        Only with the new writer: KIT x1 (MUG x2)
        Only with the new writer: TEA x3
        Only with the old writer: KIT x1 ()
        Only with the old writer: TEA x2

    1 order: 0 amended, 0 unchanged, 1 partial, 0 refused

    """
}
