// These tests call the real Python.
import ./legacy { FinalOrder, Legacy }
import ./order { Goods }
import ./samples { line, lines, order_of }

test "each field is in its columns" {
  edits = [
    Edit { action: :delete, index: 998, goods: line("+ABCDEFGHIJKLMNOPQRST:999999").goods },
    Edit { action: :set_quantity, index: 0, goods: line("TEA:2").goods },
    Edit { action: :insert, index: 11, goods: line("*KIT:30").goods },
  ]
  expect encode("A1", edits) == [
    "A1          0001D999CABCDEFGHIJKLMNOPQRST999999",
    "A1          0002Q001LTEA                 000002",
    "A1          0003I012BKIT                 000030",
  ]
}

test "the old writer's records go through the old reader" {
  current = lines("TEA:5/3 *KIT:1 +MUG:2/1")
  requested = lines("*KIT:1 +MUG:2 JAM:1")
  :ok(written) = Legacy.write("A1", current, requested) else fail NoAnswer {}
  expect written.size == 6
  expect Legacy.apply("A1", current, written)
    == :ok(:applied(FinalOrder { lines: requested, canceled_picks: 4 }))
  expect Legacy.apply("A2", current, written) == :ok(:rejected("record 1: it's for another order"))
}

test "the old reader reads any id and goods" (order_id: OrderId, goods: Goods) {
  current = lines("*KIT:1")
  written = encode(order_id, [Edit { action: :insert, index: 1, goods }])
  expect Legacy.apply(order_id, current, written) is :ok(:applied(final))
    and final.lines.map(each_line => each_line.goods) == [current[0].goods, goods]
}

test "an edit is safe just when the old reader takes it and cancels no picks" {
  var order = order_of("TEA:2/2 *KIT:1 +MUG:2/1 +LID:1 *BOX:1 JAM:1")
  for action in Action.all {
    for index in 0..8 {
      for goods in lines("TEA:1 TEA:2 *KIT:1 +MUG:1 +MUG:2 +LID:1 LID:1 *BOX:1 JAM:1 JAM:2") {
        step = Edit { action, index, goods: goods.goods }
        :ok(reading) = Legacy.apply("A1", order.lines, encode("A1", [step])) else fail NoAnswer {}
        var amended = copy order
        amended.apply(step) catch _ {
          expect reading is not :applied(FinalOrder { canceled_picks: 0, .. })
          continue
        }

        expect reading == :applied(FinalOrder { lines: amended.lines, canceled_picks: 0 })
      }
    }
  }
}
