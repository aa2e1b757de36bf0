// These tests call the real Python, except where `answer_next` stands in for it.
import ./legacy { FinalOrder }
import ./samples { Entries, generated_order, lines, order_of, picked_units }

fn compare(current: Str, requested: Str, mode: Mode = :exact) -> Comparison {
  request = Request { id: "A1", current: order_of(current), requested: order_of(requested) }
  Comparison.of(request, mode)
}

// A batch of like orders, for the cost of comparing one.
pub fn repeated_batch(request: Request, mode: Mode, orders: Size) -> Batch {
  Batch { mode, comparisons: List.filled(orders, Comparison.of(request, mode)) }
}

test "both writers reach the requested goods, and only the new one keeps the picks" {
  both = compare("TEA:5/3 *KIT:1 +MUG:2/1", "JAM:1 TEA:4 *KIT:1 +MUG:2")
  expect both.new_writer == Trial {
    records: [
      "A1          0001I001LJAM                 000001",
      "A1          0002Q002LTEA                 000004",
    ],
    final: order_of("JAM:1 TEA:4/3 *KIT:1 +MUG:2/1"),
    canceled_picks: 0,
  }

  expect both.old_writer.final == order_of("JAM:1 TEA:4 *KIT:1 +MUG:2")
  expect both.old_writer.records.size == 7 and both.old_writer.canceled_picks == 4
}

test "a refused order stays as it was, where the old writer would have gone ahead" {
  both = compare("TEA:5/3", "TEA:2 JAM:1")
  expect both.new_writer == Trial { records: [], final: order_of("TEA:5/3"), canceled_picks: 0 }
  expect both.old_writer.final == order_of("TEA:2 JAM:1") and both.old_writer.canceled_picks == 3
}

test "the old reader agrees on any request" (
  current: Entries,
  requested: Entries,
  has_picks: Bool,
) {
  request = Request {
    id: "A1",
    current: generated_order(current, has_picks),
    requested: generated_order(requested, false),
  }

  both = Comparison.of(request, :exact)
  expect picked_units(both.new_writer.final) == picked_units(request.current)
  expect both.old_writer.canceled_picks == picked_units(request.current)
  expect both.new_writer.final.has_same_goods(both.old_writer.final)
    == (both.decision is :accepted(_))
}

test "a reader that does anything else stops the amendment" {
  Legacy.apply.answer_next(
    each(
      :ok(:applied(FinalOrder { lines: lines("TEA:5/3"), canceled_picks: 0 })),
      :ok(:applied(FinalOrder { lines: lines("TEA:4"), canceled_picks: 0 })),
      :ok(:applied(FinalOrder { lines: lines("TEA:4/3"), canceled_picks: 1 })),
      :ok(:applied(FinalOrder { lines: lines("+TEA:4/3"), canceled_picks: 0 })),
      :ok(:rejected("record 1: it's out of sequence")),
      :timed_out,
    )
  )
  expect compare("TEA:5/3", "TEA:4") fails ComparisonFailed { id: "A1", .. }
}

test "so does an old writer that gives other goods, or no answer" {
  Legacy.write.answer_next(each(:ok([]), :ok(["nonsense"]), :timed_out))
  expect compare("TEA:5/3", "TEA:4") fails ComparisonFailed { id: "A1", .. }
}

test "a partial order's records reach the nearest order, and the old writer's the requested one" {
  both = compare("TEA:5/3", "TEA:2 JAM:1", :nearest)
  expect both.new_writer.final == order_of("TEA:3/3 JAM:1") and both.new_writer.records.size == 2
  expect both.old_writer.final == order_of("TEA:2 JAM:1")
}

test "a reader that doesn't reach the nearest order stops a partial one" {
  Legacy.apply.answer_next(
    each(
      :ok(:applied(FinalOrder { lines: lines("TEA:5/3"), canceled_picks: 0 })),
      :ok(:applied(FinalOrder { lines: lines("TEA:2/2"), canceled_picks: 0 })),
      :ok(:applied(FinalOrder { lines: lines("TEA:3/3"), canceled_picks: 1 })),
    )
  )
  expect compare("TEA:5/3", "TEA:2", :nearest) fails ComparisonFailed { id: "A1", .. }
}
