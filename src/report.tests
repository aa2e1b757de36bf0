import random
import ./comparison { Mode, Request, repeated_batch }
import ./order { Line }
import ./samples { Entries, Name, drawn_order, generated_order, order_of }

fn report(current: Str, requested: Str, mode: Mode = :exact) -> Text {
  request = Request { id: "A1", current: order_of(current), requested: order_of(requested) }
  text(Batch.of([request], mode))
}

test "an amended order shows its records" {
  expect report("TEA:5/1", "TEA:4") == """
    Order A1: amended
      A1          0001Q001LTEA                 000004
      New writer: 1 record, 0 picked units canceled
      Old writer: 2 records, 1 picked unit canceled
      Final orders: the same items and quantities

    1 order: 1 amended, 0 unchanged, 0 refused

    """
}

test "a refused order shows each refused change, and how the final orders differ" {
  expect report(
    "JAM:1 JAM:1 TEA:5/3 *BOX:1 *KIT:1 +LID:1 +MUG:2/1",
    "JAM:1 TEA:2 *BOX:1 *KIT:1 +LID:1",
  ) == """
    Order A1: refused
      Line 3, TEA: can't be lowered to 2, with 3 of 5 picked
      Line 7, MUG in bundle KIT: can't be removed, with 1 of 2 picked
      New writer: 0 records, 0 picked units canceled
      Old writer: 12 records, 4 picked units canceled
      Final orders: different
        Only with the new writer: JAM x1
        Only with the new writer: KIT x1 (LID x1, MUG x2)
        Only with the new writer: TEA x5
        Only with the old writer: KIT x1 (LID x1)
        Only with the old writer: TEA x2

    1 order: 0 amended, 0 unchanged, 1 refused

    """
}

expect text(Batch.of([], :exact)) == "0 orders: 0 amended, 0 unchanged, 0 refused\n"
expect text(Batch.of([], :nearest)) == "0 orders: 0 amended, 0 unchanged, 0 partial, 0 refused\n"

test "a partial order shows its records, and then what's to come back" {
  expect report("TEA:5/3 *KIT:1 +MUG:2/2", "TEA:2 *KIT:1", :nearest) == """
    Order A1: partial
      A1          0001Q001LTEA                 000003
      To come back: TEA x1
      To come back: MUG x2 from bundle KIT
      New writer: 1 record, 0 picked units canceled
      Old writer: 5 records, 5 picked units canceled
      Final orders: different
        Only with the new writer: KIT x1 (MUG x2)
        Only with the new writer: TEA x3
        Only with the old writer: KIT x1 ()
        Only with the old writer: TEA x2

    1 order: 0 amended, 0 unchanged, 1 partial, 0 refused

    """
}

// A bundle as someone who takes returns from it sees it. Units and picks are by SKU.
data Shelved { line: Int, head: Goods, units: Map<Text, Int>, picks: Map<Text, Int> }

fn shelved(lines: [Line]) -> List<Shelved> {
  nothing = Map.of(Name.all, sku => (Text(sku.name), 0))
  var bundles = List<Shelved>()
  for at, line in lines {
    if line.goods.kind == :bundle {
      bundles.push(Shelved { line: at + 1, head: line.goods, units: nothing, picks: nothing })
    } else if line.goods.kind == :component {
      edit bundle = bundles[bundles.size - 1]
      bundle.units.get_or_insert(line.goods.sku, 0) += line.goods.quantity
      bundle.picks.get_or_insert(line.goods.sku, 0) += line.picked
    }
  }

  bundles
}

// Does what a return's words say, and knows nothing else about it.
fn take_return(edit bundles: List<Shelved>, words: [Str]) {
  [sku, count, "from", "bundle", name, ..] = words else return
  units = count.trim_prefix("x").to_int() else panic("a return has a count")
  line = words.get(7)?.to_int()
  expect (line is not none) == (bundles.count(bundle => bundle.head.sku == name) > 1)

  edit named = bundles.first_where(bundle => {
    bundle.head.sku == name and (line is none or line == bundle.line)
  }) else panic("the return names no bundle")

  expect 0 < units <= (named.picks.get(sku) else 0)
  named.picks.get_or_insert(sku, 0) -= units
  named.units.get_or_insert(sku, 0) -= units
}

fn expect_returns_leave_request(current: Order, requested: Order) {
  batch = Batch.of([Request { id: "A1", current, requested }], :nearest)
  var bundles = shelved(batch.comparisons[0].new_writer.final.lines)
  for line in text(batch).lines() {
    if line.strip_prefix("  To come back: ") is some(back) {
      take_return(edit bundles, back.words().list())
    }
  }

  for wanted in shelved(requested.lines) {
    at = bundles.find_where(bundle => bundle.head == wanted.head and bundle.units == wanted.units)
      else panic("a requested bundle was spoiled")
    _ = bundles.remove(at)
  }

  expect bundles.all(unwanted => unwanted.units.all((_, units) => units == 0))
}

test "taking the returns from where the report says leaves just the requested components" (
  current: Entries,
  requested: Entries,
  seed: u64,
) {
  expect_returns_leave_request(generated_order(current, true), generated_order(requested, false))

  var rng = random.new(seed)
  crowded = drawn_order(edit rng, true)
  expect_returns_leave_request(crowded, drawn_order(edit rng, false))
}

// Each is a current order and its request, whose nearest order is at a limit or just past it.
table Edge       | current: Str                  | requested: Text                             | is_past: Bool {
  most_lines     | "TEA:5/3"                     | "JAM:1 ".repeat(998)                        | false
  too_many_lines | "TEA:5/3"                     | "JAM:1 ".repeat(999)                        | true
  most_units     | "TEA:2/1 TEA:2/1 TEA:2/1"     | "TEA:999999 TEA:4"                          | false
  too_many_units | "TEA:2/1 TEA:2/1 TEA:2/1"     | "TEA:999999 TEA:9"                          | true
  in_a_bundle    | "*K:1 +M:700000/700000"       | "*K:1 +M:500000 +M:500000"                  | true
  both_limits    | "M:700000/700000 A:1/1 B:1/1" | "M:500000 M:500000 " + "JAM:1 ".repeat(997) | true
}

test "whichever limit it met, a refusal under --nearest says so right after its refused changes" {
  edge = each(Edge.all)
  mode = each(Mode.all)
  request = Request {
    id: "A1",
    current: order_of(edge.current),
    requested: order_of(edge.requested),
  }

  batch = Batch.of([request], mode)
  lines = text(batch).lines()
  no_nearest = "  No nearest order: it would pass 999 lines, or 999999 on a line"
  is_explained = mode == :nearest and edge.is_past
  expect lines.count(line => line == no_nearest) == Int(is_explained)
  if is_explained {
    expect batch.comparisons[0].decision is :no_nearest(refusals)
      and lines[1 + refusals.size] == no_nearest
  }
}

test "thousands of orders or records have no separator" {
  request = Request { id: "A1", current: order_of("TEA:1"), requested: order_of("TEA:2") }
  expect text(repeated_batch(request, :exact, 1200))
    .ends_with("\n1200 orders: 1200 amended, 0 unchanged, 0 refused\n")

  replaced = report("TEA:1 ".repeat(500), "JAM:1 ".repeat(500))
  expect replaced.contains("New writer: 1000 records,")
  expect replaced.contains("Old writer: 1000 records,")
}

type Thousands = Int where 1000 <= it <= 300_000

test "whatever the sizes, no number in the report has a separator" (units: Thousands, mode: Mode) {
  held = "TEA:{3 * units}/{2 * units}"
  current = order_of("{held} *KIT:{units} +{held}")
  request = Request { id: "A1", current, requested: order_of("TEA:{units} *KIT:{units}") }
  orders = 1 + units % 2000
  shown = text(repeated_batch(request, mode, orders))
  for at in 1..shown.size - 1 {
    if shown[at] == ',' {
      expect not (shown[at - 1].is_digit() and shown[at + 1].is_digit())
    }
  }

  expect shown.contains(" {4 * units} picked units canceled") and shown.contains("\n{orders} order")
}
