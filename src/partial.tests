// Compares the nearest order with a model, which follows the rules in NOTES.md and README.md word
// for word, tries every pairing and calls none of the writer's code.
import random
import ./amendment { decide, decide_nearest }
import ./order { Line, Order }
import ./samples { Entries, blocks, drawn_order, generated_order, returns_text }

// One way for part of an order to end up. Each of the `goods` is an item or a whole bundle.
data Outcome {
  goods: List<Text> = [],
  returns: List<Text> = [],
  units_back: Int = 0,
  records: Int = 0,
  is_as_requested: Bool = true,
}

fn Outcome.plus(self, other: Outcome) -> Outcome {
  Outcome {
    goods: (@goods + other.goods).sorted(),
    returns: (@returns + other.returns).sorted(),
    units_back: @units_back + other.units_back,
    records: @records + other.records,
    is_as_requested: @is_as_requested and other.is_as_requested,
  }
}

fn without<T: Copy>(all: [T], at: Int) -> List<T> { all[..at] + all[at + 1..] }

// The fewest records that give the wanted quantities, or none if that has to cancel picks.
fn fewest_records(lines: [Line], wanted: [Int]) -> Int? {
  line = lines.first() else return wanted.size
  var counts = List<Int>()
  if line.picked == 0 and fewest_records(lines[1..], wanted) is some(rest) { counts.push(1 + rest) }
  for at, quantity in wanted {
    if quantity >= line.picked and fewest_records(lines[1..], without(wanted, at)) is some(rest) {
      counts.push(Int(quantity != line.goods.quantity) + rest)
    }
  }

  counts.min()
}

fn one_sku(sku: Str, place: Str, lines: [Line], wanted: [Int]) -> Outcome {
  if fewest_records(lines, wanted) is some(records) {
    return Outcome { goods: wanted.map(quantity => "{sku}:{quantity}"), records }
  }

  picked = lines.sum(line => Int(line.picked))
  total = max(wanted.sum(), picked)
  var quantities = lines.map(line => Int(line.goods.quantity))
  for at, line in reverse lines {
    while quantities.sum() > total and quantities[at] > line.picked { quantities[at] -= 1 }
  }

  while quantities.sum() < total { quantities[lines.size - 1] += 1 }

  var records = 0
  for at, line in lines { records += Int(quantities[at] != line.goods.quantity) }

  units_back = total - wanted.sum()
  Outcome {
    goods: quantities.filter(quantity => quantity > 0).map(quantity => "{sku}:{quantity}"),
    returns: if units_back > 0 { ["{place}{sku}:{units_back}"] } else { [] },
    units_back,
    records,
    is_as_requested: false,
  }
}

const skus: List<Text> = ["a", "b"]

fn each_sku(place: Str, lines: [Line], wanted: [Line]) -> Outcome {
  var outcome = Outcome {}
  for sku in skus {
    quantities = wanted.filter(line => line.goods.sku == sku).map(line => Int(line.goods.quantity))
    own = lines.filter(line => line.goods.sku == sku)
    outcome = outcome.plus(one_sku(sku, place, own, quantities))
  }

  outcome
}

fn bundle(head: Line, records: Int, lines: [Line], wanted: [Line]) -> Outcome {
  inner = each_sku("{head.goods.sku}.", lines, wanted)
  Outcome { ..inner, goods: [bundle_text(head, inner.goods)], records: inner.records + records }
}

fn goods_text(line: Line) -> Text { "{line.goods.sku}:{line.goods.quantity}" }

fn bundle_text(head: Line, inner: [Text]) -> Text {
  "{goods_text(head)}({inner.sorted().join(" ")})"
}

fn left_over(held: [Line]) -> Outcome {
  if held.all(line => line.picked == 0) { return Outcome { records: held.size } }
  bundle(held[0], 0, held[1..], [])
}

// Every way to pair as many of the bundles as possible.
fn pairings(current: [List<Line>], requested: [List<Line>]) -> List<Outcome> {
  if current.is_empty() {
    var inserted = Outcome {}
    for wanted in requested {
      inserted = inserted.plus(bundle(wanted[0], 1, [], wanted[1..]))
    }

    return [inserted]
  }

  held = current[0]
  var outcomes = List<Outcome>()
  if current.size > requested.size {
    outcomes.append(pairings(current[1..], requested).map(rest => rest.plus(left_over(held))))
  }

  for at, wanted in requested {
    paired = bundle(wanted[0], Int(wanted[0].goods != held[0].goods), held[1..], wanted[1..])
    outcomes.append(pairings(current[1..], without(requested, at)).map(rest => rest.plus(paired)))
  }

  outcomes
}

fn best_pairings(current: [List<Line>], requested: [List<Line>]) -> List<Outcome> {
  all = pairings(current, requested)
  best = all.map(outcome => outcome.rank()).min()
  all.filter(outcome => outcome.rank() == best)
}

fn Outcome.rank(self) -> (Bool, Int, Int) { (not @is_as_requested, @units_back, @records) }

fn loose(order: Order) -> List<Line> { order.lines.filter(line => line.goods.kind == :item) }

fn bundles(order: Order, sku: Str) -> List<List<Line>> {
  blocks(order.lines).filter(block => block[0].goods.sku == sku and block[0].goods.kind == :bundle)
}

// There's more than one if pairings tie.
fn nearest_outcomes(current: Order, requested: Order) -> List<Outcome> {
  var outcomes: List<Outcome> = [each_sku("", loose(current), loose(requested))]
  for sku in skus {
    best = best_pairings(bundles(current, sku), bundles(requested, sku))
    outcomes = outcomes.flat_map(outcome => best.map(paired => outcome.plus(paired)))
  }

  outcomes
}

fn expect_model_agrees(current: Order, requested: Order) {
  outcomes = nearest_outcomes(current, requested)
  decision = decide_nearest(current, requested)
  if outcomes[0].is_as_requested {
    expect decision is :accepted(_) and decision == decide(current, requested)
    return
  }

  :partial(partial) = decision else panic("these orders are far from the limits")
  final = partial.amendment.final
  goods = blocks(final.lines).map(block => {
    if block[0].goods.kind == :item { return goods_text(block[0]) }
    bundle_text(block[0], block[1..].map(line => goods_text(line)))
  })

  expect outcomes.has(Outcome {
    goods: goods.sorted(),
    returns: partial.returns.map(back => returns_text([back], final.lines)).sorted(),
    units_back: partial.returns.sum(back => back.units),
    records: partial.amendment.edits.size,
    is_as_requested: false,
  })

  // The same request gets no more records, and the same units are still to come back.
  expect decide_nearest(final, requested) is :partial(again)
    and again.amendment.edits.is_empty()
    and again.returns.sum(back => back.units) == partial.returns.sum(back => back.units)
}

test "the nearest order is one that trying every pairing finds, and is final" (
  current: Entries,
  requested: Entries,
) {
  expect_model_agrees(generated_order(current, true), generated_order(requested, false))
}

test "and so it is when many bundles share a SKU" (seed: u64) {
  var rng = random.new(seed)
  for _ in 0..10 {
    current = drawn_order(edit rng, true)
    expect_model_agrees(current, drawn_order(edit rng, false))
  }
}
