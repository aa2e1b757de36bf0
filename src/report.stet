// Words the comparisons for people: each order's records or refused changes, and how the two
// writers did.
import ./amendment { Refusal }
import ./comparison { Batch, Comparison, Trial }
import ./nearest { Return }
import ./order { Goods, Group, Order, max_lines, max_quantity }

type Status = amended | unchanged | partial | refused

fn status(compared: Comparison) -> Status {
  match compared.decision {
    :accepted(accepted) => if accepted.edits.is_empty() { :unchanged } else { :amended }
    :partial(_) => :partial
    :refused(_) | :no_nearest(_) => :refused
  }
}

pub fn text(batch: Batch) -> Text {
  comparisons = batch.comparisons
  var output = ""
  for compared in comparisons {
    output.add("Order {compared.request.id}: {status(compared).name}\n")
    for line in details(compared) { output.add("  {line}\n") }
    output.add("\n")
  }

  possible = Status.all.filter(counted => counted != :partial or batch.mode == :nearest)
  totals = possible.map(counted => {
    "{comparisons.count(compared => status(compared) == counted)} {counted.name}"
  })

  output + "{count_text(comparisons.size, "order")}: {totals.join(", ")}\n"
}

fn details(compared: Comparison) -> List<Text> {
  var lines = match compared.decision {
    :accepted(_) => copy compared.new_writer.records
    :partial(partial) =>
      compared.new_writer.records + returns_text(partial.returns, partial.amendment.final)
    :refused(refusals) | :no_nearest(refusals) =>
      refusals.map(refusal => refusal_text(compared.request.current, refusal))
  }

  if compared.decision is :no_nearest(_) {
    lines.push("No nearest order: it would pass {max_lines} lines, or {max_quantity} on a line")
  }

  lines.push("New writer: {trial_text(compared.new_writer)}")
  lines.push("Old writer: {trial_text(compared.old_writer)}")
  lines.append(final_orders(compared.new_writer.final, compared.old_writer.final))
  lines
}

fn returns_text(returns: [Return], amended: Order) -> List<Text> {
  if returns.is_empty() { return ["Nothing to come back"] }
  returns.map(back => {
    place = if back.bundle_line is some(index) { " from {bundle_text(amended, index)}" } else { "" }
    "To come back: {back.sku} x{back.units}{place}"
  })
}

fn bundle_text(amended: Order, index: Int) -> Text {
  sku = amended.lines[index].goods.sku
  if amended.count_lines(sku, :bundle) == 1 { return "bundle {sku}" }
  "bundle {sku} at line {index + 1} of the amended order"
}

fn refusal_text(current: Order, refusal: Refusal) -> Text {
  line = current.lines[refusal.index]
  var name = copy line.goods.sku
  if line.goods.kind == :component {
    bundle = current.lines[..refusal.index].last_where(above => above.goods.kind == :bundle)
      else panic("an order has no orphans")
    name.add(" in bundle {bundle.goods.sku}")
  }

  change = if refusal.wanted is some(wanted) { "lowered to {wanted}" } else { "removed" }
  "Line {refusal.index + 1}, {name}: can't be {change}, with {line.picked} of {line.goods.quantity} picked"
}

fn trial_text(trial: Trial) -> Text {
  "{count_text(trial.records.size, "record")}, "
    + "{count_text(trial.canceled_picks, "picked unit")} canceled"
}

fn final_orders(by_new: Order, by_old: Order) -> List<Text> {
  if by_new.has_same_goods(by_old) { return ["Final orders: the same items and quantities"] }

  var lines: List<Text> = ["Final orders: different"]
  for group in only_in(by_new, by_old) {
    lines.push("  Only with the new writer: {group_text(group)}")
  }

  for group in only_in(by_old, by_new) {
    lines.push("  Only with the old writer: {group_text(group)}")
  }

  lines
}

// A group that's in both orders cancels out once for each time that it's in `other`.
fn only_in(one: Order, other: Order) -> List<Group> {
  var left = one.contents()
  for group in other.contents() {
    if left.find(group) is some(at) { _ = left.remove(at) }
  }

  left
}

fn group_text(group: Group) -> Text {
  if group.head.kind == :item { return goods_text(group.head) }
  "{goods_text(group.head)} ({group.components.map(goods => goods_text(goods)).join(", ")})"
}

fn goods_text(goods: Goods) -> Text { "{goods.sku} x{goods.quantity}" }

// Scripts read these numbers, so this can't be `with_noun`, which puts commas in thousands.
fn count_text(count: Int, noun: Str) -> Text { "{count} {noun}{if count == 1 { "" } else { "s" }}" }
