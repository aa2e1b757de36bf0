import ./matching
import ./samples { order_of, plan_text, returns_text }

fn rows_for(current: Str, requested: Str) -> List<Row> {
  draft(matching.best_plan(order_of(current), order_of(requested)))
}

fn plan_for(current: Str, requested: Str) -> Text? {
  plan_text(try plan_of(rows_for(current, requested)))
}

fn returns_for(current: Str, requested: Str) -> Text {
  rows = rows_for(current, requested)
  changes = plan_of(rows) else panic("these orders are far from the limits")
  returns_text(returns_of(rows), plan.outcome(changes))
}

test "a SKU goes no lower than its picks, and the others get their requested lines" {
  expect plan_for("TEA:5/3 JAM:1 TV:1", "TEA:2 JAM:4 JAM:1") == "TEA:5>3 +JAM:4 JAM:1>1 -TV:1"
  expect returns_for("TEA:5/3 JAM:1 TV:1", "TEA:2 JAM:4 JAM:1") == "TEA:1"
}

test "units come off from the last line up, and a line that reaches 0 is deleted" {
  expect plan_for("A:4/1 A:3/2 A:2", "A:8") == "A:4>4 A:3>3 A:2>1"
  expect plan_for("A:4/1 A:3/2 A:2", "A:4") == "A:4>2 A:3>2 -A:2"
  expect plan_for("A:2 A:4/1 A:3/2", "A:4") == "A:2>1 A:4>1 A:3>2"
  expect plan_for("A:2 A:4/1 A:3/2", each("A:3", "A:1", "")) == "-A:2 A:4>1 A:3>2"
}

test "extra units go on the last line, and not on a new one" {
  expect plan_for("A:5/4 A:1", "A:3 A:3 A:2") == "A:5>5 A:1>3"
  expect returns_for("A:5/4 A:1", "A:3 A:3 A:2") == ""
}

test "a bundle that isn't wanted keeps its quantity and only its picks" {
  current = "*KIT:3 +PEN:2/2 +TEA:6 +MUG:3/1 *BOX:1 +CUP:1 JAM:2/2"
  expect plan_for(current, "") == "KIT:3>3 PEN:2>2 -TEA:6 MUG:3>1 -BOX:1 -CUP:1 JAM:2>2"
  expect returns_for(current, "") == "KIT.PEN:2 KIT.MUG:1 JAM:2"
}

test "picks count only where they are" {
  current = "MUG:1/1 *KIT:1 +MUG:2/2 *BOX:1 +MUG:1"
  requested = "MUG:4 *KIT:2 *BOX:1 +MUG:3"
  expect plan_for(current, requested) == "MUG:1>4 KIT:1>2 MUG:2>2 BOX:1>1 MUG:1>3"
  expect returns_for(current, requested) == "KIT.MUG:2"
}

test "what's to come back is listed by its first line, even one that's deleted" {
  expect returns_for("A:1 *K:1 +C:1 +D:1/1 +C:2/2 B:3/3 A:4/4", "") == "A:4 K.C:2 K.D:1 B:3"
  expect returns_for("A:5/5 B:9/9", "B:1 B:1 A:1") == "A:4 B:7"
}

test "a line can't pass 999,999" {
  expect plan_for("A:700000/700000", "A:600000 A:399999") == "A:700000>999999"
  expect plan_for("A:700000/700000", "A:500000 A:500000") is none
}
