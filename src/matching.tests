import ./samples { order_of, plan_text }

fn plan_of(current: Str, requested: Str) -> Text {
  plan_text(best_plan(order_of(current), order_of(requested)))
}

test "lines stay where they are, and a new one follows its neighbor in the request" {
  expect plan_of("A:1 B:1 C:1", "X:1 C:2 Y:1 Z:1 A:1") == "+X:1 A:1>1 -B:1 C:1>2 +Y:1 +Z:1"
  expect plan_of("", "A:1 *K:1 +M:1") == "+A:1 +K:1 +M:1"
  expect plan_of("A:1 *K:1 +M:1", "") == "-A:1 -K:1 -M:1"
}

test "of two lines with one SKU, the picked one is kept" {
  expect plan_of("A:1 A:2/1", "A:1") == "-A:1 A:2>1"
  expect plan_of("A:2/1 A:1", "A:1") == "A:2>1 -A:1"
}

test "an identical line gives way if a picked one needs its place" {
  expect plan_of("A:5/1 A:6/4", "A:5 A:1") == "A:5>1 A:6>5"
}

test "otherwise identical lines are left alone" {
  expect plan_of("A:1 A:2 A:3", "A:2 A:3") == "-A:1 A:2>2 A:3>3"
}

test "a component is matched only within its own bundle" {
  expect plan_of("*K:1 +M:1 *J:1", "*K:1 *J:1 +M:1") == "K:1>1 -M:1 J:1>1 +M:1"
  expect plan_of("*K:1 +M:1", "K:1 M:1") == "+K:1 +M:1 -K:1 -M:1"
}

test "two bundles with one SKU are told apart by their components" {
  expect plan_of("*K:1 +M:1/1 *K:1 +L:1", "*K:1 +L:1 *K:2 +M:2") == "K:1>2 M:1>2 K:1>1 L:1>1"
}

fn nearest_of(current: Str, requested: Str) -> Text {
  plan_text(plan_for_nearest(order_of(current), order_of(requested)))
}

test "bundles that can't be had as requested are paired to leave the fewest units to come back" {
  current = "*K:1 +M:6/6 *K:1 +M:4/1"
  expect plan_of(current, "*K:1 +M:4") == "-K:1 -M:6 K:1>1 M:4>4"
  expect nearest_of(current, "*K:1 +M:4") == "K:1>1 M:6>4 -K:1 -M:4"
}

test "and then to take the fewest records" {
  expect nearest_of("*K:1 +M:2/2 *K:1 +P:1", "*K:1 +P:1") == "-K:1 -M:2 K:1>1 P:1>1"
  expect nearest_of("*K:1 +M:2/2 *K:2 +M:2/2", "*K:2 +M:1") == "-K:1 -M:2 K:2>2 M:2>1"
}

test "one unit to come back outweighs any number of records" {
  others = "+P:1 ".repeat(900)
  expect nearest_of("*K:1 +M:3/3 *K:1 +M:1/1 " + others, "*K:1 +M:2 " + others)
    .starts_with("K:1>1 M:3>2 +P:1")
}

test "and so it does among hundreds of millions" {
  full = "+M:999999/999999 ".repeat(400)
  requested = "*K:1 +N:2 " + "+M:999999 ".repeat(400)
  expect nearest_of("*K:2 +N:2/2 {full} *K:1 +N:2/1 {full}", requested).starts_with("K:2>1 N:2>2")
}

test "a pair is made even if it saves nothing" {
  expect nearest_of("*K:1 +M:2/2", "*K:2") == "K:1>2 -M:2"
}

test "a new line follows its neighbor as the nearest order pairs it" {
  expect nearest_of("*K:1 +M:6/6 *K:1 +M:4/1", "*K:1 +M:4 A:1") == "K:1>1 M:6>4 +A:1 -K:1 -M:4"
}

// The other pairing has nothing to come back either, but would merge two picked lines.
test "bundles that can be had as requested are, though another SKU can't" {
  expect nearest_of("A:1/1 *K:1 +M:1/1 +M:1/1 *K:2 +M:1 +M:1", "*K:1 +M:2 *K:2 +M:1 +M:1")
    == "-A:1 K:1>2 M:1>1 M:1>1 K:2>1 -M:1 M:1>2"
}
