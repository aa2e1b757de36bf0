import ./samples { order_of, plan_text }

fn plan_of(current: Str, requested: Str) -> Text {
  plan_text(best_plan(order_of(current), order_of(requested)))
}

test "lines stay where they are, and a new one follows its neighbor in the request" {
  expect plan_of("A:1 B:1 C:1", "X:1 C:2 Y:1 Z:1 A:1") == "+X:1 A:1>1 -B:1 C:1>2 +Y:1 +Z:1"
  expect plan_of("", "A:1 *K:1 +M:1") == "+A:1 +K:1 +M:1"
  expect plan_of("A:1 *K:1 +M:1", "") == "-A:1 -K:1 -M:1"
}

test "of two lines with one SKU, the picked one is kept" {
  expect plan_of("A:1 A:2/1", "A:1") == "-A:1 A:2>1"
  expect plan_of("A:2/1 A:1", "A:1") == "A:2>1 -A:1"
}

test "an identical line gives way if a picked one needs its place" {
  expect plan_of("A:5/1 A:6/4", "A:5 A:1") == "A:5>1 A:6>5"
}

test "otherwise identical lines are left alone" {
  expect plan_of("A:1 A:2 A:3", "A:2 A:3") == "-A:1 A:2>2 A:3>3"
}

test "a component is matched only within its own bundle" {
  expect plan_of("*K:1 +M:1 *J:1", "*K:1 *J:1 +M:1") == "K:1>1 -M:1 J:1>1 +M:1"
  expect plan_of("*K:1 +M:1", "K:1 M:1") == "+K:1 +M:1 -K:1 -M:1"
}

test "two bundles with one SKU are told apart by their components" {
  expect plan_of("*K:1 +M:1/1 *K:1 +L:1", "*K:1 +L:1 *K:2 +M:2") == "K:1>2 M:1>2 K:1>1 L:1>1"
}
