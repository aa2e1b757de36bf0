import ./samples { line }

fn steps(plan: [Change]) -> List<Text> {
  edits_for(plan)
    .map(step => "{step.action.name} {step.index} {step.goods.sku}:{step.goods.quantity}")
}

test "positions allow for the lines that came and went above" {
  plan: List<Change> = [
    :removed(line("OAT:1")),
    :added(line("JAM:1").goods),
    :added(line("FIG:1").goods),
    :kept(line("TEA:5/3"), line("TEA:4").goods),
    :removed(line("RYE:1")),
    :kept(line("NUT:1"), line("NUT:1").goods),
  ]
  expect steps(plan) == [
    "delete 2 RYE:1",
    "delete 0 OAT:1",
    "insert 0 JAM:1",
    "insert 1 FIG:1",
    "set_quantity 2 TEA:4",
  ]
}

test "a bundle leaves after its components and arrives before them" {
  plan: List<Change> = [
    :added(line("*BOX:1").goods),
    :added(line("+LID:1").goods),
    :removed(line("*KIT:1")),
    :removed(line("+MUG:2")),
  ]
  expect steps(plan) == ["delete 1 MUG:2", "delete 0 KIT:1", "insert 0 BOX:1", "insert 1 LID:1"]
}
