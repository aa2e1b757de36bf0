import graph
import random

fn partners(gains: Gains, width: Size) -> List<Int?> {
  best(gains, width).rows.map(place => place.partner)
}

test "an earlier row gives up its favorite if that gains more in all" {
  expect partners([[5, 4], [5, 1]], 2) == [1, 0]
  expect partners([[5], [7], [6]], 1) == [none, 0, none]
  expect partners([[0, u32.max_value()], [u32.max_value(), 0]], 2) == [1, 0]
  expect partners([[gain_limit - 1, gain_limit - 2], [gain_limit - 1, 0]], 2) == [1, 0]
}

test "as many pairs are made as can be, even if they gain nothing" {
  expect partners([[0, 0, 0], [0, 0, 0]], 3).count(partner => partner is not none) == 2
  expect partners([[0, 0], [0, 0], [0, 0]], 2).count(partner => partner is not none) == 2
}

test "there may be no rows or no columns" {
  expect partners([], 2) == []
  expect partners([[], []], 0) == [none, none]
}

type Side = Int where 1 <= it <= 40

test "it gains as much as the graph library's assignment" (
  height: Side,
  width: Side,
  spread: Side,
  seed: u64,
) {
  var rng = random.new(seed)
  gains = List.filled_by(height, _ => List.filled_by(width, _ => Gain(rng.below(spread))))
  costs = gains.flat_map(row => row.map(gained => u32(spread - gained)))

  var difference = 0
  for row, partner in partners(gains, width) {
    if partner is some(column) { difference += gains[row][column] }
  }

  for row, partner in graph.min_cost_assignment(height, width, costs) {
    if partner is some(column) { difference -= gains[row][column] }
  }

  expect difference == 0
}
