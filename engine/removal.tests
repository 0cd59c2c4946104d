import random
import ./samples { random_shape }

// Counts every node's ties afresh for each choice.
fn slow_order(shape: Shape) -> List<Size> {
  var ties = shape.neighbors.map(own => Set.of(own)), order = List<Size>()
  var left = List<Size>.filled_by(ties.size - 1, at => at + 1)
  while left.min_by(node => slow_rank(shape, ties, node)) is some(node) {
    others = ties[node].keys()
    for other in others {
      ties[other].extend(others)
      ties[other].retain(each => each != node and each != other)
    }

    order.push(node)
    left = left.filter(other => other != node)
  }

  order + [0]
}

fn slow_rank(shape: Shape, ties: [Set<Size>], node: Size) -> (Int, Int) {
  var pairs = 0, states = 0
  for a in ties[node] {
    states += shape.state_counts[a]
    for b in ties[node] {
      if a < b and not ties[a].has(b) { pairs += shape.state_counts[a] * shape.state_counts[b] }
    }
  }

  (pairs, states)
}

test "each node that's removed ties the fewest new pairs of states together" (seed: u32) {
  var rng = random.new(seed)
  shape = random_shape(edit rng, max_nodes: 13, max_states: 4)
  expect fewest_new_ties(shape, Int.max_value()) == slow_order(shape)
}
