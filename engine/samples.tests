// Inputs that several of the engine's tests use.

import random { Rng }
import ./agenda { Change }
import ./removal { Shape }
import ./weight { Weight }

pub fn as_weight(number: F64) -> Weight {
  Weight.of(number) else panic("the test's number is a weight")
}

pub fn as_weights(numbers: [F64]) -> List<Weight> { numbers.map(number => as_weight(number)) }

// With so few sizes of change, ties are common.
pub table Level | change: Change {
  nothing       | 0.0
  small         | 1e-16
  large         | 3.0
  infinite      | F64.infinity()
}

pub fn shape_of(take state_counts: List<Size>, pairs: [(Size, Size)]) -> Shape {
  var neighbors = List.filled(state_counts.size, List<Size>())
  for (first, second) in pairs {
    neighbors[first].push(second)
    neighbors[second].push(first)
  }

  Shape { state_counts, neighbors }
}

pub fn all_pairs(node_count: Size) -> List<(Size, Size)> {
  var pairs = List<(Size, Size)>()
  for first in 0..node_count {
    for second in 0..first { pairs.push((first, second)) }
  }

  pairs
}

// Returns two-state nodes of which every two are tied.
pub fn complete_shape(node_count: Size) -> Shape {
  shape_of(List<Size>.filled(node_count, 2), all_pairs(node_count))
}

// Returns a shape of any density. It has at least two nodes, and each has at least two states.
pub fn random_shape(edit rng: Rng, max_nodes: Size, max_states: Size) -> Shape {
  (count, density) = (2 + rng.below(max_nodes - 1), rng.float())
  var pairs = List<(Size, Size)>()
  for pair in all_pairs(count) {
    if rng.chance(density) { pairs.push(pair) }
  }

  shape_of(List<Size>.filled_by(count, _ => 2 + rng.below(max_states - 1)), pairs)
}
