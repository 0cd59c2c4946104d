// Finds the pieces whose loops may be strong enough to keep up a lean by themselves.
//
// An edge passes on at most its pull's share of any lean. So if the edges that feed each message
// around a piece's loops pull less than 1 in all, an old lean dies away as the messages go round.

import ./graph { Edge, Survey }
import ./weight { Weight }

const strong_pull = 0.99

// Pulls that add up to just `strong_pull` have to count, whichever way their sum is rounded.
const rounding = 1e-12

// Returns (largest - smallest) / (largest + smallest) of an edge's weights, or 1 if one is zero.
fn pull_of(edge: Edge) -> F64 {
  var smallest = edge.weights[0], largest = edge.weights[0]
  for weight in edge.weights {
    if weight.is_below(smallest) { smallest = weight }
    if largest.is_below(weight) { largest = weight }
  }

  if smallest.is_zero() { return 1.0 }
  ratio = smallest.divided_by(largest).to_float()
  (1.0 - ratio) / (1.0 + ratio)
}

// Returns whether each piece is strong. It is if, at some node, the pulls of the edges that aren't
// on branches add up to `strong_pull` without the smallest of them.
pub fn find_strong_pieces(shape: Survey, edges: [Edge]) -> List<Bool> {
  node_count = shape.pieces.of_node.size
  var totals = List.filled(node_count, 0.0), smallest = List.filled(node_count, 1.0)
  for route in shape.routes {
    if route.is_on_branch { continue }
    pull = pull_of(edges[route.edge])
    totals[route.sender] += pull
    smallest[route.sender] = min(smallest[route.sender], pull)
  }

  var is_strong = List.filled(shape.pieces.count, false)
  for node, piece in shape.pieces.of_node {
    if totals[node] - smallest[node] >= strong_pull - rounding { is_strong[piece] = true }
  }

  is_strong
}
