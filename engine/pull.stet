// Finds the pieces whose loops may be strong enough to keep up a lean by themselves.
//
// An edge passes on at most its pull's share of any lean. So if the edges that feed each message
// around a piece's loops pull less than 1 in all, an old lean dies away as the messages go round.

import ./graph { Edge, Survey }

const strong_pull = 0.99

// Pulls that add up to just `strong_pull` have to count, whichever way their sum is rounded.
const pull_margin = 1e-12

// Returns (largest - smallest) / (largest + smallest) of an edge's weights, or 1 if one is zero.
fn pull_of(edge: Edge) -> F64 {
  var smallest = edge.weights[0], largest = edge.weights[0]
  for weight in edge.weights {
    if weight.is_below(smallest) { smallest = weight }
    if largest.is_below(weight) { largest = weight }
  }

  if smallest.is_zero() { return 1.0 }
  ratio = smallest.divided_by(largest).to_float()
  (1.0 - ratio) / (1.0 + ratio)
}

// The sum and the smallest of some pulls.
type Tally { total: F64 = 0.0, smallest: F64 = 1.0 }

// The pulls of one node's edges that aren't on branches. The second half of `tallies` has one for
// each edge. Before that, position i covers positions 2i and 2i + 1, so position 1 covers them all.
// That makes a change quick at a hub, and unlike a running total, it can't drift.
type NodePulls { tallies: List<Tally> }

fn NodePulls.set(edit self, place: Size, pull: F64) {
  var at = @tallies.size / 2 + place
  @tallies[at] = Tally { total: pull, smallest: pull }
  while at > 1 {
    at /= 2
    (left, right) = (@tallies[2 * at], @tallies[2 * at + 1])
    @tallies[at] = Tally {
      total: left.total + right.total,
      smallest: min(left.smallest, right.smallest),
    }
  }
}

// Whether the pulls add up to `strong_pull` without the smallest of them.
fn NodePulls.is_strong(self) -> Bool {
  @tallies[1].total - @tallies[1].smallest >= strong_pull - pull_margin
}

pub type Pulls {
  nodes: List<NodePulls>,
  // Where each edge is among its first and its second node's pulls, or none if it's on a branch.
  places: List<(Size, Size)?>,
  pub readonly strong_nodes: List<Size>,  // How many each piece has.
}

pub fn Pulls.new(survey: Survey, edges: [Edge]) -> Pulls {
  var counts = List<Size>.filled(survey.pieces.of_node.size, 0)
  var places = List<(Size, Size)?>.filled(edges.size, none)
  for route in survey.routes {
    if route.is_on_branch or route.sender != edges[route.edge].first { continue }
    places[route.edge] = (counts[route.sender], counts[route.receiver])
    counts[route.sender] += 1
    counts[route.receiver] += 1
  }

  var pulls = Pulls {
    nodes: counts.map(count => NodePulls { tallies: List.filled(2 * count, Tally {}) }),
    places,
    strong_nodes: List<Size>.filled(survey.pieces.count, 0),
  }

  for number, edge in edges { pulls.set(number, edge, survey.pieces.of_node[edge.first]) }
  pulls
}

// Takes in the table that an edge has now.
pub fn Pulls.set(edit self, number: Size, edge: Edge, piece: Size) {
  claim @strong_nodes.size == old @strong_nodes.size and every other, count in @strong_nodes {
    other == piece or count == (old @strong_nodes)[other]
  }

  (first, second) = @places[number] else return
  pull = pull_of(edge)
  for (node, place) in [(edge.first, first), (edge.second, second)] {
    was_strong = @nodes[node].is_strong()
    @nodes[node].set(place, pull)
    @strong_nodes[piece] += Int(@nodes[node].is_strong()) - Int(was_strong)
  }
}

// A piece is strong if any of its nodes is.
pub fn Pulls.is_strong(self, piece: Size) -> Bool { @strong_nodes[piece] > 0 }
