// A graph as its user describes it: named nodes and states, and a table on each edge.

import ./engine/graph { Edge }
import ./engine/weight { Weight }
import ./problem { Ends, NodeState, Problem }

internal data Node { name: Text, states: List<Text> }

pub type Model {
  internal nodes: List<Node>,
  internal edges: List<Edge>,
  node_numbers: Map<Text, Size>,
  connected: Set<(Size, Size)>,  // Each edge's two nodes, with the lower number first.
}

pub fn Model.new() -> Model {
  Model { nodes: [], edges: [], node_numbers: Map(), connected: Set() }
}

// Adds a node. Its evidence, tables and probabilities all list its states in this order.
pub fn Model.add_node(edit self, name: Str, states: [Str]) fails Problem {
  claim if fails { identical(self, old self) }

  if @node_numbers.has(name) { fail :repeated_node(name) }
  if states.is_empty() { fail :no_states(name) }
  var seen = Set<Text>()
  for state in states {
    if seen.has(state) { fail :repeated_state(NodeState { node: name, state }) }
    seen.add(state)
  }

  @node_numbers[name] = @nodes.size
  @nodes.push(Node { name, states: seen.keys() })
}

// Adds an edge. `rows[i][j]` says how well state i of `first` goes with state j of `second`. Only
// the ratios between the weights matter, and a zero forbids that pair of states.
pub fn Model.connect(edit self, first: Str, second: Str, rows: [List<F64>]) fails Problem {
  claim if fails { identical(self, old self) }

  a = @number_of(first)
  b = @number_of(second)
  pair = (min(a, b), max(a, b))
  if a == b { fail :edge_to_itself(first) }
  if @connected.has(pair) { fail :repeated_edge(Ends { first, second }) }
  if rows.size != @nodes[a].states.size or rows.any(row => row.size != @nodes[b].states.size) {
    fail :wrong_table_shape(Ends { first, second })
  }

  var weights = List<Weight>()
  for row in rows {
    for number in row {
      weights.push(Weight.of(number) else fail :bad_table_weight(Ends { first, second }))
    }
  }

  @connected.add(pair)
  @edges.push(Edge { first: a, second: b, weights })
}

internal fn Model.number_of(self, name: Str) -> Size fails Problem {
  @node_numbers.get(name) else fail :unknown_node(name)
}
