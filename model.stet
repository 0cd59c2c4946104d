// A graph as its user describes it: named nodes and states, and a table on each edge.

import ./engine/graph { Edge }
import ./engine/weight { Weight }
import ./names { Names }
import ./problem { Ends, Problem }

pub type Model {
  internal names: Names,
  internal edges: List<Edge>,
  connected: Set<(Size, Size)>,  // Each edge's two nodes, with the lower number first.
}

pub fn Model.new() -> Model { Model { names: Names.new(), edges: [], connected: Set() } }

// Adds a node. Its evidence, tables and probabilities all list its states in this order.
pub fn Model.add_node(edit self, name: Str, states: [Str]) fails Problem {
  claim if fails { identical(self, old self) }

  @names.add(name, states)
}

// Adds an edge. `rows[i][j]` says how well state i of `first` goes with state j of `second`. Only
// the ratios between the weights matter, and a zero forbids that pair of states.
pub fn Model.connect(edit self, first: Str, second: Str, rows: [List<F64>]) fails Problem {
  claim if fails { identical(self, old self) }

  a = @names.number_of(first)
  b = @names.number_of(second)
  pair = (min(a, b), max(a, b))
  if a == b { fail :edge_to_itself(first) }
  if @connected.has(pair) { fail :repeated_edge(Ends { first, second }) }
  if rows.size != @names.states(a).size or rows.any(row => row.size != @names.states(b).size) {
    fail :wrong_table_shape(Ends { first, second })
  }

  var weights = List<Weight>()
  for row in rows {
    for number in row {
      weights.push(Weight.of(number) else fail :bad_table_weight(Ends { first, second }))
    }
  }

  @connected.add(pair)
  @edges.push(Edge { first: a, second: b, weights })
}
