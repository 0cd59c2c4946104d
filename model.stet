// A graph as its user describes it: named nodes and states, and a table on each edge.

import ./engine/graph { Edge, joins }
import ./engine/weight { Weight, are_weights }
import ./names { Names }
import ./problem { Ends, Problem }

pub type Model {
  names: Names,
  edges: List<Edge>,
  connected: Set<(Size, Size)>,  // Each edge's two nodes, with the lower number first.
}
  claim every edge in @edges {
    @connected.has((min(edge.first, edge.second), max(edge.first, edge.second)))
  }
  claim every (low, high) in @connected { @edges.any(edge => joins(edge, low, high)) }

pub fn Model.new() -> Model { Model { names: Names.new(), edges: [], connected: Set() } }

// Adds a node. Its evidence, tables and probabilities all list its states in this order.
pub fn Model.add_node(edit self, name: Str, states: [Str]) fails Problem {
  claim succeeds == (old self).names.can_add(name, states)
  claim if succeeds { @names.has_added(name, states, before: old @names) }
  claim identical(@edges, old @edges)
  claim if fails { identical(self, old self) }

  @names.add(name, states)
}

// Whether two nodes differ and aren't connected yet, and a table has their shape and good weights.
spec fn Model.can_connect(self, first: Str, second: Str, rows: [List<F64>]) -> Bool {
  @names.find(first) is some(a)
    and @names.find(second) is some(b)
    and a != b
    and not @edges.any(edge => joins(edge, a, b))
    and is_table(rows, @names.states(a).size, @names.states(b).size)
}

internal spec fn is_table(rows: [List<F64>], height: Int, width: Int) -> Bool {
  rows.size == height and every row in rows { row.size == width and are_weights(row) }
}

// Whether `weights` has each number in `rows`, where the next row or column is this many steps on.
internal spec fn has_rows(
  weights: [Weight],
  rows: [List<F64>],
  row_step: Int,
  column_step: Int,
) -> Bool {
  every at, row in rows {
    every column, number in row {
      weights.get(at * row_step + column * column_step) is some(stored)
        and Weight.of(number) == stored
    }
  }
}

// Adds an edge. `rows[i][j]` says how well state i of `first` goes with state j of `second`. Only
// the ratios between the weights matter, and a zero forbids that pair of states.
pub fn Model.connect(edit self, first: Str, second: Str, rows: [List<F64>]) fails Problem {
  claim succeeds == (old self).can_connect(first, second, rows)
  claim if succeeds {
    @edges.last() is some(added)
      and @names.find(first) == added.first
      and @names.find(second) == added.second
      and identical(@edges, old @edges + [added])
  }

  claim identical(@names, old @names)
  claim if fails { identical(self, old self) }

  a = @names.number_of(first)
  b = @names.number_of(second)
  pair = (min(a, b), max(a, b))
  if a == b { fail :edge_to_itself(first) }
  if @connected.has(pair) { fail :repeated_edge(Ends { first, second }) }
  weights = read_table(first, second, rows, @names.states(a).size, @names.states(b).size)
  @connected.add(pair)
  @edges.push(Edge { first: a, second: b, weights })
}

// Returns the weights of a table for two nodes, one row after another.
internal fn read_table(
  first: Str,
  second: Str,
  rows: [List<F64>],
  height: Size,
  width: Size,
) -> List<Weight> fails Problem {
  claim succeeds == is_table(rows, height, width)
  claim if succeeds {
    result.size == height * width and has_rows(result, rows, width, 1)
  }

  if rows.size != height or rows.any(row => row.size != width) {
    fail :wrong_table_shape(Ends { first, second })
  }

  var weights = List<Weight>()
  for at, row in rows {
    for column, number in row {
      invariant weights.size == at * width + column and has_rows(weights, rows[..at], width, 1)
      invariant every earlier in 0..column {
        Weight.of(row[earlier]) == weights[at * width + earlier]
      }

      weights.push(Weight.of(number) else fail :bad_table_weight(Ends { first, second }))
    }
  }

  weights
}

internal fn Model.into_parts(take self) -> (Names, List<Edge>) {
  Model { names, edges, .. } = take self
  (names, edges)
}
