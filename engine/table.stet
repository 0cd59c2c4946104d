// Tables that have a weight for each combination of some nodes' states.
//
// States that the model treats alike stay exactly tied here. Every weight of a product has its
// factors in the same order, and a sum doesn't depend on the order of its terms.

import ./weight { Weight }

pub data Axis { node: Size, state_count: Size }

// The first axis changes fastest in `weights`. A table is the same for every state of a node that
// it has no axis for, and a node with one state never has one.
pub type Table { axes: List<Axis>, pub readonly weights: List<Weight> }

pub fn Table.new(take axes: List<Axis>, take weights: List<Weight>) -> Table {
  axes.retain(axis => axis.state_count > 1)
  Table { axes, weights }
}

// Multiplying by this changes nothing.
pub fn Table.one() -> Table { Table { axes: [], weights: [weight.one] } }

// Returns the weight of one combination. `states` has a state for every node of the graph.
pub fn Table.at(self, states: [Size]) -> Weight {
  var position = 0
  for axis in reverse @axes { position = position * axis.state_count + states[axis.node] }
  @weights[position]
}

// Returns how far apart a node's states are in `weights`, which is 0 if it has no axis.
fn Table.stride(self, node: Size) -> Size {
  var stride = 1
  for axis in @axes {
    if axis.node == node { return stride }
    stride *= axis.state_count
  }

  0
}

// Returns the product of two tables, which has the axes of both.
pub fn Table.times(self, other: Table) -> Table {
  var axes = copy @axes
  for axis in other.axes { axes.push_unique(axis) }

  // For each of the product's combinations, where `other` has its weight.
  var positions: List<Size> = [0]
  for axis in axes {
    (stride, done) = (other.stride(axis.node), positions.size)
    positions.reserve(done * (axis.state_count - 1))
    for at in 0..done * (axis.state_count - 1) { positions.push(positions[at] + stride) }
  }

  var weights = List<Weight>()
  weights.reserve(positions.size)
  while weights.size < positions.size {
    for own in @weights {
      weights.push(own.times(other.weights[positions[weights.size]]))
    }
  }

  Table { axes, weights }
}

// What becomes of the weights of a node's states when it's removed.
pub type Combine = sum | largest

// Returns the table without a node's axis.
pub fn Table.without(take self, node: Size, combine: Combine) -> Table {
  place = @axes.find_where(axis => axis.node == node) else return self
  stride = @stride(node)
  state_count = @axes.remove(place).state_count
  var terms = List.filled(state_count, weight.zero), weights = List<Weight>()
  weights.reserve(@weights.size / state_count)
  for slab in @weights.chunks(stride * state_count) {
    for start in 0..stride {
      for state in 0..state_count { terms[state] = slab[start + state * stride] }
      weights.push(match combine {
        :sum => weight.sum(terms)
        :largest => terms[weight.find_largest(terms)]
      })
    }
  }

  Table { axes: @axes, weights }
}

// Adds up the weights along every axis that `other` doesn't have.
pub fn Table.summed_onto(take self, other: Table) -> Table {
  var rest = self
  while rest.axes.last_where(axis => not other.axes.has(axis)) is some(axis) {
    rest = rest.without(axis.node, :sum)
  }

  rest
}
