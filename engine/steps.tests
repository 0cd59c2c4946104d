import random { Rng }
import ./samples { as_weight }
import ./table { Axis }

// Returns a table over some two-state nodes. Its weights are small whole numbers, so that nothing
// is rounded.
fn random_table(edit rng: Rng, nodes: [Size]) -> Table {
  Table.new(
    nodes.map(node => Axis { node, state_count: 2 }),
    List.filled_by(1 << nodes.size, _ => as_weight(F64(rng.below(5)))),
  )
}

// Nodes 0, 1 and 2 are each joined to both 3 and 4.
fn random_steps(edit rng: Rng) -> List<Step> {
  var steps = List.filled_by(3, node => Step {
    tables: [random_table(edit rng, [node, 3]), random_table(edit rng, [4, node])],
    inputs: [],
    removes: node,
  })

  steps.push(Step { tables: [random_table(edit rng, [3])], inputs: [0, 1, 2], removes: 3 })
  steps.push(Step { tables: [random_table(edit rng, [4])], inputs: [3], removes: 4 })
  steps
}

fn combinations() -> List<List<Size>> {
  List.filled_by(32, bits => List<Size>.filled_by(5, node => (bits >> node) & 1))
}

fn weight_of(states: [Size], steps: [Step]) -> Weight {
  var product = weight.one
  for step in steps {
    for own in step.tables { product = product.times(own.at(states)) }
  }

  product
}

test "the last result is the total weight of every combination" (seed: u32) {
  var rng = random.new(seed)
  steps = random_steps(edit rng)
  total = weight.sum(combinations().map(states => weight_of(states, steps)))
  expect gather(steps, :sum)[4].weights == [total]
}

test "what's outside a step is the total of the other steps, zeros and all" (seed: u32) {
  var rng = random.new(seed)
  steps = random_steps(edit rng)
  outsides = spread(steps, gather(steps, :sum))
  for node in 0..3 {
    others = steps[..node] + steps[node + 1..]
    for states in combinations() {
      alike = combinations().filter(other => other[node] == 0 and other[3..] == states[3..])
      expect outsides[node].at(states) == weight.sum(alike.map(other => weight_of(other, others)))
    }
  }
}

test "no combination outweighs the heaviest, however many tie with it" (seed: u32) {
  var rng = random.new(seed)
  steps = random_steps(edit rng)
  (heaviest, most) = find_heaviest(steps, [2, 2, 2, 2, 2])
  expect weight_of(heaviest, steps) == most
  for states in combinations() { expect not most.is_below(weight_of(states, steps)) }
}
