import random { Rng }
import ./samples { as_weight }

const state_counts: List<Size> = [2, 3, 1, 4]

// Returns a table over some of the nodes, in any order. Its weights are small whole numbers, so
// that nothing is rounded.
fn random_table(edit rng: Rng) -> Table {
  var axes = List.filled_by(4, node => Axis { node, state_count: state_counts[node] })
  rng.shuffle(edit axes)
  axes.truncate(rng.below(5))
  var size = 1
  for axis in axes { size *= axis.state_count }
  Table.new(axes, List.filled_by(size, _ => as_weight(F64(rng.below(9)))))
}

fn combinations() -> List<List<Size>> {
  List.filled_by(24, number => [number % 2, number / 2 % 3, 0, number / 6])
}

test "the first axis changes fastest" {
  axes: List<Axis> = [Axis { node: 1, state_count: 3 }, Axis { node: 0, state_count: 2 }]
  counting = Table.new(axes, List.filled_by(6, at => as_weight(F64(at))))
  expect counting.at([0, 2]) == as_weight(2.0) and counting.at([1, 0]) == as_weight(3.0)
}

test "a product multiplies the weights of each combination" (seed: u32) {
  var rng = random.new(seed)
  (first, second) = (random_table(edit rng), random_table(edit rng))
  product = first.times(second)
  for states in combinations() {
    expect product.at(states) == first.at(states).times(second.at(states))
  }

  expect Table.one().times(first) == first and first.times(Table.one()) == first
}

test "summing onto a table adds up the combinations that it can't tell apart" (seed: u32) {
  var rng = random.new(seed)
  (full, kept) = (random_table(edit rng), random_table(edit rng))
  summed = full.summed_onto(kept)
  expect summed.axes == full.axes.filter(axis => kept.axes.has(axis))
  is_summed = List.filled_by(4, node => full.stride(node) > 0 and kept.stride(node) == 0)
  for states in combinations() {
    terms = combinations()
      .filter(other => every node in 0..4 { is_summed[node] or other[node] == states[node] })
    expect summed.at(states) == weight.sum(terms.map(other => full.at(other)))
  }
}
