// Work that shouldn't grow with the square of a graph's size. If it did, these tests would go past
// the limit on a test's steps.

import random
import ./plain {
  Mix, Plain, agreement, alike, are_close, chain, complete, must_agree, must_differ, name,
  random_hub, star, triangle,
}

const leaves = 100_000

// With these tables, observing b rules out nothing, a state of the edge's first node, of its
// second, or of both.
const placings_of_zeros: List<List<List<F64>>> = [
  [[2.0, 1.0], [1.0, 2.0]],
  [[2.0, 0.0], [1.0, 2.0]],
  [[2.0, 1.0], [0.0, 2.0]],
  [[2.0, 0.0], [0.0, 2.0]],
]

test "clearing the evidence on every leaf of a hub takes linear time" {
  // A leaf that's seen in state b rules out the hub's state c.
  var network = star(leaves, [[1.0, 1.0], [2.0, 1.0], [1.0, 0.0]]).network()
  for leaf in 1..=leaves { network.observe(name(leaf), "b") }
  _ = network.run()
  for leaf in 1..=leaves { network.clear_evidence(name(leaf)) }
  expect network.explain("n0").pushes.all(push => push.ruled_out == [])
}

type Turnover = every_leaf | the_hub_again_and_again

test "changing evidence takes linear time in all, wherever the zeros are" {
  rows = each(placings_of_zeros)
  turnover = each(Turnover.all)

  var network = star(leaves, rows).network()
  for node in 0..=leaves { network.observe(name(node), "b") }
  _ = network.run()
  for leaf in 1..=leaves {
    node = name(if turnover is :every_leaf { leaf } else { 0 })
    network.observe(node, "a")
    network.clear_evidence(node)
  }

  expect network.run(max_updates: 0).contradictions == []
}

test "taking back every node's evidence in strong pieces takes linear time in all" {
  // It's one large piece, or many small ones.
  rows = must_agree()
  var plain = Plain { evidence: [], edges: [] }
  is_joined = each(true, false)
  for count in 0..leaves / 3 {
    plain.add(triangle(rows))
    if is_joined and count > 0 { plain.connect(3 * count - 1, 3 * count, rows) }
  }

  var network = plain.network()
  for node in 0..plain.evidence.size { network.observe(name(node), "a") }
  expect network.run().updates == 2 * plain.edges.size
  for node in 0..plain.evidence.size { network.clear_evidence(name(node)) }
  expect network.run().updates == 0
  expect network.belief("n1").probabilities == [0.5, 0.5]
}

test "replacing every table of a chain or a star takes linear time, wherever the zeros are" {
  rows = each(placings_of_zeros)
  plain = if each(true, false) { star(leaves, rows) } else { chain(leaves + 1, rows) }
  var network = plain.network()
  for node in 0..=leaves { network.observe(name(node), "b") }
  _ = network.run()
  for at, edge in plain.edges {
    (first, second) = if at % 2 == 0 {
      (edge.first, edge.second)
    } else {
      (edge.second, edge.first)
    }

    network.set_table(name(first), name(second), alike(3.0))
  }

  expect network.explain("n0").pushes.all(push => push.ruled_out == [])
  expect network.run(max_updates: 0).contradictions == []
}

test "replacing tables around a hub of many loops takes linear time, however often it turns strong" {
  var plain = star(leaves, alike(1.0))
  for leaf in 1..leaves by 2 { plain.connect(leaf, leaf + 1, alike(1.0)) }

  var network = plain.network()
  for leaf in 1..=leaves {
    network.observe(name(leaf), "a")
    network.clear_evidence(name(leaf))
    for ratio in [400.0, 1.0] { network.set_table("n0", name(leaf), alike(ratio)) }
  }

  expect network.run().updates == 0
}

test "a turn takes no longer for all the pieces that have settled, however a run is split" {
  var plain = Plain { evidence: [], edges: [] }
  for _ in 0..leaves / 3 { plain.add(triangle(must_differ())) }
  var network = plain.network()
  network.set_evidence(name(leaves / 2), [9.0, 1.0])
  expect network.run(max_updates: leaves).updates == leaves
  for _ in 0..leaves { expect network.run(max_updates: 1).updates == 1 }
}

test "a loop that never settles takes no longer for the leaves that hang from it" {
  var rng = random.new(each(0..24))
  mix = Mix.all[rng.below(3)]
  var network = random_hub(edit rng, mix, leaves: 1000).network()
  _ = network.run(max_updates: 100_000)
}

// An edge to a node with one state only weighs the states at its other end, as evidence does.
test "nodes with one state take no longer to solve for being beside a costly block" {
  (count, state_count) = each((17, 2), (11, 3), (7, 6))
  var rng = random.new(each(0..2))
  var without = complete(count, agreement(state_count, same: 1.1, different: 1.0))
  var plain = copy without
  for _ in 0..20_000 {
    // Each is joined to some of the block's nodes, and perhaps to the one before it.
    node = plain.evidence.size
    plain.evidence.push([1.0])
    for other in Set.of(List.filled_by(1 + rng.below(4), _ => rng.below(count))) {
      weights = List.filled_by(state_count, _ => 1.0 + 0.01 * (rng.float() - 0.5))
      plain.connect(node, other, [weights])
      for state, weight in weights { without.evidence[other][state] *= weight }
    }

    if node > count and rng.chance(0.3) { plain.connect(node - 1, node, [[2.0]]) }
  }

  rng.shuffle(edit plain.edges)
  (solution, expected) = (plain.network().solve(), without.network().solve())
  for node in 0..count {
    expect are_close(
      solution.belief(name(node)).probabilities,
      expected.belief(name(node)).probabilities,
    )
  }
}
