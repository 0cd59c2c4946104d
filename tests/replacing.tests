// Replacing an edge's table in a network.

import beliefs { Ends, Network }
import random
import ./plain {
  Mix, Plain, PlainEdge, alike, are_close, chain, grid, name, random_loops, star, triangle,
}

// A chain of three that's alike at 4, after a run with n0 observed as a.
fn settled_chain() -> Network {
  var network = chain(3, alike(4.0)).network()
  network.observe("n0", "a")
  _ = network.run()
  network
}

fn expect_exact(network: Network, node: Str, probabilities: [F64]) {
  belief = network.belief(node)
  expect belief.accuracy == :exact and are_close(belief.probabilities, probabilities)
}

test "answers aren't converged until a run has caught up with a new table" {
  var network = settled_chain()
  expect_exact(network, "n2", [0.68, 0.32])
  network.set_table("n1", "n2", [[1.0, 3.0], [3.0, 1.0]])
  for node in 0..3 {
    expect network.belief(name(node)).accuracy == :approximate(:not_converged)
  }

  _ = network.run()
  expect_exact(network, "n2", [0.35, 0.65])
  expect_exact(network, "n1", [0.8, 0.2])
}

test "the rows are for the node that's named first, whichever way the edge was added" {
  edge = PlainEdge { first: 0, second: 1, rows: [[1.0, 1.0, 1.0], [1.0, 1.0, 1.0]] }
  var network = Plain { evidence: [[1.0, 0.0], [1.0, 1.0, 1.0]], edges: [edge] }.network()
  rows: List<List<F64>> = [[1.0, 4.0], [2.0, 1.0], [5.0, 1.0]]
  expect network.set_table("n0", "n1", rows) fails :wrong_table_shape(Ends {
    first: "n0",
    second: "n1",
  })

  network.set_table("n1", "n0", rows)
  _ = network.run()
  expect_exact(network, "n1", [0.125, 0.25, 0.625])
}

test "the very weights that an edge has change nothing, from either end" {
  var network = chain(2, [[1.0, 2.0], [3.0, 4.0]]).network()
  _ = network.run()
  before = copy network
  network.set_table("n0", "n1", [[1.0, 2.0], [3.0, 4.0]])
  network.set_table("n1", "n0", [[1.0, 3.0], [2.0, 4.0]])
  expect network == before
  expect_exact(network, "n0", [0.3, 0.7])
  expect network.run().updates == 0

  network.set_table("n1", "n0", [[1.0, 2.0], [3.0, 4.0]])
  _ = network.run()
  expect_exact(network, "n0", [0.4, 0.6])
}

test "the same ratios at another scale count as a change" {
  var network = settled_chain()
  network.set_table("n0", "n1", [[8.0, 2.0], [2.0, 8.0]])
  expect network.belief("n2").accuracy == :approximate(:not_converged)
  expect network.run().updates == 0
}

test "a table that's refused changes nothing" {
  var network = settled_chain()
  before = copy network
  rows = alike(2.0)
  bad = each(-1.0, F64.nan(), F64.infinity())
  expect network.set_table("n0", "n2", rows) fails :unknown_edge(Ends { first: "n0", second: "n2" })
  expect network.set_table("n2", "n0", []) fails :unknown_edge(Ends { first: "n2", second: "n0" })
  expect network.set_table("n0", "n0", rows) fails :unknown_edge(Ends { first: "n0", second: "n0" })
  expect network.set_table("n0", "w", rows) fails :unknown_node("w")
  expect network.set_table("w", "n0", rows) fails :unknown_node("w")
  expect network.set_table("n1", "n2", []) fails :wrong_table_shape(_)
  expect network.set_table("n1", "n2", [[1.0, 3.0], [3.0]]) fails :wrong_table_shape(_)
  expect network.set_table("n2", "n1", [[1.0, 3.0], [3.0, bad]]) fails :bad_table_weight(Ends {
    first: "n2",
    second: "n1",
  })

  expect network.set_table("n1", "n2", [[1.0, 3.0], [3.0, bad]]) fails :bad_table_weight(_)

  expect network == before
  expect_exact(network, "n2", [0.68, 0.32])
  expect network.run().updates == 0
}

test "just the pairs that have an edge can be given a table" (seed: u32) {
  var rng = random.new(seed)
  plain = random_loops(edit rng, :mild)
  var network = plain.network()
  for a, first in plain.evidence {
    for b, second in plain.evidence {
      ones = List.filled(first.size, List.filled(second.size, 1.0))
      if plain.neighbors(a).has(b) {
        network.set_table(name(a), name(b), ones)
      } else {
        expect network.set_table(name(a), name(b), ones) fails :unknown_edge(_)
      }
    }
  }
}

test "a later solution uses the new table, and an earlier one keeps its answers" {
  var network = triangle(alike(1.5)).network()
  network.observe("n0", "a")
  earlier = network.solve()
  network.set_table("n0", "n1", [[1.0, 1.5], [1.5, 1.0]])
  expect network.solve().belief("n1").probabilities[0].is_near(0.419355, 5e-7)
  expect earlier.belief("n1").probabilities[0].is_near(0.619048, 5e-7)
}

test "an edge keeps its place in the order" {
  var plain = star(2, alike(3.0))
  plain.edges[0].rows = alike(2.0)
  plain.evidence = [[1.0, 1.0], [1.0, 0.0], [0.0, 1.0]]
  var network = plain.network()
  network.set_table("n0", "n1", alike(3.0))
  solution = network.solve()
  expect solution.belief("n0").probabilities == [0.5, 0.5]
  expect solution.explain("n0").pushes.map(push => push.neighbor) == ["n1", "n2"]
}

test "a solution is the very one that a network built with the new tables gives" (
  seed: u32,
  mix: Mix,
) {
  var rng = random.new(seed)
  var plain = random_loops(edit rng, mix)
  var network = plain.network()
  (earlier, original) = (network.solve(), plain.network())
  for _ in 0..4 {
    _ = network.run(max_updates: rng.below(60))
    plain.change_table(edit network, edit rng, mix)
    expect network.solve() == plain.network().solve()
  }

  expect earlier == original.solve()
}

test "a small correction to a grid is cheap, and gives a new network's answer" {
  // The second grid is strong.
  (before, after) = each((1.2, 1.3), (4.0, 4.1))
  var plain = grid(100, alike(before))
  for edit weights in plain.evidence { weights = [1.0, 2.0] }
  var network = plain.network()
  first = network.run()
  network.set_table("n5050", "n5051", alike(after))
  second = network.run()
  expect second.accuracy == :approximate(:converged) and 100 * second.updates < first.updates

  for edit edge in plain.edges {
    if (edge.first, edge.second) == (5050, 5051) { edge.rows = alike(after) }
  }

  var fresh = plain.network()
  _ = fresh.run()
  for node in 0..10_000 {
    expect are_close(
      network.belief(name(node)).probabilities,
      fresh.belief(name(node)).probabilities,
      1e-6,
    )
  }
}
