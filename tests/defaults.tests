// Checks what `run` does when it's given no tolerance or limit.

import beliefs { Network }
import random
import ./plain {
  alike, are_close, chain, must_agree, name, random_graph, restless_triangle, star, triangle,
}

// Nodes n0 and n1 have to agree, and a triangle beside them makes the tolerance count.
fn settled_pair_beside_a_loop() -> Network {
  var plain = chain(2, must_agree())
  plain.add(triangle(alike(2.0)))
  var network = plain.network()
  _ = network.run()
  network
}

test "a tree runs to the end, past any limit that a graph with loops would have" {
  leaves = 520
  var network = star(leaves, must_agree()).network()
  _ = network.run()

  // Each leaf's news is a quarter of a percent smaller than the last, and is passed on in full
  // before the next is heard. So the hub speaks to every leaf again and again.
  var odds = 1.0
  for leaf in 1..=leaves {
    lean = (0.01 * 0.9975.powi(leaf)).exp()
    network.set_evidence(name(leaf), [lean, 1.0])
    odds *= lean
  }

  report = network.run()
  expect report.accuracy == :exact and report.updates > max(100_000, 400 * leaves)
  expect are_close(network.belief("n0").probabilities, [odds / (odds + 1.0), 1.0 / (odds + 1.0)])
}

test "with loops, a run stops after 400 updates for each edge, or 100,000 if that's more" {
  (edge_count, limit) = each((249, 100_000), (251, 100_400))

  // Messages circle the triangle forever. The other edges only join pairs of nodes.
  var plain = restless_triangle()
  for _ in 3..edge_count { plain.add(chain(2, alike(1.0))) }
  var network = plain.network()
  report = network.run()
  expect report.accuracy == :approximate(:not_converged) and report.updates == limit
}

test "a limit that's given can be higher than the default" {
  var network = restless_triangle().network()
  expect network.run(max_updates: 100_001).updates == 100_001
}

test "with loops, a change is passed on if it's over one part in a billion" {
  (change, updates) = each((0.99e-9, 0), (1.01e-9, 1))

  // n0 and n1 have to agree, so a tiny lean changes their message by half as much.
  var network = settled_pair_beside_a_loop()
  network.set_evidence("n0", [1.0 + 2.0 * change, 1.0])
  report = network.run()
  expect report.accuracy == :approximate(:converged) and report.updates == updates
}

test "a tolerance of 0 passes on the smallest change" {
  var network = settled_pair_beside_a_loop()
  network.set_evidence("n0", [1.0 + 2.0 * F64.epsilon(), 1.0])
  expect network.run(tolerance: 0.0).updates == 1
}

test "leaving out the tolerance is the same as giving 1e-9" (seed: u32) {
  var rng = random.new(seed)
  plain = random_graph(edit rng, :mild, 6, extra_edges: 3)
  var by_default = plain.network(), as_given = plain.network()
  expect by_default.run() == as_given.run(tolerance: 1e-9)
}
