// Runs around a hub, which is a node with many neighbors, on a loop that's slow to settle.

import beliefs { Network }
import ./plain { alike, are_close, must_agree, name, triangle }

// Returns a triangle whose first node has 20 leaves, n3 to n22, that are alike at 4.
fn triangle_with_leaves(rows: [List<F64>]) -> Network {
  var plain = triangle(rows)
  for _ in 0..20 { plain.hang(0, alike(4.0)) }
  plain.network()
}

test "a hub's leaves keep up with a slow loop, and the loop with a leaf's new evidence" {
  var network = triangle_with_leaves(alike(190.0))
  network.set_evidence("n1", [1.01, 1.0])
  expect network.run().accuracy == :approximate(:converged)
  expect network.belief("n0").probabilities[0].is_near(0.650258, 5e-7)
  expect network.belief("n22").probabilities[0].is_near(0.590155, 5e-7)

  network.set_evidence("n3", [1.0, 1.02])
  expect network.run().accuracy == :approximate(:converged)
  expect network.belief("n0").probabilities[0].is_near(0.469464, 5e-7)
  expect network.belief("n22").probabilities[0].is_near(0.481678, 5e-7)
}

test "a hub on a loop that never settled soon follows an observation, and its clearing" {
  var network = triangle_with_leaves(must_agree())
  network.set_evidence("n1", [9.0, 1.0])
  restless = network.run()
  expect restless.accuracy == :approximate(:not_converged) and restless.updates == 100_000

  network.observe("n1", "b")
  observed = network.run()
  expect observed.accuracy == :approximate(:converged) and observed.updates == 26
  expect network.belief("n0").probabilities == [0.0, 1.0]
  for leaf in 3..23 {
    expect are_close(network.belief(name(leaf)).probabilities, [0.2, 0.8])
  }

  network.clear_evidence("n1")
  cleared = network.run()
  expect cleared.accuracy == :approximate(:converged) and cleared.updates == 40
  for node in 0..23 {
    expect network.belief(name(node)).probabilities == [0.5, 0.5]
  }
}
