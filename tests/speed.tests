// Work that shouldn't grow with the square of a graph's size. If it did, these tests would go past
// the time limit on a test.

import ./plain { Plain, PlainEdge, name }

const leaves = 100_000

// Returns a hub, n0, with many leaves. The table has a row for each of the hub's states.
fn star(rows: [List<F64>]) -> Plain {
  var plain = Plain { evidence: List.filled(leaves + 1, List.filled(rows[0].size, 1.0)), edges: [] }
  plain.evidence[0] = List.filled(rows.size, 1.0)
  for leaf in 1..=leaves { plain.edges.push(PlainEdge { first: 0, second: leaf, rows }) }
  plain
}

test "clearing the evidence on every leaf of a hub takes linear time" {
  // A leaf that's seen in state b rules out the hub's state c.
  var network = star([[1.0, 1.0], [2.0, 1.0], [1.0, 0.0]]).network()
  for leaf in 1..=leaves { network.observe(name(leaf), "b") }
  _ = network.run()
  for leaf in 1..=leaves { network.clear_evidence(name(leaf)) }
  expect network.explain("n0").pushes.all(push => push.ruled_out == [])
}
