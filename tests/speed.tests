// Work that shouldn't grow with the square of a graph's size. If it did, these tests would go past
// the limit on a test's steps.

import ./plain { Plain, PlainEdge, name }

const leaves = 100_000

// Returns a hub, n0, with many leaves. The table has a row for each of the hub's states.
fn star(rows: [List<F64>]) -> Plain {
  var plain = Plain { evidence: List.filled(leaves + 1, List.filled(rows[0].size, 1.0)), edges: [] }
  plain.evidence[0] = List.filled(rows.size, 1.0)
  for leaf in 1..=leaves { plain.edges.push(PlainEdge { first: 0, second: leaf, rows }) }
  plain
}

test "clearing the evidence on every leaf of a hub takes linear time" {
  // A leaf that's seen in state b rules out the hub's state c.
  var network = star([[1.0, 1.0], [2.0, 1.0], [1.0, 0.0]]).network()
  for leaf in 1..=leaves { network.observe(name(leaf), "b") }
  _ = network.run()
  for leaf in 1..=leaves { network.clear_evidence(name(leaf)) }
  expect network.explain("n0").pushes.all(push => push.ruled_out == [])
}

type Turnover = every_leaf | the_hub_again_and_again

test "changing evidence takes linear time in all, wherever the zeros are" {
  // Observing b rules out nothing, a state of the hub, a state of each leaf, or both.
  rows: List<List<F64>> = each(
    [[2.0, 1.0], [1.0, 2.0]],
    [[2.0, 0.0], [1.0, 2.0]],
    [[2.0, 1.0], [0.0, 2.0]],
    [[2.0, 0.0], [0.0, 2.0]],
  )
  turnover = each(Turnover.all)

  var network = star(rows).network()
  for node in 0..=leaves { network.observe(name(node), "b") }
  _ = network.run()
  for leaf in 1..=leaves {
    node = name(if turnover is :every_leaf { leaf } else { 0 })
    network.observe(node, "a")
    network.clear_evidence(node)
  }

  expect network.run(max_updates: 0).contradictions == []
}
