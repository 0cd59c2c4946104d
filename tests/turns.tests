// On a graph with loops, the pieces take turns, so that one can't keep the others from settling.

import ./plain { Plain, PlainEdge, agreement, are_close, triangle }

// Three nodes that must all differ. With this evidence, their messages circle forever.
fn restless_triangle() -> Plain {
  var plain = triangle(agreement(2, same: 0.0, different: 1.0))
  plain.evidence[0] = [9.0, 1.0]
  plain
}

fn pair() -> Plain {
  rows = agreement(2, same: 3.0, different: 1.0)
  Plain { evidence: [[1.0, 1.0], [1.0, 1.0]], edges: [PlainEdge { first: 0, second: 1, rows }] }
}

test "a pair gets one of the next two updates, beside a loop that never settles" {
  var plain = restless_triangle()
  plain.add(pair())
  var network = plain.network()
  _ = network.run()
  network.observe("n3", "b")
  for _ in 0..2 { _ = network.run(max_updates: 1) }
  belief = network.belief("n4")
  expect belief.probabilities == [0.25, 0.75] and belief.accuracy == :approximate(:not_converged)
}

test "a loop settles beside one that never does, and the report is about them both" {
  var plain = restless_triangle()
  plain.add(triangle(agreement(2, same: 1.5, different: 1.0)))
  var network = plain.network()
  network.observe("n3", "b")
  report = network.run()
  for node in ["n4", "n5"] {
    expect are_close(network.belief(node).probabilities, [8.0 / 21.0, 13.0 / 21.0])
  }

  expect report.updates == 100_000 and report.accuracy == :approximate(:not_converged)
}
