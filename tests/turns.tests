// On a graph with loops, the pieces take turns, so that one can't keep the others from settling.

import beliefs { Network }
import random
import ./plain {
  Mix, Plain, alike, are_close, chain, must_differ, name, random_evidence, random_pieces,
  restless_triangle, triangle,
}

test "a pair gets one of the next two updates, beside a loop that never settles" {
  var plain = restless_triangle()
  plain.add(chain(2, alike(3.0)))
  var network = plain.network()
  _ = network.run()
  network.observe("n3", "b")
  for _ in 0..2 { _ = network.run(max_updates: 1) }
  belief = network.belief("n4")
  expect belief.probabilities == [0.25, 0.75] and belief.accuracy == :approximate(:not_converged)
}

test "a loop settles beside one that never does, and the report is about them both" {
  var plain = restless_triangle()
  plain.add(triangle(alike(1.5)))
  var network = plain.network()
  network.observe("n3", "b")
  report = network.run()
  for node in ["n4", "n5"] {
    expect are_close(network.belief(node).probabilities, [8.0 / 21.0, 13.0 / 21.0])
  }

  expect report.updates == 100_000 and report.accuracy == :approximate(:not_converged)
}

// Runs one update, and returns the nodes whose pushes it changed.
fn step(edit network: Network, node_count: Size) -> List<Int> {
  before = copy network
  _ = network.run(max_updates: 1)
  List
    .filled_by(node_count, node => node)
    .filter(node => network.explain(name(node)).pushes != before.explain(name(node)).pushes)
}

test "only a restart gives the turn back to the first piece" {
  var plain = restless_triangle()
  for _ in 0..2 { plain.add(restless_triangle()) }
  var network = plain.network()
  expect step(edit network, 9) == [1]

  network.clear_evidence("n0")
  network.set_evidence("n0", [9.0, 1.0])
  _ = network.run(tolerance: 100.0)
  expect step(edit network, 9) == [4]

  network.restart()
  expect List.filled_by(3, _ => step(edit network, 9)) == [[1], [4], [7]]
}

test "branches are swept in one order for the whole graph, and use up no turn" {
  var plain = restless_triangle()
  for _ in 0..2 { plain.add(chain(2, alike(3.0))) }
  plain.add(restless_triangle())
  var network = plain.network()
  for node in 3..7 { network.observe(name(node), "b") }
  expect List.filled_by(6, _ => step(edit network, 10)) == [[5], [3], [4], [6], [1], [8]]
}

// This knows nothing of turns. The same pieces beside loops that are at rest say what's right.
test "pieces that never settle don't change where the others do" (seed: u32, mix: Mix) {
  var rng = random.new(seed)
  var plain = Plain { evidence: [], edges: [] }, triggers = List<Size>(), others = List<Size>()
  for part in 0..3 {
    start = plain.evidence.size
    if rng.chance(0.5) or (part == 2 and triggers.is_empty()) {
      plain.add(triangle(must_differ()))
      triggers.push(start)
    } else {
      plain.add(random_pieces(edit rng, mix, extra_edges: 2))
      for node in start..plain.evidence.size { others.push(node) }
    }
  }

  var calm = plain.network(), restless = plain.network()
  for node in triggers { restless.set_evidence(name(node), [9.0, 1.0]) }
  for _ in 0..3 {
    alone = calm.run(max_updates: 1000)
    if alone.accuracy == :approximate(:not_converged) { return }
    report = restless.run(max_updates: (1 + triggers.size) * alone.updates)
    expect report.accuracy == :approximate(:not_converged)
    for node in others {
      expect restless.explain(name(node)).pushes == calm.explain(name(node)).pushes
    }

    node = rng.choice(others) else return
    weights = random_evidence(edit rng, mix, plain.evidence[node].size)
    calm.set_evidence(name(node), weights)
    restless.set_evidence(name(node), weights)
  }
}
