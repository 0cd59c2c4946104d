import beliefs { Contradiction, Network }
import random
import ./plain {
  Mix, alike, are_close, chain, complete, must_agree, must_differ, name, random_graph,
  random_pieces, random_weights, ring, triangle,
}

test "a loop converges on its known fixed point, and is marked approximate" {
  var network = triangle(alike(3.0)).network()
  network.set_evidence("n0", [2.0, 1.0])
  report = network.run(tolerance: 1e-13)
  expect report.accuracy == :approximate(:converged) and report.largest_change <= 1e-13

  // Three edges multiply to [[36, 28], [28, 36]], so the odds that come back to n0 from each side
  // solve r = (72r + 28) / (56r + 36). Enumeration would give 2/3.
  r = (36.0 + (36.0 * 36.0 + 4.0 * 56.0 * 28.0).sqrt()) / (2.0 * 56.0)
  odds = 2.0 * r * r
  belief = network.belief("n0")
  expect belief.accuracy == :approximate(:converged)
  expect are_close(belief.probabilities, [odds / (odds + 1.0), 1.0 / (odds + 1.0)])
}

test "messages that circle forever are stopped, and said not to have converged" {
  var network = triangle(must_differ()).network()
  network.set_evidence("n0", [2.0, 1.0])
  report = network.run()
  expect report.accuracy == :approximate(:not_converged)
  expect report.updates == 100_000 and report.largest_change > 0.1
  expect network.belief("n1").accuracy == :approximate(:not_converged)
}

test "messages that feed on each other never make a possible state impossible" {
  var network = complete(5, must_agree()).network()
  network.set_evidence("n0", [2.0, 1.0])
  _ = network.run()
  network.observe("n1", "b")
  _ = network.run()
  expect network.belief("n3").probabilities == [0.0, 1.0]
}

test "withdrawn evidence doesn't live on around a loop" {
  var network = triangle(must_agree()).network()
  network.observe("n0", "a")
  _ = network.run()
  expect network.belief("n2").probabilities == [1.0, 0.0]
  network.observe("n0", "b")
  _ = network.run()
  expect network.belief("n2").probabilities == [0.0, 1.0]
  network.clear_evidence("n0")
  _ = network.run()
  expect network.belief("n2").probabilities == [0.5, 0.5]
}

test "a contradiction goes with its evidence, even around a loop that's far from it" {
  // A chain of 2,000 nodes ends in a triangle, and all of them have to agree.
  var plain = chain(2003, must_agree())
  plain.connect(2002, 2000, must_agree())
  var network = plain.network()
  network.observe("n0", "a")
  network.observe("n1", "b")
  expect network.run().contradictions.size == 2003

  network.clear_evidence("n1")
  for node in 2000..2003 { expect network.belief(name(node)) succeeds }
  expect network.run().contradictions == []
  expect network.belief("n2002").probabilities == [1.0, 0.0]
}

test "a contradiction goes with its evidence, around a loop that isn't strong" {
  // n3 hangs off a weak triangle, and has to agree with n0.
  var plain = triangle(alike(2.0))
  plain.hang(0, must_agree())
  var network = plain.network()
  network.observe("n0", "a")
  network.observe("n3", "b")
  expect network.run().contradictions.size == 4

  network.clear_evidence("n3")
  for node in 0..3 { expect network.belief(name(node)) succeeds }
  expect network.run().contradictions == []
  expect are_close(network.belief("n2").probabilities, [5.0 / 7.0, 2.0 / 7.0])
}

test "restarting, or clearing before replacing, forgets a lean that loops have kept up" {
  var network = complete(4, alike(9.0)).network(), fresh = copy network
  network.set_evidence("n0", [9.0, 1.0])
  _ = network.run()
  network.set_evidence("n0", [1.0, 9.0])
  _ = network.run()
  expect network.belief("n2").probabilities[0] > 0.99
  if each(true, false) {
    network.restart()
  } else {
    network.clear_evidence("n0")
    network.set_evidence("n0", [1.0, 9.0])
  }

  expect network.belief("n2").accuracy == :approximate(:not_converged)
  fresh.set_evidence("n0", [1.0, 9.0])
  expect network.run() == fresh.run() and network.belief("n2") == fresh.belief("n2")
  expect network.belief("n2").probabilities[1] > 0.99
}

test "a restarted network keeps its evidence, and runs like a new one" (seed: u32) {
  var rng = random.new(seed)
  var plain = random_graph(edit rng, :mild, 6, extra_edges: 3)
  var restarted = plain.network()
  _ = restarted.run()
  plain.change_evidence(edit restarted, edit rng, :mild)
  restarted.restart()
  var fresh = plain.network()
  expect restarted.run() == fresh.run()
  for node in 0..6 {
    expect restarted.belief(name(node)) == fresh.belief(name(node))
  }
}

test "a restarted network also withdraws zeros as a new one would" (seed: u32) {
  var rng = random.new(seed)
  var plain = random_graph(edit rng, :with_zeros, 6, extra_edges: 3)
  if each(false, true) {
    // Loops with zeros are strong, and forget everything. This one is weak, with a contradiction.
    plain = random_graph(edit rng, :mild, 6, extra_edges: 1)
    plain.evidence[0].fill(0.0)
  }

  var restarted = plain.network(), fresh = plain.network()
  _ = restarted.run(max_updates: 100)
  restarted.restart()
  for _ in 0..20 {
    limit = rng.below(6)
    expect restarted.run(max_updates: limit) == fresh.run(max_updates: limit)
    node = rng.below(6)
    weights = random_weights(edit rng, :with_zeros, plain.evidence[node].size)
    restarted.set_evidence(name(node), weights)
    fresh.set_evidence(name(node), weights)
    expect every other in 0..6 { restarted.explain(name(other)) == fresh.explain(name(other)) }
  }
}

test "with loops, answers are never exact and contradictions are real" (seed: u32, mix: Mix) {
  var rng = random.new(seed)
  var plain = random_graph(edit rng, mix, 3 + rng.below(3), extra_edges: 1 + rng.below(4))
  var network = plain.network()
  for _ in 0..6 {
    limit = rng.below(200)
    report = network.run(tolerance: 1e-6, max_updates: limit)
    has_converged = report.largest_change <= 1e-6
    expect report.accuracy == :approximate(if has_converged { :converged } else { :not_converged })
    expect report.updates == limit or (has_converged and report.updates < limit)

    plain.change_evidence(edit network, edit rng, mix)
    is_impossible = plain.possible_worlds().is_empty()
    for node, evidence in plain.evidence {
      belief = network.belief(name(node)) catch Contradiction(_) {
        expect is_impossible
        continue
      }

      expect belief.accuracy != :exact and belief.probabilities.sum().is_near(1.0, 1e-14)
      for state, weight in evidence {
        if weight == 0.0 { expect belief.probabilities[state] == 0.0 }
      }
    }
  }
}

test "a loop in one piece makes every piece's answers approximate" (seed: u32) {
  var rng = random.new(seed)
  plain = random_pieces(edit rng, :mild, extra_edges: 1)
  var network = plain.network()
  accuracy = network.run().accuracy
  has_loop = plain.edges.any(edge => {
    var without = copy plain
    without.edges.retain(other => other != edge)
    labels = without.piece_labels()
    labels[edge.first] == labels[edge.second]
  })

  expect accuracy == if has_loop { :approximate(:converged) } else { :exact }
  for node in 0..plain.evidence.size {
    expect network.belief(name(node)).accuracy == accuracy
    expect network.explain(name(node)).accuracy == accuracy
  }
}

test "a loop is noticed however long it is" {
  size = each(3, 6, 7, 500)
  var plain = ring(size, [[1.0]])
  plain.evidence.grow_by(2, [1.0])
  var closed = plain.network()
  expect closed.run().accuracy == :approximate(:converged)
  _ = plain.edges.pop()
  var opened = plain.network()
  expect opened.run().accuracy == :exact
}
