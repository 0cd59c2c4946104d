import beliefs { Contradiction, Model, Network }
import random
import ./comparing { expect_push }
import ./plain {
  Mix, alike, are_close, are_close_logs, complete, log_shares, must_agree, name, random_graph,
  random_pieces, shares, star,
}

test "pushes name their neighbor and their answer, strongest first" {
  var model = Model.new()
  for node in ["voter", "stranger", "friend", "rival"] {
    model.add_node(node, ["red", "green", "blue"])
  }

  model.connect("voter", "stranger", [[0.1, 0.2, 0.7], [0.7, 0.1, 0.2], [0.2, 0.7, 0.1]])
  model.connect("voter", "friend", [[2.0, 1.0, 1.0], [1.0, 2.0, 1.0], [1.0, 1.0, 2.0]])
  model.connect("rival", "voter", [[2.0, 7.0, 7.0], [7.0, 2.0, 7.0], [7.0, 7.0, 2.0]])
  var network = Network.new(model)
  network.observe("friend", "red")
  network.observe("rival", "red")
  _ = network.run()

  explanation = network.explain("voter")
  expect explanation.accuracy == :exact and explanation.states == ["red", "green", "blue"]
  [rival, friend, stranger] = explanation.pushes else panic("the voter has three neighbors")
  expect rival.neighbor == "rival" and rival.toward == ["green", "blue"] and rival.ruled_out == []
  expect rival.support == [0.125, 0.4375, 0.4375] and rival.strength.is_near(3.5.ln(), 1e-15)
  expect friend.neighbor == "friend" and friend.toward == ["red"]
  expect stranger.neighbor == "stranger" and stranger.toward == [] and stranger.strength == 0.0
}

test "the pushes and the evidence account for the whole belief, at any point" (seed: u32) {
  var rng = random.new(seed)
  plain = random_graph(edit rng, :mild, 7, extra_edges: rng.below(4))
  var network = plain.network()
  accuracy = network.run(max_updates: rng.below(60)).accuracy
  for node, evidence in plain.evidence {
    explanation = network.explain(name(node))
    expect explanation.accuracy == accuracy and are_close(explanation.evidence, shares(evidence))
    var product = copy evidence
    for push in explanation.pushes {
      for state, share in push.support { product[state] *= share }
    }

    expect are_close(network.belief(name(node)).probabilities, shares(product))
  }
}

// Adds up an explanation's logs as a user would, and compares that with the node's belief. Each log
// is rounded, so the error that's allowed grows with their size.
fn expect_accounted_for(network: Network, node: Str) {
  explanation = network.explain(node)
  var sums = copy explanation.log_evidence, error = 1e-10
  for push in explanation.pushes {
    for state, log in push.log_support {
      sums[state] += log
      if log.is_finite() { error += 1e-15 * log.abs() }
    }
  }

  if sums.all(sum => sum == -F64.infinity()) {
    expect network.belief(node) fails Contradiction { .. }
  } else {
    expected = log_shares(sums).map(log => log.exp())
    expect error < 1e-4 and are_close(network.belief(node).probabilities, expected, error)
  }
}

test "the logs of the pushes and the evidence account for the belief, whatever the weights" (
  seed: u32,
  mix: Mix,
) {
  var rng = random.new(seed)
  var plain = random_pieces(edit rng, mix, extra_edges: 3)
  var network = plain.network()
  for _ in 0..4 {
    _ = network.run(max_updates: rng.below(60))
    if rng.chance(0.5) { plain.change_evidence(edit network, edit rng, mix) }
    for node, evidence in plain.evidence {
      expected = log_shares(evidence.map(weight => weight.ln()))
      expect are_close_logs(network.explain(name(node)).log_evidence, expected)
      expect_accounted_for(network, name(node))
    }
  }
}

test "opposite pushes that are each too strong for a float still account for the belief" {
  // n0 has to agree with two hubs, whose leaves were seen in opposite states.
  var plain = star(2, must_agree())
  for (hub, leaves, seen) in [(1, 401, [1.0, 0.0]), (2, 400, [0.0, 1.0])] {
    for _ in 0..leaves {
      plain.hang(hub, alike(9.0))
      plain.evidence[plain.evidence.size - 1] = seen
    }
  }

  var network = plain.network()
  _ = network.run()
  expect are_close(network.belief("n0").probabilities, [0.9, 0.1])
  [stronger, weaker] = network.explain("n0").pushes else panic("n0 has two neighbors")
  expect stronger.support == [1.0, 0.0] and stronger.ruled_out == []
  expect weaker.support == [0.0, 1.0] and weaker.ruled_out == []
  expect are_close_logs(stronger.log_support, [0.0, -401.0 * 9.0.ln()])
  expect are_close_logs(weaker.log_support, [-400.0 * 9.0.ln(), 0.0])
  expect_accounted_for(network, "n0")
}

test "evidence still counts among states that loops have made vanishingly unlikely" {
  // Five nodes all have to agree, so their lean toward the first state feeds on itself.
  var plain = complete(5, must_agree(3))
  plain.evidence[0] = [2.0, 1.0, 1.0]
  var network = plain.network()
  expect network.run().accuracy == :approximate(:converged)
  network.set_evidence("n1", [0.0, 1.0, 9.0])
  expect are_close(network.belief("n1").probabilities, [0.0, 0.1, 0.9])
  expect_accounted_for(network, "n1")
  for push in network.explain("n1").pushes {
    expect push.ruled_out == []
      and are_close_logs(push.log_support[1..2], [-F64(1 << 32) * 2.0.ln()])
  }
}

test "on a tree, a push is what the node would believe from that side alone" (seed: u32, mix: Mix) {
  var rng = random.new(seed)
  plain = if rng.chance(0.5) {
    random_graph(edit rng, mix, 5)
  } else {
    random_pieces(edit rng, mix)
  }

  var network = plain.network()
  _ = network.run()
  for node in 0..plain.evidence.size {
    pushes = network.explain(name(node)).pushes
    neighbors = plain.neighbors(node)
    expect pushes.size == neighbors.size and pushes.map(push => -push.strength).is_sorted()
    for neighbor in neighbors {
      push = pushes.first_where(push => push.neighbor == name(neighbor)) else panic("it has a push")
      expect push.neighbors == [name(neighbor)]
      expect_push(push, plain.side_of(node, [neighbor]).log_probabilities(node))
    }
  }
}
