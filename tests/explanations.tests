import beliefs { Model, Network, Push }
import random
import ./plain { Mix, Plain, are_close, name, random_graph, random_pieces, shares, state_names }

test "pushes name their neighbor and their answer, strongest first" {
  var model = Model.new()
  for node in ["voter", "stranger", "friend", "rival"] {
    model.add_node(node, ["red", "green", "blue"])
  }

  model.connect("voter", "stranger", [[0.1, 0.2, 0.7], [0.7, 0.1, 0.2], [0.2, 0.7, 0.1]])
  model.connect("voter", "friend", [[2.0, 1.0, 1.0], [1.0, 2.0, 1.0], [1.0, 1.0, 2.0]])
  model.connect("rival", "voter", [[2.0, 7.0, 7.0], [7.0, 2.0, 7.0], [7.0, 7.0, 2.0]])
  var network = Network.new(model)
  network.observe("friend", "red")
  network.observe("rival", "red")
  _ = network.run()

  explanation = network.explain("voter")
  expect explanation.accuracy == :exact and explanation.states == ["red", "green", "blue"]
  [rival, friend, stranger] = explanation.pushes else panic("the voter has three neighbors")
  expect rival.neighbor == "rival" and rival.toward == ["green", "blue"] and rival.ruled_out == []
  expect rival.support == [0.125, 0.4375, 0.4375] and rival.strength.is_near(3.5.ln(), 1e-15)
  expect friend.neighbor == "friend" and friend.toward == ["red"]
  expect stranger.neighbor == "stranger" and stranger.toward == [] and stranger.strength == 0.0
}

test "the pushes and the evidence account for the whole belief, at any point" (seed: u32) {
  var rng = random.new(seed)
  plain = random_graph(edit rng, :mild, 7, extra_edges: rng.below(4))
  var network = plain.network()
  accuracy = network.run(max_updates: rng.below(60)).accuracy
  for node, evidence in plain.evidence {
    explanation = network.explain(name(node))
    expect explanation.accuracy == accuracy and are_close(explanation.evidence, shares(evidence))
    var product = copy evidence
    for push in explanation.pushes {
      for state, share in push.support { product[state] *= share }
    }

    expect are_close(network.belief(name(node)).probabilities, shares(product))
  }
}

// Returns what's beyond one neighbor of a node in a forest, and the node without its evidence.
fn one_side(plain: Plain, node: Size, neighbor: Size) -> Plain {
  var side = copy plain
  side.evidence[node].fill(1.0)
  side.edges.retain(edge => {
    ends = [edge.first, edge.second]
    ends.has(neighbor) or not ends.has(node)
  })

  side.piece_of(node)
}

// `logs` has the log of each state's share. Random weights don't come close to a tie by chance.
fn expect_push(push: Push, logs: [F64]) {
  expect are_close(push.support, logs.map(log => log.exp()))
  (most, least) = (logs.max() else 0.0, logs.min() else 0.0)
  var toward = List<Text>(), ruled_out = List<Text>()
  for state, log in logs {
    if not log.is_finite() { ruled_out.push(state_names[state]) }
    if log > most - 1e-9 and least < most - 1e-9 { toward.push(state_names[state]) }
  }

  expect push.ruled_out == ruled_out and push.toward == toward
  if ruled_out.is_empty() {
    expect push.strength.is_near(most - least, 1e-10)
  } else {
    expect push.strength == F64.infinity()
  }
}

test "on a tree, a push is what the node would believe from that side alone" (seed: u32, mix: Mix) {
  var rng = random.new(seed)
  plain = if rng.chance(0.5) {
    random_graph(edit rng, mix, 5)
  } else {
    random_pieces(edit rng, mix)
  }

  var network = plain.network()
  _ = network.run()
  for node in 0..plain.evidence.size {
    pushes = network.explain(name(node)).pushes
    neighbors = plain.neighbors(node)
    expect pushes.size == neighbors.size and pushes.map(push => -push.strength).is_sorted()
    for neighbor in neighbors {
      push = pushes.first_where(push => push.neighbor == name(neighbor)) else panic("it has a push")
      expect_push(push, one_side(plain, node, neighbor).log_probabilities(node))
    }
  }
}
