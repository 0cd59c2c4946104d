import beliefs { Model, Network }
import random
import ./plain { are_close, name, random_graph, shares }

test "pushes name their neighbor and their answer, strongest first" {
  var model = Model.new()
  for node in ["voter", "stranger", "friend", "rival"] {
    model.add_node(node, ["red", "green", "blue"])
  }

  model.connect("voter", "stranger", [[0.1, 0.2, 0.7], [0.7, 0.1, 0.2], [0.2, 0.7, 0.1]])
  model.connect("voter", "friend", [[2.0, 1.0, 1.0], [1.0, 2.0, 1.0], [1.0, 1.0, 2.0]])
  model.connect("rival", "voter", [[2.0, 7.0, 7.0], [7.0, 2.0, 7.0], [7.0, 7.0, 2.0]])
  var network = Network.new(model)
  network.observe("friend", "red")
  network.observe("rival", "red")
  _ = network.run()

  explanation = network.explain("voter")
  expect explanation.accuracy == :exact and explanation.states == ["red", "green", "blue"]
  [rival, friend, stranger] = explanation.pushes else panic("the voter has three neighbors")
  expect rival.neighbor == "rival" and rival.toward == ["green", "blue"] and rival.ruled_out == []
  expect rival.support == [0.125, 0.4375, 0.4375] and rival.strength.is_near(3.5.ln(), 1e-15)
  expect friend.neighbor == "friend" and friend.toward == ["red"]
  expect stranger.neighbor == "stranger" and stranger.toward == [] and stranger.strength == 0.0
}

test "the pushes and the evidence account for the whole belief, at any point" (seed: u32) {
  var rng = random.new(seed)
  plain = random_graph(edit rng, :mild, 7, extra_edges: rng.below(4))
  var network = plain.network()
  accuracy = network.run(max_updates: rng.below(60)).accuracy
  for node, evidence in plain.evidence {
    explanation = network.explain(name(node))
    expect explanation.accuracy == accuracy and are_close(explanation.evidence, shares(evidence))
    var product = copy evidence
    for push in explanation.pushes {
      for state, share in push.support { product[state] *= share }
    }

    expect are_close(network.belief(name(node)).probabilities, shares(product))
  }
}

test "on a tree, a push is what the node would believe from that side alone" (seed: u32) {
  var rng = random.new(seed)
  plain = random_graph(edit rng, :mild, 5)
  var network = plain.network()
  _ = network.run()
  for edge in plain.edges {
    node = edge.first
    var one_side = copy plain
    one_side.evidence[node].fill(1.0)
    one_side.edges.retain(other => other == edge or (other.first != node and other.second != node))
    expected = one_side.enumerate() else panic("mild weights rule nothing out")
    pushes = network.explain(name(node)).pushes.filter(push => push.neighbor == name(edge.second))
    expect pushes.size == 1 and are_close(pushes[0].support, expected[node])
  }
}
