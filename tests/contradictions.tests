import beliefs { Contradiction, Model, Network }
import random
import ./plain { name, random_graph }

// Three switches in a row that have to agree, and a lamp that isn't connected to them.
fn switches() -> Network {
  var model = Model.new()
  for node in ["left", "middle", "right", "lamp"] { model.add_node(node, ["on", "off"]) }
  model.connect("left", "middle", [[1.0, 0.0], [0.0, 1.0]])
  model.connect("middle", "right", [[1.0, 0.0], [0.0, 1.0]])
  Network.new(model)
}

test "clashing evidence contradicts its own piece, until it's withdrawn" {
  var network = switches()
  network.observe("right", "off")
  network.observe("left", "on")
  expect network.run().contradictions == ["left", "middle", "right"]
  expect network.belief("middle") fails Contradiction { node: "middle" }
  expect network.belief("lamp").probabilities == [0.5, 0.5]

  network.clear_evidence("right")
  expect network.run().contradictions == []
  expect network.belief("right").probabilities == [1.0, 0.0]
}

test "a contradiction's explanation shows who ruled out each state" {
  var network = switches()
  network.observe("right", "off")
  network.observe("left", "on")
  _ = network.run()
  pushes = network.explain("middle").pushes
  expect pushes.map(push => (push.neighbor, push.ruled_out))
    == [("left", ["off"]), ("right", ["on"])]
  expect pushes.all(push => push.strength == F64.infinity())
}

test "evidence that's all zeros is a contradiction, even with no neighbors" {
  var network = switches()
  network.set_evidence("lamp", [0.0, -0.0])
  expect network.belief("lamp") fails Contradiction { node: "lamp" }
  expect network.run().contradictions == ["lamp"]
}

test "a report lists exactly the nodes that have no belief" (seed: u32) {
  var rng = random.new(seed)
  var plain = random_graph(edit rng, :with_zeros, 6, extra_edges: rng.below(3))
  var network = plain.network()
  for _ in 0..8 {
    report = network.run(max_updates: rng.below(20))
    var without_belief = List<Text>()
    for node in 0..6 {
      _ = network.belief(name(node)) catch Contradiction(found) { without_belief.push(found.node) }
    }

    expect report.contradictions == without_belief
    plain.change_evidence(edit network, edit rng, :with_zeros)
  }
}
