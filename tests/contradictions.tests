import beliefs { Contradiction, Model, Network }
import random
import ./plain {
  Changing, alike, chain, must_agree, name, random_graph, random_pieces, state_names, triangle,
}

// Three switches in a row that have to agree, and a lamp that isn't connected to them.
fn switches() -> Network {
  var model = Model.new()
  for node in ["left", "middle", "right", "lamp"] { model.add_node(node, ["on", "off"]) }
  model.connect("left", "middle", must_agree())
  model.connect("middle", "right", must_agree())
  Network.new(model)
}

test "clashing evidence contradicts its own piece, until it's withdrawn" {
  var network = switches()
  network.observe("right", "off")
  network.observe("left", "on")
  expect network.run().contradictions == ["left", "middle", "right"]
  expect network.belief("middle") fails Contradiction { node: "middle" }
  expect network.belief("lamp").probabilities == [0.5, 0.5]

  network.clear_evidence("right")
  expect network.run().contradictions == []
  expect network.belief("right").probabilities == [1.0, 0.0]
}

test "a contradiction goes with the table that caused it, even around a loop" {
  var network = triangle(must_agree()).network()
  _ = network.run()
  network.set_table("n0", "n1", [[0.0, 0.0], [0.0, 0.0]])
  expect network.run().contradictions == ["n0", "n1", "n2"]

  network.set_table("n0", "n1", must_agree())
  for node in 0..3 {
    expect network.belief(name(node)).probabilities == [0.5, 0.5]
  }

  expect network.run().contradictions == []
}

test "loosening a table keeps the zeros that come toward it" {
  var network = chain(100, must_agree()).network()
  network.observe("n0", "a")
  _ = network.run()
  network.set_table("n89", "n90", alike(3.0))
  expect network.belief("n89").probabilities == [1.0, 0.0]
  expect network.belief("n99").probabilities == [0.5, 0.5]
  expect network.run().updates == 10
  expect network.belief("n99").probabilities == [0.75, 0.25]
}

test "a contradiction's explanation shows who ruled out each state" {
  var network = switches()
  network.observe("right", "off")
  network.observe("left", "on")
  _ = network.run()
  pushes = network.explain("middle").pushes
  expect pushes.map(push => (push.neighbor, push.ruled_out))
    == [("left", ["off"]), ("right", ["on"])]
  expect pushes.all(push => push.strength == F64.infinity())
}

test "evidence that's all zeros is a contradiction, even with no neighbors" {
  var network = switches()
  network.set_evidence("lamp", [0.0, -0.0])
  expect network.belief("lamp") fails Contradiction { node: "lamp" }
  expect network.run().contradictions == ["lamp"]
}

test "a report lists exactly the nodes that have no belief" (seed: u32) {
  var rng = random.new(seed)
  var plain = random_graph(edit rng, :with_zeros, 6, extra_edges: rng.below(3))
  var network = plain.network()
  for _ in 0..8 {
    report = network.run(max_updates: rng.below(20))
    var without_belief = List<Text>()
    for node in 0..6 {
      _ = network.belief(name(node)) catch Contradiction(found) { without_belief.push(found.node) }
    }

    expect report.contradictions == without_belief
    plain.change_evidence(edit network, edit rng, :with_zeros)
  }
}

test "a push never rules out a state that's possible, even just after a change" (
  seed: u32,
  changing: Changing,
) {
  var rng = random.new(seed)
  var plain = random_pieces(edit rng, :with_zeros, extra_edges: 3)
  var network = plain.network()
  for _ in 0..4 {
    _ = network.run(max_updates: rng.below(60))
    for _ in 0..1 + rng.below(4) { plain.change(edit network, edit rng, :with_zeros, changing) }
    for node in 0..plain.evidence.size {
      pushes = network.explain(name(node)).pushes
      for state, log in plain.piece_of(node).log_probabilities(node) {
        if log.is_finite() {
          expect not pushes.any(push => push.ruled_out.has(state_names[state]))
        }
      }
    }
  }
}

// Returns the states that each of a node's neighbors rules out, in the order of their names.
fn ruled_out_at(network: Network, node: Int) -> List<(Text, List<Text>)> {
  network.explain(name(node)).pushes.map(push => (push.neighbor, push.ruled_out)).sorted()
}

test "around loops, zeros spread as in a new network, and a contradiction fills its piece" (
  seed: u32,
  changing: Changing,
) {
  var rng = random.new(seed)
  var plain = random_pieces(edit rng, :with_zeros, extra_edges: 3)
  var network = plain.network()
  labels = plain.piece_labels()
  for _ in 0..4 {
    // Only a message that's unsent, or would gain a zero, changes by more than this tolerance.
    var fresh = plain.network()
    report = network.run(tolerance: F64.max_value())
    expect report.contradictions == fresh.run(tolerance: F64.max_value()).contradictions
    for node, label in labels {
      expect ruled_out_at(network, node) == ruled_out_at(fresh, node)
      expect report.contradictions.has(name(node)) == report.contradictions.has(name(label))
    }

    for _ in 0..1 + rng.below(4) {
      plain.change(edit network, edit rng, :with_zeros, changing)
      if rng.chance(0.5) { _ = network.run(max_updates: rng.below(6)) }
    }
  }
}
