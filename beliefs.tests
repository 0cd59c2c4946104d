fn two_pipes() -> Network {
  var model = Model.new()
  model.add_node("north", ["sound", "rusty"])
  model.add_node("south", ["sound", "rusty"])
  model.connect("north", "south", [[3.0, 1.0], [1.0, 3.0]])
  Network.new(model)
}

test "observing a node moves its neighbor, and clearing it moves it back" {
  var network = two_pipes()
  network.observe("north", "rusty")
  expect network.run().accuracy == :exact
  south = network.belief("south")
  expect south
    == Belief { states: ["sound", "rusty"], probabilities: [0.25, 0.75], accuracy: :exact }
  expect south.likeliest() == "rusty"
  expect south.probability("sound") == 0.25 and south.probability("gone") is none

  network.clear_evidence("north")
  _ = network.run()
  expect network.belief("south").probabilities == [0.5, 0.5]
  expect network.belief("south").likeliest() == "sound"
}

test "an answer isn't exact until a run has caught up with the evidence" {
  var network = two_pipes()
  expect network.belief("south").accuracy == :approximate(:not_converged)
  expect network.run(max_updates: 1).accuracy == :approximate(:not_converged)
  expect network.run(max_updates: 1).accuracy == :exact
  network.clear_evidence("north")
  expect network.belief("south").accuracy == :exact
  network.observe("north", "rusty")
  expect network.belief("south").accuracy == :approximate(:not_converged)
  expect network.belief("north").probabilities == [0.0, 1.0]
}

test "bad input is refused, and changes nothing" {
  var network = two_pipes()
  _ = network.run()
  before = copy network
  bad = each(-1.0, F64.nan(), F64.infinity())
  expect network.set_evidence("east", [1.0, 1.0]) fails :unknown_node("east")
  expect network.set_evidence("north", [1.0]) fails :wrong_evidence_size("north")
  expect network.set_evidence("north", [2.0, bad]) fails :bad_evidence_weight("north")
  expect network.observe("north", "gone") fails :unknown_state(NodeState {
    node: "north",
    state: "gone",
  })

  expect network.clear_evidence("east") fails :unknown_node("east")
  expect network.run(tolerance: bad) fails :bad_tolerance
  expect network.belief("east") fails Problem.unknown_node("east")
  expect network == before
}

test "a graph needs no edges, or even nodes" {
  var model = Model.new()
  var empty = Network.new(model)
  expect empty.run().accuracy == :exact

  model.add_node("alone", ["a", "b"])
  var network = Network.new(model)
  network.set_evidence("alone", [1.0, 3.0])
  expect network.run().accuracy == :exact
  expect network.belief("alone").probabilities == [0.25, 0.75]
}

test "the likeliest state is the first with the highest probability" {
  probabilities = List.filled_by(4, _ => each(0.1, 0.2, 0.3))
  belief = Belief { states: ["a", "b", "c", "d"], probabilities, accuracy: :exact }
  first = probabilities.find_where(mine => probabilities.all(other => other <= mine))
  expect belief.states.find(belief.likeliest()) == first
}

test "an accuracy and a contradiction are shown in plain words" {
  expect "{Accuracy.exact}" == "exact"
  expect "{Accuracy.approximate(:converged)}" == "approximate, converged"
  expect "{Accuracy.approximate(:not_converged)}" == "approximate, not converged"
  expect "{Contradiction { node: "north" }}" == "contradiction: north has no possible state"
}
