import ./problem { NodeState }

fn pump_and_valve() -> Model {
  var model = Model.new()
  model.add_node("pump", ["on", "off"])
  model.add_node("valve", ["open", "half", "shut"])
  model
}

test "a table is stored row by row" {
  var model = pump_and_valve()
  model.connect("valve", "pump", [[1.0, 2.0], [3.0, 4.0], [0.0, 6.0]])
  expect model.edges.map(edge => (edge.first, edge.second)) == [(1, 0)]
  expect model.edges[0].weights.map(entry => entry.to_float()) == [1.0, 2.0, 3.0, 4.0, 0.0, 6.0]
}

test "a node needs a new name and some states that differ" {
  var model = pump_and_valve()
  expect model.add_node("pump", ["new"]) fails :repeated_node("pump")
  expect model.add_node("tank", []) fails :no_states("tank")
  expect model.add_node("tank", ["full", "low", "full"]) fails :repeated_state(NodeState {
    node: "tank",
    state: "full",
  })

  expect model == pump_and_valve()
}

test "an edge needs two different nodes and a table of their shape" {
  var model = pump_and_valve()
  row: List<F64> = [1.0, 1.0, 1.0]
  expect model.connect("pump", "tank", [row, row]) fails :unknown_node("tank")
  expect model.connect("valve", "valve", [row, row, row]) fails :edge_to_itself("valve")
  expect model.connect("valve", "pump", [row, row]) fails :wrong_table_shape(_)
  expect model.connect("pump", "valve", [row, [1.0, 1.0]]) fails :wrong_table_shape(_)
  expect model.connect("pump", "valve", []) fails :wrong_table_shape(_)
  expect model == pump_and_valve()
}

test "a table's weights have to be finite and not negative" {
  var model = pump_and_valve()
  bad = each(-1.0, F64.nan(), F64.infinity())
  expect model.connect("pump", "valve", [[1.0, 1.0, 1.0], [1.0, 1.0, bad]]) fails :bad_table_weight(
    Ends { first: "pump", second: "valve" }
  )
  expect model == pump_and_valve()
}

test "two nodes can be connected only once, from either end" {
  var model = pump_and_valve()
  model.connect("pump", "valve", [[1.0, 1.0, 1.0], [1.0, 1.0, 1.0]])
  expect model.connect("valve", "pump", [[1.0, 1.0], [1.0, 1.0], [1.0, 1.0]]) fails :repeated_edge(
    Ends { first: "valve", second: "pump" }
  )
}
