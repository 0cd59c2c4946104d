test "each problem names what was refused, and says why" {
  at = NodeState { node: "pump", state: "on" }
  ends = Ends { first: "pump", second: "valve" }
  cases: List<(Problem, Text)> = [
    (:unknown_node("pump"), "there's no node named pump"),
    (:repeated_node("pump"), "there's already a node named pump"),
    (:no_states("pump"), "pump needs at least one state"),
    (:repeated_state(at), "pump has the state on twice"),
    (:edge_to_itself("pump"), "pump can't be connected to itself"),
    (:repeated_edge(ends), "pump and valve are already connected"),
    (
      :wrong_table_shape(ends),
      "the table needs a row for each state of pump, and a column for each of valve",
    ),
    (
      :bad_table_weight(ends),
      "the table for pump and valve has a weight that's negative or isn't finite",
    ),
    (:unknown_edge(ends), "there's no edge between pump and valve"),
    (:unknown_state(at), "pump has no state named on"),
    (:wrong_evidence_size("pump"), "the evidence needs one weight for each state of pump"),
    (
      :bad_evidence_weight("pump"),
      "the evidence for pump has a weight that's negative or isn't finite",
    ),
    (:bad_tolerance, "the tolerance is negative or isn't finite"),
  ]

  for (problem, words) in cases { expect "{problem}" == words }
}
