// The reasons for refusing a caller's input. A call that's refused changes nothing.

pub type Problem =
  | unknown_node(Text)
  | repeated_node(Text)
  | no_states(Text)
  | repeated_state(NodeState)
  | edge_to_itself(Text)
  | repeated_edge(Ends)
  | wrong_table_shape(Ends)
  | bad_table_weight(Ends)
  | unknown_edge(Ends)
  | unknown_state(NodeState)
  | wrong_evidence_size(Text)
  | bad_evidence_weight(Text)
  | bad_tolerance

pub data NodeState { node: Text, state: Text }
pub data Ends { first: Text, second: Text }

pub Problem is Shown {
  fn text(self) -> Text {
    match self {
      :unknown_node(node) => "there's no node named {node}"
      :repeated_node(node) => "there's already a node named {node}"
      :no_states(node) => "{node} needs at least one state"
      :repeated_state(at) => "{at.node} has the state {at.state} twice"
      :edge_to_itself(node) => "{node} can't be connected to itself"
      :repeated_edge(ends) => "{ends.first} and {ends.second} are already connected"
      :wrong_table_shape(ends) => "the table needs a row for each state of {ends.first}, and a column for each of {ends.second}"
      :bad_table_weight(ends) =>
        "the table for {ends.first} and {ends.second} has a weight that's negative or isn't finite"
      :unknown_edge(ends) => "there's no edge between {ends.first} and {ends.second}"
      :unknown_state(at) => "{at.node} has no state named {at.state}"
      :wrong_evidence_size(node) => "the evidence needs one weight for each state of {node}"
      :bad_evidence_weight(node) =>
        "the evidence for {node} has a weight that's negative or isn't finite"
      :bad_tolerance => "the tolerance is negative or isn't finite"
    }
  }
}
