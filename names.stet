// The names of a graph's nodes and states. Nodes are numbered in the order that they're added.

import ./problem { NodeState, Problem }

type Node { name: Text, states: List<Text> }

pub type Names { nodes: List<Node>, numbers: Map<Text, Size> }
  claim every name, number in @numbers { number < @nodes.size and @nodes[number].name == name }

pub fn Names.new() -> Names { Names { nodes: [], numbers: Map() } }

pub fn Names.add(edit self, name: Str, states: [Str]) fails Problem {
  claim if fails { identical(self, old self) }

  if @numbers.has(name) { fail :repeated_node(name) }
  if states.is_empty() { fail :no_states(name) }
  var seen = Set<Text>()
  for state in states {
    if seen.has(state) { fail :repeated_state(NodeState { node: name, state }) }
    seen.add(state)
  }

  @numbers[name] = @nodes.size
  @nodes.push(Node { name, states: seen.keys() })
}

pub fn Names.find(self, name: Str) -> Size? { @numbers.get(name) }

pub fn Names.number_of(self, name: Str) -> Size fails Problem {
  @find(name) else fail :unknown_node(name)
}

pub fn Names.name(self, node: Size) -> Str { @nodes[node].name }

pub fn Names.states(self, node: Size) -> [Text] { @nodes[node].states }

pub fn Names.state_counts(self) -> List<Size> { @nodes.map(node => node.states.size) }
