// The names of a graph's nodes and states. Nodes are numbered in the order that they're added.

import ./problem { NodeState, Problem }

type NamedNode { name: Text, states: List<Text> }

pub type Names { nodes: List<NamedNode>, numbers: Map<Text, Size> }
  claim every name, number in @numbers { number < @nodes.size and @nodes[number].name == name }

pub fn Names.new() -> Names { Names { nodes: [], numbers: Map() } }

// Whether a name is new, and has some states that all differ.
pub spec fn Names.can_add(self, name: Str, states: [Str]) -> Bool {
  @find(name) is none and states.size > 0 and every later in 0..states.size {
    every earlier in 0..later { states[earlier] != states[later] }
  }
}

// Whether a name leads to a new node with these states, and the other nodes are as they were.
pub spec fn Names.has_added(self, name: Str, states: [Str], before: Names) -> Bool {
  @find(name) == before.nodes.size
    and @nodes.size == before.nodes.size + 1
    and @nodes[..before.nodes.size] == before.nodes
    and @states(before.nodes.size).size == states.size
    and (every at, state in states { @states(before.nodes.size)[at] == state })
    and every other: Text { other == name or @find(other) == before.find(other) }
}

pub fn Names.add(edit self, name: Str, states: [Str]) fails Problem {
  claim succeeds == (old self).can_add(name, states)
  claim if succeeds { @has_added(name, states, before: old self) }
  claim if fails { identical(self, old self) }

  if @numbers.has(name) { fail :repeated_node(name) }
  if states.is_empty() { fail :no_states(name) }
  var seen = Set<Text>()
  for at, state in states {
    invariant seen.size == at and every earlier in 0..at { seen.keys()[earlier] == states[earlier] }

    if seen.has(state) { fail :repeated_state(NodeState { node: name, state }) }
    seen.add(state)
  }

  @numbers[name] = @nodes.size
  @nodes.push(NamedNode { name, states: seen.keys() })
}

pub fn Names.find(self, name: Str) -> Size? { @numbers.get(name) }

pub fn Names.number_of(self, name: Str) -> Size fails Problem {
  @find(name) else fail :unknown_node(name)
}

pub fn Names.name(self, node: Size) -> Str { @nodes[node].name }

pub fn Names.states(self, node: Size) -> [Text] { @nodes[node].states }

pub fn Names.state_counts(self) -> List<Size> { @nodes.map(node => node.states.size) }
