// The exact answers for a network's evidence at one moment.

part of beliefs

// A combination of states for a whole connected piece.
pub data Scenario {
  states: List<NodeState>,  // In the order that the nodes were added.
  probability: F64,         // Within the piece. It's 0 if it's too small for a float.
  log_probability: F64,     // Its natural logarithm, which is always finite.
}

// Solving this node's piece would have cost more than the limit.
pub data TooLarge { node: Text }

pub TooLarge is Shown {
  fn text(self) -> Text {
    "{@node} is in a piece that's too large to solve within max_cost"
  }
}

// `answer` is none if the piece is too large. It numbers the nodes by their places in `nodes`.
type Outcome { nodes: List<Size>, answer: Answer? }

type Place { piece: Size, index: Size }

pub type Solution {
  names: Names,
  evidence: List<List<Weight>>,
  places: List<Place>,  // For each node.
  outcomes: List<Outcome>,
}

// Works out the exact answers for the evidence as it stands, loops and all. It needs no run.
//
// Each connected piece is answered by itself. One with loops is left as too large if solving it
// would work through more than `max_cost` combinations of states. NOTES.md says how they're
// counted.
pub fn Network.solve(self, max_cost: Size = 10_000_000) -> Solution {
  claim identical(result.names, @names) and result.evidence.size == @exchange.nodes.size
  claim every number, known in @exchange.nodes {
    identical(result.evidence[number], known.evidence)
  }

  Solution.of(@names, @exchange.nodes.map(known => known.evidence), @exchange.edges, max_cost)
}

fn Solution.of(
  take names: Names,
  take evidence: List<List<Weight>>,
  edges: [Edge],
  max_cost: Size,
) -> Solution {
  var places = List.filled(evidence.size, Place { piece: 0, index: 0 }), outcomes = List<Outcome>()
  for piece in take split_into_pieces(evidence.size, edges) {
    for index, node in piece.nodes { places[node] = Place { piece: outcomes.size, index } }
    answer = solver.solve(piece.nodes.map(node => evidence[node]), piece.edges, max_cost)
    outcomes.push(Outcome { nodes: piece.nodes, answer })
  }

  Solution { names, evidence, places, outcomes }
}

fn Solution.outcome_of(self, node: Size) -> read Outcome { @outcomes[@places[node].piece] }

fn Solution.is_too_large(self, node: Size) -> Bool { @outcome_of(node).answer is none }

fn Solution.is_contradicted(self, node: Size) -> Bool {
  @outcome_of(node).answer is some(answer) and answer.likeliest is none
}

// Returns the nodes of the pieces that are too large, in the order that they were added.
pub fn Solution.too_large(self) -> List<Text> {
  claim @lists_in_order(result, range_list(0, @places.size).filter(node => @is_too_large(node)))

  @names_where(node => @is_too_large(node))
}

// Returns the nodes of the solved pieces that have no possible combination of states, in the order
// that they were added.
pub fn Solution.contradictions(self) -> List<Text> {
  claim @lists_in_order(result, range_list(0, @places.size).filter(node => @is_contradicted(node)))

  @names_where(node => @is_contradicted(node))
}

spec fn Solution.lists_in_order(self, listed: [Text], nodes: [Int]) -> Bool {
  listed.size == nodes.size and every at, node in nodes { listed[at] == @names.name(node) }
}

fn Solution.names_where(self, is_wanted: fn(Size) -> Bool) -> List<Text> {
  var found = List<Text>()
  for node in 0..@places.size {
    if is_wanted(node) { found.push(@names.name(node)) }
  }

  found
}

// Returns the probabilities that full enumeration of a node's piece would give it.
pub fn Solution.belief(self, node: Str) -> Belief fails Problem | TooLarge | Contradiction {
  claim match @names.find(node) {
    none => fails Problem
    some(number) => if @is_too_large(number) {
      fails TooLarge
    } else if @is_contradicted(number) {
      fails Contradiction
    } else {
      succeeds and result.accuracy is :exact
    }
  }

  claim if succeeds and @names.find(node) is some(number) {
    every state, own in @evidence[number] {
      if own.is_zero() { result.probabilities[state] == 0.0 }
    }
  }

  number = @names.number_of(node)
  answer = @outcome_of(number).answer else fail TooLarge { node }
  if answer.likeliest is none { fail Contradiction { node } }
  var weights = copy @evidence[number]
  for side in answer.sides[@places[number].index] {
    invariant weights.size == @evidence[number].size and every state, own in @evidence[number] {
      if own.is_zero() { weights[state].is_zero() }
    }

    multiply(edit weights, side.support)
  }

  // States that only a mirror image of the graph treats alike are worked out by different steps.
  level_ties(edit weights)
  Belief { states: @names.states(number), probabilities: to_shares(weights), accuracy: :exact }
}

// Shows which neighbors pushed a node toward which answer. Those that would still be connected
// without the node give one joint push. It works on a contradiction too.
pub fn Solution.explain(self, node: Str) -> Explanation fails Problem | TooLarge {
  claim match @names.find(node) {
    none => fails Problem
    some(number) => if @is_too_large(number) {
      fails TooLarge
    } else {
      succeeds and result.accuracy is :exact
    }
  }

  number = @names.number_of(node)
  outcome = @outcome_of(number)
  answer = outcome.answer else fail TooLarge { node }
  states = @names.states(number)
  var pushes = List<Push>()
  for side in answer.sides[@places[number].index] {
    neighbors: List<Text> = side.neighbors.map(index => @names.name(outcome.nodes[index]))
    pushes.push(push.describe(neighbors, side.support, states))
  }

  push.rank(edit pushes)
  Explanation.of(states, @evidence[number], pushes, :exact)
}

// Returns the likeliest combination of states for a node's whole piece, or one of them in a tie. A
// node's state in it needn't be the one that's likeliest for that node alone.
pub fn Solution.scenario(self, node: Str) -> Scenario fails Problem | TooLarge | Contradiction {
  claim match @names.find(node) {
    none => fails Problem
    some(number) => if @is_too_large(number) {
      fails TooLarge
    } else if @is_contradicted(number) {
      fails Contradiction
    } else {
      succeeds
    }
  }

  outcome = @outcome_of(@names.number_of(node))
  answer = outcome.answer else fail TooLarge { node }
  likeliest = answer.likeliest else fail Contradiction { node }
  var states = List<NodeState>()
  for index, number in outcome.nodes {
    state = @names.states(number)[likeliest.states[index]]
    states.push(NodeState { node: @names.name(number), state })
  }

  Scenario {
    states,
    probability: likeliest.probability.to_float(),
    log_probability: likeliest.probability.ln(),
  }
}
