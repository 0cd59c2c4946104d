// Estimates each node's likely state from local evidence and pairwise tendencies, by belief
// propagation. Describe the graph as a Model, make a Network of it, give that evidence, run it, and
// read each node's belief. For exact answers around loops, solve the network instead.

pub module

part solution

import ./engine/exchange { Exchange }
import ./engine/graph { Edge, joins, split_into_pieces, transpose }
import ./engine/solver { Answer }
import ./engine/turns { default_tolerance }
import ./engine/weight { Weight, are_weights, level_ties, multiply, to_log_shares, to_shares }
import ./model
import ./names { Names }
import ./problem
import ./push

pub type Model = model.Model
pub type Push = push.Push
pub type Problem = problem.Problem
pub type NodeState = problem.NodeState
pub type Ends = problem.Ends

// An exact answer matches full enumeration, up to rounding. One that has converged can still be far
// from that, since loops count the same evidence more than once.
pub type Accuracy = exact | approximate(Convergence)
pub type Convergence = converged | not_converged

pub Accuracy is Shown {
  fn text(self) -> Text {
    match self {
      :exact => "exact"
      :approximate(:converged) => "approximate, converged"
      :approximate(:not_converged) => "approximate, not converged"
    }
  }
}

pub data Report {
  accuracy: Accuracy,
  updates: Size,        // The number of messages that this run sent.
  largest_change: F64,  // How much the next one would have changed, measured as `tolerance` is.
  // The nodes that are left with no possible state, in the order that they were added.
  contradictions: List<Text>,
}

pub data Belief { states: List<Text>, probabilities: List<F64>, accuracy: Accuracy }
  where states.size > 0 and probabilities.size == states.size

// A node's probabilities are its `evidence` times every push's `support`, scaled to add up to 1.
// Strong pushes have shares that are too small for a float, so to work that out, add their
// `log_support` to `log_evidence`.
pub data Explanation {
  states: List<Text>,
  evidence: List<F64>,      // The node's own evidence, as shares.
  log_evidence: List<F64>,  // The natural logarithm of each of those shares.
  pushes: List<Push>,       // Strongest first. Each neighbor is in one.
  accuracy: Accuracy,
}

// The evidence and the tables leave this node with no possible state.
pub data Contradiction { node: Text }

pub Contradiction is Shown {
  fn text(self) -> Text { "contradiction: {@node} has no possible state" }
}

pub type Network { names: Names, exchange: Exchange, accuracy: Accuracy }
  claim if @accuracy is :exact { not @exchange.has_loops and @exchange.is_at_rest(0.0) }
  claim if @accuracy is :approximate(:converged) {
    @exchange.is_at_rest(F64.max_value()) and @exchange.leans.unworn.is_empty()
  }

// Whether a node's current evidence gives zero weight to the state at this position.
pub spec fn Network.gives_zero_weight(self, node: Str, state: Int) -> Bool {
  @names.find(node) is some(number)
    and @exchange.nodes.get(number) is some(known)
    and known.evidence.get(state) is some(own)
    and own.is_zero()
}

// Whether every node has the evidence that it had before, apart from `changed`.
spec fn Network.keeps_evidence_of(self, before: Network, changed: Size?) -> Bool {
  identical(@names, before.names)
    and @exchange.nodes.size == before.exchange.nodes.size
    and every number, known in @exchange.nodes {
      changed == number or identical(known.evidence, before.exchange.nodes[number].evidence)
    }
}

// Every node starts with no evidence.
pub fn Network.new(take model: Model) -> Network {
  (names, edges) = model.into_parts()
  exchange = Exchange.new(names.state_counts(), edges)
  Network { names, exchange, accuracy: :approximate(:not_converged) }
}

// Replaces a node's evidence with a weight for each of its states. Only their ratios matter, and a
// zero rules a state out.
//
// The next run resumes from the messages that have been passed, unless this takes evidence back in
// a piece with strong loops, which then forgets its messages. Evidence is taken back when a state
// that it ruled out is made possible, or when unequal weights give way to equal, positive ones.
pub fn Network.set_evidence(edit self, node: Str, weights: [F64]) fails Problem {
  claim succeeds
    == (@names.find(node) is some(number)
      and weights.size == @names.states(number).size
      and are_weights(weights))
  claim if succeeds and @names.find(node) is some(number) {
    @exchange.nodes[number].evidence.size == weights.size and every state, given in weights {
      Weight.of(given) == @exchange.nodes[number].evidence[state]
    }
  }

  claim if succeeds {
    every state, given in weights { @gives_zero_weight(node, state) == (given == 0.0) }
  }

  claim @accuracy is :approximate(:not_converged) or identical(self, old self)
  claim @keeps_evidence_of(old self, changed: @names.find(node))
  claim if fails { identical(self, old self) }

  number = @names.number_of(node)
  if weights.size != @names.states(number).size { fail :wrong_evidence_size(node) }
  var evidence = List<Weight>()
  for given in weights {
    evidence.push(Weight.of(given) else fail :bad_evidence_weight(node))
  }

  if evidence == @exchange.nodes[number].evidence { return }
  @exchange.set_evidence(number, evidence)
  @accuracy = :approximate(:not_converged)
}

// Replaces a node's evidence with certainty that it's in one state.
pub fn Network.observe(edit self, node: Str, state: Str) fails Problem {
  claim succeeds
    == (@names.find(node) is some(number) and @names.states(number).any(each => each == state))
  claim if succeeds and @names.find(node) is some(number) {
    every at, each in @names.states(number) { @gives_zero_weight(node, at) == (each != state) }
  }

  claim @accuracy is :approximate(:not_converged) or identical(self, old self)
  claim @keeps_evidence_of(old self, changed: @names.find(node))
  claim if fails { identical(self, old self) }

  states = @names.states(@names.number_of(node))
  if not states.any(each => each == state) { fail :unknown_state(NodeState { node, state }) }
  @set_evidence(node, states.map(each => if each == state { 1.0 } else { 0.0 }))
}

// Gives all of a node's states the same weight again.
pub fn Network.clear_evidence(edit self, node: Str) fails Problem {
  claim succeeds == (@names.find(node) is not none)
  claim if @names.find(node) is some(number) {
    every own in @exchange.nodes[number].evidence { own == weight.one }
  }

  claim @accuracy is :approximate(:not_converged) or identical(self, old self)
  claim @keeps_evidence_of(old self, changed: @names.find(node))
  claim if fails { identical(self, old self) }

  @set_evidence(node, List.filled(@names.states(@names.number_of(node)).size, 1.0))
}

// Replaces the table of the edge between two nodes. `rows[i][j]` says how well state i of `first`
// goes with state j of `second`, whichever way round the edge was added.
//
// The next run resumes from the messages that have been passed, apart from zeros that the old table
// may have caused. But a piece whose loops are now strong forgets its messages if this takes the
// old table back, or if something was taken back there before. A table is taken back when a pair of
// states that it forbade is allowed, or when unequal weights give way to equal, positive ones.
pub fn Network.set_table(edit self, first: Str, second: Str, rows: [List<F64>]) fails Problem {
  claim succeeds
    == (@names.find(first) is some(a)
      and @names.find(second) is some(b)
      and (old @exchange).edge_between(a, b) is not none
      and model.is_table(rows, @names.states(a).size, @names.states(b).size))
  claim if succeeds and @names.find(first) is some(a) and @names.find(second) is some(b) {
    any now in @exchange.edges {
      joins(now, a, b)
        and if now.first == a {
          model.has_rows(now.weights, rows, row_step: @names.states(b).size, column_step: 1)
        } else {
          model.has_rows(now.weights, rows, row_step: 1, column_step: rows.size)
        }
    }
  }

  claim @exchange.edges.size == old @exchange.edges.size and every at, now in @exchange.edges {
    before = (old @exchange.edges)[at]
    now.first == before.first
      and now.second == before.second
      and (identical(now.weights, before.weights)
        or (@names.find(first) is some(a) and @names.find(second) is some(b) and joins(now, a, b)))
  }

  claim @accuracy is :approximate(:not_converged) or identical(self, old self)
  claim @keeps_evidence_of(old self, changed: none)
  claim if fails { identical(self, old self) }

  a = @names.number_of(first)
  b = @names.number_of(second)
  edge = @exchange.edge_between(a, b) else fail :unknown_edge(Ends { first, second })
  width = @names.states(b).size
  var weights = model.read_table(first, second, rows, @names.states(a).size, width)
  if @exchange.edges[edge].first != a { weights = transpose(weights, width) }

  if weights == @exchange.edges[edge].weights { return }
  @exchange.set_table(edge, weights)
  @accuracy = :approximate(:not_converged)
}

// Passes messages, carrying on from where the last run stopped. On a graph with loops, the
// connected pieces that haven't settled take turns, but the limit and the report are those of the
// whole graph.
//
// A graph with loops has converged once no state's share of any message would change by more than
// a factor of e^tolerance. A graph without loops ignores `tolerance`, and runs until nothing would
// change at all. Loops may never converge, so there `max_updates` defaults to 400 for each edge, or
// 100,000 if that's more.
//
// The default tolerance is 1e-9. At a looser one, a piece starts afresh if something was taken back
// there and it hasn't settled to within the default since.
pub fn Network.run(
  edit self,
  tolerance: F64 = default_tolerance,
  max_updates: Size? = none,
) -> Report fails Problem {
  claim fails == not (tolerance.is_finite() and tolerance >= 0.0)
  claim if succeeds {
    result.accuracy == @accuracy and match result.accuracy {
      :exact => not @exchange.has_loops and result.largest_change == 0.0
      :approximate(:converged) => result.largest_change <= tolerance
      :approximate(:not_converged) => result.largest_change > 0.0
    }
  }

  claim if succeeds and result.accuracy is :approximate(:converged) {
    @exchange.is_at_rest(tolerance)
  }

  claim if succeeds {
    Exchange.run.calls.size == 1
      and last Exchange.run returned done
      and result.updates == done.updates
  }

  // A run gives up only at its limit, and a graph without loops has none unless it's given one.
  claim if succeeds and max_updates is some(limit) { result.updates <= limit }
  claim if succeeds and result.accuracy is :approximate(:not_converged) {
    if max_updates is some(limit) {
      result.updates == limit
    } else {
      @exchange.has_loops and result.updates == max(400 * @exchange.edge_count(), 100_000)
    }
  }

  claim if succeeds and not @exchange.has_loops and max_updates is none {
    result.accuracy is :exact
  }

  claim if succeeds {
    every number, known in @exchange.nodes {
      if known.is_contradicted() { result.contradictions.has(@names.name(number)) }
    }
  }

  claim if succeeds {
    every listed in result.contradictions {
      any number, known in @exchange.nodes {
        known.is_contradicted() and @names.name(number) == listed
      }
    }
  }

  claim @keeps_evidence_of(old self, changed: none)
  claim if fails { identical(self, old self) }

  if not tolerance.is_finite() or tolerance < 0.0 { fail :bad_tolerance }
  has_loops = @exchange.has_loops
  allowed = if has_loops { tolerance } else { 0.0 }
  usual_limit = if has_loops { max(400 * @exchange.edge_count(), 100_000) } else { Int.max_value() }

  progress = @exchange.run(allowed, if max_updates is some(limit) { limit } else { usual_limit })
  @accuracy = accuracy_of(has_loops, progress.largest_change <= allowed)
  Report {
    accuracy: @accuracy,
    updates: progress.updates,
    largest_change: progress.largest_change,
    contradictions: @exchange.contradicted.keys().sorted().map(node => @names.name(node)),
  }
}

table accuracy_of(has_loops: Bool, has_converged: Bool) -> Accuracy {
  false | true  => :exact
  true  | true  => :approximate(:converged)
  _     | false => :approximate(:not_converged)
}

// Forgets every message and keeps the evidence, so that the next run starts afresh. Strong loops
// can keep up a lean from evidence or a table that was replaced but not taken back, and this gets
// rid of it.
pub fn Network.restart(edit self) {
  claim @exchange.has_sent_nothing() and @accuracy is :approximate(:not_converged)
  claim @keeps_evidence_of(old self, changed: none)

  @exchange.restart()
  @accuracy = :approximate(:not_converged)
}

// Returns a node's probabilities. If any evidence or table has changed since the last run, they're
// marked as not converged.
pub fn Network.belief(self, node: Str) -> Belief fails Problem | Contradiction {
  claim match @names.find(node) {
    none => fails Problem
    some(number) => if @exchange.nodes[number].is_contradicted() {
      fails Contradiction
    } else {
      succeeds
    }
  }

  claim if succeeds {
    every state, probability in result.probabilities {
      if @gives_zero_weight(node, state) { probability == 0.0 }
    }
  }

  claim if succeeds { result.accuracy == @accuracy }
  claim if succeeds and result.accuracy is :exact { not @exchange.has_loops }

  number = @names.number_of(node)
  probabilities = @exchange.nodes[number].probabilities() else fail Contradiction { node }
  Belief { states: @names.states(number), probabilities, accuracy: @accuracy }
}

// Shows which neighbors pushed a node toward which answer. For a contradiction, it shows which of
// them ruled out each state.
pub fn Network.explain(self, node: Str) -> Explanation fails Problem {
  claim succeeds == (@names.find(node) is not none)
  claim if succeeds { result.accuracy == @accuracy }

  number = @names.number_of(node)
  states = @names.states(number)
  known = @exchange.nodes[number]
  var pushes = List<Push>()
  for slot, neighbor in @exchange.neighbors(number) {
    pushes.push(push.describe([@names.name(neighbor)], known.heard_from(slot), states))
  }

  pushes.sort_by(each => -each.strength)
  Explanation.of(states, known.evidence, pushes, @accuracy)
}

fn Explanation.of(
  states: [Text],
  evidence: [Weight],
  take pushes: List<Push>,
  accuracy: Accuracy,
) -> Explanation {
  Explanation {
    states,
    evidence: to_shares(evidence),
    log_evidence: to_log_shares(evidence),
    pushes,
    accuracy,
  }
}

// Returns the probability of one state, or none if the node has no state of that name.
pub fn Belief.probability(self, state: Str) -> F64? {
  @probabilities[try @states.find_where(each => each == state)]
}

// Returns the state with the highest probability, or the first of them in a tie.
pub fn Belief.likeliest(self) -> Str {
  var best = 0
  for state, probability in @probabilities {
    if probability > @probabilities[best] { best = state }
  }

  @states[best]
}
