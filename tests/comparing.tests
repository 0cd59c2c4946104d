// Compares the package's answers with those that plain.tests works out by full enumeration.

import beliefs { Belief, Contradiction, Problem, Push, TooLarge }
import ./plain { Plain, are_close, are_close_logs, name, state_names }

// Checks every node's belief against the enumeration of its own piece. Returns the nodes whose
// pieces are contradictions.
pub fn expect_enumeration(
  plain: Plain,
  belief_of: fn(Str) -> Belief fails Problem | TooLarge | Contradiction,
) -> List<Text> {
  var impossible = List<Text>()
  labels = plain.piece_labels()
  answers = Map.of(Set.of(labels).keys(), label => (label, plain.piece_of(label).enumerate()))
  for node, label in labels {
    expected = answers[label] else {
      expect belief_of(name(node)) fails Contradiction { .. }
      impossible.push(name(node))
      continue
    }

    belief = belief_of(name(node))
    expect belief.accuracy == :exact and are_close(belief.probabilities, expected[node])
    for state, probability in expected[node] {
      if probability == 0.0 { expect belief.probabilities[state] < 1e-320 }
      if plain.evidence[node][state] == 0.0 { expect belief.probabilities[state] == 0.0 }
    }
  }

  impossible
}

// `logs` has the log of each state's share. Random weights don't come close to a tie by chance.
pub fn expect_push(push: Push, logs: [F64]) {
  expect are_close(push.support, logs.map(log => log.exp()))
  expect are_close_logs(push.log_support, logs)
  (most, least) = (logs.max() else 0.0, logs.min() else 0.0)
  var toward = List<Text>(), ruled_out = List<Text>()
  for state, log in logs {
    if not log.is_finite() { ruled_out.push(state_names[state]) }
    if log > most - 1e-9 and least < most - 1e-9 { toward.push(state_names[state]) }
  }

  expect push.ruled_out == ruled_out and push.toward == toward
  if ruled_out.is_empty() {
    expect push.strength.is_near(most - least, 1e-10)
  } else {
    expect push.strength == F64.infinity()
  }
}
