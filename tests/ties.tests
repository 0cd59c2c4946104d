// States that the model treats alike have to come out exactly tied. Loops magnify any lean, even
// one that's only rounding.

import beliefs { Contradiction }
import random
import ./plain { Mix, Plain, agreement, are_close, grid, name, random_loops, random_pieces }

test "a grid doesn't make up an answer among states that nothing tells apart" {
  evidence: List<F64> = each([1.0, 1.0, 1.0, 1.0], [0.0, 1.0, 1.0, 1.0])
  var network = grid(30, agreement(4, same: 0.7, different: 0.1)).network()
  network.set_evidence("n0", evidence)
  expect network.run().accuracy == :approximate(:converged)
  [_, b, c, d] = network.belief("n465").probabilities else panic("it has four states")
  expect are_close([c, d], [b, b])
}

// Gives each state `state` of each node the same evidence and tables as `twins[node][state]`, so
// that swapping every state for its twin leaves the model as it was.
fn treat_alike(edit plain: Plain, twins: [List<Int>]) {
  for node, twin in twins {
    for start in 0..twin.size {
      var state = twin[start]
      while state != start {
        plain.evidence[node][state] = plain.evidence[node][start]
        state = twin[state]
      }
    }
  }

  for edit edge in plain.edges {
    (row_twin, column_twin) = (twins[edge.first], twins[edge.second])
    for row in 0..row_twin.size {
      for column in 0..column_twin.size {
        var at = (row_twin[row], column_twin[column])
        while at != (row, column) {
          edge.rows[at.0][at.1] = edge.rows[row][column]
          at = (row_twin[at.0], column_twin[at.1])
        }
      }
    }
  }
}

test "states that the model treats alike are exactly tied, at any point" (seed: u32, mix: Mix) {
  var rng = random.new(seed)
  var plain = random_pieces(edit rng, mix, extra_edges: 3)
  var twins = plain.evidence.map(weights => List.filled_by(weights.size, state => state))
  for edit twin in twins { rng.shuffle(edit twin) }
  treat_alike(edit plain, twins)

  var network = plain.network()
  for _ in 0..4 {
    _ = network.run(tolerance: 0.0, max_updates: rng.below(30))
    for node, twin in twins {
      for push in network.explain(name(node)).pushes {
        expect twin.map(state => push.log_support[state]) == push.log_support
      }

      belief = network.belief(name(node)) catch Contradiction(_) { continue }
      expect twin.map(state => belief.probabilities[state]) == belief.probabilities
    }
  }
}

test "states that the model treats alike are exactly tied in a solution" (seed: u32, mix: Mix) {
  var rng = random.new(seed)
  var plain = random_loops(edit rng, mix)
  var twins = plain.evidence.map(weights => List.filled_by(weights.size, state => state))
  for edit twin in twins { rng.shuffle(edit twin) }
  treat_alike(edit plain, twins)

  solution = plain.network().solve()
  for node, twin in twins {
    for push in solution.explain(name(node)).pushes {
      expect twin.map(state => push.log_support[state]) == push.log_support
    }

    belief = solution.belief(name(node)) catch Contradiction(_) { continue }
    expect twin.map(state => belief.probabilities[state]) == belief.probabilities
  }
}

test "a solution takes no side halfway between two inspections that disagree" {
  var network = grid(7, agreement(2, same: 0.7, different: 0.3)).network()
  network.observe("n0", "a")
  network.observe("n48", "b")
  solution = network.solve()
  for row in 0..7 {
    expect solution.belief(name(7 * row + 6 - row)).probabilities == [0.5, 0.5]
  }
}
