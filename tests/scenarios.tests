// A solution's likeliest scenarios.

import beliefs { Contradiction, NodeState, Scenario }
import random
import ./plain {
  Mix, Plain, alike, are_close, are_close_logs, chain, grid, log_of_sum, must_differ, name,
  random_loops, state_names, triangle,
}

fn states_in(scenario: Scenario) -> List<Text> { scenario.states.map(each => each.state) }

fn expect_likeliest(plain: Plain) {
  solution = plain.network().solve()
  labels = plain.piece_labels()
  for label in Set.of(labels) {
    nodes = List.filled_by(labels.size, node => node).filter(node => labels[node] == label)
    worlds = plain.piece_of(label).possible_worlds()
    logs = worlds.map(((_, log)) => log)
    top = logs.max() else {
      for node in nodes {
        expect solution.scenario(name(node)) fails Contradiction { .. }
      }

      continue
    }

    scenario = solution.scenario(name(label))
    for node in nodes { expect solution.scenario(name(node)) == scenario }
    expect scenario.states.map(each => each.node) == nodes.map(node => name(node))
    (_, own) = worlds.first_where(
      ((world, _)) => nodes.map(node => state_names[world[node]]) == states_in(scenario)
    ) else panic("the scenario is possible")
    expect own.is_near(top, 1e-10)
    expect are_close_logs([scenario.log_probability], [top - log_of_sum(logs)])
    expect are_close([scenario.probability], [(top - log_of_sum(logs)).exp()])
    expect scenario.probability <= 1.0 and scenario.log_probability <= 0.0
  }
}

test "no combination of a piece's states is likelier than its scenario" (seed: u32, mix: Mix) {
  var rng = random.new(seed)
  expect_likeliest(random_loops(edit rng, mix))
}

test "where many combinations tie, the scenario is one of them and not a mixture" (seed: u32) {
  var rng = random.new(seed)
  var plain = random_loops(edit rng, :with_zeros)
  for edit weights in plain.evidence { weights.fill(1.0) }
  for edit edge in plain.edges {
    edge.rows = edge.rows.map(row => row.map(each => each.ceil()))
  }

  expect_likeliest(plain)
}

test "a grid's scenario follows the stronger inspection" {
  var plain = grid(4, alike(3.0))
  plain.evidence[0] = [1.0, 0.0]
  plain.evidence[10] = [1.0, 2.0]
  scenario = plain.network().solve().scenario("n15")
  expect scenario.states == List.filled_by(16, node => NodeState { node: name(node), state: "a" })
  expect scenario.probability.is_near(0.193081, 5e-7)
}

test "a contradiction has no scenario, and another piece has its own" {
  var plain = triangle(must_differ())
  plain.add(chain(2, alike(3.0)))
  plain.evidence[3] = [0.0, 1.0]
  solution = plain.network().solve()
  for node in 0..3 {
    expect solution.scenario(name(node)) fails Contradiction { node: name(node) }
  }

  expect states_in(solution.scenario("n4")) == ["b", "b"]
  expect solution.scenario("n4").probability == 0.75
}

test "a scenario needn't have each node's likeliest state" {
  solution = chain(2, [[0.0, 4.0], [3.0, 3.0]]).network().solve()
  expect solution.belief("n0").probability("b") == 0.6
  expect solution.belief("n1").probability("b") == 0.7
  expect states_in(solution.scenario("n0")) == ["a", "b"]
  expect solution.scenario("n0").probability == 0.4
}

test "a probability that's too small for a float keeps its logarithm" {
  var network = chain(2000, alike(1.5)).network()
  network.observe("n0", "a")
  scenario = network.solve().scenario("n1999")
  expect states_in(scenario) == List<Text>.filled(2000, "a")
  expect scenario.probability == 0.0 and scenario.log_probability.is_near(-1021.140422, 5e-7)
}
