// A solution's explanations.

import beliefs { Contradiction, Model, Network }
import random
import ./comparing { expect_push }
import ./plain {
  Mix, Plain, alike, are_close, are_close_logs, chain, log_shares, must_differ, name, random_loops,
  random_weights, triangle,
}

// Groups a node's neighbors by whether they'd be connected without it, in the order of their edges.
fn groups_around(plain: Plain, node: Size) -> List<List<Int>> {
  labels =
    Plain { ..plain, edges: plain.edges.filter(edge => not edge.touches(node)) }.piece_labels()
  own = plain.edges.filter(edge => edge.touches(node))
  own.map(edge => edge.first + edge.second - node).group_by(other => labels[other]).values()
}

test "in a solution, a push is what the node would believe from that side alone" (
  seed: u32,
  mix: Mix,
) {
  var rng = random.new(seed)
  plain = random_loops(edit rng, mix)
  solution = plain.network().solve()
  for node, evidence in plain.evidence {
    explanation = solution.explain(name(node))
    expect explanation.accuracy == :exact
    expect are_close_logs(explanation.log_evidence, log_shares(evidence.map(own => own.ln())))

    groups = groups_around(plain, node)
    expect explanation.pushes.size == groups.size
    var order = List<(F64, Int)>()
    for push in explanation.pushes {
      at = groups.find_where(group => group.map(other => name(other)) == push.neighbors)
        else panic("the push is from a group")
      expect push.neighbor == push.neighbors[0] and not order.any(earlier => earlier.1 == at)
      expect_push(push, plain.side_of(node, groups[at]).log_probabilities(node))
      order.push((-push.strength, at))
    }

    expect order == order.sorted_by(each => each)
  }
}

test "a solution's pushes and evidence add up to its belief" (seed: u32, mix: Mix) {
  var rng = random.new(seed)
  plain = random_loops(edit rng, mix)
  solution = plain.network().solve()
  for node in 0..plain.evidence.size {
    explanation = solution.explain(name(node))
    var sums = copy explanation.log_evidence
    for push in explanation.pushes {
      for state, log in push.log_support { sums[state] += log }
    }

    if sums.all(sum => sum == -F64.infinity()) {
      expect solution.belief(name(node)) fails Contradiction { .. }
    } else {
      expected = log_shares(sums).map(log => log.exp())
      expect are_close(solution.belief(name(node)).probabilities, expected)
    }
  }
}

test "neighbors on one loop push together, even on a node that was observed" {
  var model = Model.new()
  for node in ["x", "y", "z", "w"] { model.add_node(node, ["a", "b"]) }
  for (first, second) in [("x", "y"), ("y", "z"), ("z", "x")] {
    model.connect(first, second, alike(3.0))
  }

  model.connect("x", "w", alike(4.0))
  var network = Network.new(model)
  network.observe("w", "a")
  network.observe("y", "b")
  solution = network.solve()

  expect are_close(solution.belief("x").probabilities, [4.0 / 9.0, 5.0 / 9.0], 1e-15)
  [joint, lone] = solution.explain("x").pushes else panic("x has two sides")
  expect joint.neighbors == ["y", "z"] and joint.toward == ["b"]
  expect are_close(joint.support, [1.0 / 6.0, 5.0 / 6.0], 1e-15)
  expect joint.strength.is_near(5.0.ln(), 1e-15)
  expect lone.neighbors == ["w"] and lone.support == [0.8, 0.2] and lone.toward == ["a"]

  expect solution.belief("y").probabilities == [0.0, 1.0]
  [only] = solution.explain("y").pushes else panic("y has one side")
  expect only.neighbors == ["x", "z"] and only.support == [0.7, 0.3] and only.toward == ["a"]
}

test "a node with one state closes a loop, so it joins a push and makes a run approximate" {
  var plain = chain(2, alike(3.0))
  plain.hang(0, [[1.0, 2.0]])
  plain.connect(2, 1, [[3.0, 1.0]])
  var network = plain.network()
  solution = network.solve()
  [joint] = solution.explain("n0").pushes else panic("n0 has one side")
  expect joint.neighbors == ["n1", "n2"] and are_close(joint.support, [5.0 / 11.0, 6.0 / 11.0])
  scenario = solution.scenario("n0")
  expect scenario.states.all(each => each.state == "a")
  expect scenario.probability.is_near(9.0 / 22.0, 1e-15)

  expect network.run().accuracy == :approximate(:converged)
  for (node, share) in [("n0", 5.0 / 11.0), ("n1", 15.0 / 22.0)] {
    expect are_close(solution.belief(node).probabilities, [share, 1.0 - share])
    expect are_close(network.belief(node).probabilities, [share, 1.0 - share])
    expect network.belief(node).accuracy == :approximate(:converged)
  }
}

test "a loop that can't be satisfied rules out every state of each of its nodes" {
  solution = triangle(must_differ()).network().solve()
  for node, others in [["n1", "n2"], ["n0", "n2"], ["n1", "n0"]] {
    [push] = solution.explain(name(node)).pushes else panic("it has one side")
    expect push.neighbors == others.map(other => "{other}") and push.ruled_out == ["a", "b"]
  }
}

test "equal loops push in the order of their edges, whichever way each was worked out" (seed: u32) {
  // Each loop goes from n0 through four nodes of its own and back, and its edges are shuffled.
  var rng = random.new(seed), plain = Plain { evidence: [[1.0, 1.0]], edges: [] }
  tables = List.filled_by(5, _ => List.filled_by(2, _ => random_weights(edit rng, :mild, 2)))
  for _ in 0..6 {
    start = plain.evidence.size
    plain.evidence.grow_by(4, [1.0, 1.0])
    nodes = [0, start, start + 1, start + 2, start + 3, 0]
    for at, rows in tables { plain.connect(nodes[at], nodes[at + 1], rows) }
  }

  rng.shuffle(edit plain.edges)
  expect plain.network().solve().explain("n0").pushes.map(push => push.neighbors)
    == groups_around(plain, 0).map(group => group.map(other => name(other)))
}
