// A solution's beliefs and contradictions, and the pieces that it leaves as too large.

import beliefs { Contradiction, Model, Network, Problem, TooLarge }
import random
import ./comparing { expect_enumeration }
import ./plain {
  Mix, agreement, alike, are_close, chain, grid, must_agree, must_differ, name, random_graph,
  random_loops, triangle,
}

test "each piece of a solution matches its own enumeration" (seed: u32, mix: Mix) {
  var rng = random.new(seed)
  plain = random_loops(edit rng, mix)
  solution = plain.network().solve()
  impossible = expect_enumeration(plain, node => solution.belief(node))
  expect solution.contradictions() == impossible and solution.too_large() == []
}

test "a solution owes nothing to runs or to other evidence, and changes nothing" (
  seed: u32,
  mix: Mix,
) {
  var rng = random.new(seed)
  var plain = random_loops(edit rng, mix)
  var network = plain.network()
  for _ in 0..4 {
    _ = network.run(max_updates: rng.below(60))
    plain.change_evidence(edit network, edit rng, mix)
  }

  (before, fresh) = (copy network, plain.network().solve())
  solution = network.solve()
  expect network == before
  plain.change_evidence(edit network, edit rng, mix)
  _ = network.run(max_updates: 20)
  expect solution == fresh
}

// Returns the lowest limit that solves a node's piece.
fn cost_at(network: Network, node: Size) -> Int {
  var low = 0, high = 1 << 16
  while low < high {
    middle = (low + high) / 2
    if network.solve(middle).too_large().has(name(node)) { low = middle + 1 } else { high = middle }
  }

  low
}

test "a piece's cost and its answers owe nothing to other pieces, and its cost nothing to weights" (
  seed: u32,
  mix: Mix,
) {
  var rng = random.new(seed)
  plain = random_graph(edit rng, mix, 6, extra_edges: 1 + rng.below(5))
  cost = cost_at(plain.network(), 0)
  expect cost > 0

  var even = copy plain
  for edit weights in even.evidence { weights.fill(1.0) }
  for edit edge in even.edges {
    for edit row in edge.rows { row.fill(1.0) }
  }

  expect even.network().solve(cost).too_large() == []
  expect even.network().solve(cost - 1).too_large() == List.filled_by(6, node => name(node))

  var crowd = random_loops(edit rng, mix)
  start = crowd.evidence.size
  crowd.add(plain)
  expect crowd.network().solve(cost - 1).too_large().has(name(start))
  (alone, together) = (plain.network().solve(), crowd.network().solve(cost))
  for node in 0..6 {
    found = some(together.belief(name(start + node))) catch Contradiction(_) { none }
    expect found == (some(alone.belief(name(node))) catch Contradiction(_) { none })
  }
}

test "a grid is solved with no run, and a run afterwards is none the wiser" {
  var plain = grid(4, alike(3.0))
  plain.evidence[0] = [1.0, 0.0]
  plain.evidence[10] = [1.0, 2.0]
  var network = plain.network(), unsolved = plain.network()
  corner = network.solve().belief("n15")
  expect corner.accuracy == :exact and corner.probabilities[0].is_near(0.557503, 5e-7)

  expect network.run() == unsolved.run()
  expect network.belief("n15").accuracy == :approximate(:converged)
  expect network.belief("n15").probabilities[0].is_near(0.703739, 5e-7)
}

test "a solution counts evidence once around a loop, and keeps the evidence that it had" {
  var network = triangle(must_agree()).network()
  network.set_evidence("n0", [9.0, 1.0])
  _ = network.run()
  earlier = network.solve()
  for node in 0..3 {
    expect network.belief(name(node)).probabilities == [1.0, 0.0]
  }

  network.set_evidence("n0", [1.0, 3.0])
  later = network.solve()
  for node in 0..3 {
    expect later.belief(name(node)).probabilities == [0.25, 0.75]
    expect earlier.belief(name(node)).probabilities == [0.9, 0.1]
  }
}

test "a contradiction around a loop is found, and doesn't spoil another piece" {
  var plain = triangle(must_differ())
  plain.add(chain(2, alike(3.0)))
  plain.evidence[3] = [0.0, 1.0]
  solution = plain.network().solve()
  expect solution.contradictions() == ["n0", "n1", "n2"]
  expect solution.belief("n1") fails Contradiction { node: "n1" }
  expect solution.belief("n4").probabilities == [0.25, 0.75]
  expect solution.belief("n4").accuracy == :exact
}

test "huge and tiny weights make no contradiction" {
  var plain = triangle(agreement(2, same: 1e300, different: 1e-300))
  plain.evidence = [[1.0, 0.0], [0.0, 1.0], [1.0, 3.0]]
  solution = plain.network().solve()
  expect solution.contradictions() == []
  expect are_close(solution.belief("n2").probabilities, [0.25, 0.75], 1e-15)
}

test "only the pieces that are over the limit are too large" {
  var plain = grid(40, alike(4.0))
  plain.add(grid(12, alike(4.0)))
  plain.add(chain(2, alike(4.0)))
  plain.evidence[1600] = [1.0, 0.0]
  network = plain.network()
  solution = network.solve()
  expect solution.too_large() == List.filled_by(1600, node => name(node))
  expect solution.belief("n1743").probabilities[0].is_near(0.802364, 5e-7)
  expect solution.belief("n1743").accuracy == :exact

  frugal = network.solve(max_cost: 0)
  expect frugal.too_large() == List.filled_by(1744, node => name(node))
  expect frugal.belief("n1744").probabilities == [0.5, 0.5]
  expect frugal.belief("n1745").probabilities == [0.5, 0.5]
}

test "too large isn't a contradiction or an unknown node" {
  solution = triangle(must_differ()).network().solve(max_cost: 13)
  expect solution.too_large() == ["n0", "n1", "n2"] and solution.contradictions() == []
  expect solution.belief("n1") fails TooLarge { node: "n1" }
  expect solution.explain("n1") fails TooLarge { node: "n1" }
  expect solution.scenario("n1") fails TooLarge { node: "n1" }
  expect solution.belief("n3") fails Problem.unknown_node("n3")
  expect solution.scenario("n3") fails Problem.unknown_node("n3")
  expect solution.explain("n3") fails Problem.unknown_node("n3")
  expect "{TooLarge { node: "n1" }}" == "n1 is in a piece that's too large to solve within max_cost"
}

test "a network with no nodes has nothing to list" {
  solution = Network.new(Model.new()).solve()
  expect solution.too_large() == [] and solution.contradictions() == []
}
