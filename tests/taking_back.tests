// Evidence that's taken back mustn't go on deciding the answer, and other changes have to resume.

import beliefs { Network, Push }
import ./plain { agreement, grid, name, triangle }

fn alike_at(ratio: F64) -> List<List<F64>> { agreement(2, same: ratio, different: 1.0) }

fn pushes_at(network: Network, first: Size, count: Size) -> List<Push> {
  List.filled_by(count, at => network.explain(name(first + at)).pushes).flat_map(pushes => pushes)
}

test "correcting an observation on a strong grid gives a new network's answer" {
  plain = grid(10, alike_at(4.0))
  var corrected = plain.network(), fresh = plain.network()
  corrected.observe("n0", "a")
  _ = corrected.run()
  corrected.observe("n0", "b")
  fresh.observe("n0", "b")
  report = corrected.run()
  expect corrected.belief("n55").probabilities[1].is_near(0.99487, 5e-6)
  expect report.accuracy == :approximate(:converged) and report == fresh.run()
  for node in 0..100 {
    expect corrected.belief(name(node)) == fresh.belief(name(node))
  }
}

test "clearing the only observation on a strong grid leaves every node even" {
  var network = grid(10, alike_at(4.0)).network()
  network.observe("n0", "a")
  _ = network.run()
  network.clear_evidence("n0")
  expect network.run().accuracy == :approximate(:converged)
  for node in 0..100 {
    expect network.belief(name(node)).probabilities == [0.5, 0.5]
  }
}

test "equal weights take back a hint that a loop has magnified" {
  var network = triangle(agreement(2, same: 1.0, different: 0.0)).network()
  network.set_evidence("n0", [9.0, 1.0])
  _ = network.run()
  network.set_evidence("n0", [2.0, 2.0])
  expect network.run().accuracy == :approximate(:converged)
  for node in 0..3 {
    expect network.belief(name(node)).probabilities == [0.5, 0.5]
  }
}

test "a grid that isn't strong resumes after a correction" {
  var network = grid(30, alike_at(1.5)).network()
  network.observe("n0", "a")
  _ = network.run()
  pushes = network.explain("n31").pushes
  network.observe("n0", "b")
  expect network.explain("n31").pushes == pushes
  expect network.belief("n31").probabilities[0].is_near(0.54207, 5e-6)
  _ = network.run()
  expect network.belief("n31").probabilities[1].is_near(0.54207, 5e-6)
}

test "only the piece whose evidence is taken back forgets, and it does so at once" {
  var plain = grid(10, alike_at(4.0))
  plain.add(grid(10, alike_at(4.0)))
  var network = plain.network()
  network.observe("n0", "a")
  network.observe("n100", "a")
  _ = network.run()
  second = pushes_at(network, first: 100, count: 100)

  network.clear_evidence("n0")
  expect pushes_at(network, first: 0, count: 100).all(push => push.support == [0.5, 0.5])
  expect pushes_at(network, first: 100, count: 100) == second
  network.observe("n199", "a")
  expect pushes_at(network, first: 100, count: 100) == second
}
