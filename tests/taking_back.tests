// Evidence or a table that's taken back mustn't go on deciding the answer, and other changes have
// to resume.

import beliefs { Accuracy, Contradiction, Network, Push }
import random { Rng }
import ./plain {
  Mix, Plain, agreement, alike, are_close, chain, complete, grid, must_agree, must_differ, name,
  random_evidence, random_graph, triangle,
}

fn pushes_at(network: Network, first: Size, count: Size) -> List<Push> {
  List.filled_by(count, at => network.explain(name(first + at)).pushes).flat_map(pushes => pushes)
}

test "correcting an observation on a strong grid gives a new network's answer" {
  plain = grid(10, alike(4.0))
  var corrected = plain.network(), fresh = plain.network()
  corrected.observe("n0", "a")
  _ = corrected.run()
  corrected.observe("n0", "b")
  fresh.observe("n0", "b")
  report = corrected.run()
  expect corrected.belief("n55").probabilities[1].is_near(0.99487, 5e-6)
  expect report.accuracy == :approximate(:converged) and report == fresh.run()
  for node in 0..100 {
    expect corrected.belief(name(node)) == fresh.belief(name(node))
  }
}

test "clearing the only observation on a strong grid leaves every node even" {
  var network = grid(10, alike(4.0)).network()
  network.observe("n0", "a")
  _ = network.run()
  network.clear_evidence("n0")
  expect network.run().accuracy == :approximate(:converged)
  for node in 0..100 {
    expect network.belief(name(node)).probabilities == [0.5, 0.5]
  }
}

test "equal weights take back a hint that a loop has magnified" {
  var network = triangle(must_agree()).network()
  network.set_evidence("n0", [9.0, 1.0])
  _ = network.run()
  network.set_evidence("n0", [2.0, 2.0])
  expect network.run().accuracy == :approximate(:converged)
  for node in 0..3 {
    expect network.belief(name(node)).probabilities == [0.5, 0.5]
  }
}

test "a grid that isn't strong resumes after a correction" {
  var network = grid(30, alike(1.5)).network()
  network.observe("n0", "a")
  _ = network.run()
  pushes = network.explain("n31").pushes
  network.observe("n0", "b")
  expect network.explain("n31").pushes == pushes
  expect network.belief("n31").probabilities[0].is_near(0.54207, 5e-6)
  _ = network.run()
  expect network.belief("n31").probabilities[1].is_near(0.54207, 5e-6)
}

test "only the piece whose evidence is taken back forgets, and it does so at once" {
  var plain = grid(10, alike(4.0))
  plain.add(grid(10, alike(4.0)))
  var network = plain.network()
  network.observe("n0", "a")
  network.observe("n100", "a")
  _ = network.run()
  second = pushes_at(network, first: 100, count: 100)

  network.clear_evidence("n0")
  expect pushes_at(network, first: 0, count: 100).all(push => push.support == [0.5, 0.5])
  expect pushes_at(network, first: 100, count: 100) == second
  network.observe("n199", "a")
  expect pushes_at(network, first: 100, count: 100) == second
}

test "a strong piece forgets after just those changes that take evidence back" {
  (before, after, forgets): (List<F64>, List<F64>, Bool) = each(
    ([1.0, 0.0, 0.0], [1.0, 1e-300, 0.0], true),
    ([1.0, 2.0, 0.0], [0.0, 0.0, 1.0], true),
    ([0.0, 0.0, 0.0], [1.0, 2.0, 0.0], true),
    ([2.0, 2.0, 1.0], [3.0, 3.0, 3.0], true),
    ([1.0, 2.0, 3.0], [3.0, 2.0, 1.0], false),
    ([1.0, 2.0, 3.0], [1.0, 0.0, 0.0], false),
    ([1.0, 2.0, 0.0], [1.0, 1.0, 0.0], false),
    ([1.0, 2.0, 3.0], [0.0, 0.0, 0.0], false),
    ([2.0, 2.0, 2.0], [1.0, 1.0, 1.0], false),
  )

  // The node that changes, n3, is on a branch.
  rows = agreement(3, same: 199.0, different: 1.0)
  var plain = triangle(rows)
  plain.evidence[1] = [2.0, 1.0, 1.0]
  plain.evidence.push(before)
  plain.connect(0, 3, rows)
  var network = plain.network()
  unsent = pushes_at(network, first: 0, count: 4)
  _ = network.run()
  sent = pushes_at(network, first: 0, count: 4)
  network.set_evidence("n3", after)
  expect sent != unsent
  expect pushes_at(network, first: 0, count: 4) == if forgets { unsent } else { sent }
}

test "whether a piece forgets goes by the tables that it has now" {
  (before, after) = (each(4.0, 400.0), each(4.0, 400.0))
  var plain = triangle(alike(4.0))
  plain.edges[0].rows = alike(before)
  var network = plain.network()
  unsent = pushes_at(network, first: 0, count: 3)
  network.observe("n0", "a")
  network.observe("n1", "a")
  network.set_evidence("n2", [2.0, 1.0])
  _ = network.run()
  sent = pushes_at(network, first: 0, count: 3)

  network.set_table("n0", "n1", alike(after))
  expect pushes_at(network, first: 0, count: 3) == sent
  network.clear_evidence("n2")
  expect pushes_at(network, first: 0, count: 3) == if after == 400.0 { unsent } else { sent }
}

test "evidence that was taken back from a weak grid isn't magnified by stronger tables" {
  // Even a run that converges leaves a lean of about the tolerance.
  runs_between = each(false, true)
  plain = grid(10, alike(1.5))
  var network = plain.network()
  network.observe("n0", "a")
  _ = network.run()
  network.clear_evidence("n0")
  if runs_between { _ = network.run() }
  for edge in plain.edges {
    network.set_table(name(edge.first), name(edge.second), alike(4.0))
  }

  expect network.run().accuracy == :approximate(:converged)
  for node in 0..100 {
    expect network.belief(name(node)).probabilities == [0.5, 0.5]
  }
}

test "a table that's taken back no longer decides a strong piece" {
  (before, after): (List<List<F64>>, List<List<F64>>) =
    each(([[2.0, 2.0], [1.0, 1.0]], alike(1.0)), ([[1.0, 1.0], [0.0, 0.0]], alike(2.0)))

  var plain = complete(4, alike(9.0))
  plain.connect(0, 4, before)
  plain.evidence.push([1.0, 1.0])
  var network = plain.network()
  _ = network.run()
  expect network.belief("n1").probabilities[0] > 0.99
  network.set_table("n0", "n4", after)
  expect network.run().accuracy == :approximate(:converged)
  expect network.belief("n1").probabilities == [0.5, 0.5]
}

test "an observation no longer decides a strong piece once its edge's table is taken back" {
  var plain = grid(4, alike(4.0))
  plain.evidence[15] = [1.0, 2.0]
  plain.hang(0, alike(4.0))
  var network = plain.network()
  network.observe("n16", "a")
  _ = network.run()
  network.set_table("n16", "n0", alike(1.0))
  expect network.run().accuracy == :approximate(:converged)
  expect network.belief("n10").probabilities[0].is_near(0.014076, 5e-7)
}

test "a table that takes nothing back resumes in a strong piece" {
  var plain = grid(30, alike(4.0))
  for edit weights in plain.evidence { weights = [1.0, 2.0] }
  var network = plain.network()
  first = network.run()
  network.set_table("n465", "n466", alike(5.0))
  second = network.run()
  expect second.accuracy == :approximate(:converged) and 10 * second.updates < first.updates
}

test "taking back the table that made a piece strong lets it keep its messages" {
  var plain = triangle(alike(4.0))
  plain.edges[0].rows = alike(400.0)
  var network = plain.network()
  network.observe("n0", "a")
  _ = network.run()
  before = network.belief("n1").probabilities
  expect before[0].is_near(0.998825, 5e-7)

  network.set_table("n0", "n1", alike(1.0))
  expect network.belief("n1").probabilities == before
  expect network.belief("n1").accuracy == :approximate(:not_converged)
  expect network.run().accuracy == :approximate(:converged)
  expect are_close(network.belief("n1").probabilities, [0.68, 0.32])
  expect are_close(network.belief("n2").probabilities, [0.8, 0.2])
}

// Returns a weak triangle that has settled, just after the table that tilted it was taken back.
fn leaning_triangle() -> Network {
  var plain = triangle(alike(4.0))
  plain.evidence.push([1.0, 1.0])
  plain.connect(0, 3, [[2.0, 2.0], [1.0, 1.0]])
  var network = plain.network()
  _ = network.run()
  expect network.belief("n1").probabilities[0].is_near(0.689797, 5e-7)
  network.set_table("n0", "n3", alike(1.0))
  network
}

test "a loose run starts a leaning piece afresh, even if it may make no updates" {
  var network = leaning_triangle()
  _ = network.run(max_updates: 0)
  expect network.belief("n1").probabilities[0].is_near(0.689797, 5e-7)
  expect network.run(tolerance: 0.01, max_updates: 0).accuracy == :approximate(:not_converged)
  expect network.belief("n1").probabilities == [0.5, 0.5]
  report = network.run(tolerance: 0.01)
  expect report.accuracy == :approximate(:converged) and report.updates == 2
}

test "a lean that's worn down outlasts a loose run, but not a table that makes its piece strong" {
  var network = leaning_triangle()
  _ = network.run()
  worn = network.belief("n1").probabilities
  expect worn[0].is_near(0.5, 1e-6) and worn[0] != 0.5
  expect network.run(tolerance: 0.01).updates == 0
  expect network.belief("n1").probabilities == worn

  network.set_table("n0", "n1", alike(400.0))
  expect network.explain("n1").pushes.map(push => push.support) == [[0.5, 0.5], [0.5, 0.5]]
}

type History = kept | taken_back | taken_back_before_any_run | taken_back_and_restarted

test "a piece that becomes strong forgets only if it may hold a lean, and only once" {
  history = each(History.all)
  var plain = triangle(alike(4.0))
  plain.add(triangle(alike(4.0)))
  plain.evidence = List<List<F64>>.filled(6, [2.0, 1.0])
  var network = plain.network()
  unsent = pushes_at(network, first: 0, count: 3)
  if history is not :taken_back_before_any_run { _ = network.run() }
  if history is not :kept { network.clear_evidence("n0") }
  if history is :taken_back_and_restarted { network.restart() }
  network.clear_evidence("n3")
  _ = network.run()
  (sent, other) = (pushes_at(network, first: 0, count: 3), pushes_at(network, first: 3, count: 3))

  network.set_table("n0", "n1", alike(5.0))
  expect pushes_at(network, first: 0, count: 3) == sent
  network.set_table("n0", "n1", alike(400.0))
  expect pushes_at(network, first: 0, count: 3)
    == if history is :taken_back { unsent } else { sent }
  expect pushes_at(network, first: 3, count: 3) == other

  _ = network.run()
  resent = pushes_at(network, first: 0, count: 3)
  for ratio in [4.0, 400.0, 1.0] { network.set_table("n0", "n1", alike(ratio)) }
  expect pushes_at(network, first: 0, count: 3) == resent
}

test "at a loose tolerance, many hints that are cleared don't add up to a lean" {
  var plain = triangle(alike(1.2))
  for _ in 0..1000 { plain.hang(0, alike(4.0)) }
  var network = plain.network()
  for leaf in 3..1003 { network.set_evidence(name(leaf), [1.01, 1.0]) }
  _ = network.run(tolerance: 0.01)
  expect network.belief("n0").probabilities[0].is_near(0.997, 1e-3)

  for leaf in 3..1003 { network.clear_evidence(name(leaf)) }
  expect network.run(tolerance: 0.01).accuracy == :approximate(:converged)
  expect network.belief("n0").probabilities[0].is_near(0.5, 1e-6)
  expect network.run(tolerance: 0.01).updates == 0
}

test "at a loose tolerance, a cleared observation leaves no lean in a loop that's nearly strong" {
  var network = triangle(alike(190.0)).network()
  network.observe("n0", "a")
  _ = network.run(tolerance: 0.01)
  network.clear_evidence("n0")
  expect network.run(tolerance: 0.01).accuracy == :approximate(:converged)
  expect network.belief("n0").probabilities[0].is_near(0.5, 1e-6)
}

type Since = nothing | a_short_run | a_full_run

test "a loose run starts afresh just the pieces whose lean hasn't been worn down" {
  since = each(Since.all)
  tolerance = each(1e-9, 1.1e-9)

  // The last piece never settles, and nor does any run.
  var plain = triangle(alike(4.0))
  plain.add(triangle(alike(4.0)))
  plain.add(triangle(must_differ()))
  plain.evidence = List<List<F64>>.filled(9, [2.0, 1.0])
  var network = plain.network()
  unsent = pushes_at(network, first: 0, count: 3)
  _ = network.run(max_updates: 1000)
  network.clear_evidence("n0")
  if since is :a_short_run { _ = network.run(max_updates: 3) }
  if since is :a_full_run { _ = network.run(max_updates: 1000) }
  network.set_evidence("n1", [3.0, 1.0])
  network.set_evidence("n3", [3.0, 1.0])
  (sent, others) = (pushes_at(network, first: 0, count: 3), pushes_at(network, first: 3, count: 6))

  _ = network.run(tolerance, max_updates: 0)
  forgets = tolerance > 1e-9 and since is not :a_full_run
  expect pushes_at(network, first: 0, count: 3) == if forgets { unsent } else { sent }
  expect pushes_at(network, first: 3, count: 6) == others
}

// Returns a connected graph with no evidence, whose neighbors are alike. Its loops may be far too
// weak to keep up a lean, or far stronger than they need to be.
fn random_alike(edit rng: Rng) -> Plain {
  var plain = random_graph(edit rng, :mild, 3 + rng.below(5), extra_edges: rng.below(10))
  state_count = 2 + rng.below(2)
  scale = 0.5 + 3.0 * rng.float()
  for edit weights in plain.evidence { weights = List.filled(state_count, 1.0) }
  for edit edge in plain.edges {
    edge.rows =
      agreement(state_count, same: (scale * (0.5 + 0.5 * rng.float())).exp(), different: 1.0)
  }

  plain
}

// This knows nothing of pulls. A network that was never given the evidence says what's right.
test "evidence that's taken back leaves no lean, on any graph" (seed: u32, mix: Mix) {
  var rng = random.new(seed)
  var plain = if rng.chance(0.7) {
    random_alike(edit rng)
  } else {
    random_graph(edit rng, mix, 5, extra_edges: rng.below(6))
  }

  var network = plain.network()
  for _ in 0..3 {
    node = rng.below(plain.evidence.size)
    state_count = plain.evidence[node].size
    if state_count == 1 { continue }

    // The mistake either rules out a state that's then made possible, or gives way to equal
    // weights.
    var mistake = random_evidence(edit rng, mix, state_count)
    var correction = List.filled(state_count, 2.0)
    state = rng.below(state_count)
    if rng.chance(0.5) {
      mistake[state] = 0.0
      correction = random_evidence(edit rng, mix, state_count)
      correction[state] = 1.0
    } else {
      mistake[state] = 1.0
      mistake[(state + 1) % state_count] = 9.0
    }

    network.set_evidence(name(node), mistake)
    _ = network.run(max_updates: rng.below(300))
    network.set_evidence(name(node), correction)
    plain.evidence[node] = correction
    expect_answer_of_a_new_network(plain, edit network)
  }
}

// With no evidence, tables that treat the states alike can't give a lean of their own.
test "evidence that's taken back leaves no lean, whenever the tables are replaced" (seed: u32) {
  var rng = random.new(seed)
  var plain = random_alike(edit rng)
  var network = plain.network()
  for _ in 0..3 {
    node = name(rng.below(plain.evidence.size))
    for step in 0..3 {
      if step == 0 { network.observe(node, "a") }
      if step == 2 { network.clear_evidence(node) }
      if rng.chance(0.5) { _ = network.run(max_updates: rng.below(300)) }
      replace_most_tables(edit plain, edit network, edit rng)
    }

    expect_answer_of_a_new_network(plain, edit network)
  }
}

// Makes a graph from `random_alike` weak or strong, whichever it was before.
fn replace_most_tables(
  edit plain: Plain,
  edit network: Network,
  edit rng: Rng,
  except: Size? = none,
) {
  rows = agreement(plain.evidence[0].size, [1.2, 1.5, 4.0, 30.0][rng.below(4)], different: 1.0)
  for at in 0..plain.edges.size {
    if except != at and rng.chance(0.9) { plain.set_table(edit network, edit rng, at, rows) }
  }
}

test "a table that's taken back leaves no lean, on any edge" (seed: u32, mix: Mix) {
  var rng = random.new(seed)
  var plain = random_alike(edit rng)
  state_count = plain.evidence[0].size
  var network = plain.network()
  for _ in 0..3 {
    // The mistake either forbids a pair of states that's then allowed, or gives way to equal
    // weights.
    at = rng.below(plain.edges.size)
    var mistake = plain.edges[at].random_rows(edit rng, mix)
    is_forbidding = rng.chance(0.5)
    mistake[0][0] = 9.0
    mistake[rng.below(state_count)][1] = if is_forbidding { 0.0 } else { 1.0 }
    correction = agreement(state_count, if is_forbidding { 7.0 } else { 2.0 }, different: 2.0)
    for rows in [mistake, correction] {
      plain.set_table(edit network, edit rng, at, rows)
      for _ in 0..rng.below(3) {
        _ = network.run(max_updates: rng.below(300))
        if rng.chance(0.5) {
          replace_most_tables(edit plain, edit network, edit rng, except: at)
        }
      }
    }

    expect_answer_of_a_new_network(plain, edit network)
  }
}

fn random_tolerance(edit rng: Rng) -> F64 { [1e-12, 1e-9, 1e-5, 0.01, 1.0, 1000.0][rng.below(6)] }

// Nothing that's left favors a state, so every answer should be even. The default tolerance leaves
// far less than this test allows.
test "what's taken back leaves no lean, whatever the tolerance and the runs between" (seed: u32) {
  var rng = random.new(seed)
  var plain = random_alike(edit rng)
  state_count = plain.evidence[0].size
  rows = agreement(state_count, same: 4.0, different: 1.0)

  // A piece without loops goes by the tolerance too, if another has them.
  plain.add(if rng.chance(0.5) { chain(3, rows) } else { triangle(rows) })
  for _ in 0..rng.below(10) { plain.hang(rng.below(plain.evidence.size), rows) }
  has_loops = plain.edges.size > plain.evidence.size - 2
  finished: Accuracy = if has_loops { :approximate(:converged) } else { :exact }
  var network = plain.network()
  for _ in 0..3 {
    var hint = List.filled(state_count, 1.0), tilted = copy rows
    hint[0] = [0.0, 1.001, 1.1, 9.0][rng.below(4)]
    tilted[0][0] *= hint[0]
    nodes = List.filled_by(rng.below(4), _ => name(rng.below(plain.evidence.size)))
    edges = List<Size>.filled_by(rng.below(3), _ => rng.below(plain.edges.size))
    for node in nodes { network.set_evidence(node, hint) }
    for at in edges { plain.set_table(edit network, edit rng, at, tilted) }
    _ = network.run(random_tolerance(edit rng), max_updates: 300)

    for node in nodes { network.clear_evidence(node) }
    for at in edges {
      plain.set_table(edit network, edit rng, at, agreement(state_count, 1.0, different: 1.0))
    }

    for _ in 0..rng.below(3) {
      _ = network.run(random_tolerance(edit rng), max_updates: rng.below(30))
      if rng.chance(0.3) { replace_most_tables(edit plain, edit network, edit rng) }
    }

    expect network.run(random_tolerance(edit rng)).accuracy == finished
    for node in 0..plain.evidence.size {
      shares = network.belief(name(node)).probabilities
      expect shares.all(share => share.is_near(1.0 / F64(state_count), 1e-6))
    }
  }
}

fn expect_answer_of_a_new_network(plain: Plain, edit network: Network) {
  var fresh = plain.network()
  report = network.run(tolerance: 1e-13, max_updates: 2000)
  if report.accuracy == :approximate(:not_converged) { return }
  expect fresh.run(tolerance: 1e-13).contradictions == report.contradictions
  for node in 0..plain.evidence.size {
    belief = network.belief(name(node)) catch Contradiction(_) { continue }
    expect are_close(belief.probabilities, fresh.belief(name(node)).probabilities)
  }
}
