import beliefs { Contradiction, Model, Network }
import random
import ./comparing { expect_enumeration }
import ./plain {
  Changing, Mix, Plain, PlainEdge, alike, are_close, chain, must_agree, name, random_graph,
  random_pieces, random_weights, star,
}

type NodeCount = Int where 1 <= it <= 6

fn expect_exact_run(plain: Plain, edit network: Network) {
  report = network.run()
  impossible = expect_enumeration(plain, node => network.belief(node))
  expect report.accuracy == :exact and report.contradictions == impossible
}

test "a tree matches enumeration as its evidence changes" (seed: u32, mix: Mix, size: NodeCount) {
  var rng = random.new(seed)
  var plain = random_graph(edit rng, mix, size)
  var network = plain.network()
  for _ in 0..4 {
    expect_exact_run(plain, edit network)
    for _ in 0..1 + rng.below(3) {
      plain.change_evidence(edit network, edit rng, mix)
      if rng.chance(0.5) { _ = network.run(max_updates: rng.below(4)) }
    }
  }
}

test "each piece of a forest matches its own enumeration" (
  seed: u32,
  mix: Mix,
  changing: Changing,
) {
  var rng = random.new(seed)
  var plain = random_pieces(edit rng, mix)
  var network = plain.network()
  for _ in 0..3 {
    expect_exact_run(plain, edit network)
    for _ in 0..1 + rng.below(4) {
      plain.change(edit network, edit rng, mix, changing)
      if rng.chance(0.5) { _ = network.run(max_updates: rng.below(4)) }
    }
  }
}

test "nodes with hundreds of states match enumeration" {
  var rng = random.new(1), model = Model.new()
  evidence = [300, 17].map(count => random_weights(edit rng, :with_zeros, count))
  rows = List.filled_by(300, _ => random_weights(edit rng, :with_zeros, 17))
  for node, weights in evidence {
    states = List.filled_by(weights.size, state => "{state}")
    model.add_node(name(node), states.map(state => state[..]))
  }

  model.connect("n0", "n1", rows)
  var network = Network.new(model)
  for node, weights in evidence { network.set_evidence(name(node), weights) }
  plain = Plain { evidence, edges: [PlainEdge { first: 0, second: 1, rows }] }
  expect_exact_run(plain, edit network)
}

test "a resumed tree gives the very same numbers as a new one" (
  seed: u32,
  mix: Mix,
  changing: Changing,
) {
  var rng = random.new(seed)
  var plain = random_graph(edit rng, mix, 20)
  var resumed = plain.network()
  for _ in 0..5 {
    _ = resumed.run(max_updates: rng.below(60))
    plain.change(edit resumed, edit rng, mix, changing)
  }

  var fresh = plain.network()
  expect resumed.run().accuracy == :exact and fresh.run().accuracy == :exact
  for node in 0..20 {
    found = some(resumed.belief(name(node))) catch Contradiction(_) { none }
    expect found == (some(fresh.belief(name(node))) catch Contradiction(_) { none })
  }
}

test "new evidence leaves alone the messages that come toward its node" (seed: u32, mix: Mix) {
  var rng = random.new(seed)
  var plain = random_graph(edit rng, mix, 8)
  var network = plain.network()
  for _ in 0..8 {
    _ = network.run()
    node = rng.below(8)
    heard = network.explain(name(node)).pushes
    plain.evidence[node] = random_weights(edit rng, mix, plain.evidence[node].size)
    network.set_evidence(name(node), plain.evidence[node])
    expect network.explain(name(node)).pushes == heard

    // Just one of each edge's two messages leads away.
    report = network.run(max_updates: plain.edges.size)
    expect report.accuracy == :exact and network.explain(name(node)).pushes == heard
  }
}

test "clearing one end of a chain keeps what the other end has said" {
  var network = chain(100, must_agree()).network()
  network.observe("n0", "a")
  network.observe("n99", "a")
  _ = network.run()
  network.clear_evidence("n0")
  expect network.belief("n98").probabilities == [1.0, 0.0]
  expect network.run().updates == 99
}

test "thousands of neighbors that cancel out don't underflow into a contradiction" {
  var network = star(3001, alike(9.0)).network()
  for leaf in 1..=3001 {
    network.observe(name(leaf), if leaf <= 1501 { "a" } else { "b" })
  }

  expect network.run().updates == 6002
  expect are_close(network.belief("n0").probabilities, [0.9, 0.1])
}

// If the hub worked out all of its messages each time that a leaf spoke, this would run out of
// time.
test "a first run around a hub with 30,000 neighbors takes linear time" {
  var network = star(30_000, alike(2.0)).network()
  expect network.run().updates == 60_000
}

test "a tolerance can't hide a small change that strong evidence magnifies" {
  var network = chain(3, must_agree()).network()
  network.set_evidence("n0", [1.0, 1e-200])
  network.set_evidence("n2", [1e-200, 1.0])
  _ = network.run()
  network.set_evidence("n0", [1.0, 3e-200])
  expect network.run(tolerance: 10.0).accuracy == :exact
  expect are_close(network.belief("n2").probabilities, [0.25, 0.75])
}
