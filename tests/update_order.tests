// Checks the order of updates from outside, mostly by auditing one at a time.

import random
import ./audit { Audit }
import ./plain {
  Changing, Mix, alike, grid, name, random_evidence, random_graph, random_hub, random_pieces,
}
import ./slow_model { all_messages, has_loops }

test "each update is the largest of the piece whose turn it is, and new evidence resumes" (
  seed: u32,
  mix: Mix,
) {
  var rng = random.new(seed)
  plain = if rng.chance(0.5) {
    random_graph(edit rng, mix, 5, extra_edges: rng.below(4))
  } else {
    random_pieces(edit rng, mix, extra_edges: 2)
  }

  var audit = Audit.new(plain)
  for step in 0..24 {
    if step == 4 { audit.skip(updates: 2 * plain.edges.size) }
    if step == 16 { audit.restart() }
    if rng.chance(0.3) {
      node = rng.below(plain.evidence.size)
      audit.set_evidence(node, random_evidence(edit rng, mix, plain.evidence[node].size))
    }

    audit.step(
      tolerance: if has_loops(plain) and rng.chance(0.3) { 0.1 * rng.float() } else { 0.0 }
    )
  }
}

test "a run resumes after a new table, in the same order and with the same turn" (
  seed: u32,
  mix: Mix,
) {
  var rng = random.new(seed)
  var plain = random_graph(edit rng, mix, 5, extra_edges: rng.below(4))
  if rng.chance(0.5) { plain.add(random_pieces(edit rng, mix, extra_edges: 2)) }
  var audit = Audit.new(plain)
  for step in 0..12 {
    if step == 4 { audit.skip(updates: 2 * plain.edges.size) }
    at = rng.below(plain.edges.size)
    audit.set_table(edit rng, at, plain.edges[at].random_rows(edit rng, mix))
    audit.step(tolerance: 0.0)
  }

  // What this withdraws depends on how strong the new tables are.
  node = rng.below(plain.evidence.size)
  audit.set_evidence(node, List.filled(plain.evidence[node].size, 1.0))
}

test "around a hub, each update is still the largest, however long its loop has gone on" (
  seed: u32,
  mix: Mix,
) {
  var rng = random.new(seed)
  var plain = random_hub(edit rng, mix, leaves: 16)
  var network = plain.network()
  for _ in 0..2 {
    _ = network.run(max_updates: 400 + rng.below(3000))
    var audit = Audit.midway(plain, network)
    _ = network.run(max_updates: 5)
    for _ in 0..5 { audit.step(tolerance: 1e-9) }
    expect every node in 0..4 {
      audit.network.explain(name(node)) == network.explain(name(node))
    }

    plain.change(edit network, edit rng, mix, :tables_too)
  }
}

// This is quick enough to check every update. The same evidence at another scale has a node work
// all of its messages out again.
test "no message from a hub is overlooked, at any update" (seed: u32, mix: Mix) {
  var rng = random.new(seed)
  var network = random_hub(edit rng, mix, leaves: 16).network()
  _ = network.run(max_updates: 700 + rng.below(2000))
  for _ in 0..300 {
    report = network.run(max_updates: 1)
    var redone = copy network
    for hub in ["n0", "n3"] {
      redone.set_evidence(hub, List.filled(network.explain(hub).states.size, 2.0))
    }

    largest = redone.run(max_updates: 0).largest_change
    expect report.largest_change.is_near(largest, 1e-9 * (1.0 + largest))
  }
}

test "an observation spreads before a faint hint, whichever node was added first" {
  (observed, hinted) = each(("n0", "n899"), ("n899", "n0"))
  var network = grid(30, alike(4.0)).network()
  network.observe(observed, "b")
  network.set_evidence(hinted, [1.1, 1.0])
  expect network.run().accuracy == :approximate(:converged)
  expect network.belief("n465").likeliest() == "b"
}

fn expect_same_when_stepped(seed: u32, mix: Mix, has_pieces: Bool = false) {
  var rng = random.new(seed)
  var plain = random_graph(edit rng, :mild, 6, extra_edges: 3)
  if has_pieces { plain.add(random_pieces(edit rng, mix, extra_edges: 2)) }
  var whole = plain.network()
  for _ in 0..3 {
    var stepped = copy whole
    count = 1 + rng.below(40)
    _ = whole.run(max_updates: count)
    for _ in 0..count { _ = stepped.run(max_updates: 1) }
    for node in 0..plain.evidence.size {
      expect whole.explain(name(node)) == stepped.explain(name(node))
    }

    plain.change_evidence(edit whole, edit rng, mix)
  }
}

test "one long run sends the same messages as many runs of one" (seed: u32, mix: Mix) {
  expect_same_when_stepped(seed, mix)
  expect_same_when_stepped(seed, mix, has_pieces: true)
}

test "messages that gain zeros go in the same order, however a run is split" {
  expect_same_when_stepped(209135716, :with_zeros)
}

test "after converging, no message would change by more than the tolerance" (seed: u32) {
  var rng = random.new(seed)
  plain = random_graph(edit rng, :mild, 6, extra_edges: 4)
  var network = plain.network()
  expect network.run(tolerance: 1e-6).accuracy == :approximate(:converged)
  expect all_messages(plain, network).all(seen => seen.change() <= 1e-6 + 1e-12)
}

test "a converged run leaves no change above its tolerance, whatever the weights and earlier runs" (
  seed: u32,
  mix: Mix,
  changing: Changing,
) {
  var rng = random.new(seed)
  var plain = random_graph(edit rng, mix, 5, extra_edges: 1 + rng.below(4))
  var network = plain.network()
  for _ in 0..4 {
    tolerance = [0.0, 1e-9, 0.1, 1000.0, F64.max_value()][rng.below(5)]
    report = network.run(tolerance, max_updates: rng.below(300))
    messages = all_messages(plain, network)
    if report.accuracy == :approximate(:converged) {
      expect messages.all(seen => seen.change() <= tolerance + seen.error)
    }

    plain.change(edit network, edit rng, mix, changing)
  }
}
