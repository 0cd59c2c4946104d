// Checks the order of updates from outside, by running one at a time beside slow_model.tests.

import beliefs { Network }
import random { Rng }
import ./plain {
  Changing, Mix, Plain, alike, grid, name, random_evidence, random_graph, random_hub, random_pieces,
}
import ./slow_model {
  Seen, all_messages, has_loops, has_sent, heard, is_in_a_strong_piece, is_on_a_branch,
  largest_change, largest_gap, revives, takes_back, turn_takers, whole_piece, zeros_leading_from,
}

// Runs one update. The next turn belongs to the first piece from the node `turn` on that has a
// change to send. It's none if the test has lost track, and is known again once an update is seen.
fn expect_largest_is_sent(plain: Plain, edit network: Network, tolerance: F64, edit turn: Int?) {
  before = all_messages(plain, network)
  largest = largest_change(before)
  error = before.map(seen => seen.error).max() else 1e-12
  reported = network.run(max_updates: 0).largest_change
  expect reported == largest or reported.is_near(largest, error)
  report = network.run(tolerance, max_updates: 1)

  changed = before.filter(seen => heard(network, seen.sender, seen.receiver) != seen.sent)
  if report.updates == 0 {
    expect changed.is_empty() and largest < tolerance + error
    return
  }

  pieces = turn_takers(plain)
  start = turn else 0
  place_in_line = pieces.map(piece => (piece - start).floor_mod(pieces.size))
  [sent] = changed else {
    // The update was too small to see, so it can only have come from a piece with nothing larger.
    expect changed.is_empty() and before.any(seen => {
      piece = before.filter(other => pieces[other.sender] == pieces[seen.sender])
      ahead = before.filter(other => place_in_line[other.sender] < place_in_line[seen.sender])
      largest_change(piece) < error and (turn is none or largest_change(ahead) < tolerance + error)
    })

    turn = none
    return
  }

  piece = before.filter(seen => pieces[seen.sender] == pieces[sent.sender])
  expect sent.change() >= largest_change(piece) - error
  expect largest_gap(heard(network, sent.sender, sent.receiver), sent.due) <= sent.error
  expect sent.change() > tolerance - error
  if turn is not none {
    ahead = before.filter(seen => place_in_line[seen.sender] < place_in_line[sent.sender])
    expect largest_change(ahead) < tolerance + error
  }

  turn = pieces[sent.sender] + 1
}

// Takes the positions of the messages that are unsent. Only those on branches may go ahead of a
// larger change, and they have to be the next to go.
fn expect_branches_go_first(plain: Plain, edit network: Network, unsent: [Int]) {
  before = all_messages(plain, network)
  expect unsent.all(at => before[at].sent.all(log => log.is_finite() and log == before[at].sent[0]))
  first = unsent.filter(at => is_on_a_branch(plain, before[at].sender, before[at].receiver))
  for _ in first {
    expect network.run(max_updates: 0).largest_change == F64.infinity()
    expect network.run(max_updates: 1).updates == 1
  }

  for at, seen in all_messages(plain, network) {
    expect first.has(at) or seen.sent == before[at].sent
  }
}

// Checks a new or restarted network. One update each has to settle the messages on its branches.
fn expect_starts(plain: Plain, edit network: Network) {
  expect_branches_go_first(plain, edit network, List.filled_by(2 * plain.edges.size, at => at))
  for seen in all_messages(plain, network) {
    if is_on_a_branch(plain, seen.sender, seen.receiver) { expect seen.change() <= seen.error }
  }
}

// Returns the positions of the messages that new evidence has to withdraw.
fn to_withdraw(plain: Plain, messages: [Seen], node: Size, weights: [F64]) -> Set<Size> {
  before = plain.evidence[node]
  if takes_back(before, weights) and is_in_a_strong_piece(plain, node) {
    return whole_piece(plain, messages, node)
  }

  zeros_leading_from(messages, seen => revives(before, weights) and seen.sender == node)
}

// Gives a node new evidence, which has to keep every message but those that it withdraws. Those
// count as unsent.
fn expect_resumes(edit plain: Plain, edit network: Network, node: Size, weights: [F64]) {
  before = all_messages(plain, network)
  withdrawn = to_withdraw(plain, before, node, weights)
  plain.evidence[node] = weights
  network.set_evidence(name(node), weights)
  for at, seen in before {
    expect withdrawn.has(at) or heard(network, seen.sender, seen.receiver) == seen.sent
  }

  expect_branches_go_first(plain, edit network, withdrawn.keys().map(at => Int(at)))
}

// A loose run may start afresh in the pieces with these labels, and has to leave the others alone.
// This goes on to sweep any branches that were forgotten.
fn expect_others_outlast_a_loose_run(plain: Plain, edit network: Network, leaning: Set<Int>) {
  labels = plain.piece_labels()
  others = all_messages(plain, network).filter(seen => not leaning.has(labels[seen.sender]))
  _ = network.run(tolerance: 0.1, max_updates: 0)
  expect others.all(seen => heard(network, seen.sender, seen.receiver) == seen.sent)
  _ = network.run(tolerance: F64.max_value())
}

test "each update is the largest of the piece whose turn it is, and new evidence resumes" (
  seed: u32,
  mix: Mix,
) {
  var rng = random.new(seed)
  var plain = if rng.chance(0.5) {
    random_graph(edit rng, mix, 5, extra_edges: rng.below(4))
  } else {
    random_pieces(edit rng, mix, extra_edges: 2)
  }

  var network = plain.network()
  var turn: Int? = 0, leaning = Set<Int>()
  expect_starts(plain, edit network)
  for step in 0..24 {
    if step == 4 {
      _ = network.run(max_updates: 2 * plain.edges.size)
      turn = none
    }

    if step == 16 {
      network.restart()
      leaning.clear()
      turn = 0
      expect_starts(plain, edit network)
    }

    if rng.chance(0.3) {
      node = rng.below(plain.evidence.size)
      weights = random_evidence(edit rng, mix, plain.evidence[node].size)
      if takes_back(plain.evidence[node], weights) and not is_in_a_strong_piece(plain, node) {
        leaning.add(plain.piece_labels()[node])
      }

      expect_resumes(edit plain, edit network, node, weights)
    }

    tolerance = if has_loops(plain) and rng.chance(0.3) { 0.1 * rng.float() } else { 0.0 }
    if tolerance > 1e-9 and not leaning.is_empty() {
      expect_others_outlast_a_loose_run(plain, edit network, leaning)
      leaning.clear()
      turn = none
    }

    expect_largest_is_sent(plain, edit network, tolerance, edit turn)
  }
}

// Gives an edge a new table, which has to keep every message but the zeros that the old one may
// have caused, unless its piece is now strong and has had a table taken back. `leaning` has the
// labels of the pieces that kept their messages when one was.
fn expect_table_resumes(
  edit plain: Plain,
  edit network: Network,
  edit rng: Rng,
  mix: Mix,
  edit leaning: Set<Int>,
) {
  at = rng.below(plain.edges.size)
  edge = plain.edges[at]
  rows = edge.random_rows(edit rng, mix)
  (old_weights, weights) = (edge.rows.flat_map(row => row), rows.flat_map(row => row))
  ends = [edge.first, edge.second]
  before = all_messages(plain, network)
  var withdrawn = zeros_leading_from(
    before,
    seen => revives(old_weights, weights) and ends.has(seen.sender) and ends.has(seen.receiver),
  )
  plain.set_table(edit network, edit rng, at, rows)
  label = plain.piece_labels()[edge.first]
  if takes_back(old_weights, weights) { leaning.add(label) }
  if is_in_a_strong_piece(plain, edge.first) and leaning.swap_remove(label) {
    withdrawn = whole_piece(plain, before, edge.first)
  }

  for position, seen in before {
    expect withdrawn.has(position) or heard(network, seen.sender, seen.receiver) == seen.sent
  }

  expect_branches_go_first(plain, edit network, withdrawn.keys().map(position => Int(position)))
}

test "a new table resumes too, in the same order and with the same turn" (seed: u32, mix: Mix) {
  var rng = random.new(seed)
  var plain = random_graph(edit rng, mix, 5, extra_edges: rng.below(4))
  if rng.chance(0.5) { plain.add(random_pieces(edit rng, mix, extra_edges: 2)) }
  var network = plain.network()
  var turn: Int? = 0, leaning = Set<Int>()
  expect_starts(plain, edit network)
  for step in 0..12 {
    if step == 4 {
      _ = network.run(max_updates: 2 * plain.edges.size)
      turn = none
    }

    expect_table_resumes(edit plain, edit network, edit rng, mix, edit leaning)

    // A piece that has sent nothing can't lean, but even shares don't show whether they were sent.
    if leaning.any(label => not has_sent(plain, network, label)) {
      network.restart()
      leaning.clear()
      turn = 0
      expect_starts(plain, edit network)
    }

    expect_largest_is_sent(plain, edit network, 0.0, edit turn)
  }

  // What this withdraws depends on how strong the new tables are.
  node = rng.below(plain.evidence.size)
  expect_resumes(edit plain, edit network, node, List.filled(plain.evidence[node].size, 1.0))
}

test "around a hub, each update is still the largest, however long its loop has gone on" (
  seed: u32,
  mix: Mix,
) {
  var rng = random.new(seed)
  var plain = random_hub(edit rng, mix, leaves: 16)
  var network = plain.network()
  for _ in 0..2 {
    _ = network.run(max_updates: 400 + rng.below(3000))
    var stepped = copy network, turn: Int? = none
    _ = network.run(max_updates: 5)
    for _ in 0..5 { expect_largest_is_sent(plain, edit stepped, 1e-9, edit turn) }
    expect every node in 0..4 { stepped.explain(name(node)) == network.explain(name(node)) }
    plain.change(edit network, edit rng, mix, :tables_too)
  }
}

// This is quick enough to check every update. The same evidence at another scale has a node work
// all of its messages out again.
test "no message from a hub is overlooked, at any update" (seed: u32, mix: Mix) {
  var rng = random.new(seed)
  var network = random_hub(edit rng, mix, leaves: 16).network()
  _ = network.run(max_updates: 700 + rng.below(2000))
  for _ in 0..300 {
    report = network.run(max_updates: 1)
    var redone = copy network
    for hub in ["n0", "n3"] {
      redone.set_evidence(hub, List.filled(network.explain(hub).states.size, 2.0))
    }

    largest = redone.run(max_updates: 0).largest_change
    expect report.largest_change.is_near(largest, 1e-9 * (1.0 + largest))
  }
}

test "an observation spreads before a faint hint, whichever node was added first" {
  (observed, hinted) = each(("n0", "n899"), ("n899", "n0"))
  var network = grid(30, alike(4.0)).network()
  network.observe(observed, "b")
  network.set_evidence(hinted, [1.1, 1.0])
  expect network.run().accuracy == :approximate(:converged)
  expect network.belief("n465").likeliest() == "b"
}

fn expect_same_when_stepped(seed: u32, mix: Mix, has_pieces: Bool = false) {
  var rng = random.new(seed)
  var plain = random_graph(edit rng, :mild, 6, extra_edges: 3)
  if has_pieces { plain.add(random_pieces(edit rng, mix, extra_edges: 2)) }
  var whole = plain.network()
  for _ in 0..3 {
    var stepped = copy whole
    count = 1 + rng.below(40)
    _ = whole.run(max_updates: count)
    for _ in 0..count { _ = stepped.run(max_updates: 1) }
    for node in 0..plain.evidence.size {
      expect whole.explain(name(node)) == stepped.explain(name(node))
    }

    plain.change_evidence(edit whole, edit rng, mix)
  }
}

test "one long run sends the same messages as many runs of one" (seed: u32, mix: Mix) {
  expect_same_when_stepped(seed, mix)
  expect_same_when_stepped(seed, mix, has_pieces: true)
}

test "messages that gain zeros go in the same order, however a run is split" {
  expect_same_when_stepped(209135716, :with_zeros)
}

test "after converging, no message would change by more than the tolerance" (seed: u32) {
  var rng = random.new(seed)
  plain = random_graph(edit rng, :mild, 6, extra_edges: 4)
  var network = plain.network()
  expect network.run(tolerance: 1e-6).accuracy == :approximate(:converged)
  expect all_messages(plain, network).all(seen => seen.change() <= 1e-6 + 1e-12)
}

test "nor would one whatever the weights, the tolerance and the earlier runs" (
  seed: u32,
  mix: Mix,
  changing: Changing,
) {
  var rng = random.new(seed)
  var plain = random_graph(edit rng, mix, 5, extra_edges: 1 + rng.below(4))
  var network = plain.network()
  for _ in 0..4 {
    tolerance = [0.0, 1e-9, 0.1, 1000.0, F64.max_value()][rng.below(5)]
    report = network.run(tolerance, max_updates: rng.below(300))
    messages = all_messages(plain, network)
    if report.accuracy == :approximate(:converged) {
      expect messages.all(seen => seen.change() <= tolerance + seen.error)
    }

    plain.change(edit network, edit rng, mix, changing)
  }
}
