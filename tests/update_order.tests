// Checks the order of updates from outside, by running one at a time and working out every message
// again with plain floats. They hold logarithms, so that any weights can be used.

import beliefs { Network }
import random { Rng }
import ./plain {
  Changing, Mix, Plain, alike, grid, log_of_sum, log_shares, name, random_evidence, random_graph,
  random_hub, random_pieces,
}

// `sent` is a message as it was last sent, and `due` is what it would be now. `error` is how far
// rounding can move them, which grows with the size of the logs that were added.
data Seen { sender: Size, receiver: Size, sent: List<F64>, due: List<F64>, error: F64 }

fn heard(network: Network, sender: Int, receiver: Int) -> List<F64> {
  pushes = network.explain(name(receiver)).pushes
  pushes.first_where(push => push.neighbor == name(sender))?.log_support
    else panic("they're neighbors")
}

fn look(
  plain: Plain,
  network: Network,
  sender: Size,
  receiver: Size,
  entry: fn(Int, Int) -> F64,
) -> Seen {
  var view = plain.evidence[sender].map(weight => weight.ln())
  for push in network.explain(name(sender)).pushes {
    if push.neighbor == name(receiver) { continue }
    for state, log in push.log_support { view[state] += log }
  }

  sums = List.filled_by(
    plain.evidence[receiver].size,
    far => log_of_sum(List.filled_by(view.size, near => view[near] + entry(near, far).ln())),
  )
  floor = -F64(1 << 32) * 2.0.ln()
  due = log_shares(sums).map(log => if log.is_finite() { max(log, floor) } else { log })
  sent = heard(network, sender, receiver)
  var error = 1e-12
  for log in view + sums + sent {
    if log.is_finite() { error = max(error, 1e-14 * log.abs()) }
  }

  Seen { sender, receiver, sent, due, error }
}

fn all_messages(plain: Plain, network: Network) -> List<Seen> {
  var messages = List<Seen>()
  for edge in plain.edges {
    messages.push(
      look(plain, network, edge.first, edge.second, (near, far) => edge.rows[near][far])
    )
    messages.push(
      look(plain, network, edge.second, edge.first, (near, far) => edge.rows[far][near])
    )
  }

  messages
}

fn largest_gap(a: [F64], b: [F64]) -> F64 {
  var largest = 0.0
  for state, log in a {
    if log != b[state] { largest = max(largest, (log - b[state]).abs()) }
  }

  largest
}

fn Seen.change(self) -> F64 { largest_gap(@sent, @due) }

fn largest_change(messages: [Seen]) -> F64 { messages.map(seen => seen.change()).max() else 0.0 }

fn has_loops(plain: Plain) -> Bool {
  plain.edges.size > plain.evidence.size - Set.of(plain.piece_labels()).size
}

// Names each node's piece by its first node. A graph without loops has one order for all of them.
fn turn_takers(plain: Plain) -> List<Int> {
  labels = plain.piece_labels()
  labels.map(label => if has_loops(plain) {
    labels.find(label) else panic("it's there")
  } else {
    0
  })
}

// Runs one update. The next turn belongs to the first piece from the node `turn` on that has a
// change to send. It's none if the test has lost track, and is known again once an update is seen.
fn expect_largest_is_sent(plain: Plain, edit network: Network, tolerance: F64, edit turn: Int?) {
  before = all_messages(plain, network)
  largest = largest_change(before)
  error = before.map(seen => seen.error).max() else 1e-12
  reported = network.run(max_updates: 0).largest_change
  expect reported == largest or reported.is_near(largest, error)
  report = network.run(tolerance, max_updates: 1)

  changed = before.filter(seen => heard(network, seen.sender, seen.receiver) != seen.sent)
  if report.updates == 0 {
    expect changed.is_empty() and largest < tolerance + error
    return
  }

  pieces = turn_takers(plain)
  start = turn else 0
  place_in_line = pieces.map(piece => (piece - start).floor_mod(pieces.size))
  [sent] = changed else {
    // The update was too small to see, so it can only have come from a piece with nothing larger.
    expect changed.is_empty() and before.any(seen => {
      piece = before.filter(other => pieces[other.sender] == pieces[seen.sender])
      ahead = before.filter(other => place_in_line[other.sender] < place_in_line[seen.sender])
      largest_change(piece) < error and (turn is none or largest_change(ahead) < tolerance + error)
    })

    turn = none
    return
  }

  piece = before.filter(seen => pieces[seen.sender] == pieces[sent.sender])
  expect sent.change() >= largest_change(piece) - error
  expect largest_gap(heard(network, sent.sender, sent.receiver), sent.due) <= sent.error
  expect sent.change() > tolerance - error
  if turn is not none {
    ahead = before.filter(seen => place_in_line[seen.sender] < place_in_line[sent.sender])
    expect largest_change(ahead) < tolerance + error
  }

  turn = pieces[sent.sender] + 1
}

// Whether cutting the edge between two nodes leaves the first in a tree of its own.
fn is_cut_off_as_a_tree(plain: Plain, node: Size, other: Size) -> Bool {
  var cut = copy plain
  cut.edges.retain(edge => [edge.first, edge.second].sorted() != [node, other].sorted())
  labels = cut.piece_labels()
  side = labels[node]
  labels[other] != side
    and cut.edges.count(edge => labels[edge.first] == side) < labels.count(label => label == side)
}

fn is_on_a_branch(plain: Plain, a: Size, b: Size) -> Bool {
  is_cut_off_as_a_tree(plain, a, b) or is_cut_off_as_a_tree(plain, b, a)
}

// Takes the positions of the messages that are unsent. Only those on branches may go ahead of a
// larger change, and they have to be the next to go.
fn expect_branches_go_first(plain: Plain, edit network: Network, unsent: [Int]) {
  before = all_messages(plain, network)
  expect unsent.all(at => before[at].sent.all(log => log.is_finite() and log == before[at].sent[0]))
  first = unsent.filter(at => is_on_a_branch(plain, before[at].sender, before[at].receiver))
  for _ in first {
    expect network.run(max_updates: 0).largest_change == F64.infinity()
    expect network.run(max_updates: 1).updates == 1
  }

  for at, seen in all_messages(plain, network) {
    expect first.has(at) or seen.sent == before[at].sent
  }
}

// Checks a new or restarted network. One update each has to settle the messages on its branches.
fn expect_starts(plain: Plain, edit network: Network) {
  expect_branches_go_first(plain, edit network, List.filled_by(2 * plain.edges.size, at => at))
  for seen in all_messages(plain, network) {
    if is_on_a_branch(plain, seen.sender, seen.receiver) { expect seen.change() <= seen.error }
  }
}

// Returns the positions of the messages with zeros that lead away from a change. A message is
// worked out from what its sender's other neighbors said, so it doesn't depend on the one that it
// answers.
fn zeros_leading_from(messages: [Seen], is_origin: fn(Seen) -> Bool) -> Set<Size> {
  var found = Set<Size>()
  for _ in messages {
    for at, seen in messages {
      depends = is_origin(seen)
        or found.any(
          earlier => messages[earlier].receiver == seen.sender
            and messages[earlier].sender != seen.receiver
        )
      if depends and seen.sent.has(-F64.infinity()) { found.add(at) }
    }
  }

  found
}

fn pull(rows: [List<F64>]) -> F64 {
  weights = rows.flat_map(row => row).sorted_by(weight => weight)
  (smallest, largest) = (weights[0], weights[weights.size - 1])
  if smallest == 0.0 { 1.0 } else { (largest - smallest) / (largest + smallest) }
}

fn is_in_a_strong_piece(plain: Plain, node: Size) -> Bool {
  labels = plain.piece_labels()
  inner = plain.edges.filter(edge => not is_on_a_branch(plain, edge.first, edge.second))
  any other, label in labels {
    own = inner.filter(edge => edge.first == other or edge.second == other)
    pulls = own.map(edge => pull(edge.rows)).sorted_by(size => -size)
    label == labels[node] and pulls.size > 0 and pulls[..pulls.size - 1].sum() >= 0.99
  }
}

fn revives(before: [F64], after: [F64]) -> Bool {
  any at, weight in after { weight > 0.0 and before[at] == 0.0 }
}

fn takes_back(before: [F64], after: [F64]) -> Bool {
  evens_out = before.min() != before.max() and after.min() == after.max() and after[0] > 0.0
  evens_out or revives(before, after)
}

// Returns the positions of all the messages in a node's piece.
fn whole_piece(plain: Plain, messages: [Seen], node: Size) -> Set<Size> {
  labels = plain.piece_labels()
  var found = Set<Size>()
  for at, seen in messages {
    if labels[seen.sender] == labels[node] { found.add(at) }
  }

  found
}

// Returns the positions of the messages that new evidence has to withdraw.
fn to_withdraw(plain: Plain, messages: [Seen], node: Size, weights: [F64]) -> Set<Size> {
  before = plain.evidence[node]
  if takes_back(before, weights) and is_in_a_strong_piece(plain, node) {
    return whole_piece(plain, messages, node)
  }

  zeros_leading_from(messages, seen => revives(before, weights) and seen.sender == node)
}

// Gives a node new evidence, which has to keep every message but those that it withdraws. Those
// count as unsent.
fn expect_resumes(edit plain: Plain, edit network: Network, node: Size, weights: [F64]) {
  before = all_messages(plain, network)
  withdrawn = to_withdraw(plain, before, node, weights)
  plain.evidence[node] = weights
  network.set_evidence(name(node), weights)
  for at, seen in before {
    expect withdrawn.has(at) or heard(network, seen.sender, seen.receiver) == seen.sent
  }

  expect_branches_go_first(plain, edit network, withdrawn.keys().map(at => Int(at)))
}

// A loose run may start afresh in the pieces with these labels, and has to leave the others alone.
// This goes on to sweep any branches that were forgotten.
fn expect_others_outlast_a_loose_run(plain: Plain, edit network: Network, leaning: Set<Int>) {
  labels = plain.piece_labels()
  others = all_messages(plain, network).filter(seen => not leaning.has(labels[seen.sender]))
  _ = network.run(tolerance: 0.1, max_updates: 0)
  expect others.all(seen => heard(network, seen.sender, seen.receiver) == seen.sent)
  _ = network.run(tolerance: F64.max_value())
}

test "each update is the largest of the piece whose turn it is, and new evidence resumes" (
  seed: u32,
  mix: Mix,
) {
  var rng = random.new(seed)
  var plain = if rng.chance(0.5) {
    random_graph(edit rng, mix, 5, extra_edges: rng.below(4))
  } else {
    random_pieces(edit rng, mix, extra_edges: 2)
  }

  var network = plain.network()
  var turn: Int? = 0, leaning = Set<Int>()
  expect_starts(plain, edit network)
  for step in 0..24 {
    if step == 4 {
      _ = network.run(max_updates: 2 * plain.edges.size)
      turn = none
    }

    if step == 16 {
      network.restart()
      leaning.clear()
      turn = 0
      expect_starts(plain, edit network)
    }

    if rng.chance(0.3) {
      node = rng.below(plain.evidence.size)
      weights = random_evidence(edit rng, mix, plain.evidence[node].size)
      if takes_back(plain.evidence[node], weights) and not is_in_a_strong_piece(plain, node) {
        leaning.add(plain.piece_labels()[node])
      }

      expect_resumes(edit plain, edit network, node, weights)
    }

    tolerance = if has_loops(plain) and rng.chance(0.3) { 0.1 * rng.float() } else { 0.0 }
    if tolerance > 1e-9 and not leaning.is_empty() {
      expect_others_outlast_a_loose_run(plain, edit network, leaning)
      leaning.clear()
      turn = none
    }

    expect_largest_is_sent(plain, edit network, tolerance, edit turn)
  }
}

// Gives an edge a new table, which has to keep every message but the zeros that the old one may
// have caused, unless its piece is now strong and has had a table taken back. `leaning` has the
// labels of the pieces that kept their messages when one was.
fn expect_table_resumes(
  edit plain: Plain,
  edit network: Network,
  edit rng: Rng,
  mix: Mix,
  edit leaning: Set<Int>,
) {
  at = rng.below(plain.edges.size)
  edge = plain.edges[at]
  rows = edge.random_rows(edit rng, mix)
  (old_weights, weights) = (edge.rows.flat_map(row => row), rows.flat_map(row => row))
  ends = [edge.first, edge.second]
  before = all_messages(plain, network)
  var withdrawn = zeros_leading_from(
    before,
    seen => revives(old_weights, weights) and ends.has(seen.sender) and ends.has(seen.receiver),
  )
  plain.set_table(edit network, edit rng, at, rows)
  label = plain.piece_labels()[edge.first]
  if takes_back(old_weights, weights) { leaning.add(label) }
  if is_in_a_strong_piece(plain, edge.first) and leaning.swap_remove(label) {
    withdrawn = whole_piece(plain, before, edge.first)
  }

  for position, seen in before {
    expect withdrawn.has(position) or heard(network, seen.sender, seen.receiver) == seen.sent
  }

  expect_branches_go_first(plain, edit network, withdrawn.keys().map(position => Int(position)))
}

// Whether a node's piece is sure to have sent a message, once its branches have been swept.
fn has_sent(plain: Plain, network: Network, node: Size) -> Bool {
  messages = all_messages(plain, network)
  whole_piece(plain, messages, node).any(at => {
    seen = messages[at]
    is_on_a_branch(plain, seen.sender, seen.receiver) or seen.sent.min() != seen.sent.max()
  })
}

test "a new table resumes too, in the same order and with the same turn" (seed: u32, mix: Mix) {
  var rng = random.new(seed)
  var plain = random_graph(edit rng, mix, 5, extra_edges: rng.below(4))
  if rng.chance(0.5) { plain.add(random_pieces(edit rng, mix, extra_edges: 2)) }
  var network = plain.network()
  var turn: Int? = 0, leaning = Set<Int>()
  expect_starts(plain, edit network)
  for step in 0..12 {
    if step == 4 {
      _ = network.run(max_updates: 2 * plain.edges.size)
      turn = none
    }

    expect_table_resumes(edit plain, edit network, edit rng, mix, edit leaning)

    // A piece that has sent nothing can't lean, but even shares don't show whether they were sent.
    if leaning.any(label => not has_sent(plain, network, label)) {
      network.restart()
      leaning.clear()
      turn = 0
      expect_starts(plain, edit network)
    }

    expect_largest_is_sent(plain, edit network, 0.0, edit turn)
  }

  // What this withdraws depends on how strong the new tables are.
  node = rng.below(plain.evidence.size)
  expect_resumes(edit plain, edit network, node, List.filled(plain.evidence[node].size, 1.0))
}

test "around a hub, each update is still the largest, however long its loop has gone on" (
  seed: u32,
  mix: Mix,
) {
  var rng = random.new(seed)
  var plain = random_hub(edit rng, mix, leaves: 16)
  var network = plain.network()
  for _ in 0..2 {
    _ = network.run(max_updates: 400 + rng.below(3000))
    var stepped = copy network, turn: Int? = none
    _ = network.run(max_updates: 5)
    for _ in 0..5 { expect_largest_is_sent(plain, edit stepped, 1e-9, edit turn) }
    expect every node in 0..4 { stepped.explain(name(node)) == network.explain(name(node)) }
    plain.change(edit network, edit rng, mix, :tables_too)
  }
}

// This is quick enough to check every update. The same evidence at another scale has a node work
// all of its messages out again.
test "no message from a hub is overlooked, at any update" (seed: u32, mix: Mix) {
  var rng = random.new(seed)
  var network = random_hub(edit rng, mix, leaves: 16).network()
  _ = network.run(max_updates: 700 + rng.below(2000))
  for _ in 0..300 {
    report = network.run(max_updates: 1)
    var redone = copy network
    for hub in ["n0", "n3"] {
      redone.set_evidence(hub, List.filled(network.explain(hub).states.size, 2.0))
    }

    largest = redone.run(max_updates: 0).largest_change
    expect report.largest_change.is_near(largest, 1e-9 * (1.0 + largest))
  }
}

test "an observation spreads before a faint hint, whichever node was added first" {
  (observed, hinted) = each(("n0", "n899"), ("n899", "n0"))
  var network = grid(30, alike(4.0)).network()
  network.observe(observed, "b")
  network.set_evidence(hinted, [1.1, 1.0])
  expect network.run().accuracy == :approximate(:converged)
  expect network.belief("n465").likeliest() == "b"
}

fn expect_same_when_stepped(seed: u32, mix: Mix, has_pieces: Bool = false) {
  var rng = random.new(seed)
  var plain = random_graph(edit rng, :mild, 6, extra_edges: 3)
  if has_pieces { plain.add(random_pieces(edit rng, mix, extra_edges: 2)) }
  var whole = plain.network()
  for _ in 0..3 {
    var stepped = copy whole
    count = 1 + rng.below(40)
    _ = whole.run(max_updates: count)
    for _ in 0..count { _ = stepped.run(max_updates: 1) }
    for node in 0..plain.evidence.size {
      expect whole.explain(name(node)) == stepped.explain(name(node))
    }

    plain.change_evidence(edit whole, edit rng, mix)
  }
}

test "one long run sends the same messages as many runs of one" (seed: u32, mix: Mix) {
  expect_same_when_stepped(seed, mix)
  expect_same_when_stepped(seed, mix, has_pieces: true)
}

test "messages that gain zeros go in the same order, however a run is split" {
  expect_same_when_stepped(209135716, :with_zeros)
}

test "after converging, no message would change by more than the tolerance" (seed: u32) {
  var rng = random.new(seed)
  plain = random_graph(edit rng, :mild, 6, extra_edges: 4)
  var network = plain.network()
  expect network.run(tolerance: 1e-6).accuracy == :approximate(:converged)
  expect all_messages(plain, network).all(seen => seen.change() <= 1e-6 + 1e-12)
}

test "nor would one whatever the weights, the tolerance and the earlier runs" (
  seed: u32,
  mix: Mix,
  changing: Changing,
) {
  var rng = random.new(seed)
  var plain = random_graph(edit rng, mix, 5, extra_edges: 1 + rng.below(4))
  var network = plain.network()
  for _ in 0..4 {
    tolerance = [0.0, 1e-9, 0.1, 1000.0, F64.max_value()][rng.below(5)]
    report = network.run(tolerance, max_updates: rng.below(300))
    messages = all_messages(plain, network)
    if report.accuracy == :approximate(:converged) {
      expect messages.all(seen => seen.change() <= tolerance + seen.error)
    }

    plain.change(edit network, edit rng, mix, changing)
  }
}
