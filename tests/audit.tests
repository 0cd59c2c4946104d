// Makes calls on a network one at a time, and checks each against slow_model.tests.

import beliefs { Network }
import random { Rng }
import ./plain { Plain, name }
import ./slow_model {
  Seen, all_messages, has_sent, heard, is_in_a_strong_piece, is_on_a_branch, largest_change,
  largest_gap, revives, takes_back, turn_takers, whole_piece, zeros_leading_from,
}

pub type Audit {
  plain: Plain,
  pub readonly network: Network,
  // The next turn belongs to the first piece from this node on that has a change to send. It's none
  // if the audit has lost track, and is known again once an update is seen.
  turn: Int?,
  // The labels of the pieces that kept their messages when something was taken back.
  leaning: Set<Int> = Set(),
}

// Makes a new network, and sweeps its branches.
pub fn Audit.new(plain: Plain) -> Audit {
  var audit = Audit { plain, network: plain.network(), turn: 0 }
  audit.expect_starts()
  audit
}

// Takes up a copy of a network whose branches have been swept. It can't know of any lean there.
pub fn Audit.midway(plain: Plain, network: Network) -> Audit {
  Audit { plain, network, turn: none }
}

// Restarts the network, and sweeps its branches.
pub fn Audit.restart(edit self) {
  @network.restart()
  @turn = 0
  @leaning.clear()
  @expect_starts()
}

// Runs some updates without checking them.
pub fn Audit.skip(edit self, updates: Size) {
  _ = @network.run(max_updates: updates)
  @turn = none
}

// Runs one update, which has to be the largest of the piece whose turn it is.
pub fn Audit.step(edit self, tolerance: F64) {
  if tolerance > 1e-9 and not @leaning.is_empty() { @expect_others_outlast_a_loose_run() }
  @expect_largest_is_sent(tolerance)
}

pub fn Audit.set_evidence(edit self, node: Size, weights: [F64]) {
  messages = all_messages(@plain, @network)
  before = replace(edit @plain.evidence[node], weights)
  @network.set_evidence(name(node), weights)
  @expect_resumes(messages, node, before, weights, seen => seen.sender == node)
}

pub fn Audit.set_table(edit self, edit rng: Rng, at: Size, rows: [List<F64>]) {
  messages = all_messages(@plain, @network)
  edge = @plain.edges[at]
  @plain.set_table(edit @network, edit rng, at, rows)
  (before, after) = (edge.rows.flat_map(row => row), rows.flat_map(row => row))
  @expect_resumes(
    messages,
    edge.first,
    before,
    after,
    seen => edge.touches(seen.sender) and edge.touches(seen.receiver),
  )

  // A piece that has sent nothing can't lean, but even shares don't show whether they were sent.
  if @leaning.any(label => not has_sent(@plain, @network, label)) { @restart() }
}

// Checks a network in which some weights at `node` were just replaced. It has to keep all of its
// `messages`, apart from the zeros that the old weights may have caused, unless the piece is strong
// and something was taken back there. Those that are withdrawn count as unsent.
fn Audit.expect_resumes(
  edit self,
  messages: [Seen],
  node: Size,
  before: [F64],
  after: [F64],
  used_the_weights: fn(Seen) -> Bool,
) {
  label = @plain.piece_labels()[node]
  if takes_back(before, after) { @leaning.add(label) }
  withdrawn = if is_in_a_strong_piece(@plain, node) and @leaning.swap_remove(label) {
    whole_piece(@plain, messages, node)
  } else {
    zeros_leading_from(messages, seen => revives(before, after) and used_the_weights(seen))
  }

  for at, seen in messages {
    expect withdrawn.has(at) or heard(@network, seen.sender, seen.receiver) == seen.sent
  }

  @expect_branches_go_first(withdrawn.keys().map(at => Int(at)))
}

// A loose run may start afresh in the leaning pieces, and has to leave the others alone. This goes
// on to sweep any branches that were forgotten.
fn Audit.expect_others_outlast_a_loose_run(edit self) {
  labels = @plain.piece_labels()
  others = all_messages(@plain, @network).filter(seen => not @leaning.has(labels[seen.sender]))
  _ = @network.run(tolerance: 0.1, max_updates: 0)
  expect others.all(seen => heard(@network, seen.sender, seen.receiver) == seen.sent)
  _ = @network.run(tolerance: F64.max_value())
  @turn = none
  @leaning.clear()
}

// Takes the positions of the messages that are unsent. Only those on branches may go ahead of a
// larger change, and they have to be the next to go.
fn Audit.expect_branches_go_first(edit self, unsent: [Int]) {
  before = all_messages(@plain, @network)
  expect unsent.all(at => before[at].sent.all(log => log.is_finite() and log == before[at].sent[0]))
  first = unsent.filter(at => is_on_a_branch(@plain, before[at].sender, before[at].receiver))
  for _ in first {
    expect @network.run(max_updates: 0).largest_change == F64.infinity()
    expect @network.run(max_updates: 1).updates == 1
  }

  for at, seen in all_messages(@plain, @network) {
    expect first.has(at) or seen.sent == before[at].sent
  }
}

// Checks a new or restarted network. One update each has to settle the messages on its branches.
fn Audit.expect_starts(edit self) {
  @expect_branches_go_first(List.filled_by(2 * @plain.edges.size, at => at))
  for seen in all_messages(@plain, @network) {
    if is_on_a_branch(@plain, seen.sender, seen.receiver) { expect seen.change() <= seen.error }
  }
}

fn Audit.expect_largest_is_sent(edit self, tolerance: F64) {
  before = all_messages(@plain, @network)
  largest = largest_change(before)
  error = before.map(seen => seen.error).max() else 1e-12
  reported = @network.run(max_updates: 0).largest_change
  expect reported == largest or reported.is_near(largest, error)
  report = @network.run(tolerance, max_updates: 1)

  changed = before.filter(seen => heard(@network, seen.sender, seen.receiver) != seen.sent)
  if report.updates == 0 {
    expect changed.is_empty() and largest < tolerance + error
    return
  }

  pieces = turn_takers(@plain)
  start = @turn else 0
  place_in_line = pieces.map(piece => (piece - start).floor_mod(pieces.size))
  [sent] = changed else {
    // The update was too small to see, so it can only have come from a piece with nothing larger.
    expect changed.is_empty() and before.any(seen => {
      piece = before.filter(other => pieces[other.sender] == pieces[seen.sender])
      ahead = before.filter(other => place_in_line[other.sender] < place_in_line[seen.sender])
      largest_change(piece) < error and (@turn is none or largest_change(ahead) < tolerance + error)
    })

    @turn = none
    return
  }

  piece = before.filter(seen => pieces[seen.sender] == pieces[sent.sender])
  expect sent.change() >= largest_change(piece) - error
  expect largest_gap(heard(@network, sent.sender, sent.receiver), sent.due) <= sent.error
  expect sent.change() > tolerance - error
  if @turn is not none {
    ahead = before.filter(seen => place_in_line[seen.sender] < place_in_line[sent.sender])
    expect largest_change(ahead) < tolerance + error
  }

  @turn = pieces[sent.sender] + 1
}
