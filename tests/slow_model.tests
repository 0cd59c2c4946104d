// A slow model of a run's rules, which sees a network only from outside. It works every message out
// again with plain floats, which hold logarithms so that any weights can be used. It also finds the
// branches, the strong pieces and what has to be withdrawn.
//
// Parts of it look like the engine. They have to stay separate, so that one slip can't change both.

import beliefs { Network }
import ./plain { Plain, log_of_sum, log_shares, name }

// `sent` is a message as it was last sent, and `due` is what it would be now. `error` is how far
// rounding can move them, which grows with the size of the logs that were added.
pub data Seen { sender: Size, receiver: Size, sent: List<F64>, due: List<F64>, error: F64 }

pub fn heard(network: Network, sender: Int, receiver: Int) -> List<F64> {
  pushes = network.explain(name(receiver)).pushes
  pushes.first_where(push => push.neighbor == name(sender))?.log_support
    else panic("they're neighbors")
}

fn look(
  plain: Plain,
  network: Network,
  sender: Size,
  receiver: Size,
  entry: fn(Int, Int) -> F64,
) -> Seen {
  var view = plain.evidence[sender].map(weight => weight.ln())
  for push in network.explain(name(sender)).pushes {
    if push.neighbor == name(receiver) { continue }
    for state, log in push.log_support { view[state] += log }
  }

  sums = List.filled_by(
    plain.evidence[receiver].size,
    far => log_of_sum(List.filled_by(view.size, near => view[near] + entry(near, far).ln())),
  )
  floor = -F64(1 << 32) * 2.0.ln()
  due = log_shares(sums).map(log => if log.is_finite() { max(log, floor) } else { log })
  sent = heard(network, sender, receiver)
  var error = 1e-12
  for log in view + sums + sent {
    if log.is_finite() { error = max(error, 1e-14 * log.abs()) }
  }

  Seen { sender, receiver, sent, due, error }
}

pub fn all_messages(plain: Plain, network: Network) -> List<Seen> {
  var messages = List<Seen>()
  for edge in plain.edges {
    messages.push(
      look(plain, network, edge.first, edge.second, (near, far) => edge.rows[near][far])
    )
    messages.push(
      look(plain, network, edge.second, edge.first, (near, far) => edge.rows[far][near])
    )
  }

  messages
}

pub fn largest_gap(a: [F64], b: [F64]) -> F64 {
  var largest = 0.0
  for state, log in a {
    if log != b[state] { largest = max(largest, (log - b[state]).abs()) }
  }

  largest
}

pub fn Seen.change(self) -> F64 { largest_gap(@sent, @due) }

pub fn largest_change(messages: [Seen]) -> F64 {
  messages.map(seen => seen.change()).max() else 0.0
}

pub fn has_loops(plain: Plain) -> Bool {
  plain.edges.size > plain.evidence.size - Set.of(plain.piece_labels()).size
}

// Names each node's piece by its first node. A graph without loops has one order for all of them.
pub fn turn_takers(plain: Plain) -> List<Int> {
  labels = plain.piece_labels()
  labels.map(label => if has_loops(plain) {
    labels.find(label) else panic("it's there")
  } else {
    0
  })
}

// Whether cutting the edge between two nodes leaves the first in a tree of its own.
fn is_cut_off_as_a_tree(plain: Plain, node: Size, other: Size) -> Bool {
  var cut = copy plain
  cut.edges.retain(edge => [edge.first, edge.second].sorted() != [node, other].sorted())
  labels = cut.piece_labels()
  side = labels[node]
  labels[other] != side
    and cut.edges.count(edge => labels[edge.first] == side) < labels.count(label => label == side)
}

pub fn is_on_a_branch(plain: Plain, a: Size, b: Size) -> Bool {
  is_cut_off_as_a_tree(plain, a, b) or is_cut_off_as_a_tree(plain, b, a)
}

// Returns the positions of the messages with zeros that lead away from a change. A message is
// worked out from what its sender's other neighbors said, so it doesn't depend on the one that it
// answers.
pub fn zeros_leading_from(messages: [Seen], is_origin: fn(Seen) -> Bool) -> Set<Size> {
  var found = Set<Size>()
  for _ in messages {
    for at, seen in messages {
      depends = is_origin(seen)
        or found.any(
          earlier => messages[earlier].receiver == seen.sender
            and messages[earlier].sender != seen.receiver
        )
      if depends and seen.sent.has(-F64.infinity()) { found.add(at) }
    }
  }

  found
}

fn pull(rows: [List<F64>]) -> F64 {
  weights = rows.flat_map(row => row).sorted_by(weight => weight)
  (smallest, largest) = (weights[0], weights[weights.size - 1])
  if smallest == 0.0 { 1.0 } else { (largest - smallest) / (largest + smallest) }
}

pub fn is_in_a_strong_piece(plain: Plain, node: Size) -> Bool {
  labels = plain.piece_labels()
  inner = plain.edges.filter(edge => not is_on_a_branch(plain, edge.first, edge.second))
  any other, label in labels {
    own = inner.filter(edge => edge.first == other or edge.second == other)
    pulls = own.map(edge => pull(edge.rows)).sorted_by(size => -size)
    label == labels[node] and pulls.size > 0 and pulls[..pulls.size - 1].sum() >= 0.99
  }
}

pub fn revives(before: [F64], after: [F64]) -> Bool {
  any at, weight in after { weight > 0.0 and before[at] == 0.0 }
}

pub fn takes_back(before: [F64], after: [F64]) -> Bool {
  evens_out = before.min() != before.max() and after.min() == after.max() and after[0] > 0.0
  evens_out or revives(before, after)
}

// Returns the positions of all the messages in a node's piece.
pub fn whole_piece(plain: Plain, messages: [Seen], node: Size) -> Set<Size> {
  labels = plain.piece_labels()
  var found = Set<Size>()
  for at, seen in messages {
    if labels[seen.sender] == labels[node] { found.add(at) }
  }

  found
}

// Whether a node's piece is sure to have sent a message, once its branches have been swept.
pub fn has_sent(plain: Plain, network: Network, node: Size) -> Bool {
  messages = all_messages(plain, network)
  whole_piece(plain, messages, node).any(at => {
    seen = messages[at]
    is_on_a_branch(plain, seen.sender, seen.receiver) or seen.sent.min() != seen.sent.max()
  })
}
