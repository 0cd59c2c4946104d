// Lays out a graph's messages, two for each edge, and keeps track of which have been sent. What a
// message says is kept by the node that receives it.

import ./agenda { Agenda }
import ./graph { Edge, Survey }

// One direction of an edge. `slot` is the sender's position among the receiver's neighbors.
pub data Message {
  edge: Size,
  sender: Size,
  receiver: Size,
  slot: Size,
  is_on_branch: Bool,
  is_outward: Bool,
  is_sent: Bool = false,
  is_listed: Bool = false,  // Whether it's in its piece's list in `listed`.
}

// Unsent messages on branches go first, in the survey's order, which settles a tree with one update
// each. Around loops, whatever goes first is magnified, so there it has to be the largest change.
pub fn Message.is_owed(self) -> Bool { @is_on_branch and not @is_sent }

pub type Messages {
  pub readonly all: List<Message>,  // In the survey's order, which is how ties are broken.
  // For each node, its message to the neighbor in each slot.
  pub readonly outgoing: List<List<Size>>,
  pub readonly piece_of: List<Size>,  // For each node.
  // For each node, its messages that were sent with a zero. They only lose it by being withdrawn.
  pub readonly with_zeros: List<Set<Size>>,
  // For each piece, the messages that it has sent since it last forgot them all, so that forgetting
  // them again and again takes no longer than sending them did.
  listed: List<List<Size>>,
  owed: Agenda,  // A message's change here is infinite if it's owed, and otherwise 0.
}
  // A piece lists every message that it has sent, and no other piece's.
  claim every message in @all { message.is_listed or not message.is_sent }
  claim every number, message in @all {
    every piece, list in @listed {
      if message.is_listed and @is_in_piece(number, piece) { list.has(number) }
    }
  }

  claim every piece, list in @listed {
    every number in list { @is_in_piece(number, piece) }
  }

  // The unsent messages on branches, and only those, are owed.
  claim @all.size <= @owed.changes().size
  claim every number, change in @owed.changes() {
    (change > 0.0)
      == (number < @all.size and @all[number].is_on_branch and not @all[number].is_sent)
  }

pub spec fn Messages.is_in_piece(self, number: Int, piece: Int) -> Bool {
  @all.get(number) is some(message) and @piece_of.get(message.sender) is some(own) and own == piece
}

pub fn Messages.new(survey: Survey, edges: [Edge]) -> Messages {
  node_count = survey.pieces.of_node.size
  var outgoing = List.filled(node_count, List<Size>())
  var slots = List<(Size, Size)>()  // Where each edge is among its first and its second node's.
  for edge in edges {
    slots.push((outgoing[edge.first].size, outgoing[edge.second].size))
    outgoing[edge.first].push(0)
    outgoing[edge.second].push(0)
  }

  var all = List<Message>()
  for number, route in survey.routes {
    (first, second) = slots[route.edge]
    (near, far) = if route.sender == edges[route.edge].first {
      (first, second)
    } else {
      (second, first)
    }

    outgoing[route.sender][near] = number
    all.push(Message {
      edge: route.edge,
      sender: route.sender,
      receiver: route.receiver,
      slot: far,
      is_on_branch: route.is_on_branch,
      is_outward: route.is_outward,
    })
  }

  var owed = Agenda.new(all.size)
  for number, message in all {
    if message.is_owed() { owed.set(number, F64.infinity()) }
  }

  Messages {
    all,
    outgoing,
    piece_of: survey.pieces.of_node,
    with_zeros: List.filled(node_count, Set<Size>()),
    listed: List.filled(survey.pieces.count, List<Size>()),
    owed,
  }
}

// Returns the message that goes the other way along the same edge.
pub fn Messages.opposite(self, number: Size) -> Size {
  @outgoing[@all[number].receiver][@all[number].slot]
}

// Returns one of the two messages between two nodes. It searches the node with fewer neighbors, so
// that finding each of a hub's edges takes linear time in all.
pub fn Messages.between(self, a: Size, b: Size, edges: [Edge]) -> Size? {
  near = if @outgoing[a].size <= @outgoing[b].size { a } else { b }
  try @outgoing[near].first_where(own => {
    edge = edges[@all[own].edge]
    min(edge.first, edge.second) == min(a, b) and max(edge.first, edge.second) == max(a, b)
  })
}

pub fn Messages.is_any_owed(self) -> Bool {
  claim result == any message in @all { message.is_on_branch and not message.is_sent }

  prove @owed.changes()[@owed.most_changed()] == @owed.largest_change()
  @owed.largest_change() > 0.0
}

pub fn Messages.first_owed(self) -> Size? {
  claim if result is some(number) {
    number < @all.size and @all[number].is_owed()
  } else {
    not @is_any_owed()
  }

  if @is_any_owed() { @owed.most_changed() } else { none }
}

// Whether a piece has sent a message since it last forgot them all.
pub fn Messages.has_sent_in(self, piece: Size) -> Bool { not @listed[piece].is_empty() }

pub fn Messages.mark_sent(edit self, number: Size, has_zero: Bool) {
  message = @all[number]
  if has_zero { @with_zeros[message.sender].add(number) }
  if not message.is_listed { @listed[@piece_of[message.sender]].push(number) }
  @all[number].is_listed = true
  @all[number].is_sent = true
  if message.is_on_branch { @owed.set(number, 0.0) }
}

pub fn Messages.mark_unsent(edit self, number: Size) {
  message = @all[number]
  _ = @with_zeros[message.sender].swap_remove(number)
  @all[number].is_sent = false
  if message.is_on_branch { @owed.set(number, F64.infinity()) }
}

// Takes the last message off a piece's list, marks it as unsent and returns it.
pub fn Messages.unlist_last(edit self, piece: Size) -> Size? {
  number = try @listed[piece].last()
  @unlist(number)
  _ = @listed[piece].pop()
  number
}

// Marks every message as unsent, and empties every piece's list.
pub fn Messages.unlist_all(edit self) {
  for number in 0..@all.size { @unlist(number) }
  for edit list in @listed { list = [] }
}

fn Messages.unlist(edit self, number: Size) {
  @mark_unsent(number)
  @all[number].is_listed = false
}
