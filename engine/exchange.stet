// Passes messages between numbered nodes. The pieces take turns, and each sends its message that
// would change most.

part sleep, withdrawing

import ./agenda { Agenda, Change }
import ./carry { carry }
import ./graph { Edge, Survey, joins, survey }
import ./bounds { Bounds }
import ./leans { Leans, lifts_a_zero, takes_back }
import ./node { Node }
import ./stale { Stale }
import ./turns { Turns, default_tolerance }
import ./weight { Weight, raise_to_floor }

// One direction of an edge. `slot` is the sender's position among the receiver's neighbors.
type Message {
  edge: Size,
  sender: Size,
  receiver: Size,
  slot: Size,
  is_on_branch: Bool,
  is_outward: Bool,
  is_sent: Bool = false,
  is_listed: Bool = false,  // Whether it's in its piece's `sent`.
}

// Unsent messages on branches go first, in the survey's order, which settles a tree with one update
// each. Around loops, whatever goes first is magnified, so there it has to be the largest change.
fn Message.is_owed(self) -> Bool { @is_on_branch and not @is_sent }

// A connected piece of the graph. It lists the messages that it has sent since it last forgot them
// all, so that forgetting them again and again takes no longer than sending them did.
type Piece { sent: List<Size> = [] }

// Space that `offer` uses again and again, so that an update allocates nothing.
type Scratch { views: List<Weight> = [], terms: List<Weight> = [], draft: List<Weight> = [] }

// A node is stale if its evidence, one of its tables or what it has heard has changed since it last
// offered its neighbors their messages. `turns` is right about every message whose sender isn't
// stale, unless it's owed. For one that's asleep at a hub, it has a bound that's at least the
// change, and that message never leads its piece.
pub type Exchange {
  pub readonly nodes: List<Node>,
  pub readonly has_loops: Bool,
  pub readonly contradicted: Set<Size> = Set(),  // This is up to date after each run.
  pub readonly edges: List<Edge>,
  messages: List<Message>,      // In the survey's order, which is how ties are broken.
  outgoing: List<List<Size>>,   // For each node, its message to the neighbor in each slot.
  sent_zeros: List<Set<Size>>,  // For each node, those of them that were last sent with a zero.
  pieces: List<Piece>,
  pub readonly leans: Leans,
  piece_of: List<Size>,  // For each node.
  owed: Agenda,          // A message's change here is infinite if it's owed, and otherwise 0.
  turns: Turns,
  sleep: Sleep,
  stale: Stale,
  scratch: Scratch = Scratch {},
}
  claim @stale.marks.size == @nodes.size and @messages.size <= @owed.changes().size

  // `contradicted` is right about every node that isn't stale.
  claim every node in @contradicted { node < @nodes.size }
  claim every node in 0..@nodes.size {
    @stale.marks[node] or @contradicted.has(node) == @nodes[node].is_contradicted()
  }

  claim @has_loops or every message in @messages { message.is_on_branch }

  // A piece lists every message that it has sent, and no other piece's.
  claim every message in @messages { message.is_listed or not message.is_sent }
  claim every number, message in @messages {
    every at, piece in @pieces {
      if message.is_listed and @is_in_piece(number, at) { piece.sent.has(number) }
    }
  }

  claim every at, piece in @pieces {
    every number in piece.sent { @is_in_piece(number, at) }
  }

  claim @leans.has_loops == @has_loops and @leans.has_none_in_strong_pieces()

  // With loops, a message waits for its own piece's turn. Without, they all share one order.
  claim @turns.message_count() == @messages.size
  claim every number in 0..@messages.size {
    if @has_loops {
      @is_in_piece(number, @turns.piece_of(number))
    } else {
      @turns.piece_of(number) == 0
    }
  }

  // The unsent messages on branches, and only those, are owed.
  claim every number, change in @owed.changes() {
    (change > 0.0)
      == (number < @messages.size
        and @messages[number].is_on_branch
        and not @messages[number].is_sent)
  }

spec fn Exchange.is_in_piece(self, number: Int, piece: Int) -> Bool {
  @messages.get(number) is some(message)
    and @piece_of.get(message.sender) is some(own)
    and own == piece
}

// Whether every node's messages have been worked out from its latest evidence and what it has
// heard.
pub spec fn Exchange.is_up_to_date(self) -> Bool { @stale.is_empty() }

// Whether every message that has to be sent has been, and none would now change by more than
// `tolerance`.
pub spec fn Exchange.is_at_rest(self, tolerance: F64) -> Bool {
  @is_up_to_date()
    and (every message in @messages {
      message.is_sent or (@has_loops and not message.is_on_branch)
    })
    and @turns.is_at_rest(tolerance)
}

pub spec fn Exchange.has_sent_nothing(self) -> Bool {
  every message in @messages { not message.is_sent }
}

pub fn Exchange.new(state_counts: [Size], take edges: List<Edge>) -> Exchange {
  shape = survey(state_counts.size, edges)
  var outgoing = List.filled(state_counts.size, List<Size>())
  var slots = List<(Size, Size)>()  // Where each edge is among its first and its second node's.
  for edge in edges {
    slots.push((outgoing[edge.first].size, outgoing[edge.second].size))
    outgoing[edge.first].push(0)
    outgoing[edge.second].push(0)
  }

  var messages = List<Message>()
  for number, route in shape.routes {
    (first, second) = slots[route.edge]
    (near, far) = if route.sender == edges[route.edge].first {
      (first, second)
    } else {
      (second, first)
    }

    outgoing[route.sender][near] = number
    messages.push(Message {
      edge: route.edge,
      sender: route.sender,
      receiver: route.receiver,
      slot: far,
      is_on_branch: route.is_on_branch,
      is_outward: route.is_outward,
    })
  }

  var owed = Agenda.new(messages.size)
  for number, message in messages {
    if message.is_owed() { owed.set(number, F64.infinity()) }
  }

  // Without loops every piece settles, so there they all share one order.
  turns = if shape.has_loops {
    Turns.new(shape.pieces.count, messages.map(message => shape.pieces.of_node[message.sender]))
  } else {
    Turns.new(1, List<Size>.filled(messages.size, 0))
  }

  leans = Leans.new(shape, edges)
  sleep = Sleep.new(shape)
  Exchange {
    nodes: List.filled_by(
      state_counts.size,
      node => Node.new(state_counts[node], outgoing[node].size),
    ),
    has_loops: shape.has_loops,
    edges,
    messages,
    outgoing,
    sent_zeros: List.filled(state_counts.size, Set<Size>()),
    pieces: List.filled(shape.pieces.count, Piece {}),
    leans,
    piece_of: shape.pieces.of_node,
    owed,
    turns,
    sleep,
    stale: Stale.new(state_counts.size),
  }
}

pub fn Exchange.edge_count(self) -> Size { @edges.size }

// Returns a node's neighbors in the order of their slots.
pub fn Exchange.neighbors(self, node: Size) -> List<Size> {
  @outgoing[node].map(number => @messages[number].receiver)
}

// Returns the position of the edge between two nodes, if there is one.
pub fn Exchange.edge_between(self, a: Size, b: Size) -> Size? {
  claim if result is some(edge) { edge < @edges.size and joins(@edges[edge], a, b) }

  (number, _) = try @messages_between(a, b)
  @messages[number].edge
}

// Returns the two messages of the edge between two nodes. It searches the node with fewer
// neighbors, so that finding each of a hub's edges takes linear time in all.
fn Exchange.messages_between(self, a: Size, b: Size) -> (Size, Size)? {
  near = if @outgoing[a].size <= @outgoing[b].size { a } else { b }
  number = try @outgoing[near].first_where(own => {
    edge = @edges[@messages[own].edge]
    min(edge.first, edge.second) == min(a, b) and max(edge.first, edge.second) == max(a, b)
  })

  (number, @outgoing[@messages[number].receiver][@messages[number].slot])
}

pub spec fn Exchange.keeps_evidence_of(self, before: Exchange) -> Bool {
  @nodes.size == before.nodes.size and every node in 0..@nodes.size {
    identical(@nodes[node].evidence, before.nodes[node].evidence)
  }
}

pub data Progress { updates: Size, largest_change: Change }

// Sends messages until none would change by more than `tolerance`, or `max_updates` have been sent.
pub fn Exchange.run(edit self, tolerance: Change, max_updates: Int) -> Progress {
  claim @is_up_to_date()
  claim if tolerance.is_finite() and result.largest_change <= tolerance { @is_at_rest(tolerance) }
  claim result.updates == Exchange.send.calls.size and result.updates <= max(max_updates, 0)
  claim result.largest_change <= tolerance or result.updates >= max_updates
  claim if result.largest_change <= tolerance { @leans.unworn.is_empty() }
  claim @keeps_evidence_of(old self)

  @withdraw_unworn(tolerance)
  @refresh_all()
  var updates = 0
  while updates < max_updates {
    // Nothing can outrank an owed message. So stale nodes can wait, and a node with many
    // neighbors isn't refreshed as each of them first speaks.
    if @owed.largest_change() > 0.0 {
      @send(@owed.most_changed())
    } else {
      @refresh_all()
      number = @turns.take_turn(tolerance) else break
      @send(number)
    }

    updates += 1
  }

  @refresh_all()
  @wear_down_leans()
  Progress { updates, largest_change: @largest_change() }
}

fn Exchange.largest_change(self) -> Change {
  if @owed.largest_change() > 0.0 { F64.infinity() } else { @turns.largest_change() }
}

// Whether nothing is owed, a message's piece has just been given the turn, and it has no larger
// change.
spec fn Exchange.is_due(self, number: Int) -> Bool {
  @is_up_to_date()
    and (every message in @messages { message.is_sent or not message.is_on_branch })
    and @turns.next == @turns.piece_of(number) + 1
    and @turns.leads_its_piece(number)
}

fn Exchange.send(edit self, number: Size) {
  proved require number < @messages.size
  proved require (@messages[number].is_on_branch and not @messages[number].is_sent)
    or @is_due(number)
  require not @is_asleep(number)
  claim @turns.next == old @turns.next
  claim @keeps_evidence_of(old self)

  message = @messages[number]
  @refresh(message.sender)
  @turns.set(number, 0.0)
  if @count_as_news(message) {
    @deliver_news(message)  // This is only a shortcut for a busy hub.
  } else {
    @mark_stale(message.receiver)
    @nodes[message.receiver].accept(message.slot)
  }

  if @has_zero(message) { @sent_zeros[message.sender].add(number) }
  if not message.is_listed { @pieces[@piece_of[message.sender]].sent.push(number) }
  @messages[number].is_listed = true
  @messages[number].is_sent = true
  if message.is_on_branch { @owed.set(number, 0.0) }
}

// Returns the receiver's position among the sender's neighbors.
fn Exchange.slot_at_sender(self, number: Size) -> Size {
  @messages[@outgoing[@messages[number].receiver][@messages[number].slot]].slot
}

// Whether a message had a zero when it was last sent. It can only lose one by being withdrawn.
fn Exchange.has_zero(self, message: Message) -> Bool {
  @nodes[message.receiver].heard_from(message.slot).any(share => share.is_zero())
}

fn Exchange.mark_stale(edit self, node: Size) {
  if @stale.has(node) { return }
  @sleep.drop_bounds(node)
  @stale.mark(node)
}

fn Exchange.refresh_all(edit self) {
  claim @is_up_to_date()
  claim if (old self).is_up_to_date() { identical(@turns, old @turns) }
  claim @keeps_evidence_of(old self)

  while @stale.latest() is some(node) {
    invariant if (old self).is_up_to_date() { @is_up_to_date() and identical(@turns, old @turns) }

    @refresh(node)
  }
}

// If a node is stale, works out what it would now send to each neighbor.
fn Exchange.refresh(edit self, node: Size) {
  claim @stale.marks.size == old @stale.marks.size
    and every other, now in @stale.marks { now == (other != node and (old @stale.marks)[other]) }
  claim if not (old @stale.marks)[node] { identical(self, old self) }
  claim @keeps_evidence_of(old self)

  if not @stale.has(node) { return }
  @stale.unmark(node)
  if @nodes[node].has_possible_state() {
    _ = @contradicted.swap_remove(node)
  } else {
    @contradicted.add(node)
  }

  @nodes[node].leave_each_out(edit @scratch.views)
  for slot in 0..@outgoing[node].size { @offer(@outgoing[node][slot], row: slot) }
  @wake_leaders(@piece_of[node])
}

// Works out a message from one row of `views`, and how much it would change.
fn Exchange.offer(edit self, number: Size, row: Size) {
  message = @messages[number]
  size = @nodes[message.sender].state_count()
  view = @scratch.views[row * size..(row + 1) * size]
  carry(view, @edges[message.edge], message.sender, edit @scratch.terms, edit @scratch.draft)
  if @has_loops { raise_to_floor(edit @scratch.draft) }
  change = @nodes[message.receiver].offer(message.slot, @scratch.draft)
  if not message.is_owed() { @turns.set(number, change) }
}
