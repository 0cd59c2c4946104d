// Passes messages between numbered nodes. The pieces take turns, and each sends its message that
// would change most.
//
// This file has the run itself, whose small steps are `inline` because every update takes them.
// withdrawing.stet takes in new evidence and tables, and sleep.stet has a shortcut for busy hubs.

part sleep, withdrawing

import ./agenda { Change }
import ./bounds { Bounds }
import ./carry { carry }
import ./graph { Edge, Survey, joins }
import ./leans { Leans, lifts_a_zero, takes_back }
import ./messages { Message, Messages }
import ./node { Node }
import ./stale { Stale }
import ./turns { Turns, default_tolerance }
import ./weight { Weight, raise_to_floor }

// Space that `offer` uses again and again, so that an update allocates nothing.
type Scratch { views: List<Weight> = [], terms: List<Weight> = [], draft: List<Weight> = [] }

// A node is stale if its evidence, one of its tables or what it has heard has changed since it last
// offered its neighbors their messages. `turns` is right about every message whose sender isn't
// stale, unless it's owed. For one that's asleep at a hub, it has a bound that's at least the
// change, and that message never leads its piece.
pub type Exchange {
  pub readonly nodes: List<Node>,
  pub readonly has_loops: Bool,
  pub readonly contradicted: Set<Size> = Set(),  // This is up to date after each run.
  pub readonly edges: List<Edge>,
  pub readonly leans: Leans,  // What's left in each piece of anything that was taken back.
  messages: Messages,         // Where each message goes, and whether it has been sent.
  turns: Turns,               // How much each would change, and whose turn it is.
  sleep: Sleep,               // The hubs that keep bounds.
  stale: Stale,
  scratch: Scratch = Scratch {},
}
  claim @stale.marks.size == @nodes.size

  // `contradicted` is right about every node that isn't stale.
  claim every node in @contradicted { node < @nodes.size }
  claim every node in 0..@nodes.size {
    @stale.marks[node] or @contradicted.has(node) == @nodes[node].is_contradicted()
  }

  claim @has_loops or every message in @messages.all { message.is_on_branch }

  claim @leans.has_loops == @has_loops and @leans.has_none_in_strong_pieces()

  // With loops, a message waits for its own piece's turn. Without, they all share one order.
  claim @turns.message_count() == @messages.all.size
  claim every number in 0..@messages.all.size {
    if @has_loops {
      @messages.is_in_piece(number, @turns.piece_of(number))
    } else {
      @turns.piece_of(number) == 0
    }
  }

// Whether every node's messages have been worked out from its latest evidence and what it has
// heard.
pub spec fn Exchange.is_up_to_date(self) -> Bool { @stale.is_empty() }

// Whether every message that has to be sent has been, and none would now change by more than
// `tolerance`.
pub spec fn Exchange.is_at_rest(self, tolerance: F64) -> Bool {
  @is_up_to_date()
    and (every message in @messages.all {
      message.is_sent or (@has_loops and not message.is_on_branch)
    })
    and @turns.is_at_rest(tolerance)
}

pub spec fn Exchange.has_sent_nothing(self) -> Bool {
  every message in @messages.all { not message.is_sent }
}

pub fn Exchange.new(state_counts: [Size], take edges: List<Edge>) -> Exchange {
  survey = Survey.of(state_counts.size, edges)
  messages = Messages.new(survey, edges)

  // Without loops every piece settles, so there they all share one order.
  turns = if survey.has_loops {
    Turns.new(
      survey.pieces.count,
      messages.all.map(message => survey.pieces.of_node[message.sender]),
    )
  } else {
    Turns.new(1, List<Size>.filled(messages.all.size, 0))
  }

  leans = Leans.new(survey, edges)
  sleep = Sleep.new(survey)
  Exchange {
    nodes: List.filled_by(
      state_counts.size,
      node => Node.new(state_counts[node], messages.outgoing[node].size),
    ),
    has_loops: survey.has_loops,
    edges,
    messages,
    leans,
    turns,
    sleep,
    stale: Stale.new(state_counts.size),
  }
}

pub fn Exchange.edge_count(self) -> Size { @edges.size }

// Returns a node's neighbors in the order of their slots.
pub fn Exchange.neighbors(self, node: Size) -> List<Size> {
  @messages.outgoing[node].map(number => @messages.all[number].receiver)
}

// Returns the position of the edge between two nodes, if there is one.
pub fn Exchange.edge_between(self, a: Size, b: Size) -> Size? {
  claim if result is some(edge) { edge < @edges.size and joins(@edges[edge], a, b) }

  @messages.all[try @messages.between(a, b, @edges)].edge
}

pub spec fn Exchange.keeps_evidence_of(self, before: Exchange) -> Bool {
  @nodes.size == before.nodes.size and every node in 0..@nodes.size {
    identical(@nodes[node].evidence, before.nodes[node].evidence)
  }
}

pub data Progress { updates: Size, largest_change: Change }

// Sends messages until none would change by more than `tolerance`, or `max_updates` have been sent.
pub fn Exchange.run(edit self, tolerance: Change, max_updates: Int) -> Progress {
  claim @is_up_to_date()
  claim if tolerance.is_finite() and result.largest_change <= tolerance { @is_at_rest(tolerance) }
  claim result.updates == Exchange.send.calls.size and result.updates <= max(max_updates, 0)
  claim result.largest_change <= tolerance or result.updates >= max_updates
  claim if result.largest_change <= tolerance { @leans.unworn.is_empty() }
  claim @keeps_evidence_of(old self)

  @withdraw_unworn(tolerance)
  @refresh_all()
  var updates = 0
  while updates < max_updates {
    // Nothing can outrank an owed message. So stale nodes can wait, and a node with many
    // neighbors isn't refreshed as each of them first speaks.
    if @messages.first_owed() is some(owed) {
      @send(owed)
    } else {
      @refresh_all()
      number = @turns.take_turn(tolerance) else break
      @send(number)
    }

    updates += 1
  }

  @refresh_all()
  @wear_down_leans()
  Progress { updates, largest_change: @largest_change() }
}

fn Exchange.largest_change(self) -> Change {
  if @messages.is_any_owed() { F64.infinity() } else { @turns.largest_change() }
}

// Whether nothing is owed, a message's piece has just been given the turn, and it has no larger
// change.
spec fn Exchange.is_due(self, number: Int) -> Bool {
  @is_up_to_date()
    and (every message in @messages.all { message.is_sent or not message.is_on_branch })
    and @turns.next == @turns.piece_of(number) + 1
    and @turns.leads_its_piece(number)
}

inline fn Exchange.send(edit self, number: Size) {
  proved require number < @messages.all.size
  proved require (@messages.all[number].is_on_branch and not @messages.all[number].is_sent)
    or @is_due(number)
  require not @is_asleep(number)
  claim @turns.next == old @turns.next
  claim @keeps_evidence_of(old self)

  message = @messages.all[number]
  @refresh(message.sender)
  @turns.set(number, 0.0)
  if @count_as_news(message) {
    @deliver_news(message)  // This is only a shortcut for a busy hub.
  } else {
    @mark_stale(message.receiver)
    @nodes[message.receiver].accept(message.slot)
  }

  @messages.mark_sent(number, @has_zero(message))
}

// Whether a message had a zero when it was last sent.
inline fn Exchange.has_zero(self, message: Message) -> Bool {
  @nodes[message.receiver].heard_from(message.slot).any(share => share.is_zero())
}

inline fn Exchange.mark_stale(edit self, node: Size) {
  if @stale.has(node) { return }
  @sleep.drop_bounds(node)
  @stale.mark(node)
}

fn Exchange.refresh_all(edit self) {
  claim @is_up_to_date()
  claim if (old self).is_up_to_date() { identical(@turns, old @turns) }
  claim @keeps_evidence_of(old self)

  while @stale.latest() is some(node) {
    invariant if (old self).is_up_to_date() { @is_up_to_date() and identical(@turns, old @turns) }

    @refresh(node)
  }
}

// If a node is stale, works out what it would now send to each neighbor.
fn Exchange.refresh(edit self, node: Size) {
  claim @stale.marks.size == old @stale.marks.size
    and every other, now in @stale.marks { now == (other != node and (old @stale.marks)[other]) }
  claim if not (old @stale.marks)[node] { identical(self, old self) }
  claim @keeps_evidence_of(old self)

  if not @stale.has(node) { return }
  @stale.unmark(node)
  if not @nodes[node].has_possible_state() {
    @contradicted.add(node)
  } else if not @contradicted.is_empty() {
    _ = @contradicted.swap_remove(node)
  }

  @nodes[node].leave_each_out(edit @scratch.views)
  for slot in 0..@messages.outgoing[node].size { @offer(@messages.outgoing[node][slot], row: slot) }
  @wake_leaders(@messages.piece_of[node])
}

// Works out a message from one row of `scratch.views`, and how much it would change.
fn Exchange.offer(edit self, number: Size, row: Size) {
  message = @messages.all[number]
  size = @nodes[message.sender].state_count()
  view = @scratch.views[row * size..(row + 1) * size]
  carry(view, @edges[message.edge], message.sender, edit @scratch.terms, edit @scratch.draft)
  if @has_loops { raise_to_floor(edit @scratch.draft) }
  change = @nodes[message.receiver].offer(message.slot, @scratch.draft)
  if not message.is_owed() { @turns.set(number, change) }
}
