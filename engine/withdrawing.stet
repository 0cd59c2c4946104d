// Replaces evidence and tables, and withdraws the messages that leans.stet says have to go.

part of exchange

// Replaces an edge's table, which has a row for each state of the edge's first node.
pub fn Exchange.set_table(edit self, edge: Size, take weights: List<Weight>) {
  require weights.size == @edges[edge].weights.size
  spec own = (old @messages.piece_of)[(old @edges)[edge].first]
  spec is_taken_back = takes_back((old @edges)[edge].weights, old weights)
  spec had_a_lean = (old @leans).of_piece[own] is not :absent

  claim @keeps_evidence_of(old self) and identical(@turns, old @turns)
  claim @edges.size == old @edges.size and every other, now in @edges {
    before = (old @edges)[other]
    identical(now, if other == edge { Edge { ..before, weights: old weights } } else { before })
  }

  claim @stale.marks[@edges[edge].first] and @stale.marks[@edges[edge].second]
  claim if @leans.pulls.is_strong(own) and (is_taken_back or had_a_lean) {
    @has_forgotten_just(own, before: old self)
  } else if not lifts_a_zero((old @edges)[edge].weights, old weights) {
    identical(@messages, old @messages) and identical(@nodes, old @nodes)
  }

  claim if is_taken_back { @knows_of_a_lean(own) }

  (first, second) = (@edges[edge].first, @edges[edge].second)
  piece = @messages.piece_of[first]
  before = replace(edit @edges[edge].weights, weights)
  match @leans.revise_table(piece, edge, before, @edges[edge], @messages.has_sent_in(piece)) {
    :nothing => {}
    :zeros => @withdraw_zeros_between(first, second)
    :everything => @withdraw_piece(piece)
  }

  @sleep.reset_news_in(piece)
  @mark_stale(first)
  @mark_stale(second)
}

pub fn Exchange.set_evidence(edit self, node: Size, take evidence: List<Weight>) {
  claim @nodes.size == old @nodes.size and identical(@turns, old @turns)
  claim every other, now in @nodes {
    identical(now.evidence, if other == node { old evidence } else { (old @nodes)[other].evidence })
  }

  claim if not takes_back((old @nodes)[node].evidence, old evidence) {
    identical(@messages, old @messages)
  } else if @leans.pulls.is_strong(@messages.piece_of[node]) {
    @has_forgotten_just(@messages.piece_of[node], before: old self)
  }

  claim if takes_back((old @nodes)[node].evidence, old evidence) {
    @knows_of_a_lean(@messages.piece_of[node])
  }

  piece = @messages.piece_of[node]
  loss = @leans.revise(piece, @nodes[node].evidence, evidence, @messages.has_sent_in(piece))
  @mark_stale(node)
  @nodes[node].set_evidence(evidence)
  match loss {
    :nothing => {}
    :zeros => @withdraw_zeros(node)
    :everything => @withdraw_piece(piece)
  }

  @sleep.reset_news_in(piece)
}

// Whether a piece has either no messages that could hold a lean, or is known to have one. With
// loops, that's unworn.
spec fn Exchange.knows_of_a_lean(self, piece: Int) -> Bool {
  every number, message in @messages.all {
    if message.is_sent and @messages.is_in_piece(number, piece) {
      @leans.of_piece[piece] is not :absent and (@leans.unworn.has(piece) or not @has_loops)
    }
  }
}

// Whether one piece's messages are all unsent, and the others are as they were before.
spec fn Exchange.has_forgotten_just(self, piece: Int, before: Exchange) -> Bool {
  @messages.all.size == before.messages.all.size and every number, message in @messages.all {
    message.is_sent
      == (before.messages.all[number].is_sent and not @messages.is_in_piece(number, piece))
  }
}

// Starts the pieces with an unworn lean afresh, if `tolerance` is too loose to wear it down.
fn Exchange.withdraw_unworn(edit self, tolerance: Change) {
  claim if tolerance > default_tolerance {
    @leans.unworn.is_empty()
      and @messages.all.size == old @messages.all.size
      and every number, message in @messages.all {
        message.is_sent
          == ((old @messages.all)[number].is_sent
            and every piece in old @leans.unworn { not @messages.is_in_piece(number, piece) })
      }
  } else {
    identical(self, old self)
  }

  claim @keeps_evidence_of(old self)

  while @leans.next_to_forget(tolerance) is some(piece) {
    invariant if tolerance <= default_tolerance { identical(self, old self) }
    invariant every other in @leans.unworn { (old @leans.unworn).has(other) }
    invariant @messages.all.size == old @messages.all.size
      and every number, message in @messages.all {
        message.is_sent
          == ((old @messages.all)[number].is_sent and every other in old @leans.unworn {
            @leans.unworn.has(other) or not @messages.is_in_piece(number, other)
          })
      }

    @withdraw_piece(piece)
  }
}

// Wears down the leans of the pieces that have settled, which none has while a message is owed.
fn Exchange.wear_down_leans(edit self) {
  proved require @is_up_to_date()
  claim identical(self, Exchange { ..old self, leans: @leans })
  claim identical(@leans.pulls, old @leans.pulls)
  claim every piece, lean in @leans.of_piece {
    (lean is :absent) == ((old @leans).of_piece[piece] is :absent)
  }

  claim every piece in old @leans.unworn { @leans.unworn.has(piece) or @has_settled(piece) }
  claim if @largest_change() <= default_tolerance or (old @leans.unworn).is_empty() {
    @leans.unworn.is_empty()
  }

  if not @messages.is_any_owed() { @leans.wear_down(@turns) }
}

spec fn Exchange.has_settled(self, piece: Int) -> Bool {
  every number, message in @messages.all {
    if @has_loops and @messages.is_in_piece(number, piece) {
      not message.is_owed() and @turns.change_of(number) <= default_tolerance
    }
  }
}

// Withdraws every message, and gives the turn back to the first piece.
pub fn Exchange.restart(edit self) {
  claim @has_sent_nothing() and @turns.next == 0
  claim @keeps_evidence_of(old self)

  // In the order of their numbers, this is several times as fast as it would be piece by piece.
  for number in 0..@messages.all.size { @erase_at_receiver(number) }
  @messages.unlist_all()
  @leans.clear()
  @sleep.reset_news()
  @turns.rewind()
}

// Has a piece forget all of its messages.
fn Exchange.withdraw_piece(edit self, piece: Size) {
  claim @has_forgotten_just(piece, before: old self)
  claim @keeps_evidence_of(old self)

  while @messages.unlist_last(piece) is some(number) {
    invariant every other, message in @messages.all {
      message.is_sent == (old @messages.all)[other].is_sent
        or (not message.is_sent and @messages.is_in_piece(other, piece))
    }

    @erase_at_receiver(number)
  }
}

// Withdraws every message whose zeros may have come from the table between two nodes.
fn Exchange.withdraw_zeros_between(edit self, a: Size, b: Size) {
  claim @keeps_evidence_of(old self)

  there = @messages.between(a, b, @edges) else panic("an edge has two messages")
  for number in [there, @messages.opposite(there)] {
    message = @messages.all[number]
    if not @has_zero(message) { continue }
    @withdraw(number)
    @withdraw_zeros(message.receiver, cause: message.sender)
  }
}

// Withdraws every message whose zeros may have come from this node's evidence, or from what the
// neighbor `cause` told it. Around a loop, zeros would otherwise go on justifying each other after
// their cause had gone.
fn Exchange.withdraw_zeros(edit self, origin: Size, cause: Size? = none) {
  claim @keeps_evidence_of(old self)

  // Each node comes with the neighbor whose message it has lost. Its answer to that neighbor never
  // depended on the message, so that's kept.
  var to_visit: List<(Size, Size?)> = [(origin, cause)]
  while to_visit.pop() is some((node, lost)) {
    for number in @messages.with_zeros[node].keys() {
      receiver = @messages.all[number].receiver
      if lost == receiver { continue }
      @withdraw(number)
      to_visit.push((receiver, node))
    }
  }
}

// Makes it as if a message had never been sent.
fn Exchange.withdraw(edit self, number: Size) {
  claim @keeps_evidence_of(old self)

  @messages.mark_unsent(number)
  @erase_at_receiver(number)
}

// Has a message's receiver go back to having heard nothing from its sender.
fn Exchange.erase_at_receiver(edit self, number: Size) {
  claim @keeps_evidence_of(old self)

  message = @messages.all[number]
  @mark_stale(message.sender)  // So that its change is worked out again.
  @mark_stale(message.receiver)
  @nodes[message.receiver].forget(message.slot)
}
