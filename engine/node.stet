// What one node knows: its own evidence, and the latest message from each neighbor.

import ./weight { Weight, even_share, multiply, to_shares }

// `evidence` has a weight for each state. `heard` and `waiting` have a row of that size for each
// neighbor: the message that it last sent, and the one that it would send now.
pub type Node {
  pub readonly evidence: List<Weight>,
  neighbor_count: Size,
  heard: List<Weight>,
  waiting: List<Weight>,
}

// A new node has no evidence, and has heard nothing that favors any state.
pub fn Node.new(state_count: Size, neighbor_count: Size) -> Node {
  even = List.filled(state_count * neighbor_count, even_share(state_count))
  Node {
    evidence: List.filled(state_count, weight.one),
    neighbor_count,
    heard: even,
    waiting: even,
  }
}

pub fn Node.state_count(self) -> Size { @evidence.size }

pub fn Node.set_evidence(edit self, take evidence: List<Weight>) {
  require evidence.size == @state_count()

  @evidence = evidence
}

pub fn Node.heard_from(self, slot: Size) -> [Weight] {
  @heard[slot * @state_count()..(slot + 1) * @state_count()]
}

// Holds the message that a neighbor would send now, and returns how much it would change the last
// one: the logarithm of the largest factor by which a state's share would grow or shrink.
pub fn Node.offer(edit self, slot: Size, message: [Weight]) -> F64 {
  require message.size == @state_count()

  start = slot * message.size
  var change = 0.0
  for state, share in message {
    @waiting[start + state] = share
    change = max(change, share.distance(@heard[start + state]))
  }

  change
}

// Whether the message that a neighbor last offered has its zeros just where the one before did.
pub fn Node.would_keep_zeros(self, slot: Size) -> Bool {
  every at in slot * @state_count()..(slot + 1) * @state_count() {
    @heard[at].is_zero() == @waiting[at].is_zero()
  }
}

// Hears the message that a neighbor last offered.
pub fn Node.accept(edit self, slot: Size) {
  claim if (old self).would_keep_zeros(slot) { @is_contradicted() == (old self).is_contradicted() }

  for at in slot * @state_count()..(slot + 1) * @state_count() { @heard[at] = @waiting[at] }
}

// Goes back to having heard nothing from a neighbor.
pub fn Node.forget(edit self, slot: Size) {
  @heard[slot * @state_count()..(slot + 1) * @state_count()].fill(even_share(@state_count()))
}

// Returns a node with no evidence, that has heard only what this one has from some of its
// neighbors.
pub fn Node.hearing_just(self, slots: [Size]) -> Node {
  var node = Node.new(@state_count(), slots.size)
  node.heard.clear()
  for slot in slots { node.heard.extend(@heard_from(slot)) }
  node
}

// Fills `views` with a row for each neighbor: the product of the evidence and what all the other
// neighbors said. Dividing one message out of the whole product would fail on zeros, and would echo
// a neighbor's rounding back to it, so that even a tree might never come to rest.
pub fn Node.leave_each_out(self, edit views: List<Weight>) {
  claim @has_true_zeros(views, states: @evidence.size)

  views.clear()
  views.grow_to(@heard.size, weight.zero)
  for state, own in @evidence {
    var before = own, after = weight.one
    for slot in 0..@neighbor_count {
      invariant before.is_zero() == @is_ruled_out(state, slot)
      invariant every other in 0..slot {
        @is_zero_in(views, other, state) == @is_ruled_out(state, other)
      }

      at = slot * @state_count() + state
      views[at] = before
      before = before.times(@heard[at])
    }

    for slot in reverse 0..@neighbor_count {
      invariant @has_true_zeros(views, states: state)
      invariant after.is_zero() == @is_ruled_out_from(state, slot)
      invariant every other in 0..@neighbor_count {
        @is_zero_in(views, other, state)
          == (@is_ruled_out(state, other)
            or (other >= slot and @is_ruled_out_from(state, other + 1)))
      }

      at = slot * @state_count() + state
      views[at] = views[at].times(after)
      after = after.times(@heard[at])
    }
  }
}

// Whether each neighbor's view has a zero for just those of the first few states that the evidence
// or another neighbor has ruled out.
spec fn Node.has_true_zeros(self, views: [Weight], states: Int) -> Bool {
  every state in 0..states {
    every slot in 0..@neighbor_count {
      @is_zero_in(views, slot, state)
        == (@is_ruled_out(state, slot) or @is_ruled_out_from(state, slot + 1))
    }
  }
}

// Whether a state has a zero in the evidence, or in the message from one of the first few slots.
spec fn Node.is_ruled_out(self, state: Int, slots: Int) -> Bool {
  is_zero_at(@evidence, state) or any slot in 0..slots { @is_zero_in(@heard, slot, state) }
}

// Whether a state has a zero in the message from one slot, or from a later one.
spec fn Node.is_ruled_out_from(self, state: Int, first: Int) -> Bool {
  any slot in first..@neighbor_count { @is_zero_in(@heard, slot, state) }
}

spec fn Node.is_zero_in(self, rows: [Weight], slot: Int, state: Int) -> Bool {
  is_zero_at(rows, slot * @evidence.size + state)
}

spec fn is_zero_at(weights: [Weight], at: Int) -> Bool {
  0 <= at < weights.size and weights[at].is_zero()
}

pub spec fn Node.is_contradicted(self) -> Bool {
  every state in 0..@evidence.size { @is_ruled_out(state, slots: @neighbor_count) }
}

// Whether some state has been ruled out neither by the evidence nor by a neighbor.
pub fn Node.has_possible_state(self) -> Bool {
  claim result == not @is_contradicted()

  any state in 0..@state_count() {
    not @evidence[state].is_zero()
      and every slot in 0..@neighbor_count { not @heard_from(slot)[state].is_zero() }
  }
}

// Returns each state's probability, or none if no state is possible.
pub fn Node.probabilities(self) -> List<F64>? {
  claim (result is none) == @is_contradicted()
  claim if result is some(shares) {
    shares.size == @state_count() and every state, own in @evidence {
      if own.is_zero() { shares[state] == 0.0 }
    }
  }

  var weights = copy @evidence
  for slot in 0..@neighbor_count {
    invariant every state in 0..weights.size {
      weights[state].is_zero() == @is_ruled_out(state, slots: slot)
    }

    multiply(edit weights, @heard_from(slot))
  }

  if weights.all(each => each.is_zero()) { return none }
  to_shares(weights)
}
