// Describes a neighbor's message in a user's terms.

import ./engine/weight { Weight, tie_margin, to_log_shares, to_shares }

// What one neighbor says about a node, on behalf of everything that lies beyond it. In a solution,
// neighbors that would still be connected without the node say it together, as one joint push.
pub data Push {
  neighbor: Text,         // The first of `neighbors`, and after a run the only one.
  neighbors: List<Text>,  // In the order that their edges to the node were added.
  // A share for each of the node's states. They add up to 1, unless every state is ruled out.
  support: List<F64>,
  // The natural logarithm of each share. A share that's too small for a float is 0 in `support`,
  // but keeps its size here. It's -infinity only for a state that's ruled out.
  log_support: List<F64>,
  // The states with the most support. It's empty if all of them have the same.
  toward: List<Text>,
  ruled_out: List<Text>,
  // The natural logarithm of the most support over the least. It's infinite if any is ruled out.
  strength: F64,
}

pub fn describe(take neighbors: List<Text>, message: [Weight], states: [Text]) -> Push {
  require not neighbors.is_empty(), message.size == states.size, states.size > 0
  claim result.neighbors == old neighbors and result.neighbor == (old neighbors)[0]
  claim every state, share in message {
    if share.is_zero() { result.ruled_out.has(states[state]) }
  }

  claim every listed in result.ruled_out {
    any state, share in message { share.is_zero() and states[state] == listed }
  }

  var most = message[0], least = message[0]
  for share in message {
    if most.is_below(share) { most = share }
    if share.is_below(least) { least = share }
  }

  var toward = List<Text>(), ruled_out = List<Text>()
  for state, share in message {
    if share.distance(most) <= tie_margin { toward.push(states[state]) }
    if share.is_zero() { ruled_out.push(states[state]) }
  }

  is_even = toward.size == states.size
  if is_even { toward.clear() }
  strength = if least.is_zero() {
    F64.infinity()
  } else if is_even {
    0.0
  } else {
    most.distance(least)
  }

  Push {
    neighbor: neighbors[0],
    neighbors,
    support: to_shares(message),
    log_support: to_log_shares(message),
    toward,
    ruled_out,
    strength,
  }
}

// Puts the strongest pushes first. Those that only rounding could have told apart get the same
// strength, and keep their order.
pub fn rank(edit pushes: [Push]) {
  var order = List.filled_by(pushes.size, at => at)
  order.sort_by(at => -pushes[at].strength)
  for at in 1..order.size {
    (above, own) = (pushes[order[at - 1]].strength, pushes[order[at]].strength)
    if above - own <= tie_margin * max(own, 1.0) { pushes[order[at]].strength = above }
  }

  pushes.sort_by(each => -each.strength)
}
