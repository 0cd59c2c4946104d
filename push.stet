// Describes a neighbor's message in a user's terms.

import ./engine/weight { Weight, to_log_shares, to_shares }

// What one neighbor says about a node, on behalf of everything that lies beyond it.
pub data Push {
  neighbor: Text,
  // A share for each of the node's states. They add up to 1, unless every state is ruled out.
  support: List<F64>,
  // The natural logarithm of each share. A share that's too small for a float is 0 in `support`,
  // but keeps its size here. It's -infinity only for a state that's ruled out.
  log_support: List<F64>,
  // The states with the most support. It's empty if all of them have the same.
  toward: List<Text>,
  ruled_out: List<Text>,
  // The natural logarithm of the most support over the least. It's infinite if any is ruled out.
  strength: F64,
}

// Shares this close count as a tie, since adding the same numbers in another order can part them.
const rounding = 1e-12

pub fn describe(neighbor: Str, message: [Weight], states: [Text]) -> Push {
  require message.size == states.size, states.size > 0
  claim result.neighbor == neighbor
  claim every state, share in message {
    if share.is_zero() { result.ruled_out.has(states[state]) }
  }

  claim every listed in result.ruled_out {
    any state, share in message { share.is_zero() and states[state] == listed }
  }

  var most = message[0], least = message[0]
  for share in message {
    if most.is_below(share) { most = share }
    if share.is_below(least) { least = share }
  }

  var toward = List<Text>(), ruled_out = List<Text>()
  for state, share in message {
    if share.distance(most) <= rounding { toward.push(states[state]) }
    if share.is_zero() { ruled_out.push(states[state]) }
  }

  is_even = toward.size == states.size
  if is_even { toward.clear() }
  strength = if least.is_zero() {
    F64.infinity()
  } else if is_even {
    0.0
  } else {
    most.distance(least)
  }

  Push {
    neighbor,
    support: to_shares(message),
    log_support: to_log_shares(message),
    toward,
    ruled_out,
    strength,
  }
}
