// The arithmetic of one message.

import ./graph { Edge }
import ./weight { Weight, normalize }

// Turns weights for the sender's states into shares for the states at the edge's other end.
// `terms` is scratch space.
pub fn carry(
  view: [Weight],
  edge: Edge,
  sender: Size,
  edit terms: List<Weight>,
  edit shares: List<Weight>,
) {
  // A state gets a zero exactly when no state that's open to the sender goes with it.
  claim shares.size == edge.weights.size / view.size
  claim every far, share in shares {
    share.is_zero() == not is_supported(view, edge, sender, far, view.size)
  }

  far_size = edge.weights.size / view.size
  (near_step, far_step) = if sender == edge.first { (far_size, 1) } else { (1, view.size) }
  shares.clear()
  for far in 0..far_size {
    terms.clear()
    for near, own in view {
      invariant terms.all(term => term.is_zero()) == not is_supported(view, edge, sender, far, near)

      terms.push(own.times(edge.weights[near * near_step + far * far_step]))
    }

    // States that the model treats alike have the same terms in different orders. If rounding told
    // them apart, loops could magnify that into a confident answer.
    shares.push(weight.sum(terms))
  }

  normalize(edit shares)
}

// Whether one of the sender's first few states has some weight, and goes with the state `far`.
spec fn is_supported(view: [Weight], edge: Edge, sender: Int, far: Int, states: Int) -> Bool {
  any near in 0..min(states, view.size) {
    at = if sender == edge.first {
      near * (edge.weights.size / view.size) + far
    } else {
      far * view.size + near
    }

    not view[near].is_zero() and edge.weights.get(at) is some(entry) and not entry.is_zero()
  }
}
