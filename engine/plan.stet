// Plans how to solve a block, and counts the cost without doing the work.
//
// Removing a node takes a table of every combination of its states and those of the nodes that it's
// still tied to: its neighbors that are left, and the nodes in the results that it takes in. That's
// worked through once for each of those results, and at least once.

import ./removal { Shape, fewest_new_ties, sweep }
import ./width { is_too_wide }

// `order` ends with the block's top. For each node, `inputs` has the earlier ones whose results it
// takes in.
pub data Plan { order: List<Size>, inputs: List<List<Size>>, cost: Int }

// Returns the cheaper of two plans, or none if both would cost more than `max_cost`.
pub fn find_plan(shape: Shape, max_cost: Int) -> Plan? {
  claim if result is some(plan) { 0 <= plan.cost <= max(max_cost, 0) }

  swept = follow(shape, sweep(shape), max_cost)
  if shape.neighbors.size == 2 { return swept }  // There's no other order.
  if swept is none and is_too_wide(shape, max_cost) { return none }
  to_beat = if swept is some(plan) { plan.cost - 1 } else { max_cost }
  order = fewest_new_ties(shape, to_beat) else return swept
  follow(shape, order, to_beat) else swept
}

// Returns each node's place in an order.
pub fn ranks_in(order: [Size]) -> List<Size> {
  var ranks = List<Size>.filled(order.size, 0)
  for rank, node in order { ranks[node] = rank }
  ranks
}

// Returns the plan that has this order, or none as soon as it costs more than `max_cost`.
fn follow(shape: Shape, take order: List<Size>, max_cost: Int) -> Plan? {
  claim if result is some(plan) { 0 <= plan.cost <= max(max_cost, 0) }

  ranks = ranks_in(order)
  var inputs = List.filled(order.size, List<Size>()), cost = 0
  var ties = copy shape.neighbors
  for rank, node in order {
    var left = replace(edit ties[node], [])
    left.retain(other => ranks[other] > rank)
    left.sort()
    left.dedup()

    times = max(inputs[node].size, 1)
    cost += times * (try shape.combinations(node, left, most: (max_cost - cost) / times))

    // The result waits for the first of its nodes to be removed.
    if node == 0 { continue }
    receiver = left.min_by(other => ranks[other]) else 0
    inputs[receiver].push(node)
    ties[receiver].extend(left)
  }

  Plan { order, inputs, cost }
}
