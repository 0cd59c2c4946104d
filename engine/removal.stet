// Proposes orders in which to remove a block's nodes. Any order gives the same answers, up to
// rounding, but a bad one can cost vastly more. Node 0 is the block's top, and always comes last.

import ./blocks { Block }

// All that an order's cost depends on. A node with one state has no neighbors here, since it can't
// make one neighbor depend on another.
pub data Shape { state_counts: List<Size>, neighbors: List<List<Size>> }

// `state_counts` has a count for every node of the block's graph.
pub fn Shape.of(block: Block, state_counts: [Size]) -> Shape {
  var shape = Shape {
    state_counts: block.nodes.map(node => state_counts[node]),
    neighbors: List.filled(block.nodes.size, List<Size>()),
  }

  for link in block.links {
    if shape.state_counts[link.first] == 1 or shape.state_counts[link.second] == 1 { continue }
    shape.neighbors[link.first].push(link.second)
    shape.neighbors[link.second].push(link.first)
  }

  shape
}

// Returns how many combinations of states a node has with some others, or none if that's over
// `most`.
pub fn Shape.combinations(self, node: Size, others: [Size], most: Int) -> Int? {
  claim if result is some(count) { 0 <= count <= most }

  var count: Int = @state_counts[node]
  for other in others { count = try count.checked_mul(@state_counts[other]) }
  if count > most { none } else { count }
}

// Goes across the block in a wave, from a node that's as far as can be from the top. On a grid
// that's a corner, so the wave's front is hardly longer than the grid's shorter side.
pub fn sweep(shape: Shape) -> List<Size> {
  count = shape.neighbors.size
  var is_found = List.filled(count, false), is_swept = List.filled(count, false)
  var order = List<Size>()

  // Nodes with one state can leave a block in several parts.
  for start in 0..count {
    farthest = shape.search(start, edit is_found).last() else continue
    order.extend(shape.search(farthest, edit is_swept))
  }

  order.retain(node => node != 0)
  order.push(0)
  order
}

// Marks and returns the unmarked nodes that `start` leads to, nearest first.
fn Shape.search(self, start: Size, edit is_marked: [Bool]) -> List<Size> {
  if replace(edit is_marked[start], true) { return [] }
  var found: List<Size> = [start], next = 0
  while next < found.size {
    for other in @neighbors[found[next]] {
      if not replace(edit is_marked[other], true) { found.push(other) }
    }

    next += 1
  }

  found
}

// Always removes the node that would tie the fewest new pairs of states together, which is known as
// weighted min-fill. That suits irregular networks and hubs, where a wave's front is long. It gives
// up once the order is sure to cost more than `max_cost`.
pub fn fewest_new_ties(shape: Shape, max_cost: Int) -> List<Size>? {
  var web = Web.of(shape)
  var queue = Heap<Rank>(), order = List<Size>(), least_cost = 0
  while order.size < shape.neighbors.size - 1 {
    for node in web.changed {
      if node != 0 { queue.push(web.rank(node), (a, b) => a < b) }
    }

    web.changed.clear()
    rank = queue.pop((a, b) => a < b) else panic("each node that's left is in the queue")
    node = rank.2
    if web.nodes[node].is_removed or rank != web.rank(node) { continue }
    least_cost += try shape.combinations(node, web.nodes[node].ties.keys(), max_cost - least_cost)
    web.remove(node)
    order.push(node)
  }

  order.push(0)
  order
}

// A node's `untied_pairs`, its `tied_states` and its number. The lowest goes first.
type Rank = (Int, Int, Size)

type Knot {
  state_count: Size,
  ties: Set<Size> = Set(),
  tied_states: Int = 0,   // The total of the state counts of the nodes in `ties`.
  untied_pairs: Int = 0,  // The pairs of those states whose nodes aren't tied to each other.
  is_removed: Bool = false,
}

// The ties between the nodes that are left. Their counts are kept up as it changes, since counting
// again around a hub would take quadratic time. `changed` has those whose ranks may be new.
type Web { nodes: List<Knot>, changed: Set<Size> }

fn Web.of(shape: Shape) -> Web {
  var web = Web {
    nodes: shape.state_counts.map(state_count => Knot { state_count }),
    changed: Set(),
  }

  for node, neighbors in shape.neighbors {
    web.changed.add(node)
    for other in neighbors { web.tie(node, other) }
  }

  web
}

fn Web.rank(self, node: Size) -> Rank {
  (@nodes[node].untied_pairs, @nodes[node].tied_states, node)
}

fn Web.tie(edit self, a: Size, b: Size) {
  if @nodes[a].ties.has(b) { return }
  (few, many) = if @nodes[a].ties.size < @nodes[b].ties.size { (a, b) } else { (b, a) }
  var shared_states = 0
  for common in @nodes[few].ties.filter(other => @nodes[many].ties.has(other)) {
    @nodes[common].untied_pairs -= @nodes[a].state_count * @nodes[b].state_count
    shared_states += @nodes[common].state_count
    @changed.add(common)
  }

  for (near, far) in [(a, b), (b, a)] {
    added = @nodes[far].state_count
    edit knot = @nodes[near]
    knot.untied_pairs += added * (knot.tied_states - shared_states)
    knot.tied_states += added
    knot.ties.add(far)
  }
}

// Removes a node, and ties together all those that it was tied to.
fn Web.remove(edit self, node: Size) {
  others = @nodes[node].ties.keys()
  for at, a in others {
    for b in others[..at] { @tie(a, b) }
  }

  gone = replace(edit @nodes[node], Knot { state_count: 1, is_removed: true })
  for other in others {
    edit knot = @nodes[other]
    _ = knot.ties.swap_remove(node)
    knot.tied_states -= gone.state_count
    strangers = knot.tied_states - (gone.tied_states - knot.state_count)
    knot.untied_pairs -= gone.state_count * strangers
    @changed.add(other)
  }
}
