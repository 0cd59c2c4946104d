// Finds blocks that are too tangled for any order of removal, far sooner than trying one would.
//
// If each node of a graph has some number of neighbors, whichever goes first is tied to that many.
// Merging two neighbors never makes the best order tie more nodes together. So if merges leave such
// a graph, every order has a step that wide. This is known as the contraction degeneracy bound.

import ./removal { Shape }

// Whether every order is sure to cost more than `max_cost`. They all may even if this is false.
pub fn is_too_wide(shape: Shape, max_cost: Int) -> Bool {
  // A node with neighbors has at least two states, so a step with this many ties costs too much.
  var too_many = 1
  while (max_cost >> too_many) > 1 { too_many += 1 }

  var merger = Merger {
    ties: shape.neighbors.map(own => Set.of(own)),
    waiting: List.filled(too_many, List<Size>()),
  }

  for node in 0..merger.ties.size { merger.enqueue(node) }
  while merger.next() is some(node) { merger.merge(node) }
  merger.ties.any(own => not own.is_empty())
}

// `waiting` lists the nodes that have few enough ties, by how many they have or once had.
type Merger { ties: List<Set<Size>>, waiting: List<List<Size>> }

fn Merger.enqueue(edit self, node: Size) {
  count = @ties[node].size
  if count < @waiting.size { @waiting[count].push(node) }
}

// Returns a node with the fewest ties, unless every node has none or too many.
fn Merger.next(edit self) -> Size? {
  for count in 1..@waiting.size {
    while @waiting[count].pop() is some(node) {
      if @ties[node].size == count { return node }
    }
  }

  none
}

// Hands a node's ties to its neighbor that has the fewest.
fn Merger.merge(edit self, node: Size) {
  others = replace(edit @ties[node], Set()).into_list()
  heir = others.min_by(other => @ties[other].size) else panic("it has a tie")
  for other in others {
    _ = @ties[other].swap_remove(node)
    if other == heir { continue }
    @ties[heir].add(other)
    if not @ties[other].add(heir) { @enqueue(other) }
  }

  @enqueue(heir)
}
