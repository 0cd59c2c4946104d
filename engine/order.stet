// Proposes orders in which to remove a block's nodes. Any order gives the same answers, up to
// rounding, but a bad one can cost vastly more. Node 0 is the block's top, and always comes last.

import ./blocks { Block }

// All that an order's cost depends on. A node with one state has no neighbors here, since it can't
// make one neighbor depend on another.
pub data Shape { state_counts: List<Size>, neighbors: List<List<Size>> }

// `state_counts` has a count for every node of the block's graph.
pub fn Shape.of(block: Block, state_counts: [Size]) -> Shape {
  var shape = Shape {
    state_counts: block.nodes.map(node => state_counts[node]),
    neighbors: List.filled(block.nodes.size, List<Size>()),
  }

  for link in block.links {
    if shape.state_counts[link.first] == 1 or shape.state_counts[link.second] == 1 { continue }
    shape.neighbors[link.first].push(link.second)
    shape.neighbors[link.second].push(link.first)
  }

  shape
}

// Goes across the block in a wave, from a node that's as far as can be from the top. On a grid
// that's a corner, so the wave's front is hardly longer than the grid's shorter side.
pub fn sweep(shape: Shape) -> List<Size> {
  count = shape.neighbors.size
  var is_found = List.filled(count, false), is_swept = List.filled(count, false)
  var order = List<Size>()

  // Nodes with one state can leave a block in several parts.
  for start in 0..count {
    farthest = shape.search(start, edit is_found).last() else continue
    order.extend(shape.search(farthest, edit is_swept))
  }

  order.retain(node => node != 0)
  order.push(0)
  order
}

// Marks and returns the unmarked nodes that `start` leads to, nearest first.
fn Shape.search(self, start: Size, edit is_marked: [Bool]) -> List<Size> {
  if replace(edit is_marked[start], true) { return [] }
  var found: List<Size> = [start], next = 0
  while next < found.size {
    for other in @neighbors[found[next]] {
      if not replace(edit is_marked[other], true) { found.push(other) }
    }

    next += 1
  }

  found
}
