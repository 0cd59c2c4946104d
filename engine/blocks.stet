// Splits a connected graph into blocks, at each node whose removal would cut it in two. A block is
// either one edge that's on no loop, or a largest set of edges of which any two share a loop.
//
// So two of a node's neighbors would still be connected without it exactly if their edges to it are
// in the same block.

import ./graph { Edge }

// One of the graph's edges, whose ends are numbered by their places among a block's `nodes`.
pub data Link { edge: Size, first: Size, second: Size }

pub fn Link.end_opposite(self, end: Size) -> Size {
  if end == @first { @second } else { @first }
}

// A block's first node is its top: the one that it hangs from, if the graph is held by node 0.
// Every node but that one is below the top of just one block. The links are in the order of their
// edges.
pub data Block { nodes: List<Size>, links: List<Link> }

// Returns the blocks of a connected graph. Each comes after the one that it hangs from.
pub fn find_blocks(node_count: Size, edges: [Edge]) -> List<Block> {
  var neighbors = List.filled(node_count, List<Size>())
  for edge in edges {
    neighbors[edge.first].push(edge.second)
    neighbors[edge.second].push(edge.first)
  }

  Search { order, parents, depths } = search_depth_first(neighbors)

  // For each node, the least depth that one edge reaches from it or from any node under it.
  var reaches = copy depths
  for node in reverse order {
    for other in neighbors[node] { reaches[node] = min(reaches[node], depths[other]) }
    reaches[parents[node]] = min(reaches[parents[node]], reaches[node])
  }

  var blocks = List<Block>()
  var homes = List<Size>.filled(node_count, 0), places = List<Size>.filled(node_count, 0)
  for node in order[1..] {
    parent = parents[node]
    if reaches[node] == depths[parent] {
      homes[node] = blocks.size
      blocks.push(Block { nodes: [parent], links: [] })
    } else {
      homes[node] = homes[parent]
    }

    places[node] = blocks[homes[node]].nodes.size
    blocks[homes[node]].nodes.push(node)
  }

  for edge, ends in edges {
    deeper = if depths[ends.first] > depths[ends.second] { ends.first } else { ends.second }
    edit block = blocks[homes[deeper]]
    first = if ends.first == block.nodes[0] { 0 } else { places[ends.first] }
    second = if ends.second == block.nodes[0] { 0 } else { places[ends.second] }
    block.links.push(Link { edge, first, second })
  }

  blocks
}

// `order` has the nodes as they were reached. Node 0 is first, and is its own parent.
data Search { order: List<Size>, parents: List<Size>, depths: List<Size> }

fn search_depth_first(neighbors: [List<Size>]) -> Search {
  zeros = List<Size>.filled(neighbors.size, 0)
  var search = Search { order: [], parents: zeros, depths: zeros }
  var is_reached = List.filled(neighbors.size, false)
  var to_visit: List<(Size, Size)> = [(0, 0)]
  while to_visit.pop() is some((node, parent)) {
    if replace(edit is_reached[node], true) { continue }
    search.order.push(node)
    search.parents[node] = parent
    if node != parent { search.depths[node] = search.depths[parent] + 1 }
    for other in neighbors[node] { to_visit.push((other, node)) }
  }

  search
}
