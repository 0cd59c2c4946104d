// Every connected graph on five nodes.
fn connected_graphs() -> List<List<Edge>> {
  var graphs: List<List<Edge>> = [[]]
  for high in 0..5 {
    for low in 0..high {
      (first, second) = if (high + low) % 2 == 0 { (high, low) } else { (low, high) }
      graphs += graphs.map(edges => edges + [Edge { first, second, weights: [] }])
    }
  }

  graphs.filter(edges => piece_labels(edges).all(label => label == piece_labels(edges)[0]))
}

fn piece_labels(edges: [Edge]) -> List<Int> {
  var labels: List<Int> = [0, 1, 2, 3, 4]
  for edge in edges {
    (kept, merged) = (labels[edge.first], labels[edge.second])
    labels = labels.map(label => if label == merged { kept } else { label })
  }

  labels
}

fn Edge.touches(self, node: Size) -> Bool { @first == node or @second == node }

test "a node's edges share a block exactly if their far ends are connected without it" {
  for edges in connected_graphs() {
    blocks = find_blocks(5, edges)
    homes = List.filled_by(
      edges.size,
      edge => blocks.find_where(block => block.links.any(link => link.edge == edge)),
    )
    for node in 0..5 {
      labels = piece_labels(edges.filter(edge => not edge.touches(node)))
      for a, one in edges {
        for b, other in edges {
          if not one.touches(node) or not other.touches(node) { continue }
          expect (homes[a] == homes[b])
            == (labels[one.first + one.second - node] == labels[other.first + other.second - node])
        }
      }
    }
  }
}

test "each edge is one link, with the same ends" {
  for edges in connected_graphs() {
    blocks = find_blocks(5, edges)
    expect blocks.flat_map(block => block.links.map(link => link.edge)).sorted()
      == List<Size>.filled_by(edges.size, edge => edge)
    for block in blocks {
      expect block.links.map(link => link.edge).is_sorted()
      for link in block.links {
        expect block.nodes[link.first] == edges[link.edge].first
        expect block.nodes[link.second] == edges[link.edge].second
      }
    }
  }
}

test "each block hangs from node 0 or from an earlier block, and its other nodes are new" {
  for edges in connected_graphs() {
    var seen: List<Size> = [0]
    for block in find_blocks(5, edges) {
      expect seen.has(block.nodes[0])
      seen.extend(block.nodes[1..])
    }

    expect seen.sorted() == [0, 1, 2, 3, 4]
  }
}

expect connected_graphs().size == 728
expect find_blocks(1, []) == []
