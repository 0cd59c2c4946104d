// Every graph on five nodes, with one bit of `chosen` for each pair.
fn edges_of(chosen: Int) -> List<Edge> {
  var edges = List<Edge>(), bit = 1
  for first in 0..5 {
    for second in 0..first {
      if (chosen & bit) != 0 { edges.push(Edge { first, second, weights: [] }) }
      bit *= 2
    }
  }

  edges
}

// Whether some edge joins two nodes that the edges before it had already joined.
fn closes_a_loop(edges: [Edge]) -> Bool {
  var pieces: List<Int> = [0, 1, 2, 3, 4]
  for edge in edges {
    (kept, merged) = (pieces[edge.first], pieces[edge.second])
    if kept == merged { return true }
    pieces = pieces.map(piece => if piece == merged { kept } else { piece })
  }

  false
}

test "loops are found in exactly the graphs that have them" {
  for chosen in 0..1024 {
    expect Survey.of(5, edges_of(chosen)).has_loops == closes_a_loop(edges_of(chosen))
  }
}

test "each edge has one route in each direction" {
  for chosen in 0..1024 {
    edges = edges_of(chosen)
    routes = Survey.of(5, edges).routes.map(route => (route.edge, route.sender, route.receiver))
    expect routes.size == 2 * edges.size
    for edge, ends in edges {
      expect routes.has((edge, ends.first, ends.second))
      expect routes.has((edge, ends.second, ends.first))
    }
  }
}

fn reached_from(node: Size, edges: [Edge]) -> Set<Size> {
  var reached = Set.of([node])
  for _ in 0..5 {
    for edge in edges {
      if reached.has(edge.first) or reached.has(edge.second) {
        reached.extend([edge.first, edge.second])
      }
    }
  }

  reached
}

test "connected nodes share a piece, and pieces are in the order of their first nodes" {
  for chosen in 0..1024 {
    edges = edges_of(chosen)
    pieces = Survey.of(5, edges).pieces
    firsts = List.filled_by(5, node => reached_from(node, edges).keys().sorted()[0])
    in_order = Set.of(firsts).keys().sorted()
    expect pieces.count == in_order.size
    expect pieces.of_node.map(piece => in_order[piece]) == firsts
  }
}

test "a piece that's split off has its own nodes and edges, in their order" {
  for chosen in 0..1024 {
    edges = edges_of(chosen)
    pieces = split_into_pieces(5, edges)
    expect pieces.flat_map(piece => piece.nodes).sorted() == [0, 1, 2, 3, 4]
    for piece in pieces {
      expect piece.nodes == reached_from(piece.nodes[0], edges).keys().sorted()
      expect piece.edges.map(edge => (piece.nodes[edge.first], piece.nodes[edge.second]))
        == edges.filter(edge => piece.nodes.has(edge.first)).map(edge => (edge.first, edge.second))
    }
  }
}

// Whether a node's piece is a tree that doesn't reach `other`, once the edge `cut` is gone.
fn is_cut_off_as_a_tree(edges: [Edge], cut: Size, node: Size, other: Size) -> Bool {
  var rest = copy edges
  rest.remove(cut)
  reached = reached_from(node, rest)
  not reached.has(other) and not closes_a_loop(rest.filter(edge => reached.has(edge.first)))
}

test "a route is on a branch exactly if its edge would cut off a tree" {
  for chosen in 0..1024 {
    edges = edges_of(chosen)
    for route in Survey.of(5, edges).routes {
      expect route.is_on_branch
        == (is_cut_off_as_a_tree(edges, route.edge, route.sender, route.receiver)
          or is_cut_off_as_a_tree(edges, route.edge, route.receiver, route.sender))
    }
  }
}

test "on branches, no route comes before one that it depends on" {
  for chosen in 0..1024 {
    routes = Survey.of(5, edges_of(chosen)).routes.filter(route => route.is_on_branch)
    for at, route in routes {
      expect not routes[at..].any(
        later => later.receiver == route.sender and later.edge != route.edge
      )
    }
  }
}

expect Survey.of(0, [])
  == Survey { routes: [], has_loops: false, pieces: Pieces { count: 0, of_node: [] } }
