// Every graph on five nodes, with one bit of `chosen` for each pair.
fn edges_of(chosen: Int) -> List<Edge> {
  var edges = List<Edge>(), bit = 1
  for first in 0..5 {
    for second in 0..first {
      if (chosen & bit) != 0 { edges.push(Edge { first, second, weights: [] }) }
      bit *= 2
    }
  }

  edges
}

// Whether some edge joins two nodes that the edges before it had already joined.
fn closes_a_loop(edges: [Edge]) -> Bool {
  var pieces: List<Int> = [0, 1, 2, 3, 4]
  for edge in edges {
    (kept, merged) = (pieces[edge.first], pieces[edge.second])
    if kept == merged { return true }
    pieces = pieces.map(piece => if piece == merged { kept } else { piece })
  }

  false
}

test "loops are found in exactly the graphs that have them" {
  for chosen in 0..1024 {
    expect survey(5, edges_of(chosen)).has_loops == closes_a_loop(edges_of(chosen))
  }
}

test "each edge has one route in each direction" {
  for chosen in 0..1024 {
    edges = edges_of(chosen)
    routes = survey(5, edges).routes
    expect routes.size == 2 * edges.size
    for edge, ends in edges {
      expect routes.has(Route { edge, sender: ends.first, receiver: ends.second })
      expect routes.has(Route { edge, sender: ends.second, receiver: ends.first })
    }
  }
}

test "without loops, no route comes before one that it depends on" {
  for chosen in 0..1024 {
    if closes_a_loop(edges_of(chosen)) { continue }
    routes = survey(5, edges_of(chosen)).routes
    for at, route in routes {
      expect not routes[at..].any(
        later => later.receiver == route.sender and later.edge != route.edge
      )
    }
  }
}

expect survey(0, []) == Survey { routes: [], has_loops: false }
