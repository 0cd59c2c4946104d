// The shape of a graph whose nodes are numbered from 0: whether it has loops, and the order in
// which to send its first messages.

import ./weight { Weight }

// `weights` is the edge's table, with a row for each state of `first`, one row after another.
pub data Edge { first: Size, second: Size, weights: List<Weight> }

// One direction of an edge.
pub data Route { edge: Size, sender: Size, receiver: Size }

// `routes` has both directions of every edge. They go in toward one node of each connected piece,
// and then out again. Without loops, each comes after all the routes that it depends on.
pub data Survey { routes: List<Route>, has_loops: Bool }

pub fn survey(node_count: Size, edges: [Edge]) -> Survey {
  var leaving = List.filled(node_count, List<Route>())
  for edge, ends in edges {
    leaving[ends.first].push(Route { edge, sender: ends.first, receiver: ends.second })
    leaving[ends.second].push(Route { edge, sender: ends.second, receiver: ends.first })
  }

  (order, piece_count) = breadth_first(leaving)
  var rank = List.filled(node_count, 0)
  for position, node in order { rank[node] = position }

  var routes = List<Route>()
  for node in reverse order {
    for route in leaving[node] {
      if rank[route.receiver] < rank[node] { routes.push(route) }
    }
  }

  for node in order {
    for route in leaving[node] {
      if rank[route.receiver] > rank[node] { routes.push(route) }
    }
  }

  // A piece without loops has one edge fewer than it has nodes, and any more edges close a loop.
  Survey { routes, has_loops: edges.size > node_count - piece_count }
}

// Returns every node in breadth-first order, and the number of connected pieces.
fn breadth_first(leaving: [List<Route>]) -> (List<Size>, Size) {
  var order = List<Size>(), is_seen = List.filled(leaving.size, false)
  var piece_count = 0, next_root = 0
  for position in 0..leaving.size {
    if position == order.size {
      while is_seen[next_root] { next_root += 1 }
      is_seen[next_root] = true
      order.push(next_root)
      piece_count += 1
    }

    for route in leaving[order[position]] {
      if is_seen[route.receiver] { continue }
      is_seen[route.receiver] = true
      order.push(route.receiver)
    }
  }

  (order, piece_count)
}
