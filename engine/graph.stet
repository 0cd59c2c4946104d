// Surveys a graph whose nodes are numbered from 0: its connected pieces, whether it has loops,
// and which edges are on branches. An edge is on a branch if cutting it would leave a tree on
// either side.

import graph { UnionFind }
import ./weight { Weight }

// `weights` is the edge's table, with a row for each state of `first`, one row after another.
pub data Edge { first: Size, second: Size, weights: List<Weight> }

pub spec fn joins(edge: Edge, a: Int, b: Int) -> Bool {
  (edge.first == a and edge.second == b) or (edge.first == b and edge.second == a)
}

// Takes a table whose rows have `width` weights, and returns it with its columns as rows.
pub fn transpose(weights: [Weight], width: Size) -> List<Weight> {
  claim result.size == weights.size
  claim every row in 0..weights.size / width {
    every column in 0..width {
      result[row + column * (weights.size / width)] == weights[row * width + column]
    }
  }

  height = weights.size / width
  List.filled_by(weights.size, at => weights[at % height * width + at / height])
}

// One direction of an edge. It's outward if it's on a branch, and leads toward the leaves.
pub data Route {
  edge: Size,
  sender: Size,
  receiver: Size,
  is_on_branch: Bool,
  is_outward: Bool = false,
}

// `routes` has both directions of every edge. Those on branches come first. They go in from the
// leaves and then out again, so each comes after all the others on branches that it depends on.
pub data Survey { routes: List<Route>, has_loops: Bool, pieces: Pieces }

// The connected pieces are numbered from 0, in the order of their first nodes.
pub data Pieces { count: Size, of_node: List<Size> }

pub fn Survey.of(node_count: Size, edges: [Edge]) -> Survey {
  claim result.has_loops == result.routes.any(route => not route.is_on_branch)

  (inward, is_cut) = cut_branches(node_count, edges)
  var routes = inward + inward.reversed().map(route => Route { ..route.turned(), is_outward: true })
  for edge, ends in edges {
    if is_cut[edge] { continue }
    route = Route { edge, sender: ends.first, receiver: ends.second, is_on_branch: false }
    routes.extend([route, route.turned()])
  }

  Survey {
    routes,
    has_loops: routes.any(route => not route.is_on_branch),
    pieces: find_pieces(node_count, edges),
  }
}

fn find_pieces(node_count: Size, edges: [Edge]) -> Pieces {
  var joined = UnionFind.new()
  for edge in edges { _ = joined.union(edge.first, edge.second) }

  // A set's label is its lowest node.
  var pieces = Pieces { count: 0, of_node: [] }
  for node, first in joined.labels(node_count) {
    if first == node {
      pieces.of_node.push(pieces.count)
      pieces.count += 1
    } else {
      pieces.of_node.push(pieces.of_node[first])
    }
  }

  pieces
}

// One connected piece as a graph of its own, whose nodes are numbered by their places in `nodes`.
// Its nodes and its edges keep their order.
pub data Piece { nodes: List<Size>, edges: List<Edge> }

pub fn split_into_pieces(node_count: Size, edges: [Edge]) -> List<Piece> {
  found = find_pieces(node_count, edges)
  var pieces = List.filled(found.count, Piece { nodes: [], edges: [] }), places = List<Size>()
  for node, piece in found.of_node {
    places.push(pieces[piece].nodes.size)
    pieces[piece].nodes.push(node)
  }

  for edge in edges {
    renumbered = Edge { ..edge, first: places[edge.first], second: places[edge.second] }
    pieces[found.of_node[edge.first]].edges.push(renumbered)
  }

  pieces
}

fn Route.turned(self) -> Route { Route { ..self, sender: @receiver, receiver: @sender } }

// Cuts off leaves until only loops and the paths between them are left. Returns the route by
// which each leaf hung on, and whether each edge was cut.
fn cut_branches(node_count: Size, edges: [Edge]) -> (List<Route>, List<Bool>) {
  var touching = List.filled(node_count, List<Size>())
  for edge, ends in edges {
    touching[ends.first].push(edge)
    touching[ends.second].push(edge)
  }

  var edges_left = touching.map(own => own.size), is_cut = List.filled(edges.size, false)
  var inward = List<Route>()
  for start in reverse 0..node_count {
    var leaf = start
    while edges_left[leaf] == 1 {
      edge = touching[leaf].first_where(own => not is_cut[own]) else panic("it has an edge left")
      stem = if edges[edge].first == leaf { edges[edge].second } else { edges[edge].first }
      inward.push(Route { edge, sender: leaf, receiver: stem, is_on_branch: true })
      is_cut[edge] = true
      edges_left[leaf] = 0
      edges_left[stem] -= 1
      leaf = stem
    }
  }

  (inward, is_cut)
}
