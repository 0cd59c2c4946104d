// Random graphs, and their answers by full enumeration. The answers share no code with the package,
// and are worked out in logarithms so that extreme weights can't underflow.

import beliefs { Model, Network }
import random { Rng }

pub data PlainEdge { first: Size, second: Size, rows: List<List<F64>> }
pub data Plain { evidence: List<List<F64>>, edges: List<PlainEdge> }

// The kinds of weight that a random graph has.
pub type Mix = mild | with_zeros | extreme

// What a test changes between runs.
pub type Changing = evidence | tables_too

pub const state_names: List<Text> = ["a", "b", "c", "d", "e", "f"]

pub fn name(node: Int) -> Text { "n{node}" }

pub fn random_weights(edit rng: Rng, mix: Mix, count: Size) -> List<F64> {
  List.filled_by(count, _ => match mix {
    :mild => 0.1 + rng.float()
    :with_zeros => if rng.chance(0.25) { 0.0 } else { 0.1 + rng.float() }
    :extreme => if rng.chance(0.1) {
      0.0
    } else {
      (1.0 + rng.float()).ldexp(rng.between(-1070, 1020))
    }
  })
}

// Returns weights that are often equal, or have zeros whatever the mix.
pub fn random_evidence(edit rng: Rng, mix: Mix, count: Size) -> List<F64> {
  match rng.below(4) {
    0 => List.filled(count, random_weights(edit rng, mix, 1)[0])
    1 => random_weights(edit rng, :with_zeros, count)
    else => random_weights(edit rng, mix, count)
  }
}

// Returns a connected graph, which has loops if `extra_edges` is above 0 and there's room for them.
pub fn random_graph(
  edit rng: Rng,
  mix: Mix,
  node_count: Size,
  extra_edges: Size = 0,
  max_states: Size = 3,
) -> Plain {
  var plain = Plain { evidence: [], edges: [] }, order = List.filled_by(node_count, node => node)
  for _ in 0..node_count {
    state_count = if rng.chance(0.1) { 1 } else { 2 + rng.below(max_states - 1) }
    plain.evidence.push(random_weights(edit rng, mix, state_count))
  }

  rng.shuffle(edit order)
  for at in 1..node_count { plain.join(edit rng, mix, order[at], order[rng.below(at)]) }
  while plain.edges.size < min(node_count - 1 + extra_edges, node_count * (node_count - 1) / 2) {
    plain.join(edit rng, mix, rng.below(node_count), rng.below(node_count))
  }

  plain
}

// Returns a graph of up to four pieces, whose nodes have up to six states. The pieces' nodes and
// edges are shuffled together. Each piece gets up to `extra_edges` more edges than a tree has.
pub fn random_pieces(edit rng: Rng, mix: Mix, extra_edges: Size = 0) -> Plain {
  var all = Plain { evidence: [], edges: [] }
  for _ in 0..1 + rng.below(4) {
    all.add(
      random_graph(edit rng, mix, 1 + rng.below(4), rng.below(extra_edges + 1), max_states: 6)
    )
  }

  var evidence = all.evidence, edges = all.edges
  var number = List.filled_by(evidence.size, node => node), shuffled = copy evidence
  rng.shuffle(edit number)
  rng.shuffle(edit edges)
  for node, weights in evidence { shuffled[number[node]] = weights }
  Plain {
    evidence: shuffled,
    edges: edges.map(edge => PlainEdge {
      ..edge,
      first: number[edge.first],
      second: number[edge.second],
    }),
  }
}

// Returns one piece with up to eight nodes and any number of loops, or several smaller pieces.
pub fn random_loops(edit rng: Rng, mix: Mix) -> Plain {
  match rng.below(4) {
    0 => random_pieces(edit rng, mix, extra_edges: 3)
    1 => random_graph(edit rng, mix, 1 + rng.below(6), extra_edges: rng.below(11))
    2 => random_graph(edit rng, mix, 8, extra_edges: rng.below(6), max_states: 2)
    else => {
      // Two graphs are joined at a node, which few drawn graphs would be.
      var plain = random_graph(edit rng, mix, 4, extra_edges: 1 + rng.below(2), max_states: 2)
      plain.add(random_graph(edit rng, mix, 3, extra_edges: rng.below(2)))
      joint = rng.below(4)
      for _ in 0..3 { plain.join(edit rng, mix, joint, 4 + rng.below(3)) }
      rng.shuffle(edit plain.edges)
      plain
    }
  }
}

// Returns a triangle whose messages seldom settle, and a hub that's on it or hangs from it. The
// hub's leaves are mostly mild, but a few may have any table.
pub fn random_hub(edit rng: Rng, mix: Mix, leaves: Size) -> Plain {
  // Messages that must agree drift, and those that must go on to the next state go round and round.
  state_count = 2 + rng.below(2)
  shift = rng.below(2)
  rows = List.filled_by(state_count, row => List.filled_by(state_count, column => {
    if column == (row + shift) % state_count { 1.0 } else { 0.0 }
  }))

  same = must_agree(state_count)
  var plain = triangle(same)
  plain.edges[1].rows = rows
  hint = [0.01, 0.3, 8.0][rng.below(3)]
  plain.evidence[1] = List.filled_by(state_count, _ => 1.0 + hint * rng.float())
  hub = if rng.chance(0.3) { 3 } else { 0 }
  if hub == 3 { plain.hang(0, same) }

  power = [0.01, 0.3, 1.0, 3.0][rng.below(4)]
  for leaf in 0..leaves {
    kind = if leaf < 3 and rng.chance(0.3) { mix } else { :mild }
    plain.hang(hub, List.filled_by(2 + rng.below(2), _ => {
      random_weights(edit rng, kind, state_count)
        .map(weight => if kind is :mild { weight.pow(power) } else { weight })
    }))
  }

  rng.shuffle(edit plain.edges)
  plain
}

// Returns a table with one weight for two nodes' being in the same state, and another for the rest.
pub fn agreement(state_count: Size, same: F64, different: F64) -> List<List<F64>> {
  List.filled_by(state_count, row => List.filled_by(state_count, column => if row == column {
    same
  } else {
    different
  }))
}

pub fn alike(ratio: F64) -> List<List<F64>> { agreement(2, same: ratio, different: 1.0) }

pub fn must_agree(state_count: Size = 2) -> List<List<F64>> {
  agreement(state_count, same: 1.0, different: 0.0)
}

pub fn must_differ() -> List<List<F64>> { agreement(2, same: 0.0, different: 1.0) }

fn unconnected(node_count: Size, state_count: Size) -> Plain {
  Plain { evidence: List.filled(node_count, List.filled(state_count, 1.0)), edges: [] }
}

// The graphs from here to `complete` have no evidence, and the same table on every edge.
pub fn chain(node_count: Size, rows: [List<F64>]) -> Plain {
  var plain = unconnected(node_count, rows.size)
  for second in 1..node_count { plain.connect(second - 1, second, rows) }
  plain
}

pub fn ring(node_count: Size, rows: [List<F64>]) -> Plain {
  var plain = chain(node_count, rows)
  plain.connect(node_count - 1, 0, rows)
  plain
}

pub fn triangle(rows: [List<F64>]) -> Plain { ring(3, rows) }

// The hub is node 0, and the table has a row for each of its states.
pub fn star(leaves: Size, rows: [List<F64>]) -> Plain {
  var plain = unconnected(leaves + 1, rows[0].size)
  plain.evidence[0] = List.filled(rows.size, 1.0)
  for leaf in 1..=leaves { plain.connect(0, leaf, rows) }
  plain
}

pub fn grid(width: Size, rows: [List<F64>]) -> Plain {
  var plain = unconnected(width * width, rows.size)
  for second in 0..width * width {
    if second % width > 0 { plain.connect(second - 1, second, rows) }
    if second >= width { plain.connect(second - width, second, rows) }
  }

  plain
}

// Every two nodes are joined.
pub fn complete(node_count: Size, rows: [List<F64>]) -> Plain {
  var plain = unconnected(node_count, rows.size)
  for second in 0..node_count {
    for first in 0..second { plain.connect(first, second, rows) }
  }

  plain
}

// Returns three nodes that must all differ. With this evidence, their messages circle forever.
pub fn restless_triangle() -> Plain {
  var plain = triangle(must_differ())
  plain.evidence[0] = [9.0, 1.0]
  plain
}

pub fn Plain.connect(edit self, first: Size, second: Size, rows: [List<F64>]) {
  @edges.push(PlainEdge { first, second, rows })
}

// Hangs a new node with no evidence from `stem`. The table's rows are for the new node.
pub fn Plain.hang(edit self, stem: Size, rows: [List<F64>]) {
  @connect(@evidence.size, stem, rows)
  @evidence.push(List.filled(rows.size, 1.0))
}

// Adds another graph, unconnected, whose nodes are numbered after this one's.
pub fn Plain.add(edit self, other: Plain) {
  start = @evidence.size
  @evidence.extend(other.evidence)
  for edge in other.edges {
    @edges.push(PlainEdge { ..edge, first: start + edge.first, second: start + edge.second })
  }
}

fn Plain.join(edit self, edit rng: Rng, mix: Mix, a: Size, b: Size) {
  (first, second) = if rng.chance(0.5) { (a, b) } else { (b, a) }
  is_taken =
    @edges.any(edge => (edge.first, edge.second) == (a, b) or (edge.first, edge.second) == (b, a))
  if a == b or is_taken { return }
  rows = List.filled_by(
    @evidence[first].size,
    _ => random_weights(edit rng, mix, @evidence[second].size),
  )
  @connect(first, second, rows)
}

// Gives one node new evidence, in both the plain graph and its network.
pub fn Plain.change_evidence(edit self, edit network: Network, edit rng: Rng, mix: Mix) {
  node = rng.below(@evidence.size)
  @evidence[node] = random_weights(edit rng, mix, @evidence[node].size)
  network.set_evidence(name(node), @evidence[node])
}

pub fn PlainEdge.touches(self, node: Size) -> Bool { @first == node or @second == node }

// Returns the same edge as its second node sees it.
pub fn PlainEdge.turned(self) -> PlainEdge {
  rows = List.filled_by(@rows[0].size, column => @rows.map(row => row[column]))
  PlainEdge { first: @second, second: @first, rows }
}

// Returns new rows for an edge. They're often all equal, or have zeros whatever the mix.
pub fn PlainEdge.random_rows(self, edit rng: Rng, mix: Mix) -> List<List<F64>> {
  width = @rows[0].size
  weights = random_evidence(edit rng, mix, @rows.size * width)
  List.filled_by(@rows.size, row => copy weights[row * width..(row + 1) * width])
}

// Gives an edge a new table, in both the plain graph and its network. Either end is named first.
pub fn Plain.set_table(
  edit self,
  edit network: Network,
  edit rng: Rng,
  at: Size,
  rows: [List<F64>],
) {
  @edges[at].rows = rows
  given = if rng.chance(0.5) { @edges[at].turned() } else { @edges[at] }
  network.set_table(name(given.first), name(given.second), given.rows)
}

// Gives one edge a new table, if there are any edges.
pub fn Plain.change_table(edit self, edit network: Network, edit rng: Rng, mix: Mix) {
  if @edges.is_empty() { return }
  at = rng.below(@edges.size)
  @set_table(edit network, edit rng, at, @edges[at].random_rows(edit rng, mix))
}

pub fn Plain.change(edit self, edit network: Network, edit rng: Rng, mix: Mix, changing: Changing) {
  if changing is :tables_too and rng.chance(0.6) {
    @change_table(edit network, edit rng, mix)
  } else {
    @change_evidence(edit network, edit rng, mix)
  }
}

pub fn Plain.network(self) -> Network {
  var model = Model.new()
  for node, weights in @evidence {
    model.add_node(name(node), state_names[..weights.size].map(state => state[..]))
  }

  for edge in @edges {
    model.connect(name(edge.first), name(edge.second), edge.rows)
  }

  var network = Network.new(model)
  for node, weights in @evidence { network.set_evidence(name(node), weights) }
  network
}

// Returns each way to give every node a state that no zero forbids, with the log of its weight.
pub fn Plain.possible_worlds(self) -> List<(List<Int>, F64)> {
  var worlds: List<List<Int>> = [[]]
  for weights in @evidence {
    worlds = worlds.flat_map(world => List.filled_by(weights.size, state => world + [state]))
  }

  worlds.filter_map(world => {
    var log = 0.0
    for node, state in world { log += @evidence[node][state].ln() }
    for edge in @edges { log += edge.rows[world[edge.first]][world[edge.second]].ln() }
    if log.is_finite() { some((world, log)) } else { none }
  })
}

// Returns each node's probabilities, or none if no world is possible.
pub fn Plain.enumerate(self) -> List<List<F64>>? {
  worlds = @possible_worlds()
  (_, top) = try worlds.max_by(((_, log)) => log)
  var sums = @evidence.map(weights => List.filled(weights.size, 0.0))
  for (world, log) in worlds {
    for node, state in world { sums[node][state] += (log - top).exp() }
  }

  sums.map(row => shares(row))
}

pub fn Plain.neighbors(self, node: Size) -> List<Size> {
  @edges.filter(edge => edge.first == node).map(edge => edge.second)
    + @edges.filter(edge => edge.second == node).map(edge => edge.first)
}

// Labels each node with one of the nodes of its connected piece.
pub fn Plain.piece_labels(self) -> List<Int> {
  var labels = List.filled_by(@evidence.size, node => node)
  for edge in @edges {
    (kept, merged) = (labels[edge.first], labels[edge.second])
    labels = labels.map(label => if label == merged { kept } else { label })
  }

  labels
}

// Returns the graph with just one node's piece left. The other nodes have one state and no edges.
pub fn Plain.piece_of(self, node: Size) -> Plain {
  labels = @piece_labels()
  var piece = copy self
  piece.edges.retain(edge => labels[edge.first] == labels[node])
  for other, label in labels {
    if label != labels[node] { piece.evidence[other] = [1.0] }
  }

  piece
}

// Returns what's beyond some of a node's neighbors, and the node without its evidence.
pub fn Plain.side_of(self, node: Size, neighbors: [Int]) -> Plain {
  var side = copy self
  side.evidence[node].fill(1.0)
  side.edges.retain(
    edge => not edge.touches(node) or neighbors.has(edge.first + edge.second - node)
  )
  side.piece_of(node)
}

// Returns the log of each of a node's probabilities, which is -infinity for an impossible state.
pub fn Plain.log_probabilities(self, node: Size) -> List<F64> {
  worlds = @possible_worlds()
  log_shares(
    List.filled_by(
      @evidence[node].size,
      state => log_of_sum(worlds.filter_map(((world, log)) => if world[node] == state {
        some(log)
      } else {
        none
      })),
    )
  )
}

// Takes the logs of some numbers, and returns the log of their sum.
pub fn log_of_sum(logs: [F64]) -> F64 {
  top = logs.max() else -F64.infinity()
  if top.is_finite() { top + logs.map(log => (log - top).exp()).sum().ln() } else { top }
}

// Takes the logs of some weights, and returns the logs of their shares. Zeros stay zero.
pub fn log_shares(logs: [F64]) -> List<F64> {
  total = log_of_sum(logs)
  logs.map(log => if log.is_finite() { log - total } else { log })
}

pub fn shares(weights: [F64]) -> List<F64> {
  var total = 0.0
  for weight in weights { total += weight }
  weights.map(weight => weight / total)
}

// The error is relative, so that tiny probabilities are checked too.
pub fn are_close(actual: [F64], expected: [F64], error: F64 = 1e-10) -> Bool {
  actual.size == expected.size
    and every i in 0..actual.size { actual[i].is_near(expected[i], error * expected[i] + 1e-300) }
}

// Whether two lists of logs have the same zeros, and the rest agree up to their own rounding.
pub fn are_close_logs(actual: [F64], expected: [F64]) -> Bool {
  actual.size == expected.size and every i, log in expected {
    if log.is_finite() {
      actual[i].is_near(log, 1e-10 + 1e-14 * log.abs())
    } else {
      actual[i] == log
    }
  }
}
