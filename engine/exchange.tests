import ./samples { as_weight, as_weights }

// Nodes of two states, where each edge makes agreeing three times as likely as differing.
fn exchange_of(node_count: Size, pairs: [(Size, Size)]) -> Exchange {
  edges = pairs.map(((first, second)) => Edge {
    first,
    second,
    weights: as_weights([3.0, 1.0, 1.0, 3.0]),
  })

  Exchange.new(List<Size>.filled(node_count, 2), edges)
}

test "a table is read by rows from its first node, and by columns from its second" {
  edge = Edge { first: 0, second: 1, weights: as_weights([1.0, 1.0, 2.0, 0.0, 3.0, 1.0]) }
  var exchange = Exchange.new([2, 3], [edge])
  _ = exchange.run(0.0, 9)
  expect exchange.nodes[0].probabilities() == some([0.5, 0.5])
  expect exchange.nodes[1].probabilities() == some([0.125, 0.5, 0.375])
}

test "a tree's first run sends each message once, however its nodes are numbered" {
  var exchange = exchange_of(6, [(4, 1), (2, 5), (0, 5), (5, 4), (3, 4)])
  for node in 0..6 {
    exchange.set_evidence(node, as_weights([1.0, F64(node + 2)]))
  }

  expect exchange.run(0.0, 999) == Progress { updates: 10, largest_change: 0.0 }
}

test "new evidence sends only the messages that lead away from it" {
  var exchange = exchange_of(5, [(0, 1), (1, 2), (3, 4)])
  _ = exchange.run(0.0, 999)
  exchange.set_evidence(0, as_weights([1.0, 0.0]))
  expect exchange.run(0.0, 999) == Progress { updates: 2, largest_change: 0.0 }
  expect exchange.nodes[2].probabilities() == some([0.625, 0.375])
}

test "the larger change goes first, and a run that's cut short says what's left" {
  var exchange = exchange_of(4, [(0, 1), (2, 3)])
  _ = exchange.run(0.0, 999)
  exchange.set_evidence(0, as_weights([3.0, 1.0]))
  exchange.set_evidence(2, as_weights([1.0, 0.0]))
  expect exchange.run(0.0, 1).largest_change.is_near((0.5 / 0.375).ln(), 1e-15)
  expect exchange.nodes[1].probabilities() == some([0.5, 0.5])
  expect exchange.nodes[3].probabilities() == some([0.75, 0.25])
}

test "only a graph with loops has a floor under its shares" {
  has_loops = each(false, true)
  var tiny = as_weight(0.5)
  for _ in 0..33 { tiny = tiny.times(tiny) }
  pairs: List<(Size, Size)> = [(0, 1), (2, 3), (3, 4), (4, 2)]
  edges = pairs[..if has_loops { 4 } else { 3 }].map(((first, second)) => Edge {
    first,
    second,
    weights: as_weights([1.0, 0.0, 0.0, 1.0]),
  })

  var exchange = Exchange.new(List<Size>.filled(5, 2), edges)
  exchange.set_evidence(0, [weight.one, tiny])
  _ = exchange.run(0.0, 999)
  halvings = -exchange.nodes[1].heard_from(0)[1].ln() / 2.0.ln()
  expect halvings.is_near(F64(if has_loops { 1 << 32 } else { 1 << 33 }), 1e-3)
}
