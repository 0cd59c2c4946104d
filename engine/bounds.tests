import random { Rng }
import ./samples { as_weight }
import ./weight { to_log_shares }

// Returns weights that differ by up to about 2^`spread`.
fn random_weights(edit rng: Rng, count: Size, spread: F64, zeros: F64 = 0.0) -> List<Weight> {
  List.filled_by(count, _ => {
    as_weight(if rng.chance(zeros) { 0.0 } else { 2.0.pow(spread * (rng.float() - 0.5)) })
  })
}

fn Node.hear(edit self, slot: Size, message: [Weight]) {
  _ = @offer(slot, message)
  @accept(slot)
}

fn are_alike(first: [Weight], second: [Weight]) -> Bool {
  others = to_log_shares(second)
  every state, log in to_log_shares(first) {
    log == others[state] or log.is_near(others[state], 1e-9)
  }
}

// Returns the shares that the second node of an edge would send to the first.
fn message_for(view: [Weight], edge: Edge) -> List<Weight> {
  var shares = edge.weights.chunks(view.size).map(row => {
    var terms = copy row
    multiply(edit terms, view)
    weight.sum(terms)
  })

  normalize(edit shares)
  shares
}

test "a hub's views are its node's, and a sleeping message never outgrows its bound" (seed: u32) {
  var rng = random.new(seed)
  (size, far_size) = (1 + rng.below(4), 1 + rng.below(3))
  (spread, step) = ([0.1, 4.0, 2000.0][rng.below(3)], [1e-12, 0.1, 4.0, 500.0][rng.below(4)])
  zeros = [0.0, 0.2][rng.below(2)]
  is_outer = [true, false, true, true, false]
  var node = Node.new(size, 5), views = List<Weight>(), view = List<Weight>()
  node.set_evidence(random_weights(edit rng, size, spread, zeros))
  for slot in 0..5 {
    node.hear(slot, random_weights(edit rng, size, spread, zeros / 4.0))
  }

  weights = random_weights(edit rng, size * far_size, spread, zeros)
  edge = Edge { first: 1, second: 0, weights }

  var bounds = Bounds.new(node, is_outer), sent = List<Weight>(), bound = 0.0
  for round in 0..60 {
    inner = [1, 4][rng.below(2)]
    var news = copy node.heard_from(inner)
    multiply(edit news, random_weights(edit rng, size, step))
    node.hear(inner, news)
    outdated = bounds.hear(node)
    expect outdated.has(1) and outdated.has(4) and (outdated.has(2) or bounds.is_asleep_at(2))

    node.leave_each_out(edit views)
    for slot in 0..5 {
      bounds.leave_out(slot, edit view)
      expect are_alike(view, views[slot * size..(slot + 1) * size])
    }

    message = message_for(views[2 * size..3 * size], edge)
    if round == 0 or not bounds.is_asleep_at(2) {
      sent = message
      continue
    }

    if outdated.has(2) { bound = bounds.bound(2, edge, 0, sent) }
    expect every state, share in message { share.distance(sent[state]) <= bound }
    if rng.chance(0.05) { bounds.wake(2) }
  }
}

test "news that keeps drifting seldom needs new bounds" {
  var node = Node.new(2, 2), news = [weight.one, weight.one]
  var bounds = Bounds.new(node, [true, false]), renewals = 0
  for _ in 0..1000 {
    news[0] = news[0].plus(news[0])
    node.hear(1, news)
    if bounds.hear(node).has(0) { renewals += 1 }
  }

  expect renewals < rounds_to_watch + 20
}
