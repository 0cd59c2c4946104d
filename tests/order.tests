// Checks the order of updates from outside, by running one at a time and working out every message
// again with plain floats.

import beliefs { Network }
import random
import ./plain { Mix, Plain, are_close, name, random_graph }

data Seen { sent: List<F64>, due: List<F64> }

fn heard(network: Network, sender: Int, receiver: Int) -> List<F64> {
  pushes = network.explain(name(receiver)).pushes
  pushes.first_where(push => push.neighbor == name(sender))?.support else panic("they're neighbors")
}

fn look(
  plain: Plain,
  network: Network,
  sender: Int,
  receiver: Int,
  entry: fn(Int, Int) -> F64,
) -> Seen {
  var view = copy plain.evidence[sender], due = List.filled(plain.evidence[receiver].size, 0.0)
  for push in network.explain(name(sender)).pushes {
    if push.neighbor == name(receiver) { continue }
    for state, share in push.support { view[state] *= share }
  }

  for far in 0..due.size {
    for near, weight in view { due[far] += weight * entry(near, far) }
  }

  total = due.sum()
  Seen { sent: heard(network, sender, receiver), due: due.map(weight => weight / total) }
}

fn all_messages(plain: Plain, network: Network) -> List<Seen> {
  var messages = List<Seen>()
  for edge in plain.edges {
    messages.push(
      look(plain, network, edge.first, edge.second, (near, far) => edge.rows[near][far])
    )
    messages.push(
      look(plain, network, edge.second, edge.first, (near, far) => edge.rows[far][near])
    )
  }

  messages
}

fn Seen.change(self) -> F64 {
  var largest = 0.0
  for state, share in @sent { largest = max(largest, (@due[state] / share).ln().abs()) }
  largest
}

test "each update is the largest, and the report gives the next largest" (seed: u32) {
  var rng = random.new(seed)
  var plain = random_graph(edit rng, :mild, 5, extra_edges: rng.below(4))
  var network = plain.network()
  _ = network.run(max_updates: 2 * plain.edges.size)  // Every message has now been sent once.
  for _ in 0..12 {
    if rng.chance(0.3) { plain.change_evidence(edit network, edit rng, :mild) }
    before = all_messages(plain, network)
    largest = before.map(seen => seen.change()).max() else 0.0
    expect network.run(max_updates: 0).largest_change.is_near(largest, 1e-12)
    _ = network.run(tolerance: 0.0, max_updates: 1)

    var changed = 0
    for number, after in all_messages(plain, network) {
      if after.sent == before[number].sent { continue }
      changed += 1
      expect before[number].change().is_near(largest, 1e-12)
        and are_close(after.sent, before[number].due)
    }

    expect changed == 1 or (changed == 0 and largest < 1e-12)
  }
}

fn expect_same_when_stepped(seed: u32, mix: Mix) {
  var rng = random.new(seed)
  var plain = random_graph(edit rng, :mild, 6, extra_edges: 3)
  var whole = plain.network()
  for _ in 0..3 {
    var stepped = copy whole
    count = 1 + rng.below(40)
    _ = whole.run(max_updates: count)
    for _ in 0..count { _ = stepped.run(max_updates: 1) }
    for node in 0..6 {
      expect whole.explain(name(node)) == stepped.explain(name(node))
    }

    plain.change_evidence(edit whole, edit rng, mix)
  }
}

test "one long run sends the same messages as many runs of one" (seed: u32, mix: Mix) {
  expect_same_when_stepped(seed, mix)
}

test "messages that gain zeros go in the same order, however a run is split" {
  expect_same_when_stepped(209135716, :with_zeros)
}

test "after converging, no message would change by more than the tolerance" (seed: u32) {
  var rng = random.new(seed)
  plain = random_graph(edit rng, :mild, 6, extra_edges: 4)
  var network = plain.network()
  expect network.run(tolerance: 1e-6).accuracy == :approximate(:converged)
  expect all_messages(plain, network).all(seen => seen.change() <= 1e-6 + 1e-12)
}
