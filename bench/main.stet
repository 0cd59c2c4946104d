// Times a first run, and a run after some evidence changes, on large graphs of several kinds.

import beliefs { Model, Network }
import random { Rng }

type GraphKind = chain | tree | star | grid

fn name(node: Int) -> Text { "{node}" }

// Returns the earlier nodes that a node is connected to.
fn earlier_neighbors(kind: GraphKind, node: Int, node_count: Int, edit rng: Rng) -> List<Int> {
  if node == 0 { return [] }
  match kind {
    :chain => [node - 1]
    :tree => [rng.below(node)]
    :star => [0]
    :grid => {
      width = node_count.isqrt()
      var neighbors = List<Int>()
      if node % width > 0 { neighbors.push(node - 1) }
      if node >= width { neighbors.push(node - width) }
      neighbors
    }
  }
}

fn measure(kind: GraphKind, node_count: Size, changes: Size) {
  var rng = random.new(1), model = Model.new()
  start = Clock.monotonic()
  for node in 0..node_count {
    model.add_node(name(node), ["a", "b"])
    for other in earlier_neighbors(kind, node, node_count, edit rng) {
      same = 0.5 + 1.5 * rng.float()
      model.connect(name(other), name(node), [[same, 1.0], [1.0, same]])
    }
  }

  var network = Network.new(model)
  for node in 0..node_count {
    network.set_evidence(name(node), [1.0, (rng.float() - 0.5).exp()])
  }

  Console.print("{kind} of {node_count.with_commas()} nodes, built in {since(start)}")
  timed_run("first run", edit network)
  for _ in 0..changes { network.observe(name(rng.below(node_count)), "a") }
  timed_run("after {changes} observations", edit network)
}

fn timed_run(label: Str, edit network: Network) {
  start = Clock.monotonic()
  report = network.run()
  Console.print(
    "  {label}: {report.updates.with_commas()} updates in {since(start)} ({report.accuracy})"
  )
}

fn since(start: MonotonicTime) -> Text { "{(Clock.monotonic() - start).ms()} ms" }

fn main() {
  measure(:chain, 1_000_000, changes: 10)
  measure(:tree, 1_000_000, changes: 10)
  measure(:star, 100_000, changes: 10)
  measure(:grid, 250_000, changes: 10)
}
