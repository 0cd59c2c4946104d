// Solves the largest networks that are promised, with their nodes and edges added in order and
// shuffled, and reads every belief and explanation. It also replaces every table of a few. It
// prints how long each took.

import beliefs { Model, Network, Solution }
import random

data Sketch { title: Text, node_count: Size, pairs: List<(Int, Int)> }

data Mistake { title: Text, what: Text }

// Each takes about a second at most. Quadratic work would take many minutes.
const time_limit = 30s

fn grid(rows: Size, columns: Size) -> Sketch {
  var pairs = List<(Int, Int)>()
  for node in 0..rows * columns {
    if node % columns > 0 { pairs.push((node - 1, node)) }
    if node >= columns { pairs.push((node - columns, node)) }
  }

  Sketch { title: "a {rows} by {columns.with_commas()} grid", node_count: rows * columns, pairs }
}

fn ring(node_count: Size) -> Sketch {
  pairs = List.filled_by(node_count, node => (node, (node + 1) % node_count))
  Sketch { title: "a ring of {node_count.with_commas()}", node_count, pairs }
}

fn triangles(count: Size) -> Sketch {
  var pairs = List<(Int, Int)>()
  for node in 1..2 * count by 2 { pairs.extend([(0, node), (node, node + 1), (node + 1, 0)]) }
  Sketch { title: "{count.with_commas()} triangles on one node", node_count: 2 * count + 1, pairs }
}

fn star(node_count: Size) -> Sketch {
  pairs = List.filled_by(node_count - 1, leaf => (0, leaf + 1))
  Sketch { title: "a star of {node_count.with_commas()}", node_count, pairs }
}

// Every edge is alike at 4, and node 0 is observed as a.
fn Sketch.network(self, is_shuffled: Bool) -> Network {
  var nodes = List.filled_by(@node_count, node => node), pairs = copy @pairs
  if is_shuffled {
    var rng = random.new(1)
    rng.shuffle(edit nodes)
    rng.shuffle(edit pairs)
  }

  var model = Model.new()
  for node in nodes { model.add_node("{node}", ["a", "b"]) }
  for (first, second) in pairs {
    model.connect("{first}", "{second}", [[4.0, 1.0], [1.0, 4.0]])
  }

  var network = Network.new(model)
  network.observe("0", "a")
  network
}

fn Sketch.check(self, is_right: Bool, what: Str) {
  if not is_right { fail Mistake { title: @title, what } }
}

// `last` is the probability that the last node is a, or none if it should be too large.
fn Sketch.solve(self, last: F64?, max_cost: Size = 10_000_000) {
  for is_shuffled in [false, true] {
    network = @network(is_shuffled)
    start = Clock.monotonic()
    solution = network.solve(max_cost)
    @check(solution.too_large().size == if last is none { @node_count } else { 0 }, "too large")
    if last is some(expected) { @read_all(solution, expected) }
    taken = Clock.monotonic() - start
    Console.print("{@title}{if is_shuffled { ", shuffled" } else { "" }}: {taken.ms()} ms")
    @check(taken < time_limit, "time")
  }
}

fn Sketch.read_all(self, solution: Solution, last: F64) {
  var neighbor_count = 0
  for node in 0..@node_count {
    @check(solution.belief("{node}").likeliest() == "a", "a belief")
    for push in solution.explain("{node}").pushes { neighbor_count += push.neighbors.size }
  }

  @check(neighbor_count == 2 * @pairs.size, "the pushes")
  @check(solution.scenario("0").states.all(each => each.state == "a"), "the scenario")
  @check(
    solution.belief("{@node_count - 1}").probabilities[0].is_near(last, 5e-7),
    "the last belief",
  )
}

// Every edge goes from alike at 4 to alike at 3, after a run. The last node should then be a with
// the probability `last`.
fn Sketch.replace_tables(self, last: F64) {
  var network = @network(is_shuffled: true)
  _ = network.run()
  start = Clock.monotonic()
  for (first, second) in @pairs {
    network.set_table("{first}", "{second}", [[3.0, 1.0], [1.0, 3.0]])
  }

  replacing = Clock.monotonic() - start
  @check(network.run().accuracy == :exact, "the accuracy")
  taken = Clock.monotonic() - start
  Console.print("{@title}, new tables: {replacing.ms()} ms, or with a run {taken.ms()} ms")
  @check(taken < time_limit, "time")
  @check(
    network.belief("{@node_count - 1}").probabilities[0].is_near(last, 1e-12),
    "the last belief",
  )
}

fn main() {
  grid(12, 12).solve(last: 0.802364)
  grid(6, 1000).solve(last: 0.501222)  // This was worked out with a transfer matrix.
  ring(100_000).solve(last: 0.8)
  triangles(30_000).solve(last: 17.0 / 19.0)
  grid(500, 500).solve(last: none)
  grid(1, 100_000).solve(last: 0.5, max_cost: 0)
  star(100_000).solve(last: 0.8, max_cost: 0)
  grid(1, 100_000).replace_tables(last: 0.5)
  star(100_000).replace_tables(last: 0.75)
}
