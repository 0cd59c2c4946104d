// Solves the largest networks that are promised, with their nodes and edges added in order and
// shuffled, and reads every belief and explanation. It also replaces every table of a few. It
// prints how long each took.

import beliefs { Model, Network, Solution }
import random
import ./checks { Trial, alike }

data Sketch { title: Text, node_count: Size, pairs: List<(Int, Int)> }

// Each takes about a second at most. Quadratic work would take many minutes.
const time_limit = 30s

fn grid(rows: Size, columns: Size) -> Sketch {
  var pairs = List<(Int, Int)>()
  for node in 0..rows * columns {
    if node % columns > 0 { pairs.push((node - 1, node)) }
    if node >= columns { pairs.push((node - columns, node)) }
  }

  Sketch { title: "a {rows} by {columns.with_commas()} grid", node_count: rows * columns, pairs }
}

fn ring(node_count: Size) -> Sketch {
  pairs = List.filled_by(node_count, node => (node, (node + 1) % node_count))
  Sketch { title: "a ring of {node_count.with_commas()}", node_count, pairs }
}

fn triangles(count: Size) -> Sketch {
  var pairs = List<(Int, Int)>()
  for node in 1..2 * count by 2 { pairs.extend([(0, node), (node, node + 1), (node + 1, 0)]) }
  Sketch { title: "{count.with_commas()} triangles on one node", node_count: 2 * count + 1, pairs }
}

fn star(node_count: Size) -> Sketch {
  pairs = List.filled_by(node_count - 1, leaf => (0, leaf + 1))
  Sketch { title: "a star of {node_count.with_commas()}", node_count, pairs }
}

// Every edge is alike at 4, and node 0 is observed as a.
fn Sketch.network(self, is_shuffled: Bool) -> Network {
  var nodes = List.filled_by(@node_count, node => node), pairs = copy @pairs
  if is_shuffled {
    var rng = random.new(1)
    rng.shuffle(edit nodes)
    rng.shuffle(edit pairs)
  }

  var model = Model.new()
  for node in nodes { model.add_node("{node}", ["a", "b"]) }
  for (first, second) in pairs { model.connect("{first}", "{second}", alike(4.0)) }

  var network = Network.new(model)
  network.observe("0", "a")
  network
}

fn Sketch.start_trial(self, is_shuffled: Bool) -> Trial {
  Trial.start(if is_shuffled { "{@title}, shuffled" } else { @title }, time_limit)
}

// The last node should be a with the probability `last`.
fn Sketch.solve(self, last: F64, max_cost: Size = 10_000_000) {
  for is_shuffled in [false, true] {
    network = @network(is_shuffled)
    trial = @start_trial(is_shuffled)
    solution = network.solve(max_cost)
    trial.check(solution.too_large().is_empty(), "too large")
    @read_all(trial, solution, last)
    trial.check_time()
  }
}

fn Sketch.find_too_large(self) {
  for is_shuffled in [false, true] {
    network = @network(is_shuffled)
    trial = @start_trial(is_shuffled)
    trial.check(network.solve().too_large().size == @node_count, "too large")
    trial.check_time()
  }
}

fn Sketch.read_all(self, trial: Trial, solution: Solution, last: F64) {
  var neighbor_count = 0
  for node in 0..@node_count {
    trial.check(solution.belief("{node}").likeliest() == "a", "a belief")
    for push in solution.explain("{node}").pushes { neighbor_count += push.neighbors.size }
  }

  trial.check(neighbor_count == 2 * @pairs.size, "the pushes")
  trial.check(solution.scenario("0").states.all(each => each.state == "a"), "the scenario")
  trial.check(
    solution.belief("{@node_count - 1}").probabilities[0].is_near(last, 5e-7),
    "the last belief",
  )
}

// Every edge goes from alike at 4 to alike at 3, after a run. The last node should then be a with
// the probability `last`.
fn Sketch.replace_tables(self, last: F64) {
  var network = @network(is_shuffled: true)
  _ = network.run()
  trial = @start_trial(is_shuffled: true)
  for (first, second) in @pairs { network.set_table("{first}", "{second}", alike(3.0)) }
  trial.check_time("new tables")
  trial.check(network.run().accuracy == :exact, "the accuracy")
  trial.check_time("new tables and a run")
  trial.check(
    network.belief("{@node_count - 1}").probabilities[0].is_near(last, 1e-12),
    "the last belief",
  )
}

fn main() {
  grid(12, 12).solve(last: 0.802364)
  grid(6, 1000).solve(last: 0.501222)  // This was worked out with a transfer matrix.
  ring(100_000).solve(last: 0.8)
  triangles(30_000).solve(last: 17.0 / 19.0)
  grid(500, 500).find_too_large()
  grid(1, 100_000).solve(last: 0.5, max_cost: 0)
  star(100_000).solve(last: 0.8, max_cost: 0)
  grid(1, 100_000).replace_tables(last: 0.5)
  star(100_000).replace_tables(last: 0.75)
}
