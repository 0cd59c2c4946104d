// Runs and solves large networks in which a few nodes have thousands of neighbors. It prints how
// long each took.

import beliefs { Model, Network }
import random
import ./checks { Trial, alike }

// Each takes a few seconds at most. Going through a hub's neighbors at every step would take
// minutes.
const time_limit = 10s

fn run_a_hub_on_a_restless_loop() {
  var model = Model.new()
  for node in ["h", "y", "z"] { model.add_node(node, ["a", "b"]) }
  for (first, second) in [("h", "y"), ("y", "z"), ("z", "h")] {
    model.connect(first, second, [[1.0, 0.0], [0.0, 1.0]])
  }

  for leaf in 0..4000 {
    model.add_node("{leaf}", ["a", "b"])
    model.connect("h", "{leaf}", alike(4.0))
  }

  var network = Network.new(model)
  network.set_evidence("y", [9.0, 1.0])
  trial = Trial.start("4,000 leaves on a loop that never settles", time_limit)
  report = network.run()
  trial.check_time()
  trial.check(report.accuracy == :approximate(:not_converged), "the accuracy")
  trial.check(report.updates == 400 * 4003 and report.contradictions == [], "the report")

  solution = network.solve()
  trial.check(solution.belief("h").probabilities[0].is_near(0.9, 1e-12), "the hub")
  for leaf in 0..4000 {
    trial.check(solution.belief("{leaf}").probabilities[0].is_near(0.74, 1e-12), "a leaf")
  }
}

fn find_a_shop_too_large() {
  var model = Model.new(), rng = random.new(1)
  for product in 0..3000 { model.add_node("p{product}", ["a", "b"]) }
  for customer in 0..150_000 {
    model.add_node("c{customer}", ["a", "b"])
    var bought = Set<Int>()
    while bought.size < 5 { bought.add(rng.below(3000)) }
    for product in bought { model.connect("c{customer}", "p{product}", alike(1.1)) }
  }

  network = Network.new(model)
  trial = Trial.start("150,000 customers of 3,000 products", time_limit)
  solution = network.solve()
  trial.check_time()
  trial.check(solution.too_large().size == 153_000, "too large")
}

fn solve_among_one_state_nodes() {
  var model = Model.new()
  for node in 0..22 {
    model.add_node("{node}", ["a", "b"])
    for other in 0..node { model.connect("{other}", "{node}", alike(1.1)) }
  }

  for fixed in 0..50_000 {
    model.add_node("f{fixed}", ["a"])
    model.connect("f{fixed}", "{fixed % 22}", [[1.0, 1.01]])
    model.connect("f{fixed}", "{(fixed + 1) % 22}", [[1.01, 1.0]])
  }

  network = Network.new(model)
  trial = Trial.start("22 nodes that are all joined, and 50,000 with one state", time_limit)
  solution = network.solve()
  trial.check_time()
  trial.check(solution.belief("0").probabilities[0].is_near(0.498096, 5e-7), "node 0")
}

fn main() {
  run_a_hub_on_a_restless_loop()
  find_a_shop_too_large()
  solve_among_one_state_nodes()
}
