// Two of a town's water pipes have been inspected, and we'd like to know about the others. Pipes
// that touch tend to rust together, but a zinc anode corrodes in place of the pipe that it's on.
//
//   mill - bridge - market - school
//                     |
//                   anode

import beliefs { Contradiction, Model, Network }

const places: List<Text> = ["mill", "bridge", "market", "school", "anode"]
const alike: List<List<F64>> = [[4.0, 1.0], [1.0, 4.0]]
const opposite: List<List<F64>> = [[1.0, 3.0], [3.0, 1.0]]

fn town() -> Model {
  var model = Model.new()
  for place in places { model.add_node(place, ["sound", "rusty"]) }
  model.connect("mill", "bridge", alike)
  model.connect("bridge", "market", alike)
  model.connect("market", "school", alike)
  model.connect("market", "anode", opposite)
  model
}

fn run_and_print(title: Str, edit network: Network) {
  report = network.run()
  Console.print("{title} ({report.accuracy}, {report.updates} updates)")
  for place in places {
    belief = network.belief(place) catch Contradiction(_) {
      Console.print("  {place.pad_end(6)}  has no possible state")
      continue
    }

    var line =
      "  {place.pad_end(6)} {(100.0 * belief.probabilities[1]).to_fixed(0).pad_start(3)}% rusty"
    for push in network.explain(place).pushes {
      if not push.toward.is_empty() {
        line.add(", {push.neighbor} says {push.toward.join(" or ")}")
      }
    }

    Console.print(line)
  }
}

fn main() {
  var network = Network.new(town())
  network.observe("mill", "rusty")
  network.set_evidence("school", [2.0, 1.0])  // It looked sound, but only from the outside.
  run_and_print("After two inspections", edit network)

  network.observe("anode", "sound")
  run_and_print("The anode hasn't worn at all", edit network)

  var with_loop = town()
  with_loop.connect("school", "mill", alike)
  var ring = Network.new(with_loop)
  ring.observe("mill", "rusty")
  run_and_print("If the school's pipe ran back to the mill", edit ring)
}
