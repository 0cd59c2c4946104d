import random
import ./samples { complete_shape, random_shape }

// Returns how many nodes one is tied to, once those in the bit set `removed` have gone.
fn tie_count(shape: Shape, node: Size, removed: Int) -> Int {
  var reached = Set.of([node]), to_visit: List<Size> = [node]
  while to_visit.pop() is some(next) {
    for other in shape.neighbors[next] {
      if reached.add(other) and ((removed >> other) & 1) == 1 { to_visit.push(other) }
    }
  }

  reached.count(other => other != node and ((removed >> other) & 1) == 0)
}

// Returns the ties of the widest step, in the order where that's narrowest.
fn least_width(shape: Shape) -> Int {
  var widths: List<Int> = [0]  // For each set of nodes that could be the first to go.
  for removed in 1..(1 << shape.neighbors.size) {
    var best = Int.max_value()
    for last in 0..shape.neighbors.size {
      before = removed & ~(1 << last)
      if before != removed {
        best = min(best, max(widths[before], tie_count(shape, last, before)))
      }
    }

    widths.push(best)
  }

  widths[widths.size - 1]
}

test "a block isn't too wide if the widest step of some order is within the limit" (seed: u32) {
  var rng = random.new(seed)
  shape = random_shape(edit rng, max_nodes: 8, max_states: 2)
  expect not is_too_wide(shape, 2 << least_width(shape))
}

test "nodes that are all tied are too wide for anything less than their combinations" {
  count: Size = each(2, 3, 24, 62)
  shape = complete_shape(count)
  expect is_too_wide(shape, (1 << count) - 1) and not is_too_wide(shape, 1 << count)
  expect is_too_wide(shape, 0) and not is_too_wide(shape, Int.max_value())
}
