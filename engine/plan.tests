import random { Rng }
import ./samples { complete_shape, shape_of }

const no_limit = Int.max_value()

// Returns a grid of two-state nodes, with its nodes and its edges in a random order.
fn shuffled_grid(edit rng: Rng, rows: Size, columns: Size) -> Shape {
  var numbers = List<Size>.filled_by(rows * columns, node => node), pairs = List<(Size, Size)>()
  rng.shuffle(edit numbers)
  for at, node in numbers {
    if at % columns > 0 { pairs.push((numbers[at - 1], node)) }
    if at >= columns { pairs.push((numbers[at - columns], node)) }
  }

  rng.shuffle(edit pairs)
  shape_of(List<Size>.filled(numbers.size, 2), pairs)
}

test "a plan costs the combinations of each node with those that it's still tied to" {
  expect find_plan(complete_shape(3), no_limit)?.cost == 8 + 4 + 2

  // Removing 1 from this ring ties 0 to 2.
  ring = shape_of([2, 3, 5, 7], [(0, 1), (1, 2), (2, 3), (3, 0)])
  expect follow(ring, [1, 2, 3, 0], no_limit)
    == Plan { order: [1, 2, 3, 0], inputs: [[3], [], [1], [2]], cost: 30 + 70 + 14 + 2 }

  // Node 2 takes in two results.
  expect follow(ring, [1, 3, 2, 0], no_limit)?.cost == 30 + 70 + 2 * 10 + 2
}

test "a cost that no Int can hold is over every limit" {
  expect find_plan(complete_shape(62), no_limit)?.cost == no_limit - 1
  expect find_plan(complete_shape(each(63, 64, 200)), no_limit) is none
}

test "the limit decides whether there's a plan, and not which" (seed: u32) {
  var rng = random.new(seed)
  shape = shuffled_grid(edit rng, 2 + rng.below(5), 2 + rng.below(5))
  plan = find_plan(shape, no_limit) else panic("it's small")
  expect plan.order.sorted() == List<Size>.filled_by(shape.neighbors.size, node => node)
  expect plan.order.last() == 0
  expect find_plan(shape, plan.cost) == plan and find_plan(shape, plan.cost - 1) is none
}

test "a sweep's front is narrow on a grid, in whatever order it was added" (seed: u32) {
  var rng = random.new(seed)
  (rows, columns) = each((12, 12), (6, 40))
  shape = shuffled_grid(edit rng, rows, columns)

  // A table has a node, the front and the top. So 12 by 12 and 6 by 1,000 fit in 10,000,000.
  expect follow(shape, sweep(shape), (rows * columns) << (rows + 3)) is not none
}

test "a plan is the cheaper of the two orders" (seed: u32) {
  var rng = random.new(seed)
  shape = shuffled_grid(edit rng, 2 + rng.below(12), 2 + rng.below(12))
  orders = [sweep(shape), fewest_new_ties(shape, no_limit) else panic("it has no limit")]
  costs = orders.filter_map(order => follow(shape, order, no_limit)?.cost)
  expect costs.size == 2 and find_plan(shape, no_limit)?.cost == costs.min()
}

test "loops that share a hub, or two hubs, cost little and are planned in linear time" {
  count = 20_000
  var pairs = List<(Size, Size)>()
  is_wheel = each(true, false)
  for node in 2..count {
    pairs.push((0, node))
    pairs.push(if is_wheel { (node - 1, node) } else { (1, node) })
  }

  if is_wheel { pairs.extend([(0, 1), (1, count - 1)]) }

  // The top is a hub, or isn't.
  shift = each(0, 7)
  moved: List<(Size, Size)> = pairs.map(((a, b)) => ((a + shift) % count, (b + shift) % count))
  expect find_plan(shape_of(List<Size>.filled(count, 2), moved), 20 * count) is not none
}

test "cheap nodes that tie many hubs together are soon found to have no plan" {
  var rng = random.new(each(0..4))
  (hubs, count) = (2000 + rng.below(2000), 60_000)

  // The hubs are all as popular, or the first are far more so.
  skew = 1.0 + rng.float()
  var pairs = List<(Size, Size)>()
  for node in hubs..count {
    chosen = List.filled_by(6 + rng.below(5), _ => F64(hubs) * rng.float().pow(skew))
    for hub in Set.of(chosen.map(at => at.to_int_clamped(0, hubs - 1))) { pairs.push((hub, node)) }
  }

  shape = shape_of(List<Size>.filled_by(count, _ => 2 + rng.below(2)), pairs)
  expect find_plan(shape, [100_000_000, 1 << 40, no_limit][rng.below(3)]) is none
}

test "nodes with many states are kept apart" {
  counts = List<Size>.filled_by(20, node => if node % 2 == 0 { 2 } else { 1000 })
  ring = shape_of(counts, List<(Size, Size)>.filled_by(20, node => (node, (node + 1) % 20)))
  expect find_plan(ring, 10 * 4000 + 200) is not none
}
