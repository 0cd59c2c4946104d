import ./samples { all_pairs }

fn ones(count: Size) -> List<Weight> { List.filled(count, weight.one) }

fn solves(state_counts: [Size], pairs: [(Size, Size)], max_cost: Size) -> Bool {
  edges = pairs.map(((first, second)) => Edge {
    first,
    second,
    weights: ones(state_counts[first] * state_counts[second]),
  })

  solve(state_counts.map(count => ones(count)), edges, max_cost) is not none
}

test "a piece costs what all of its blocks do, and is solved if that's just the limit" {
  // Each triangle costs 8 + 4 + 2, and the edge that's on no loop costs 6 + 2.
  pairs: List<(Size, Size)> = [(0, 1), (1, 2), (2, 0), (2, 3), (3, 4), (4, 2), (4, 5)]
  expect solves([2, 2, 2, 2, 2, 3], pairs, max_cost: 36)
  expect not solves([2, 2, 2, 2, 2, 3], pairs, max_cost: 35)
}

test "a limit of 0 allows every piece without loops, and none with them" {
  count: Size = each(1, 2, 9)
  expect solves([count], [], max_cost: 0)
  expect solves([count, count, count], [(0, 1), (1, 2)], max_cost: 0)
  expect not solves([count, count, count], [(0, 1), (1, 2), (2, 0)], max_cost: 0)
}

test "nodes with one state add no combinations, however they're joined" {
  expect solves(List<Size>.filled(100, 1), all_pairs(100), max_cost: 200)
}

test "a side's support is the total weight on that side" {
  edge = Edge { first: 0, second: 1, weights: [weight.one, weight.zero, weight.one, weight.one] }
  two = weight.one.plus(weight.one)
  answer = solve([ones(2), [weight.zero, two]], [edge], 0) else panic("it has no loops")
  expect answer.sides.map(own => own.map(side => side.support))
    == [[[weight.zero, two]], [[two, weight.one]]]
}
