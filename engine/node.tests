import ./samples { as_weights }

fn Node.hear(edit self, slot: Size, message: [F64]) {
  _ = @offer(slot, as_weights(message))
  @accept(slot)
}

test "a message counts only once it's accepted" {
  var node = Node.new(2, 1)
  _ = node.offer(0, as_weights([0.75, 0.25]))
  expect node.probabilities() == some([0.5, 0.5])
  node.accept(0)
  expect node.probabilities() == some([0.75, 0.25])
}

test "a change is measured by ratio, so a tiny share counts as much as a large one" {
  var node = Node.new(2, 1)
  node.hear(0, [1.0, 1e-30])
  expect node.offer(0, as_weights([1.0, 1e-30])) == 0.0
  expect node.offer(0, as_weights([1.0, 1e-20])).is_near(1e10.ln(), 1e-12)
  expect node.offer(0, as_weights([1.0, 0.0])) == F64.infinity()
}

test "each neighbor's view has everything but its own message, even if that has a zero" {
  var node = Node.new(2, 3), views = List<Weight>()
  node.set_evidence(as_weights([2.0, 3.0]))
  node.hear(0, [5.0, 7.0])
  node.hear(1, [0.0, 11.0])
  node.hear(2, [13.0, 1.0])
  node.leave_each_out(edit views)
  expect views == as_weights([0.0, 33.0, 130.0, 21.0, 0.0, 231.0])
}

test "a node whose states are all ruled out has no probabilities" {
  var node = Node.new(2, 1)
  node.set_evidence(as_weights([0.0, 3.0]))
  expect node.probabilities() == some([0.0, 1.0])
  node.hear(0, [1.0, 0.0])
  expect node.probabilities() is none
}
