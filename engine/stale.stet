// Keeps track of the nodes whose messages have to be worked out again.

// Marking a node and finding a marked one both take constant time.
pub type Stale {
  pub readonly marks: List<Bool>,  // For each node.
  queue: List<Size>,               // This may also have some that are no longer marked.
}
  claim every node in 0..@marks.size {
    if @marks[node] { @queue.has(node) }
  }

pub spec fn Stale.is_empty(self) -> Bool {
  every is_marked in @marks { not is_marked }
}

// Every node starts out marked.
pub fn Stale.new(node_count: Size) -> Stale {
  Stale { marks: List.filled(node_count, true), queue: List.filled_by(node_count, node => node) }
}

pub fn Stale.has(self, node: Size) -> Bool { @marks[node] }

pub fn Stale.mark(edit self, node: Size) {
  @marks[node] = true
  @queue.push(node)
}

pub fn Stale.unmark(edit self, node: Size) { @marks[node] = false }

// Returns the node that was marked last, of those that still are.
pub fn Stale.latest(edit self) -> Size? {
  claim identical(@marks, old @marks)
  claim if result is some(node) { @marks[node] } else { @is_empty() }

  while @queue.last() is some(node) {
    if @marks[node] { return node }
    _ = @queue.pop()
  }

  none
}
