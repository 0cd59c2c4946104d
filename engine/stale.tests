type NodeNumber = Size where it < 4
type Marking = mark(NodeNumber) | unmark(NodeNumber)

test "the latest stale node is the last of a plain list" (markings: List<Marking>) {
  var stale = Stale.new(4), plain: List<Size> = [0, 1, 2, 3]
  for marking in markings {
    match marking {
      :mark(node) => {
        stale.mark(node)
        plain.push(node)
      }
      :unmark(node) => {
        stale.unmark(node)
        plain.retain(other => other != node)
      }
    }

    expect stale.latest() == plain.last()
    expect every node in 0..4 { stale.has(node) == plain.has(node) }
  }
}
