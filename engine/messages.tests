// A triangle with a leaf, and a separate pair.
fn some_edges() -> List<Edge> {
  pairs: List<(Size, Size)> = [(0, 1), (2, 1), (2, 0), (3, 0), (4, 5)]
  pairs.map(((first, second)) => Edge { first, second, weights: [] })
}

test "a message's opposite goes the other way along its edge" {
  messages = Messages.new(Survey.of(6, some_edges()), some_edges())
  for number, there in messages.all {
    back = messages.all[messages.opposite(number)]
    expect (back.edge, back.sender, back.receiver) == (there.edge, there.receiver, there.sender)
  }
}

test "a piece stays listed as having sent messages until they're taken off its list" {
  var messages = Messages.new(Survey.of(6, some_edges()), some_edges())
  number = messages.between(4, 5, some_edges()) else panic("they're neighbors")
  for _ in 0..2 { messages.mark_sent(number, has_zero: true) }
  messages.mark_unsent(number)
  expect messages.has_sent_in(1) and not messages.has_sent_in(0)
  expect messages.unlist_last(1) == number
  expect messages.unlist_last(1) is none and not messages.has_sent_in(1)
}
