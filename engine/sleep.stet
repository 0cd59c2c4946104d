// Chooses the hubs that keep bounds (see bounds.stet), gives them their news, and wakes their
// messages. This only saves time, since the message that's sent is still the largest change.

part of exchange

// A hub starts to keep bounds if it has this many outer neighbors, and has had this much news since
// its piece's evidence or tables last changed. Most loops settle long before that, and so never
// meet the slightly different rounding of a hub that keeps them.
const neighbors_for_bounds = 16
const news_for_bounds = 256

type Sleep {
  can_keep_bounds: List<Bool>,        // For each node.
  news_counts: List<Map<Size, Int>>,  // For each piece, by the hubs that don't keep bounds yet.
  bounds: Map<Size, Bounds> = Map(),  // A hub drops its own when it goes stale.
}

fn Sleep.new(survey: Survey) -> Sleep {
  var outer_counts = List<Size>.filled(survey.pieces.of_node.size, 0)
  if survey.has_loops {
    for route in survey.routes { outer_counts[route.sender] += Int(route.is_outward) }
  }

  Sleep {
    can_keep_bounds: outer_counts.map(count => count >= neighbors_for_bounds),
    news_counts: List.filled(survey.pieces.count, Map<Size, Int>()),
  }
}

fn Sleep.drop_bounds(edit self, node: Size) {
  if not @bounds.is_empty() { _ = @bounds.swap_remove(node) }
}

fn Sleep.reset_news_in(edit self, piece: Size) {
  if not @news_counts[piece].is_empty() { @news_counts[piece] = Map() }
}

fn Sleep.reset_news(edit self) {
  for piece in 0..@news_counts.size { @reset_news_in(piece) }
}

// Counts a message that's about to be sent, if it's news to a hub. Returns whether the hub keeps
// bounds that can take it in.
fn Exchange.count_as_news(edit self, message: Message) -> Bool {
  claim if result { @nodes[message.receiver].would_keep_zeros(message.slot) }

  hub = message.receiver
  is_inward = message.is_on_branch and not message.is_outward
  if is_inward or message.is_owed() or not @sleep.can_keep_bounds[hub] { return false }
  if not @nodes[hub].would_keep_zeros(message.slot) { return false }
  if @sleep.bounds.has(hub) { return true }

  edit counts = @sleep.news_counts[@messages.piece_of[hub]]
  counts.increment(hub)
  if counts[hub] < news_for_bounds { return false }
  _ = counts.swap_remove(hub)
  is_outer = @messages.outgoing[hub].map(number => @messages.all[number].is_outward)
  @sleep.bounds[hub] = Bounds.new(@nodes[hub], is_outer)
  true
}

// Has a hub that keeps bounds hear a message without going stale. It works out its own messages at
// once, or just bounds for those that can sleep.
fn Exchange.deliver_news(edit self, news: Message) {
  proved require @nodes[news.receiver].would_keep_zeros(news.slot)

  hub = news.receiver
  @nodes[hub].accept(news.slot)
  for slot in @sleep.bounds[hub].hear(@nodes[hub]) {
    if @sleep.bounds[hub].is_asleep_at(slot) {
      number = @messages.outgoing[hub][slot]
      message = @messages.all[number]
      sent = @nodes[message.receiver].heard_from(message.slot)
      @turns.set(number, @sleep.bounds[hub].bound(slot, @edges[message.edge], hub, sent))
    } else {
      @offer_from_bounds(hub, slot)
    }
  }

  @wake_leaders(@messages.piece_of[hub])
}

// Wakes a piece's messages from the largest bound down, until one that's awake leads it.
fn Exchange.wake_leaders(edit self, piece: Size) {
  while not @sleep.bounds.is_empty()
      and @turns.leader_of(piece) is some(number)
      and @is_asleep(number) {
    (hub, slot) = (@messages.all[number].sender, @slot_at_sender(number))
    @sleep.bounds[hub].wake(slot)
    @offer_from_bounds(hub, slot)
  }
}

fn Exchange.is_asleep(self, number: Size) -> Bool {
  @sleep.bounds.get(@messages.all[number].sender) is some(own)
    and own.is_asleep_at(@slot_at_sender(number))
}

// Returns the receiver's position among the sender's neighbors.
fn Exchange.slot_at_sender(self, number: Size) -> Size {
  @messages.all[@messages.opposite(number)].slot
}

fn Exchange.offer_from_bounds(edit self, hub: Size, slot: Size) {
  @sleep.bounds[hub].leave_out(slot, edit @scratch.views)
  @offer(@messages.outgoing[hub][slot], row: 0)
}
