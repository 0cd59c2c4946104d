// Saves a hub, which is a node with many neighbors, from working out all of its messages each time
// that a loop tells it something new.
//
// What the hub hears from its inner neighbors, those toward the loops, is its news. While that
// stays within some range, a message to an outer neighbor can only change so much. That bound
// stands in for the message's change, and the message sleeps until no change in its piece is
// larger. sleep.stet says which hubs keep bounds, and wakes their messages.

import ./graph { Edge, transpose }
import ./node { Node }
import ./weight { Weight, multiply, normalize, raise_to_floor }

// A hub watches this many rounds of news before it sets a range, so as to see all of a short cycle.
const rounds_to_watch = 16

// A range is too costly to keep once one round wakes one in this many of the outer messages.
const costly_waking_ratio = 8

// A bound is raised by this much, to cover the rounding in it and in the change that it stands for.
const bound_margin = 1e-10

// Either both ends are zero, or neither is.
type Span { least: Weight, most: Weight }

fn Span.take_in(edit self, share: Weight) {
  if share.is_below(@least) { @least = share }
  if @most.is_below(share) { @most = share }
}

type Phase =
  | watching(Size)  // Every message is awake, and it has seen this many rounds of news.
  | ready           // It has seen enough, so the next round puts the outer messages to sleep.
  | sleeping        // They sleep unless they've been woken since the last round.

// One hub's bounds. They hold only until something changes there, other than news that keeps the
// same zeros.
pub type Bounds {
  inner: List<Size>,    // Slots.
  outer: List<Size>,    // The other slots.
  places: List<Size?>,  // For each slot, its place in `inner`.
  // Each slot's view is the product of a row of `fixed`, which leaves out the news, and of the news
  // from the other slots. That's a row of `passed_on` for an inner slot, and otherwise `news`.
  fixed: List<Weight>,
  passed_on: List<Weight> = [],
  news: List<Weight> = [],
  watched: List<Span> = [],  // For each state, its shares of the news that was watched.
  range: List<Span> = [],    // The same, widened to take in all of the news since.
  phase: Phase = :watching(0),
  wakings: Size = 0,       // Since it began to watch.
  is_asleep: List<Bool>,   // For each slot.
  woken: List<Size> = [],  // Since the last news.
}

pub fn Bounds.new(node: Node, is_outer: [Bool]) -> Bounds {
  slots = List<Size>.filled_by(is_outer.size, slot => slot)
  inner = slots.filter(slot => not is_outer[slot])
  var without_news = copy node, fixed = List<Weight>()
  var places = List<Size?>.filled(slots.size, none)
  for place, slot in inner {
    places[slot] = place
    without_news.forget(slot)
  }

  without_news.leave_each_out(edit fixed)
  Bounds {
    inner,
    outer: slots.filter(slot => is_outer[slot]),
    places,
    fixed,
    is_asleep: List.filled(slots.size, false),
  }
}

// Takes in the node's latest news. Returns the slots that need a new change, or a new bound if
// they're asleep.
pub fn Bounds.hear(edit self, node: Node) -> List<Size> {
  node.hearing_just(@inner).leave_each_out(edit @passed_on)
  @news = List.filled(node.state_count(), weight.one)
  for slot in @inner { multiply(edit @news, node.heard_from(slot)) }
  normalize(edit @news)

  woken = replace(edit @woken, [])
  @wakings += woken.size
  if @is_range_too_costly(woken.size) {
    @phase = :watching(0)
    @wakings = 0
  }

  outdated = match @phase {
    :watching(seen) => {
      @watch(seen)
      @outer[..]
    }
    :sleeping if @is_in_range() => woken[..]
    :ready | :sleeping => {
      @widen()
      @phase = :sleeping
      @outer[..]
    }
  }

  is_asleep = @phase is :sleeping
  for slot in outdated { @is_asleep[slot] = is_asleep }
  @inner + outdated
}

// A range that wakes many messages at once, or keeps waking some, is costing more than a new one.
fn Bounds.is_range_too_costly(self, just_woken: Size) -> Bool {
  costly_waking_ratio * just_woken >= @outer.size or @wakings >= rounds_to_watch * @outer.size
}

fn Bounds.watch(edit self, seen: Size) {
  if seen == 0 {
    @watched = @news.map(share => Span { least: share, most: share })
  }

  for state, share in @news { @watched[state].take_in(share) }
  @range = copy @watched
  @phase = if seen + 1 < rounds_to_watch { :watching(seen + 1) } else { :ready }
}

fn Bounds.is_in_range(self) -> Bool {
  every state, share in @news {
    not share.is_below(@range[state].least) and not @range[state].most.is_below(share)
  }
}

// Takes the range twice as far past what was watched as the news has gone, so that news that keeps
// drifting seldom leaves it.
fn Bounds.widen(edit self) {
  for state, share in @news {
    Span { least, most } = @watched[state]
    if share.is_below(least) { @range[state].take_in(share.times(share.divided_by(least))) }
    if most.is_below(share) { @range[state].take_in(share.times(share.divided_by(most))) }
  }
}

pub fn Bounds.is_asleep_at(self, slot: Size) -> Bool { @is_asleep[slot] }

pub fn Bounds.wake(edit self, slot: Size) {
  @is_asleep[slot] = false
  @woken.push(slot)
}

// Fills `view` with the product of the node's evidence and what all but one neighbor said.
pub fn Bounds.leave_out(self, slot: Size, edit view: List<Weight>) {
  size = @news.size
  view.clear()
  view.extend(@fixed[slot * size..(slot + 1) * size])
  if @places[slot] is some(place) {
    multiply(edit view, @passed_on[place * size..(place + 1) * size])
  } else {
    multiply(edit view, @news)
  }
}

// Returns the most that an outer slot's message can differ from `sent`, while the news is in range.
pub fn Bounds.bound(self, slot: Size, edge: Edge, sender: Size, sent: [Weight]) -> F64 {
  size = @news.size
  rows = if sender == edge.first { edge.weights } else { transpose(edge.weights, size) }
  totals = rows.chunks(sent.size).map(row => weight.sum(row))
  var change = 0.0, terms = List<Term>(), scratch = List<Term>()
  for far, before in sent {
    terms.clear()
    for near, span in @range {
      entry = Share { part: rows[near * sent.size + far], whole: totals[near] }
      own = entry.times(@fixed[slot * size + near])
      term = Term { least: own.times(span.least), most: own.times(span.most) }
      if not term.least.whole.is_zero() { terms.push(term) }
    }

    shares = span_of(edit terms, edit scratch)
    var ends = [shares.least, shares.most]
    raise_to_floor(edit ends)
    for end in ends { change = max(change, end.distance(before)) }
  }

  change + (1.0 + change) * bound_margin
}

// The weight that a message gives to one state, and to all of them.
type Share { part: Weight = weight.zero, whole: Weight = weight.zero }

fn Share.value(self) -> Weight { @part.divided_by(@whole) }

fn Share.times(self, factor: Weight) -> Share {
  Share { part: @part.times(factor), whole: @whole.times(factor) }
}

fn Share.plus(self, other: Share) -> Share {
  Share { part: @part.plus(other.part), whole: @whole.plus(other.whole) }
}

// What one of the sender's states adds to a share, at each end of its range.
type Term { least: Share = Share {}, most: Share = Share {} }

fn Term.plus(self, other: Term) -> Term {
  Term { least: @least.plus(other.least), most: @most.plus(other.most) }
}

// Returns the span of the share that some terms add up to. It's largest when the terms that favor
// it best are at their most and the rest at their least, and smallest the other way round. So this
// tries each place to divide them. `firsts` is scratch space.
fn span_of(edit terms: [Term], edit firsts: List<Term>) -> Span {
  if terms.is_empty() { return Span { least: weight.zero, most: weight.zero } }
  terms.sort_with((a, b) => a.least.value().is_below(b.least.value()))
  var first = Term {}, rest = Term {}
  firsts.clear()
  for term in terms {
    first = first.plus(term)
    firsts.push(first)
  }

  var span = Span { least: first.least.value(), most: first.least.value() }
  for at in reverse 1..terms.size {
    rest = rest.plus(terms[at])
    span.take_in(firsts[at - 1].least.plus(rest.most).value())
    span.take_in(firsts[at - 1].most.plus(rest.least).value())
  }

  span
}
