// Keeps how much each message would change, and finds the one that would change most.

// Infinity is allowed, and NaN isn't.
pub type Change = F64 where it >= 0.0

// A tournament tree. The second half of `peaks` has each message's change, padded with zeros to a
// power of two. Before that, position i has the larger of positions 2i and 2i + 1, so position 1
// has the largest of all.
pub type Agenda { peaks: List<Change> }
  claim @peaks.size >= 2 and @peaks.size % 2 == 0 and is_power_of_two(@peaks.size / 2)
  claim every at in 1..@peaks.size / 2 { is_peak(@peaks, at) }

spec fn is_power_of_two(number: Int) -> Bool {
  if number <= 1 { number == 1 } else { number % 2 == 0 and is_power_of_two(number / 2) }
}

spec fn is_peak(peaks: [Change], at: Int) -> Bool {
  peaks[at] >= peaks[2 * at]
    and peaks[at] >= peaks[2 * at + 1]
    and (peaks[at] == peaks[2 * at] or peaks[at] == peaks[2 * at + 1])
}

pub spec fn Agenda.changes(self) -> [Change] { @peaks[@peaks.size / 2..] }

// Every message starts with a change of 0.
pub fn Agenda.new(message_count: Size) -> Agenda {
  claim result.changes().size >= message_count
    and every change in result.changes() { change == 0.0 }
  claim result.largest_change() == 0.0

  var width = 1
  while width < message_count { width *= 2 }

  Agenda { peaks: List<Change>.filled(2 * width, 0.0) }
}

fn Agenda.width(self) -> Size { @peaks.size / 2 }

pub fn Agenda.set(edit self, message: Size, change: Change) {
  require message < @width()

  claim @changes().size == (old self).changes().size
  claim every other, now in @changes() {
    now == if other == message { change } else { (old self).changes()[other] }
  }

  var at = @width() + message
  @peaks[at] = change
  while at > 1 {
    invariant every parent in 1..@peaks.size / 2 { parent == at / 2 or is_peak(@peaks, parent) }

    at /= 2
    peak = larger(@peaks[2 * at], @peaks[2 * at + 1])
    if @peaks[at] == peak { break }
    @peaks[at] = peak
  }
}

pub fn Agenda.largest_change(self) -> Change {
  claim every change in @changes() { change <= result }

  prove every at in 1..@peaks.size { @peaks[at] <= @peaks[1] }
  @peaks[1]
}

// Returns the message that would change most. In a tie, it's the one with the lowest number.
pub fn Agenda.most_changed(self) -> Size {
  claim result < @changes().size and @changes()[result] == @largest_change()

  var at = 1
  while at < @width() {
    invariant 1 <= at < @peaks.size and @peaks[at] == @peaks[1]

    at = if @peaks[2 * at] >= @peaks[2 * at + 1] { 2 * at } else { 2 * at + 1 }
  }

  at - @width()
}

// Whether `found` is the first message in `start..end` whose change is above `tolerance`, or is
// none because there isn't one.
pub spec fn Agenda.is_first_above(
  self,
  found: Size?,
  tolerance: F64,
  start: Int,
  end: Int,
) -> Bool {
  0 <= start and end <= @changes().size and match found {
    none => every message in start..end { @changes()[message] <= tolerance }
    some(first) => start <= first < end
      and @changes()[first] > tolerance
      and every message in start..first { @changes()[message] <= tolerance }
  }
}

// Returns the first message from `start` on that would change by more than `tolerance`.
pub fn Agenda.first_above(self, tolerance: Change, start: Size) -> Size? {
  claim @is_first_above(result, tolerance, start, end: @changes().size)

  @first_under_peak(1, first: 0, span: @width(), tolerance, start)
}

// Searches under the peak at position `at`, which covers `span` messages from `first` on.
fn Agenda.first_under_peak(
  self,
  at: Size,
  first: Size,
  span: Size,
  tolerance: Change,
  start: Size,
) -> Size? {
  proved require @covers(at, first, span)
  claim @is_first_above(result, tolerance, max(start, first), end: first + span)
  claim terminates
  decreases span

  proof peak_is_highest(self, at, first, span)
  if first + span <= start or @peaks[at] <= tolerance { return none }
  if span == 1 { return first }
  half = span / 2

  // allow(deep-input): each call halves the span.
  @first_under_peak(2 * at, first, half, tolerance, start)
    else @first_under_peak(2 * at + 1, first + half, half, tolerance, start)
}

spec fn Agenda.covers(self, at: Int, first: Int, span: Int) -> Bool {
  is_power_of_two(span)
    and at >= 1
    and 0 <= first < first + span <= @changes().size
    and at * span == @changes().size + first
}

proof fn peak_is_highest(agenda: Agenda, at: Int, first: Int, span: Int) {
  require agenda.covers(at, first, span)
  claim at < agenda.peaks.size
  claim every message in first..first + span { agenda.changes()[message] <= agenda.peaks[at] }
  decreases span

  if span > 1 {
    peak_is_highest(agenda, 2 * at, first, span / 2)
    peak_is_highest(agenda, 2 * at + 1, first + span / 2, span / 2)
  }
}

fn larger(a: Change, b: Change) -> Change {
  if a >= b { a } else { b }
}
