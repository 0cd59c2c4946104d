// Keeps how much each message would change, and finds the one that would change most.

// Infinity is allowed, and NaN isn't.
pub type Change = F64 where it >= 0.0

// A tournament tree. The second half of `peaks` has each message's change, padded with zeros to a
// power of two. Before that, position i has the larger of positions 2i and 2i + 1, so position 1
// has the largest of all.
pub type Agenda { peaks: List<Change> }
  claim @peaks.size >= 2 and @peaks.size % 2 == 0
  claim every at in 1..@peaks.size / 2 { is_peak(@peaks, at) }

spec fn is_peak(peaks: [Change], at: Int) -> Bool {
  peaks[at] >= peaks[2 * at]
    and peaks[at] >= peaks[2 * at + 1]
    and (peaks[at] == peaks[2 * at] or peaks[at] == peaks[2 * at + 1])
}

pub spec fn Agenda.changes(self) -> [Change] { @peaks[@peaks.size / 2..] }

// Every message starts with a change of 0.
pub fn Agenda.new(message_count: Size) -> Agenda {
  var width = 1
  while width < message_count { width *= 2 }
  Agenda { peaks: List<Change>.filled(2 * width, 0.0) }
}

fn Agenda.width(self) -> Size { @peaks.size / 2 }

pub fn Agenda.set(edit self, message: Size, change: Change) {
  require message < @width()

  claim @changes().size == (old self).changes().size
  claim every other, now in @changes() {
    now == if other == message { change } else { (old self).changes()[other] }
  }

  var at = @width() + message
  @peaks[at] = change
  while at > 1 {
    invariant every parent in 1..@peaks.size / 2 { parent == at / 2 or is_peak(@peaks, parent) }

    at /= 2
    peak = larger(@peaks[2 * at], @peaks[2 * at + 1])
    if @peaks[at] == peak { break }
    @peaks[at] = peak
  }
}

pub fn Agenda.largest_change(self) -> Change {
  claim every change in @changes() { change <= result }

  prove every at in 1..@peaks.size { @peaks[at] <= @peaks[1] }
  @peaks[1]
}

// Returns the message that would change most. In a tie, it's the one with the lowest number.
pub fn Agenda.most_changed(self) -> Size {
  claim result < @changes().size and @changes()[result] == @largest_change()

  var at = 1
  while at < @width() {
    invariant 1 <= at < @peaks.size and @peaks[at] == @peaks[1]

    at = if @peaks[2 * at] >= @peaks[2 * at + 1] { 2 * at } else { 2 * at + 1 }
  }

  at - @width()
}

// Returns the first message from `start` on that would change by more than `tolerance`.
pub fn Agenda.first_above(self, tolerance: F64, start: Size) -> Size? {
  @first_under_peak(1, first: 0, span: @width(), tolerance, start)
}

// Searches under the peak at position `at`, which covers `span` messages from `first` on.
fn Agenda.first_under_peak(
  self,
  at: Size,
  first: Size,
  span: Size,
  tolerance: F64,
  start: Size,
) -> Size? {
  if first + span <= start or @peaks[at] <= tolerance { return none }
  if span == 1 { return first }
  half = span / 2
  @first_under_peak(2 * at, first, half, tolerance, start)
    else @first_under_peak(2 * at + 1, first + half, half, tolerance, start)
}

fn larger(a: Change, b: Change) -> Change {
  if a >= b { a } else { b }
}
