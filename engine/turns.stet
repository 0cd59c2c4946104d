// Keeps how much each message would change, piece by piece, and has the pieces take turns.

import ./agenda { Agenda, Change }

pub const default_tolerance = 1e-9

// One piece's messages, from the lowest number up, and their changes in the same order.
type Line { messages: List<Size>, agenda: Agenda }

// Where a message is: its piece, and its place in that piece's line.
type Seat { piece: Size, place: Size }

pub type Turns {
  seats: List<Seat>,  // For each message.
  lines: List<Line>,  // For each piece.
  largest: Agenda,    // Each piece's largest change.
  // The search for the next turn starts at this piece, and goes round to the first after the last.
  pub readonly next: Size = 0,
}
  claim @next <= @lines.size <= @largest.changes().size
  claim every message, seat in @seats {
    seat.piece < @lines.size
      and seat.place < @lines[seat.piece].messages.size
      and @lines[seat.piece].messages[seat.place] == message
  }

  claim every piece, line in @lines {
    line.messages.size <= line.agenda.changes().size and every place, message in line.messages {
      message < @seats.size and @seats[message].piece == piece and @seats[message].place == place
    }
  }

  claim every piece, change in @largest.changes() {
    change == if piece < @lines.size { @lines[piece].agenda.largest_change() } else { 0.0 }
  }

pub spec fn Turns.message_count(self) -> Int { @seats.size }

pub spec fn Turns.piece_of(self, message: Int) -> Int { @seats[message].piece }

pub spec fn Turns.change_of(self, message: Int) -> F64 {
  seat = @seats[message]
  @lines[seat.piece].agenda.changes()[seat.place]
}

// How many pieces come before a message's own, in the search for the next turn.
pub spec fn Turns.wait_of(self, message: Int) -> Int {
  piece = @piece_of(message)
  if piece >= @next { piece - @next } else { piece - @next + @lines.size }
}

// Whether no message in the same piece has a larger change.
pub spec fn Turns.leads_its_piece(self, message: Int) -> Bool {
  every other in 0..@message_count() {
    if @piece_of(other) == @piece_of(message) { @change_of(other) <= @change_of(message) }
  }
}

pub spec fn Turns.is_at_rest(self, tolerance: F64) -> Bool {
  every message in 0..@message_count() { @change_of(message) <= tolerance }
}

// Takes each message's piece. Every message starts with a change of 0.
pub fn Turns.new(piece_count: Size, pieces: [Size]) -> Turns {
  claim result.message_count() == pieces.size and result.next == 0
  claim every message, piece in pieces { result.piece_of(message) == piece }

  var seats = List<Seat>(), members = List.filled(piece_count, List<Size>())
  for message, piece in pieces {
    invariant seats.size == message and members.size == piece_count
    invariant every earlier, seat in seats {
      seat.piece == pieces[earlier]
        and seat.piece < members.size
        and seat.place < members[seat.piece].size
        and members[seat.piece][seat.place] == earlier
    }

    seats.push(Seat { piece, place: members[piece].size })
    members[piece].push(message)
  }

  lines = members.map(messages => Line { messages, agenda: Agenda.new(messages.size) })
  Turns { seats, lines, largest: Agenda.new(piece_count) }
}

pub fn Turns.set(edit self, message: Size, change: Change) {
  claim identical(@seats, old @seats) and @next == old @next
  claim every other in 0..@message_count() {
    @change_of(other) == if other == message { change } else { (old self).change_of(other) }
  }

  seat = @seats[message]
  @lines[seat.piece].agenda.set(seat.place, change)
  @largest.set(seat.piece, @lines[seat.piece].agenda.largest_change())
}

pub fn Turns.largest_change(self) -> Change {
  claim @is_at_rest(result)

  @largest.largest_change()
}

pub fn Turns.largest_change_in(self, piece: Size) -> Change {
  claim result <= @largest_change()
  claim every message in 0..@message_count() {
    if @piece_of(message) == piece { @change_of(message) <= result }
  }

  @lines[piece].agenda.largest_change()
}

// Returns the message that `take_turn` would choose in a piece, if it has any.
pub fn Turns.leader_of(self, piece: Size) -> Size? {
  line = @lines[piece]
  try line.messages.get(line.agenda.most_changed())
}

// Gives the turn to the next piece that has a change above `tolerance`, if any does. Returns its
// message that would change most, or in a tie, the one with the lowest number.
pub fn Turns.take_turn(edit self, tolerance: Change) -> Size? {
  claim identical(self, Turns { ..old self, next: @next })
  claim if result is none { @largest_change() <= tolerance and @next == old @next }
  claim if result is some(chosen) {
    chosen < @message_count()
      and @change_of(chosen) > tolerance
      and @leads_its_piece(chosen)
      and @next == @piece_of(chosen) + 1
  }

  // No piece with a change to send is passed over, and each of the others gets nearer to its turn.
  claim if result is some(chosen) {
    every other in 0..@message_count() {
      if @change_of(other) > tolerance and @piece_of(other) != @piece_of(chosen) {
        (old self).wait_of(chosen) < (old self).wait_of(other)
          and @wait_of(other) < (old self).wait_of(other)
      }
    }
  }

  prove @largest.changes()[@largest.most_changed()] == @largest_change()
  piece = try (@largest.first_above(tolerance, @next) else @largest.first_above(tolerance, 0))
  @next = piece + 1
  line = @lines[piece]
  line.messages[line.agenda.most_changed()]
}

// Gives the turn back to the first piece.
pub fn Turns.rewind(edit self) { @next = 0 }
