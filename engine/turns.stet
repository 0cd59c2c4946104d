// Keeps how much each message would change, piece by piece, and has the pieces take turns.

import ./agenda { Agenda, Change }

// One piece's messages, from the lowest number up, and their changes in the same order.
type Line { messages: List<Size>, agenda: Agenda }

// Where a message is: its piece, and its place in that piece's line.
type Seat { piece: Size, place: Size }

pub type Turns {
  seats: List<Seat>,  // For each message.
  lines: List<Line>,  // For each piece.
  largest: Agenda,    // Each piece's largest change.
  // The search for the next turn starts at this piece, and goes round to the first after the last.
  pub readonly next: Size = 0,
}

pub spec fn Turns.message_count(self) -> Int { @seats.size }

pub spec fn Turns.piece_of(self, message: Int) -> Int { @seats[message].piece }

pub spec fn Turns.change_of(self, message: Int) -> F64 {
  seat = @seats[message]
  @lines[seat.piece].agenda.changes()[seat.place]
}

// Takes each message's piece. Every message starts with a change of 0.
pub fn Turns.new(piece_count: Size, pieces: [Size]) -> Turns {
  var seats = List<Seat>(), members = List.filled(piece_count, List<Size>())
  for message, piece in pieces {
    seats.push(Seat { piece, place: members[piece].size })
    members[piece].push(message)
  }

  var lines = List<Line>()
  for messages in take members {
    agenda = Agenda.new(messages.size)
    lines.push(Line { messages, agenda })
  }

  Turns { seats, lines, largest: Agenda.new(piece_count) }
}

pub fn Turns.set(edit self, message: Size, change: Change) {
  seat = @seats[message]
  @lines[seat.piece].agenda.set(seat.place, change)
  @largest.set(seat.piece, @lines[seat.piece].agenda.largest_change())
}

pub fn Turns.largest_change(self) -> Change { @largest.largest_change() }

// Gives the turn to the next piece that has a change above `tolerance`, if any does. Returns its
// message that would change most, or in a tie, the one with the lowest number.
pub fn Turns.take_turn(edit self, tolerance: F64) -> Size? {
  piece = try (@largest.first_above(tolerance, @next) else @largest.first_above(tolerance, 0))
  @next = piece + 1
  line = @lines[piece]
  line.messages[line.agenda.most_changed()]
}

// Gives the turn back to the first piece.
pub fn Turns.rewind(edit self) { @next = 0 }
