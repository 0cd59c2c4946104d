// The rule for taking back evidence or a table, and the state that it needs.
//
// A piece's messages go on leaning toward what was taken back. Strong loops would keep that lean up
// by themselves, so a strong piece forgets its messages. Weak loops wear it down, so any other
// piece keeps them, and this module remembers that it may lean. withdrawing.stet does what's
// decided here.

import ./agenda { Change }
import ./graph { Edge, Survey }
import ./pull { Pulls }
import ./turns { Turns, default_tolerance }
import ./weight { Weight }

// Whether new evidence or a new table takes back the old one, and doesn't just replace it.
pub fn takes_back(before: [Weight], after: [Weight]) -> Bool {
  lifts_a_zero(before, after)
    or (not are_equal(before) and are_equal(after) and not after[0].is_zero())
}

// Whether new evidence or a new table allows something that the old one ruled out.
pub fn lifts_a_zero(before: [Weight], after: [Weight]) -> Bool {
  any at, own in before { own.is_zero() and not after[at].is_zero() }
}

fn are_equal(weights: [Weight]) -> Bool { weights.all(each => each == weights[0]) }

// What may be left in a piece's messages of something that was taken back.
//
//   Lean     Begins when                                   Makes the piece forget if
//   absent   it's new, or it forgets its messages          (never)
//   unworn   something is taken back, and it keeps them    it turns strong, or a run is loose
//   worn     it settles to within the default tolerance    it turns strong
pub type Lean = absent | unworn | worn

// The messages that a piece has to withdraw: none, those whose zeros may have come from the old
// weights, or all of them.
pub type Loss = nothing | zeros | everything

pub type Leans {
  pub readonly has_loops: Bool,
  pub readonly pulls: Pulls,
  pub readonly of_piece: List<Lean>,
  pub readonly unworn: Set<Size> = Set(),  // So that a run needn't search `of_piece` for them.
}
  claim every piece in @unworn { piece < @of_piece.size }
  claim every piece, lean in @of_piece { @unworn.has(piece) == (lean is :unworn) }

pub spec fn Leans.has_none_in_strong_pieces(self) -> Bool {
  @of_piece.size == @pulls.strong_nodes.size
    and every piece, lean in @of_piece { lean is :absent or not @pulls.is_strong(piece) }
}

spec fn Leans.differs_only_at(self, piece: Int, before: Leans) -> Bool {
  @of_piece.size == before.of_piece.size
    and every other, lean in @of_piece { other == piece or lean == before.of_piece[other] }
}

pub fn Leans.new(survey: Survey, edges: [Edge]) -> Leans {
  Leans {
    has_loops: survey.has_loops,
    pulls: Pulls.new(survey, edges),
    of_piece: List.filled(survey.pieces.count, Lean.absent),
  }
}

// Takes in a piece's new evidence or table, and returns what the piece has to withdraw. It can only
// lean if it `has_sent` a message since it last forgot them.
pub inline fn Leans.revise(
  edit self,
  piece: Size,
  before: [Weight],
  after: [Weight],
  has_sent: Bool,
) -> Loss {
  claim @differs_only_at(piece, before: old self)
  claim if result is :everything { @of_piece[piece] is :absent }

  is_taken_back = takes_back(before, after)
  if @pulls.is_strong(piece) and (is_taken_back or @of_piece[piece] is not :absent) {
    @set(piece, :absent)
    return :everything
  }

  if not is_taken_back { return :nothing }

  // Without loops a run ignores its tolerance, so it can't be loose.
  if has_sent {
    @set(piece, if @has_loops { :unworn } else { :worn })
  }

  if lifts_a_zero(before, after) { :zeros } else { :nothing }
}

// Revises a piece for an edge that has its new table, by which the piece is now strong or not.
pub fn Leans.revise_table(
  edit self,
  piece: Size,
  number: Size,
  before: [Weight],
  edge: Edge,
  has_sent: Bool,
) -> Loss {
  claim if (old self).has_none_in_strong_pieces() { @has_none_in_strong_pieces() }

  @pulls.set(number, edge, piece)
  @revise(piece, before, edge.weights, has_sent)
}

// Returns a piece that has to forget its messages before a run, and counts it as having done so. A
// loose tolerance lets each message keep some of an unworn lean, and all of those can add up.
pub fn Leans.next_to_forget(edit self, tolerance: Change) -> Size? {
  claim if result is some(piece) {
    @of_piece[piece] is :absent and @differs_only_at(piece, before: old self)
  }

  if tolerance <= default_tolerance or @unworn.is_empty() { return none }
  piece = @unworn.key_at(0)
  @set(piece, :absent)
  piece
}

// Counts the leans of the pieces that have settled as worn. It stops at the first that hasn't, so
// that many short runs don't each go through them all. Weak pieces all settle in the end.
pub fn Leans.wear_down(edit self, turns: Turns) {
  while not @unworn.is_empty() {
    piece = @unworn.key_at(0)
    if turns.largest_change_in(piece) > default_tolerance { return }
    @set(piece, :worn)
  }
}

// Counts every piece as having forgotten its messages.
pub fn Leans.clear(edit self) {
  @of_piece.fill(:absent)
  @unworn.clear()
}

fn Leans.set(edit self, piece: Size, lean: Lean) {
  if lean is :unworn {
    @unworn.add(piece)
  } else if @of_piece[piece] is :unworn {
    _ = @unworn.swap_remove(piece)
  }

  @of_piece[piece] = lean
}
