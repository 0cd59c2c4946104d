import ./samples { Level }

type PieceNumber = Size where it < 5
type Step = set(u8, Level) | take_turn(Level) | rewind

test "taking turns agrees with going round a plain list" (
  pieces: List<PieceNumber>,
  steps: List<Step>,
) {
  var turns = Turns.new(5, pieces.map(piece => Size(piece)))
  var changes = List.filled(pieces.size, 0.0), line: List<Int> = [0, 1, 2, 3, 4]
  for step in steps {
    match step {
      :set(pick, level) => if not pieces.is_empty() {
        turns.set(pick % pieces.size, level.change)
        changes[pick % pieces.size] = level.change
      }
      :take_turn(tolerance) => {
        due = List.filled_by(pieces.size, at => at).filter(at => changes[at] > tolerance.change)
        chosen =
          due.min_by(at => (line.find(pieces[at]) else panic("it's in line"), -changes[at], at))
        expect turns.take_turn(tolerance.change) == chosen
        if chosen is some(message) {
          while line[4] != pieces[message] { line = line[1..] + [line[0]] }
        }
      }
      :rewind => {
        turns.rewind()
        line.sort()
      }
    }

    expect turns.largest_change() == (changes.max() else 0.0)
  }
}
