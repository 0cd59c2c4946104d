import ./samples { Level }

type Count = Int where 1 <= it <= 20

test "an agenda agrees with searching a plain list" (count: Count, steps: List<(u8, Level)>) {
  var agenda = Agenda.new(count), plain = List.filled(count, 0.0)
  for (pick, level) in steps {
    agenda.set(pick % count, level.change)
    plain[pick % count] = level.change
    expect plain.all(change => change <= agenda.largest_change())
    expect plain.find(agenda.largest_change()) == agenda.most_changed()
  }
}

test "an agenda finds the first change above a tolerance, from any start" (
  levels: List<Level>,
  limit: Level,
) {
  var agenda = Agenda.new(levels.size)
  for message, level in levels { agenda.set(message, level.change) }
  for start in 0..=levels.size {
    found = levels[start..].find_where(level => level.change > limit.change)
    expect agenda.first_above(limit.change, start) == found.map(at => start + at)
  }
}

expect Agenda.new(0).largest_change() == 0.0
