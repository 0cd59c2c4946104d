import ./engine/samples { as_weights }

fn push_of(numbers: [F64]) -> Push {
  states: List<Text> = ["a", "b", "c"]
  describe(["neighbor"], as_weights(numbers), states[..numbers.size])
}

test "shares count as tied only within one part in 10^12" {
  scale = each(0.3, 1e-200)
  expect push_of([scale, scale * (1.0 + 0.9e-12), scale / 2.0]).toward == ["a", "b"]
  expect push_of([scale, scale * (1.0 + 1.1e-12), scale / 2.0]).toward == ["b"]
}

test "a push has a direction and a strength unless all of its shares are tied" {
  even = push_of([0.5, 0.5 * (1.0 + 0.9e-12)])
  expect even.toward == [] and even.strength == 0.0
  slight = push_of([0.5, 0.5 * (1.0 + 1.1e-12)])
  expect slight.toward == ["b"] and slight.strength.is_near(1.1e-12, 1e-15)
}

test "a share that's too small for a float isn't ruled out" {
  push = push_of([1e300, 1e-300])
  expect push.support == [1.0, 0.0] and push.ruled_out == [] and push.toward == ["a"]
  expect push.log_support[0] == 0.0 and push.log_support[1].is_near(-600.0 * 10.0.ln(), 1e-11)
  expect push.strength.is_near(600.0 * 10.0.ln(), 1e-11)
}

test "a zero is ruled out, and a push of nothing but zeros points nowhere" {
  some_zero = push_of([1.0, 0.0, 1.0])
  expect some_zero.ruled_out == ["b"] and some_zero.toward == ["a", "c"]
  all_zero = push_of([0.0, 0.0])
  expect all_zero.ruled_out == ["a", "b"] and all_zero.toward == []
  expect all_zero.support == [0.0, 0.0]
  expect all_zero.log_support == [-F64.infinity(), -F64.infinity()]
  expect some_zero.strength == F64.infinity() and all_zero.strength == F64.infinity()
}

// Returns the positions of some pushes once they're ranked, and their strengths.
fn ranked(strengths: [F64]) -> List<(Text, F64)> {
  var pushes = List.filled_by(strengths.size, at => Push {
    ..push_of([1.0]),
    neighbor: "{at}",
    strength: strengths[at],
  })

  rank(edit pushes)
  pushes.map(push => (push.neighbor, push.strength))
}

test "pushes are equally strong only up to rounding" {
  (strength, unit) = each((0.01, 1e-12), (1.0, 1e-12), (1e6, 1e-6))
  (near, far) = (strength + 0.9 * unit, strength + 1.1 * unit)
  expect ranked([strength, near]) == [("0", near), ("1", near)]
  expect ranked([strength, far]) == [("1", far), ("0", strength)]
}

test "pushes that rule a state out come first, and are equally strong" {
  most = F64.infinity()
  expect ranked([0.0, most, 9.0, most]) == [("1", most), ("3", most), ("2", 9.0), ("0", 0.0)]
}
