import ./samples { as_weights }

type Event = taking_back | settling | a_loose_run | turning_strong

test "a lean is worn once its piece settles, and absent once the piece forgets" {
  (first, second) = (each(Event.all), each(Event.all))
  edges = List.filled_by(3, node => Edge {
    first: node,
    second: (node + 1) % 3,
    weights: as_weights([2.0, 1.0, 1.0, 2.0]),
  })

  var leans = Leans.new(Survey.of(3, edges), edges), expected = Lean.absent, is_strong = false
  for event in [Event.taking_back, first, second] {
    match event {
      :taking_back => {
        loss = leans.revise(0, as_weights([1.0, 0.0]), as_weights([1.0, 2.0]), has_sent: true)
        expect loss == if is_strong { :everything } else { :zeros }
        if not is_strong { expected = :unworn }
      }
      :settling => {
        leans.wear_down(Turns.new(1, []))
        if expected is :unworn { expected = :worn }
      }
      :a_loose_run => {
        expect (leans.next_to_forget(0.01) == 0) == (expected is :unworn)
        if expected is :unworn { expected = :absent }
      }
      :turning_strong => {
        strong = Edge { ..edges[0], weights: as_weights([400.0, 1.0, 1.0, 400.0]) }
        loss = leans.revise_table(0, 0, edges[0].weights, strong, has_sent: true)
        expect loss == if expected is :absent { :nothing } else { :everything }
        (expected, is_strong) = (:absent, true)
      }
    }

    expect leans.of_piece == [expected]
  }
}
