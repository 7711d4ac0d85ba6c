import ./sample { hamlet }

fn puzzle_of(delays: [Int]) -> Puzzle? { Puzzle(hamlet, delays, old_hand.repertoire(hamlet)) }

test "a jam may go on a street that round trips can single out" {
  jammed = each(0, 1, 3)
  puzzle = puzzle_of(List.filled_by(7, street => if street == jammed { 4 } else { 0 }))
  expect puzzle?.delays[jammed] == 4
}

// Five and Six meet at a bend. A rider who reaches C by Four can only leave by Two.
test "a jam may not go on a street that's always ridden with another" {
  jammed = each(2, 4, 5, 6)
  expect puzzle_of(List.filled_by(7, street => if street == jammed { 4 } else { 0 })) is none
}

test "the old hand has nothing to suggest once every jam is inked" {
  routes = old_hand.repertoire(hamlet)
  puzzle = puzzle_of([0, 4, 0, 0, 0, 0, 0]) else panic("this one can be solved")
  var notebook = Notebook(7)
  for trip in puzzle.survey {
    expect old_hand.suggest(notebook, 1, routes) == trip.route
    notebook.record(trip)
    deduce(edit notebook)
  }

  expect notebook.delay(1) == 4 and old_hand.suggest(notebook, 1, routes) is none
}
