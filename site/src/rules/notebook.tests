const first = Term { trip: 0, times: 1 }
const second_less_first = [Term { trip: 1, times: 1 }, Term { trip: 0, times: -1 }]

fn inked(notebook: Notebook) -> List<Int?> { notebook.entries.map(entry => entry?.delay) }

test "a trip that's on time clears its streets, and no others" {
  var notebook = Notebook(4)
  notebook.record(Trip { route: [0, 1, 3], usual: 7, total: 7 })
  expect notebook.ink([first])
  expect inked(notebook) == [0, 0, none, 0]
  expect not notebook.ink([first])
}

test "two late trips that differ by one street give that street's delay" {
  var notebook = Notebook(4)
  notebook.record(Trip { route: [0, 1], usual: 7, total: 10 })
  notebook.record(Trip { route: [0, 1, 2], usual: 9, total: 17 })
  expect not notebook.ink([first])
  expect notebook.ink(second_less_first)
  expect inked(notebook) == [none, none, 5, none]
  expect notebook.entries[2]
    == Entry { delay: 5, working: second_less_first, trip_count: 2, turn: 0 }
  expect notebook.remainder(1) == Equation { counts: [1, 1, 0, 0], minutes: 3 }
}
