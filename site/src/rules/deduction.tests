import random
import ../atlas/district { District }
import ./models { fact_count, ramble }
import ./notebook { Trip }

type SmallStreet = Int where 0 <= it < 5
type SmallDelay = Int where 0 <= it <= 9

fn notebook_of(delays: [Int], routes: [List<Int>]) -> Notebook {
  var notebook = Notebook(delays.size)
  for route in routes {
    notebook.record(Trip { route, usual: 10, total: 10 + route.sum(street => delays[street]) })
    deduce(edit notebook)
  }

  notebook
}

fn inked(notebook: Notebook) -> List<Int?> { notebook.entries.map(entry => entry?.delay) }

test "an entry unlocks the earlier trips that it's part of" {
  delays = [0, 3, 4, 0]
  expect inked(notebook_of(delays, [[1, 2], [0, 1, 3]])) == [none, none, none, none]
  expect inked(notebook_of(delays, [[1, 2], [0, 1, 3], [0, 3]])) == [0, 3, 4, 0]
}

test "a longer trip that's no later than a shorter one clears the streets that it adds" {
  expect inked(notebook_of([5, 0, 0, 0], [[0, 1], [0, 1, 2, 3]])) == [none, none, 0, 0]
}

test "three trips can force what no two of them do" {
  notebook = notebook_of([2, 3, 4], [[0, 1], [1, 2], [0, 2]])
  expect inked(notebook) == [2, 3, 4]
  expect notebook.entries[0]?.working
    == [Term { trip: 0, times: 1 }, Term { trip: 2, times: 1 }, Term { trip: 1, times: -1 }]
}

test "streets that are always ridden together are never told apart" {
  expect inked(notebook_of([6, 0, 1], [[0, 1], [0, 1, 2], [0, 1, 0, 1]])) == [none, none, 1]
}

test "without subtraction, only a trip that's on time inks anything" {
  var notebook = Notebook(3)
  notebook.record(Trip { route: [0, 1, 2], usual: 9, total: 12 })
  notebook.record(Trip { route: [0, 1], usual: 5, total: 5 })
  clear_on_time(edit notebook)
  expect inked(notebook) == [0, 0, none]
}

test "no trip is left with one unknown street, whatever the routes" (
  delays: [SmallDelay; 5],
  routes: List<[SmallStreet; 3]>,
) {
  notebook = notebook_of(
    delays.map(delay => Int(delay)),
    routes.map(route => route.map(street => Int(street))),
  )
  for trip in 0..routes.size { expect notebook.remainder(trip).streets().size != 1 }
  for street, delay in delays { expect (notebook.delay(street) else delay) == delay }
}

test "every street that adding and subtracting can single out is inked" (
  district: District,
  seed: u32,
) {
  town = district.plan().town
  var rng = random.new(seed)
  delays = town.streets.map(_ => if rng.chance(0.2) { rng.between(1, 9) } else { 0 })
  routes = List.filled_by(rng.between(1, 24), _ => ramble(town, edit rng).map(step => step.0))
  notebook = notebook_of(delays, routes)
  known = fact_count(notebook, routes)
  for street in 0..delays.size {
    if notebook.delay(street) is none { expect fact_count(notebook, routes + [[street]]) > known }
  }
}
