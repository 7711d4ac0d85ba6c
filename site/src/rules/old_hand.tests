import ../atlas/district { District }
import ./models { fact_count }
import ./puzzle { Puzzle }
import ./shift { deal, write_up }

type OwnTrips = Int where 0 <= it <= 8

fn follow_hints(district: District, seed: Int, own_trips: OwnTrips) {
  town = district.plan().town
  routes = repertoire(town)
  puzzle = deal(town, district.jam_count, routes, seed).puzzle
  var rng = random.new(seed)
  var sent = rng.sample(routes, own_trips)
  var notebook = write_up(puzzle, sent, true)
  while suggest(notebook, district.jam_count, routes) is some(hint) {
    expect fact_count(notebook, sent + [hint]) == fact_count(notebook, sent) + 1
    sent.push(hint)
    notebook = write_up(puzzle, sent, true)
  }

  expect notebook.jams_found() == district.jam_count
}

test "each hint tells something new, until every jam is inked" (
  district: District,
  seed: u32,
  own_trips: OwnTrips,
) {
  follow_hints(district, seed, own_trips)
}

test "each hint tells something new on Port Snarl's day 6, where 7 of the old par's 24 don't" {
  follow_hints(:port, 6004, 0)
}

// How many trips ink every jam from a fresh shift, if `next` picks each one from the notebook.
fn trips_needed(puzzle: Puzzle, next: fn(Notebook) -> List<Int>?) -> Int {
  var sent = List<List<Int>>()
  loop {
    notebook = write_up(puzzle, sent, true)
    if notebook.jams_found() == puzzle.delays.count(delay => delay > 0) { return sent.size }
    sent.push(next(notebook) else panic("there's a trip to send while a jam isn't inked"))
  }
}

test "par is the trips that the hints take, unless the old par was lower" (
  district: District,
  seed: u32,
) {
  (town, jam_count) = (district.plan().town, district.jam_count)
  routes = repertoire(town)
  puzzle = deal(town, jam_count, routes, seed).puzzle
  by_hints = trips_needed(puzzle, notebook => suggest(notebook, jam_count, routes))
  old_par = trips_needed(puzzle, notebook => choose(notebook, jam_count, routes))
  expect puzzle.par() == min(by_hints, old_par)
}
