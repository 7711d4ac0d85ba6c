import ../atlas/district { District }
import ./shift { deal, write_up }

type OwnTrips = Int where 0 <= it <= 8

// Sums are done modulo this prime, which keeps them exact and small.
const prime = 2_147_483_647

// How many separate facts the ink and these routes' totals hold, which is their matrix's rank. It
// shares nothing with the notebook's elimination.
fn fact_count(notebook: Notebook, routes: [List<Int>]) -> Int {
  streets = List.filled_by(notebook.entries.size, street => street)
  var sums: List<List<Int>> = routes
  for street in streets {
    if notebook.delay(street) is not none { sums.push([street]) }
  }

  var rows = sums.map(sum => streets.map(street => sum.count(id => id == street))), count = 0
  while rows.pop() is some(pivot) {
    at = pivot.find_where(times => times != 0) else continue
    count += 1
    rows = rows.map(row => streets.map(i => (row[i] * pivot[at] - pivot[i] * row[at]) % prime))
  }

  count
}

fn follow_hints(district: District, seed: Int, own_trips: OwnTrips) {
  town = district.plan().town
  routes = repertoire(town)
  puzzle = deal(town, district.jam_count, routes, seed).puzzle
  var rng = random.new(seed)
  var sent = rng.sample(routes, own_trips)
  var notebook = write_up(puzzle, sent, true)
  while suggest(notebook, district.jam_count, routes) is some(hint) {
    expect fact_count(notebook, sent + [hint]) == fact_count(notebook, sent) + 1
    sent.push(hint)
    notebook = write_up(puzzle, sent, true)
  }

  expect notebook.jams_found() == district.jam_count
}

test "each hint tells something new, until every jam is inked" (
  district: District,
  seed: u32,
  own_trips: OwnTrips,
) {
  follow_hints(district, seed, own_trips)
}

test "so do the hints on Port Snarl's day 6, where 7 of par's 24 trips tell nothing" {
  follow_hints(:port, 6004, 0)
}
