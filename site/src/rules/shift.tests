import ../atlas/district { District }
import ./old_hand { repertoire }
import ./sample { hamlet_shift }

test "each district deals its number of jams, which can be found in par" {
  district = each(District.all)
  town = district.plan().town
  routes = repertoire(town)
  for seed in 1..=25 {
    puzzle = deal(town, district.jam_count, routes, seed).puzzle
    expect puzzle.delays.count(delay => delay > 0) == district.jam_count
    expect puzzle.delays.all(delay => delay <= 9)
    notebook = write_up(puzzle, puzzle.survey.map(trip => trip.route), true)
    expect notebook.jams_found() == district.jam_count

    // A rider who comes to a bend has to go on round it, so neither of its streets may be jammed.
    for corner in 1..town.corner_count {
      meeting = List
        .filled_by(town.streets.size, id => id)
        .filter(id => town.streets[id].from == corner or town.streets[id].to == corner)
      if meeting.size == 2 { expect meeting.all(id => puzzle.delays[id] == 0) }
    }
  }
}

test "the customer is across town, and only if a jam slows the way there" {
  town = District.wicket.plan().town
  jam_on_hay_lane = List.filled_by(12, street => if street == 11 { 5 } else { 0 })
  jam_on_bell_row = List.filled_by(12, street => if street == 3 { 5 } else { 0 })
  expect choose_customer(town, jam_on_hay_lane) == 7
  expect choose_customer(town, jam_on_bell_row) is none
}

test "an illegal route is left out of the notebook" {
  puzzle = hamlet_shift().puzzle
  notebook = write_up(puzzle, [[0, 0], [0, 1, 3], [99]], true)
  expect notebook.trips.map(trip => (trip.usual, trip.total)) == [(7, 11)]
}

// This is Bellman and Ford's method, and shares nothing with the search that it checks.
fn fewest_minutes(town: Town, delays: [Int], goal: Int) -> Int {
  var best = List.filled_by(town.corner_count, corner => if corner == 0 { 0 } else { 9999 })
  for _ in 0..town.corner_count {
    for id, street in town.streets {
      minutes = street.minutes + delays[id]
      best[street.to] = min(best[street.to], best[street.from] + minutes)
      if not street.is_one_way {
        best[street.from] = min(best[street.from], best[street.to] + minutes)
      }
    }
  }

  best[goal]
}

test "the quickest delivery can be ridden, and nothing beats it" {
  district = each(District.all)
  town = district.plan().town
  routes = repertoire(town)
  for seed in 1..=10 {
    shift = deal(town, district.jam_count, routes, seed)
    delays = shift.puzzle.delays
    way = quickest(town, delays, shift.customer)
    expect route.is_trip_to(town, way, shift.customer)
    expect total_minutes(town, delays, way) == fewest_minutes(town, delays, shift.customer)
  }
}
