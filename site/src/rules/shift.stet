// A shift is one game: a puzzle, and a customer who's waiting across town.
import random
import ./deduction { clear_on_time, deduce }
import ./notebook { Notebook }
import ./puzzle { Puzzle, is_true_trip, max_delay, time_trip }
import ./route { is_round_trip, reaches, total_minutes, usual_minutes }
import ./town { Town }
import ./wayfinding { cheapest, most_direct }

pub data Shift { puzzle: Puzzle, customer: Int }

// The same seed always deals the same shift. Jams are scattered again if the old hand can't tell
// them apart, stumbles on them at once, or finds that they don't affect the delivery.
pub fn deal(town: Town, jam_count: Size, routes: [List<Int>], seed: Int) -> Shift {
  require jam_count <= town.streets.size
  claim result.puzzle.town == town
  claim result.puzzle.delays.count(delay => delay > 0) == jam_count
  claim result.puzzle.delays.all(delay => 0 <= delay <= 9)
  claim any way: List<Int> { reaches(town, way, result.customer) }

  var rng = random.new(seed)
  loop {
    var delays = List.filled(town.streets.size, 0)
    jammed = rng.sample(List.filled_by(delays.size, street => street), jam_count)
    for i, street in jammed {
      invariant delays.count(delay => delay > 0) == i
      invariant every later in i..jammed.size { delays[jammed[later]] == 0 }

      delays[street] = rng.between(1, max_delay)
    }

    customer = choose_customer(town, delays) else continue
    puzzle = Puzzle(town, delays, routes) else continue
    if puzzle.old_par >= jam_count + 2 { return Shift { puzzle, customer } }
  }
}

// The corners that are about as far from the depot as any.
pub fn across_town(town: Town) -> List<Int> {
  distances =
    List.filled_by(town.corner_count, corner => most_direct(town, [], corner)?.size else 0)
  far_enough = max(3, (distances.max() else return []) - 1)
  corners = List.filled_by(town.corner_count, corner => corner)
  corners.filter(corner => distances[corner] >= far_enough)
}

// Of the corners across town, the one that the jams cost the most.
fn choose_customer(town: Town, delays: [Int]) -> Int? {
  customer = try across_town(town).max_by(corner => minutes_lost(town, delays, corner))
  if minutes_lost(town, delays, customer) > 0 { customer } else { none }
}

fn minutes_lost(town: Town, delays: [Int], corner: Int) -> Int {
  today = total_minutes(town, delays, quickest(town, delays, corner))
  today - usual_minutes(town, quickest(town, delays.map(_ => 0), corner))
}

// Whether some way to the corner takes these minutes, and none takes fewer.
pub spec fn is_least_time(town: Town, delays: [Int], corner: Int, minutes: Int) -> Bool {
  require delays.size == town.streets.size

  is_possible = any way: List<Int> {
    reaches(town, way, corner) and way.sum(id => town.streets[id].minutes + delays[id]) == minutes
  }

  is_possible and every way: List<Int> {
    if reaches(town, way, corner) {
      way.sum(id => town.streets[id].minutes + delays[id]) >= minutes
    }
  }
}

pub fn quickest(town: Town, delays: [Int], corner: Int) -> List<Int> {
  require delays.size == town.streets.size and delays.all(delay => delay >= 0)
  claim reaches(town, result, corner)
  claim is_least_time(town, delays, corner, result.sum(id => town.streets[id].minutes + delays[id]))

  costs = List.filled_by(delays.size, street => town.streets[street].minutes + delays[street])
  cheapest(town, [], corner, costs) else panic("every corner can be reached")
}

// Times each route in turn, and writes up the notebook. An illegal route is left out.
pub fn write_up(puzzle: Puzzle, routes: [List<Int>], subtracts: Bool) -> Notebook {
  claim every trip in result.trips { is_true_trip(trip, puzzle.town, puzzle.delays) }
  claim result.trips.map(trip => trip.route)
    == routes.filter(route => is_round_trip(puzzle.town, route))

  // The notebook never misleads the player.
  claim result.entries.size == puzzle.delays.size and every street, inked in result.entries {
    if inked is some(entry) { entry.delay == puzzle.delays[street] }
  }

  var notebook = Notebook(puzzle.delays.size)
  for route in routes {
    notebook.record(time_trip(puzzle.town, puzzle.delays, route) else continue)
    if subtracts { deduce(edit notebook) } else { clear_on_time(edit notebook) }
  }

  notebook
}
