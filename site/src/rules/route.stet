// A route lists the streets that a rider takes from the depot, in order. A street is listed once
// for each time that it's ridden.
import ./town { Street, Town, depot }

// With no limit, riding one loop ten times and the next a hundred would read off every delay from
// the digits of a single total.
pub const max_streets = 16

pub spec fn leads(street: Street, from: Int, to: Int) -> Bool {
  is_forward = street.from == from and street.to == to
  is_backward = street.from == to and street.to == from
  is_forward or (is_backward and not street.is_one_way)
}

// Whether the route takes a rider through these corners in turn, starting at the depot.
pub spec fn passes(town: Town, route: [Int], corners: [Int]) -> Bool {
  corners.size == route.size + 1 and corners[0] == depot and every i, street in route {
    0 <= street < town.streets.size and leads(town.streets[street], corners[i], corners[i + 1])
  }
}

pub spec fn never_turns_back(route: [Int]) -> Bool {
  every i in 1..route.size { route[i - 1] != route[i] }
}

// Unlike a list in running code, this has no limit on its size.
pub spec data Track { corners: List<Int> }

// Whether a rider can follow the route to `finish`, however many streets it has.
pub spec fn reaches(town: Town, route: [Int], finish: Int) -> Bool {
  never_turns_back(route) and any track: Track {
    passes(town, route, track.corners) and track.corners[route.size] == finish
  }
}

// What "legal" means in every claim. It shares no code and no limit with `is_trip_to`, so that one
// slip can't change both. A round trip's `finish` is the depot.
pub spec fn is_legal(town: Town, route: [Int], finish: Int) -> Bool {
  1 <= route.size <= 16 and reaches(town, route, finish)
}

// The corners that a rider passes, from the depot on. It's none if the route has a gap, goes the
// wrong way up a one-way street, or turns straight back.
pub fn corners_of(town: Town, route: [Int]) -> List<Int>? {
  claim if result is some(corners) {
    passes(town, route, corners) and reaches(town, route, corners[route.size])
  }

  claim every passed: List<Int> {
    if passes(town, route, passed) and never_turns_back(route) { result == passed }
  }

  var corners: List<Int> = [depot]
  for i, id in route {
    invariant every passed: List<Int> {
      if passes(town, route, passed) { corners == passed[..i + 1] }
    }

    if i > 0 and route[i - 1] == id { return none }
    street = try town.streets.get(id)
    corners.push(try street.exit(corners[i]))
  }

  corners
}

// Whether a rider may take this route, and would finish it at `corner`.
pub fn is_trip_to(town: Town, route: [Int], corner: Int) -> Bool {
  claim result == is_legal(town, route, corner)

  corners = corners_of(town, route) else return false
  1 <= route.size <= max_streets and corners[route.size] == corner
}

pub fn is_round_trip(town: Town, route: [Int]) -> Bool {
  claim result == is_legal(town, route, depot)

  is_trip_to(town, route, depot)
}

// What the route takes on a day with no jams.
pub fn usual_minutes(town: Town, route: [Int]) -> Int {
  route.sum(street => town.streets[street].minutes)
}

// What the stopwatch shows, where `delays` has the extra minutes on each of the town's streets.
pub fn total_minutes(town: Town, delays: [Int], route: [Int]) -> Int {
  claim result == route.sum(street => town.streets[street].minutes + delays[street])

  usual_minutes(town, route) + route.sum(street => delays[street])
}
