import random
import ../atlas/district { District }
import ./finishing { is_finished }
import ./models { any_errand, has_round_under, ramble, turns }
import ./route { is_round_trip }
import ./sample { hamlet }
import ./shift { across_town }
import ./town { depot }

type HamletCorner = Int where 0 <= it < 5

test "picking the last corner but one takes a street back, and the last changes nothing" {
  expect steer(hamlet, [0, 1], 1, [], 0) == [0]
  expect steer(hamlet, [0, 1], 2, [], 0) == [0, 1]
}

test "a corner is refused if the rider couldn't get home from it" {
  twelve = [0, 1, 3, 0, 1, 3, 0, 1, 3, 0, 1, 3]
  expect steer(hamlet, twelve, 4, [], 0)?.size == 14
  expect steer(hamlet, twelve + [0, 1, 3], 1, [], 0) is none
}

test "whatever corners are picked, the route can be finished" (corners: List<HamletCorner>) {
  var route = List<Int>()
  for corner in corners { route = steer(hamlet, route, corner, [], 0) else continue }
  expect route.is_empty() or is_round_trip(hamlet, most_direct(hamlet, route, 0) else [])
}

test "any legal round trip can be drawn by picking its corners" (district: District, seed: u32) {
  town = district.plan().town
  var rng = random.new(seed), route = List<Int>()
  for (street, corner) in ramble(town, edit rng) {
    expect steer(town, route, corner, [], 0) == route + [street]
    route.push(street)
  }
}

// The street that a rider came by, and the corner that they're at.
type Stand = (Int?, Int)

// The fewest streets from `start` to `goal`, and each way that a rider can then stand there. It
// shares nothing with the searches that it checks.
fn arrivals(town: Town, start: Stand, goal: Int) -> (Int, List<Stand>) {
  var stands = Set.of([start]), streets = 0
  loop {
    var there = List<Stand>(), further = Set<Stand>()
    for stand in stands {
      if stand.1 == goal { there.push(stand) }
      for (id, corner) in turns(town, stand.0, stand.1) { further.add((id, corner)) }
    }

    if not there.is_empty() { return (streets, there) }
    (stands, streets) = (further, streets + 1)
  }
}

// All that matters of a route is its size and how it ends, so this tries one of each, by picking.
test "from any route, a corner is refused exactly when no most direct way to it can be finished" {
  set_time_limit(240s)
  town = each(District.all).plan().town
  finish = each([depot] + across_town(town))
  var routes: List<List<Int>> = [[]], seen = Set<(Int, Stand)>()
  while routes.pop() is some(route) {
    start = (route.last(), end_of(town, route))
    if seen.has((route.size, start)) { continue }
    seen.add((route.size, start))
    for corner in 0..town.corner_count {
      if has_just_left(town, route, corner) { continue }
      (streets, stands) = arrivals(town, start, corner)
      size = route.size + streets
      good = stands.filter(stand => size + arrivals(town, stand, finish).0 <= 16)
      drawn = steer(town, route, corner, [], finish)
      expect (drawn is none) == good.is_empty()
      way = drawn else continue
      expect way.size == size and way[..route.size] == route
      expect good.has((way.last(), end_of(town, way)))

      // Where there's a choice, the usual way comes first.
      usual = most_direct(town, route, corner) else panic("every corner can be reached")
      if good.has((usual.last(), corner)) { expect way == usual }
      routes.push(way)
    }
  }
}

// Little Wicket's day 1, after three laps of A, B and the depot, and then A.
const ten_streets: List<Int> = [0, 3, 1, 0, 3, 1, 0, 3, 1, 0]

test "a corner is too far if the parcels can't be dropped after it, though the customer is near" {
  town = District.wicket.plan().town
  expect steer(town, ten_streets, 2, [], 7) == ten_streets + [3]
  expect steer(town, ten_streets, 2, [3, 7, 6], 7) is none
}

test "of two ways to a corner that are as short, the one that leaves a round is taken" {
  town = District.wicket.plan().town
  expect steer(town, ten_streets, 5, [], 7) == ten_streets + [3, 6]
  expect steer(town, ten_streets, 5, [3, 7, 6], 7) == ten_streets + [5, 8]
}

test "picking a round's last corner but one takes a street back, and the last changes nothing" {
  expect steer(hamlet, [0, 1], 1, [5], 2) == [0]
  expect steer(hamlet, [0, 1], 2, [5], 2) == [0, 1]
}

test "the next corner is refused exactly when no round could be finished, until the way is one" {
  var rng = random.new(each(1..=6)), route = List<Int>(), corner = 0
  errand = any_errand(each(District.all), edit rng)
  loop {
    var open = List<(Int, Int)>()
    for (id, next) in turns(errand.town, route.last(), corner) {
      drawn = steer(errand.town, route, next, errand.parcels, errand.customer)
      if has_round_under(errand, route + [id], next, 999) {
        expect drawn == route + [id]
        open.push((id, next))
      } else {
        expect drawn is none
      }
    }

    if open.is_empty() { break }
    turn = open[rng.below(open.size)]
    route.push(turn.0)
    corner = turn.1
  }

  expect is_finished(errand.town, route, errand.parcels, errand.customer)
}
