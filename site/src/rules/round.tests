import random
import ../atlas/district { District }
import ./models { turns }
import ./route { total_minutes }
import ./sample { hamlet }
import ./shift { across_town }
import ./steering { steer }
import ./town { Street }

test "a round rides each parcel's street in either direction, and ends at the customer" {
  expect is_round(hamlet, [0, 1], [1, 0], 2) and is_round(hamlet, [3, 1, 0, 3], [1, 0], 2)
  expect not is_round(hamlet, [0, 5, 6], [1, 0], 2) and not is_round(hamlet, [0, 1, 3], [1, 0], 2)
}

test "a quicker way with 17 streets isn't the quickest round, but one with 16 is" {
  (length, expected) = each((16, 16), (17, 2))
  var streets = List.filled_by(length, i => Street { name: "", from: i, to: i + 1, minutes: 1 })
  streets.push(Street { name: "Bypass", from: 1, to: length, minutes: 9 })
  town = Town { corner_count: length + 1, streets }
  expect quickest_round(town, List.filled(length, 0) + [9], [0], length).size == expected
}

// Tries every way on from `route`, which ends at `corner`, for a round that adds under `minutes`.
// It shares nothing with the search that it checks.
fn has_round_under(errand: Errand, route: [Int], corner: Int, minutes: Int) -> Bool {
  if route.size > 16 or minutes <= 0 { return false }
  if corner == errand.customer and errand.parcels.all(id => route.has(id)) { return true }
  turns(errand.town, route.last(), corner).any(((id, next)) => {
    spent = errand.town.streets[id].minutes + errand.delays[id]
    has_round_under(errand, route + [id], next, minutes - spent)
  })
}

data Errand { town: Town, delays: List<Int>, parcels: List<Int>, customer: Int }

fn any_errand(district: District, edit rng: random.Rng) -> Errand {
  town = district.plan().town
  streets = List.filled_by(town.streets.size, id => id)
  customers = across_town(town)
  Errand {
    town,
    delays: streets.map(_ => if rng.chance(0.2) { rng.between(1, 9) } else { 0 }),
    parcels: rng.sample(streets, 3),
    customer: customers[rng.below(customers.size)],
  }
}

test "the quickest round is legal, and no other beats it" {
  var rng = random.new(each(1..=20))
  errand = any_errand(each(District.all), edit rng)
  way = quickest_round(errand.town, errand.delays, errand.parcels, errand.customer)
  minutes = total_minutes(errand.town, errand.delays, way)
  expect is_round(errand.town, way, errand.parcels, errand.customer)
  expect has_round_under(errand, [], 0, minutes + 1) and not has_round_under(errand, [], 0, minutes)
}

// Where a rider can be within 16 streets, with all three parcels dropped. Each has a bit.
fn ends_of_rounds(town: Town, parcels: [Int]) -> Set<Int> {
  var seen = Set<(Int, Int, Int)>(), ends = Set<Int>(), edge: List<(Int, Int, Int)> = [(-1, 0, 0)]
  for _ in 0..16 {
    for (last, corner, dropped) in replace(edit edge, []) {
      for (id, next) in turns(town, last, corner) {
        now = if parcels.find(id) is some(at) { dropped | (1 << at) } else { dropped }
        if seen.has((id, next, now)) { continue }
        seen.add((id, next, now))
        edge.push((id, next, now))
        if now == 7 { ends.add(next) }
      }
    }
  }

  ends
}

// This covers every day, since it tries all that a deal could choose.
test "any three streets have a legal round, to any corner that can be the customer's" {
  set_time_limit(120s)
  town = each(District.all).plan().town
  customers = across_town(town)
  for third in 0..town.streets.size {
    for second in 0..third {
      for first in 0..second {
        ends = ends_of_rounds(town, [first, second, third])
        expect customers.all(customer => ends.has(customer))
      }
    }
  }
}

test "some parcels would have no legal round, if the customer weren't across town" {
  (town, parcels, corner_a) = (District.heights.plan().town, [4, 10, 15], 1)
  expect not ends_of_rounds(town, parcels).has(corner_a)
  expect cheapest_round(town, [], parcels, corner_a, town.streets.map(_ => 1)) is none
}

// Little Wicket's day 1, after three laps of A, B and the depot, and then A.
const ten_streets: List<Int> = [0, 3, 1, 0, 3, 1, 0, 3, 1, 0]

test "a corner is too far if the parcels can't be dropped after it, though the customer is near" {
  town = District.wicket.plan().town
  expect steer(town, ten_streets, 2, [], 7) == ten_streets + [3]
  expect steer(town, ten_streets, 2, [3, 7, 6], 7) is none
}

test "of two ways to a corner that are as short, the one that leaves a round is taken" {
  town = District.wicket.plan().town
  expect steer(town, ten_streets, 5, [], 7) == ten_streets + [3, 6]
  expect steer(town, ten_streets, 5, [3, 7, 6], 7) == ten_streets + [5, 8]
}

test "picking a round's last corner but one takes a street back, and the last changes nothing" {
  expect steer(hamlet, [0, 1], 1, [5], 2) == [0]
  expect steer(hamlet, [0, 1], 2, [5], 2) == [0, 1]
}

test "the next corner is refused exactly when no round could be finished, until the way is one" {
  var rng = random.new(each(1..=6)), route = List<Int>(), corner = 0
  errand = any_errand(each(District.all), edit rng)
  loop {
    var open = List<(Int, Int)>()
    for (id, next) in turns(errand.town, route.last(), corner) {
      drawn = steer(errand.town, route, next, errand.parcels, errand.customer)
      if has_round_under(errand, route + [id], next, 999) {
        expect drawn == route + [id]
        open.push((id, next))
      } else {
        expect drawn is none
      }
    }

    if open.is_empty() { break }
    turn = open[rng.below(open.size)]
    route.push(turn.0)
    corner = turn.1
  }

  expect is_round(errand.town, route, errand.parcels, errand.customer)
}
