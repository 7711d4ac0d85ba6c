import random
import ../atlas/district { District }
import ./models { ramble }
import ./route { is_round_trip }
import ./sample { hamlet }

type HamletCorner = Int where 0 <= it < 5

test "the cheapest way goes round an expensive street" {
  expect cheapest(hamlet, [], 2, [1, 2, 3, 4, 5, 6, 7]) == [0, 1]
  expect cheapest(hamlet, [], 2, [1, 9, 3, 4, 5, 6, 7]) == [3]
}

test "the way home obeys the one-way street, and doesn't turn back" {
  expect most_direct(hamlet, [0], 0) == [0, 1, 3]
  expect most_direct(hamlet, [2], 0) is none
}

test "picking the last corner but one takes a street back, and the last changes nothing" {
  expect steer(hamlet, [0, 1], 1, 0) == [0]
  expect steer(hamlet, [0, 1], 2, 0) == [0, 1]
}

test "a corner is refused if the rider couldn't get home from it" {
  twelve = [0, 1, 3, 0, 1, 3, 0, 1, 3, 0, 1, 3]
  expect steer(hamlet, twelve, 4, 0)?.size == 14
  expect steer(hamlet, twelve + [0, 1, 3], 1, 0) is none
}

test "whatever corners are picked, the route can be finished" (corners: List<HamletCorner>) {
  var route = List<Int>()
  for corner in corners { route = steer(hamlet, route, corner, 0) else continue }
  expect route.is_empty() or is_round_trip(hamlet, most_direct(hamlet, route, 0) else [])
}

test "any legal round trip can be drawn by picking its corners" (district: District, seed: u32) {
  town = district.plan().town
  var rng = random.new(seed), route = List<Int>()
  for (street, corner) in ramble(town, edit rng) {
    expect steer(town, route, corner, 0) == route + [street]
    route.push(street)
  }
}
