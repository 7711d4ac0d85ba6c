import random
import ../atlas/district { District }
import ./finishing { is_finished }
import ./models { any_errand, has_round_under, turns }
import ./route { total_minutes }
import ./sample { hamlet }
import ./shift { across_town }
import ./town { Street }

test "a round rides each parcel's street in either direction, and ends at the customer" {
  expect is_finished(hamlet, [0, 1], [1, 0], 2) and is_finished(hamlet, [3, 1, 0, 3], [1, 0], 2)
  expect not is_finished(hamlet, [0, 5, 6], [1, 0], 2)
    and not is_finished(hamlet, [0, 1, 3], [1, 0], 2)
}

test "a quicker way with 17 streets isn't the quickest round, but one with 16 is" {
  (length, expected) = each((16, 16), (17, 2))
  var streets = List.filled_by(length, i => Street { name: "", from: i, to: i + 1, minutes: 1 })
  streets.push(Street { name: "Bypass", from: 1, to: length, minutes: 9 })
  town = Town { corner_count: length + 1, streets }
  expect quickest_round(town, List.filled(length, 0) + [9], [0], length).size == expected
}

test "the quickest round is legal, and no other beats it" {
  var rng = random.new(each(1..=20))
  errand = any_errand(each(District.all), edit rng)
  way = quickest_round(errand.town, errand.delays, errand.parcels, errand.customer)
  minutes = total_minutes(errand.town, errand.delays, way)
  expect is_finished(errand.town, way, errand.parcels, errand.customer)
  expect has_round_under(errand, [], 0, minutes + 1) and not has_round_under(errand, [], 0, minutes)
}

// Where a rider can be within 16 streets, with all three parcels dropped. Each has a bit.
fn ends_of_rounds(town: Town, parcels: [Int]) -> Set<Int> {
  var seen = Set<(Int, Int, Int)>(), ends = Set<Int>(), edge: List<(Int, Int, Int)> = [(-1, 0, 0)]
  for _ in 0..16 {
    for (last, corner, dropped) in replace(edit edge, []) {
      for (id, next) in turns(town, last, corner) {
        now = if parcels.find(id) is some(at) { dropped | (1 << at) } else { dropped }
        if seen.has((id, next, now)) { continue }
        seen.add((id, next, now))
        edge.push((id, next, now))
        if now == 7 { ends.add(next) }
      }
    }
  }

  ends
}

// This covers every day, since it tries all that a deal could choose.
test "any three streets have a legal round, to any corner that can be the customer's" {
  set_time_limit(120s)
  town = each(District.all).plan().town
  customers = across_town(town)
  for third in 0..town.streets.size {
    for second in 0..third {
      for first in 0..second {
        ends = ends_of_rounds(town, [first, second, third])
        expect customers.all(customer => ends.has(customer))
      }
    }
  }
}

test "some parcels would have no legal round, if the customer weren't across town" {
  (town, parcels, corner_a) = (District.heights.plan().town, [4, 10, 15], 1)
  expect not ends_of_rounds(town, parcels).has(corner_a)
  expect cheapest_way(town, [], parcels, corner_a, town.streets.map(_ => 1)) is none
}
