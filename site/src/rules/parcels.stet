// Which streets have a parcel to drop on the full round.
import ./town { Town }

// Whether the street is jammed, and none is worse unless it has a parcel.
pub spec fn is_worst_jam(street: Int, delays: [Int], parcels: [Int]) -> Bool {
  0 <= street < delays.size
    and delays[street] > 0
    and every other, delay in delays { parcels.has(other) or delay <= delays[street] }
}

// The two worst jams and one clear street, in the order of their names.
pub fn choose_parcels(town: Town, delays: [Int], day: Int) -> List<Int> {
  require delays.size == town.streets.size and day >= 1
  require delays.count(delay => delay > 0) >= 2 and delays.has(0)
  claim result.size == 3 and result.all(street => 0 <= street < delays.size)
  claim any street in result { delays[street] == 0 }
  claim any one in result {
    any other in result {
      one != other and is_worst_jam(one, delays, result) and is_worst_jam(other, delays, result)
    }
  }

  by_name = List.filled_by(delays.size, id => id).sorted_by(id => town.streets[id].name[..])

  // The sort is stable, so jams that tie stay in the order of their names.
  jams = by_name.filter(id => delays[id] > 0).sorted_by(id => -delays[id])
  clear = by_name.filter(id => delays[id] == 0)
  chosen = [jams[0], jams[1], clear[(day - 1) % clear.size]]
  parcels = chosen.sorted_by(id => town.streets[id].name[..])
  prove every id, delay in delays { delay <= 0 or jams.has(id) }
  prove by_name.all_distinct(id => id)
  prove jams.all_distinct(id => id)
  prove is_worst_jam(jams[0], delays, parcels) and is_worst_jam(jams[1], delays, parcels)
  parcels
}

// Whether the route reaches the first stop no later than the second, or else reaches neither, and
// the first is listed first.
pub spec fn comes_before(first: Int, second: Int, route: [Int], parcels: [Int]) -> Bool {
  require 0 <= first < parcels.size and 0 <= second < parcels.size

  match (route.find(parcels[first]), route.find(parcels[second])) {
    (some(one), some(other)) => one <= other
    (some(_), none) => true
    (none, some(_)) => false
    (none, none) => first <= second
  }
}

// A round's stops are numbered as the parcels are listed, and then the customer. This puts those
// numbers in the order that the route reaches them, then any that it doesn't, and the customer
// last.
pub fn order_stops(route: [Int], parcels: [Int]) -> List<Int> {
  claim result.size == parcels.size + 1 and result[parcels.size] == parcels.size
  claim result[..parcels.size].all(stop => 0 <= stop < parcels.size)
  claim every i in 1..parcels.size { comes_before(result[i - 1], result[i], route, parcels) }

  // No parcel is left without a place.
  claim every stop in 0..parcels.size { result.has(stop) }

  stops = List.filled_by(parcels.size, stop => stop)
  stops.sorted_by(stop => route.find(parcels[stop]) else (route.size + stop)) + [parcels.size]
}
