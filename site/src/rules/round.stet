// A round is a delivery that also rides each street that has a parcel.
import ./route { corners_of, is_legal, is_trip_to, max_streets }
import ./town { Town }
import ./wayfinding { end_of, has_just_left, most_direct }

// What "a legal round" means in every claim.
pub spec fn is_legal_round(town: Town, route: [Int], parcels: [Int], customer: Int) -> Bool {
  is_legal(town, route, customer) and every street in parcels { route.has(street) }
}

pub fn is_round(town: Town, route: [Int], parcels: [Int], customer: Int) -> Bool {
  claim result == is_legal_round(town, route, parcels, customer)

  is_trip_to(town, route, customer) and parcels_left(route, parcels).is_empty()
}

// The parcels that the route doesn't drop.
pub fn parcels_left(route: [Int], parcels: [Int]) -> List<Int> {
  parcels.filter(street => not route.has(street))
}

pub fn quickest_round(town: Town, delays: [Int], parcels: [Int], customer: Int) -> List<Int> {
  require delays.size == town.streets.size and delays.all(delay => delay >= 0)

  costs = List.filled_by(delays.size, street => town.streets[street].minutes + delays[street])
  cheapest_round(town, [], parcels, customer, costs) else panic("every day has a legal round")
}

// What picking a corner does to a round that's being drawn. As with any route, it takes a street
// back, or else goes there by the fewest streets. It's none if no round could then be finished.
pub fn steer_round(
  town: Town,
  route: [Int],
  corner: Int,
  parcels: [Int],
  customer: Int,
) -> List<Int>? {
  if has_just_left(town, route, corner) { return route[..route.size - 1] }
  usual = try most_direct(town, route, corner)
  if can_finish_round(town, usual, parcels, customer) { return usual }

  // Another way that's just as short may drop a parcel, or leave the rider facing the right way.
  ways_on(town, route, usual.size).first_where(way => {
    is_trip_to(town, way, corner) and can_finish_round(town, way, parcels, customer)
  })
}

// Every way to go on from `route` until it has `size` streets.
fn ways_on(town: Town, route: [Int], size: Int) -> List<List<Int>> {
  if route.size >= size { return [route] }
  corner = end_of(town, route)
  var ways = List<List<Int>>()
  for id, street in town.streets {
    if street.exit(corner) is none or route.last() == id { continue }
    ways += ways_on(town, route + [id], size)
  }

  ways
}

// Whether some legal round begins with the route.
pub fn can_finish_round(town: Town, route: [Int], parcels: [Int], customer: Int) -> Bool {
  cheapest_round(town, route, parcels, customer, town.streets.map(_ => 1)) is not none
}

// All that decides where a rider can go on to, and what they still have to do.
data Place { last: Int?, corner: Int, parcels: List<Int> }

data Walk { route: List<Int>, cost: Int }

// Of the legal rounds that begin with `route`, one whose `costs` add up to the least. A cheaper way
// may have too many streets, so this goes on by one street at a time, and not by cost.
fn cheapest_round(
  town: Town,
  route: [Int],
  parcels: [Int],
  customer: Int,
  costs: [Int],
) -> List<Int>? {
  require costs.size == town.streets.size and costs.all(cost => cost >= 0)

  corners = try corners_of(town, route)
  start = Place {
    last: route.last(),
    corner: corners[route.size],
    parcels: parcels_left(route, parcels),
  }

  var walks = Map<Place, Walk>(), best: Walk? = none
  walks[start] = Walk { route, cost: route.sum(id => costs[id]) }
  for size in route.size..max_streets + 1 {
    if size > 0 { best = cheapest_finished(walks, customer, best) }
    walks.retain((_, walk) => not is_beaten(walk.cost, best))
    walks = ride_on(town, walks, costs)
  }

  best?.route
}

fn is_beaten(cost: Int, best: Walk?) -> Bool { best is some(known) and known.cost <= cost }

// The cheapest of `best` and the walks that are at the customer, with no parcel left.
fn cheapest_finished(walks: Map<Place, Walk>, customer: Int, take best: Walk?) -> Walk? {
  for place, walk in walks {
    is_finished = place.corner == customer and place.parcels.is_empty()
    if is_finished and not is_beaten(walk.cost, best) { best = walk }
  }

  best
}

// The cheapest walk to each place that's one street on from these.
fn ride_on(town: Town, walks: Map<Place, Walk>, costs: [Int]) -> Map<Place, Walk> {
  require costs.size == town.streets.size

  var longer = Map<Place, Walk>()
  for place, walk in walks {
    for id in 0..costs.size {
      next = place.after(town, id) else continue
      cost = walk.cost + costs[id]
      if longer.get(next) is some(known) and known.cost <= cost { continue }
      longer[next] = Walk { route: walk.route + [id], cost }
    }
  }

  longer
}

// It's none if the rider can't take that street next.
fn Place.after(self, town: Town, id: Int) -> Place? {
  require 0 <= id < town.streets.size

  corner = try town.streets[id].exit(@corner)
  if @last == id { return none }
  Place { last: id, corner, parcels: @parcels.filter(street => street != id) }
}
