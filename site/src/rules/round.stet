// A round is a delivery that also rides each street that has a parcel.
import ./route {
  Track, corners_of, is_legal, is_trip_to, leads, max_streets, never_turns_back, passes, reaches,
}
import ./town { Town }
import ./wayfinding { goes_on }

part proofs/round

// What "a legal round" means in every claim.
pub spec fn is_legal_round(town: Town, route: [Int], parcels: [Int], customer: Int) -> Bool {
  is_legal(town, route, customer) and every street in parcels { route.has(street) }
}

pub spec fn begins_with(way: [Int], route: [Int]) -> Bool {
  route.size <= way.size and way[..route.size] == route
}

pub fn is_round(town: Town, route: [Int], parcels: [Int], customer: Int) -> Bool {
  claim result == is_legal_round(town, route, parcels, customer)

  is_trip_to(town, route, customer) and parcels_left(route, parcels).is_empty()
}

// The parcels that the route doesn't drop.
pub fn parcels_left(route: [Int], parcels: [Int]) -> List<Int> {
  parcels.filter(street => not route.has(street))
}

// Whether some legal round takes these minutes, and none takes fewer.
pub spec fn is_least_round_time(
  town: Town,
  delays: [Int],
  parcels: [Int],
  customer: Int,
  minutes: Int,
) -> Bool {
  require delays.size == town.streets.size

  is_possible = any way: List<Int> {
    is_legal_round(town, way, parcels, customer)
      and way.sum(id => town.streets[id].minutes + delays[id]) == minutes
  }

  is_possible and every way: List<Int> {
    if is_legal_round(town, way, parcels, customer) {
      way.sum(id => town.streets[id].minutes + delays[id]) >= minutes
    }
  }
}

pub fn quickest_round(town: Town, delays: [Int], parcels: [Int], customer: Int) -> List<Int> {
  require delays.size == town.streets.size and delays.all(delay => delay >= 0)
  claim is_legal_round(town, result, parcels, customer)
  claim is_least_round_time(
    town,
    delays,
    parcels,
    customer,
    result.sum(id => town.streets[id].minutes + delays[id]),
  )

  costs = List.filled_by(delays.size, street => town.streets[street].minutes + delays[street])
  cheapest_round(town, [], parcels, customer, costs) else panic("every day has a legal round")
}

// Whether some legal round begins with the route.
pub fn can_finish_round(town: Town, route: [Int], parcels: [Int], customer: Int) -> Bool {
  claim result == any way: List<Int> {
    is_legal_round(town, way, parcels, customer) and begins_with(way, route)
  }

  cheapest_round(town, route, parcels, customer, town.streets.map(_ => 1)) is not none
}

// All that decides where a rider can go on to, and what they still have to do.
data Place { last: Int?, corner: Int, parcels: List<Int> }

data Walk { route: List<Int>, cost: Int }

// Of the legal rounds that begin with `route`, one whose `costs` add up to the least. A cheaper way
// may have too many streets, so this goes on by one street at a time, and not by cost.
fn cheapest_round(
  town: Town,
  route: [Int],
  parcels: [Int],
  customer: Int,
  costs: [Int],
) -> List<Int>? {
  require costs.size == town.streets.size and costs.all(cost => cost >= 0)
  claim if result is some(way) {
    is_legal_round(town, way, parcels, customer) and begins_with(way, route)
  }

  claim every other: List<Int> {
    if is_legal_round(town, other, parcels, customer) and begins_with(other, route) {
      result is some(way) and way.sum(id => costs[id]) <= other.sum(id => costs[id])
    }
  }

  // If any round begins with the route, then a rider can follow that too.
  prove every other: List<Int> {
    every track: Track {
      if is_rival(other, track.corners, town, route, parcels, customer) {
        passes(town, route, track.corners[..route.size + 1]) and never_turns_back(route)
      }
    }
  }

  corners = try corners_of(town, route)
  start = Place {
    last: route.last(),
    corner: corners[route.size],
    parcels: parcels_left(route, parcels),
  }

  var walks = Map<Place, Walk>(), best: Walk? = none
  walks[start] = Walk { route, cost: route.sum(id => costs[id]) }
  prove keeps_up(walks, route, start.corner, parcels, costs)
  for size in route.size..max_streets + 1 {
    invariant are_true_walks(walks, town, route, parcels, costs, size)
    invariant if best is some(known) {
      is_legal_round(town, known.route, parcels, customer)
        and begins_with(known.route, route)
        and known.cost == cost_of(known.route, costs)
    }

    invariant every other: List<Int> {
      every track: Track {
        if is_rival(other, track.corners, town, route, parcels, customer) {
          is_matched(other, track.corners, walks, best, parcels, costs, size)
        }
      }
    }

    spec before = walks
    if size > 0 { best = cheapest_finished(walks, customer, best) }
    walks.retain((_, walk) => not is_beaten(walk.cost, best))
    longer = ride_on(town, walks, costs)
    proof walks_stay_true(walks, longer, town, route, parcels, costs, size)
    prove every other: List<Int> {
      every track: Track {
        if is_rival(other, track.corners, town, route, parcels, customer) {
          is_matched(other, track.corners, longer, best, parcels, costs, size + 1)
        }
      }
    } by {
      stays_matched(
        other, track.corners, town, route, parcels, customer, costs, size, before, longer, best,
      )
    }

    walks = longer
  }

  best?.route
}

fn is_beaten(cost: Int, best: Walk?) -> Bool { best is some(known) and known.cost <= cost }

// The cheapest of `best` and the walks that have finished.
fn cheapest_finished(walks: Map<Place, Walk>, customer: Int, take best: Walk?) -> Walk? {
  claim result == old best
    or any place, walk in walks { place.is_finish(customer) and result == walk }
  claim if old best is some(known) { is_beaten(known.cost, result) }
  claim every place, walk in walks {
    if place.is_finish(customer) { is_beaten(walk.cost, result) }
  }

  for place, walk in walks {
    if place.is_finish(customer) and not is_beaten(walk.cost, best) { best = walk }
  }

  best
}

// The cheapest walk to each place that's one street on from these.
fn ride_on(town: Town, walks: Map<Place, Walk>, costs: [Int]) -> Map<Place, Walk> {
  require costs.size == town.streets.size
  claim every next, walk in result { is_ridden_on(walk, next, town, walks, costs) }
  claim every place, walk in walks { has_steps(result, town, costs, place, walk.cost) }

  var longer = Map<Place, Walk>()
  for place, walk in walks {
    invariant every from, known in walks {
      _rest.has(from) or has_steps(longer, town, costs, from, known.cost)
    }

    spec before = longer
    for id in 0..costs.size {
      invariant every to, known in before { longer.get(to) is some(now) and now.cost <= known.cost }
      invariant every done in 0..id { has_step(longer, town, costs, place, walk.cost, done) }

      next = place.after(town, id) else continue
      cost = walk.cost + costs[id]
      if longer.get(next) is some(known) and known.cost <= cost { continue }
      longer[next] = Walk { route: walk.route + [id], cost }
    }
  }

  longer
}

// It's none if the rider can't take that street next.
fn Place.after(self, town: Town, id: Int) -> Place? {
  require 0 <= id < town.streets.size
  claim if result is some(next) { is_step(town, self, id, next) }

  corner = try town.streets[id].exit(@corner)
  if @last == id { return none }
  Place { last: id, corner, parcels: @parcels.filter(street => street != id) }
}

fn Place.is_finish(self, customer: Int) -> Bool { @corner == customer and @parcels.is_empty() }
