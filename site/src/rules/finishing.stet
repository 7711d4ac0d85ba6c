// Whether a route is finished, and how it could be. This serves every kind of route, since each has
// to ride any streets that have `parcels`, and end at `finish`. Only the full round has parcels.
import ./route {
  Track, corners_of, is_legal, is_trip_to, leads, max_streets, never_turns_back, passes, reaches,
}
import ./town { Town }
import ./wayfinding { goes_on }

part proofs/finishing

// What "a legal way" means here, and what "a legal round" means in every claim.
pub spec fn is_legal_with_parcels(town: Town, route: [Int], parcels: [Int], finish: Int) -> Bool {
  is_legal(town, route, finish) and every street in parcels { route.has(street) }
}

pub spec fn begins_with(way: [Int], route: [Int]) -> Bool {
  route.size <= way.size and way[..route.size] == route
}

pub fn is_finished(town: Town, route: [Int], parcels: [Int], finish: Int) -> Bool {
  claim result == is_legal_with_parcels(town, route, parcels, finish)

  is_trip_to(town, route, finish) and parcels_left(route, parcels).is_empty()
}

// The parcels that the route doesn't drop.
pub fn parcels_left(route: [Int], parcels: [Int]) -> List<Int> {
  parcels.filter(street => not route.has(street))
}

// Whether some legal way begins with the route.
pub fn can_be_finished(town: Town, route: [Int], parcels: [Int], finish: Int) -> Bool {
  claim result == any way: List<Int> {
    is_legal_with_parcels(town, way, parcels, finish) and begins_with(way, route)
  }

  cheapest_way(town, route, parcels, finish, town.streets.map(_ => 1)) is not none
}

// All that decides where a rider can go on to, and what they still have to do.
data Place { last: Int?, corner: Int, parcels: List<Int> }

data Walk { route: List<Int>, cost: Int }

// Of the legal ways that begin with `route`, one whose `costs` add up to the least. A cheaper way
// may have too many streets, so this goes on by one street at a time, and not by cost.
pub fn cheapest_way(
  town: Town,
  route: [Int],
  parcels: [Int],
  finish: Int,
  costs: [Int],
) -> List<Int>? {
  require costs.size == town.streets.size and costs.all(cost => cost >= 0)
  claim if result is some(way) {
    is_legal_with_parcels(town, way, parcels, finish) and begins_with(way, route)
  }

  claim every other: List<Int> {
    if is_legal_with_parcels(town, other, parcels, finish) and begins_with(other, route) {
      result is some(way) and way.sum(id => costs[id]) <= other.sum(id => costs[id])
    }
  }

  // If any legal way begins with the route, then a rider can follow that too.
  prove every other: List<Int> {
    every track: Track {
      if is_rival(other, track.corners, town, route, parcels, finish) {
        passes(town, route, track.corners[..route.size + 1]) and never_turns_back(route)
      }
    }
  }

  corners = try corners_of(town, route)
  start = Place {
    last: route.last(),
    corner: corners[route.size],
    parcels: parcels_left(route, parcels),
  }

  var walks = Map<Place, Walk>(), best: Walk? = none
  walks[start] = Walk { route, cost: route.sum(id => costs[id]) }
  prove keeps_up(walks, route, start.corner, parcels, costs)
  for size in route.size..max_streets + 1 {
    invariant are_true_walks(walks, town, route, parcels, costs, size)
    invariant if best is some(known) {
      is_legal_with_parcels(town, known.route, parcels, finish)
        and begins_with(known.route, route)
        and known.cost == cost_of(known.route, costs)
    }

    invariant every other: List<Int> {
      every track: Track {
        if is_rival(other, track.corners, town, route, parcels, finish) {
          is_matched(other, track.corners, walks, best, parcels, costs, size)
        }
      }
    }

    spec before = walks
    if size > 0 { best = cheapest_finished(walks, finish, best) }
    walks.retain((_, walk) => not is_beaten(walk.cost, best))
    longer = ride_on(town, walks, costs)
    proof walks_stay_true(walks, longer, town, route, parcels, costs, size)
    prove every other: List<Int> {
      every track: Track {
        if is_rival(other, track.corners, town, route, parcels, finish) {
          is_matched(other, track.corners, longer, best, parcels, costs, size + 1)
        }
      }
    } by {
      stays_matched(
        other, track.corners, town, route, parcels, finish, costs, size, before, longer, best,
      )
    }

    walks = longer
  }

  best?.route
}

fn is_beaten(cost: Int, best: Walk?) -> Bool { best is some(known) and known.cost <= cost }

// The cheapest of `best` and the walks that have finished.
fn cheapest_finished(walks: Map<Place, Walk>, finish: Int, take best: Walk?) -> Walk? {
  claim result == old best
    or any place, walk in walks { place.is_finish(finish) and result == walk }
  claim if old best is some(known) { is_beaten(known.cost, result) }
  claim every place, walk in walks {
    if place.is_finish(finish) { is_beaten(walk.cost, result) }
  }

  for place, walk in walks {
    if place.is_finish(finish) and not is_beaten(walk.cost, best) { best = walk }
  }

  best
}

// The cheapest walk to each place that's one street on from these.
fn ride_on(town: Town, walks: Map<Place, Walk>, costs: [Int]) -> Map<Place, Walk> {
  require costs.size == town.streets.size
  claim every next, walk in result { is_ridden_on(walk, next, town, walks, costs) }
  claim every place, walk in walks { has_steps(result, town, costs, place, walk.cost) }

  var longer = Map<Place, Walk>()
  for place, walk in walks {
    invariant every from, known in walks {
      _rest.has(from) or has_steps(longer, town, costs, from, known.cost)
    }

    spec before = longer
    for id in 0..costs.size {
      invariant every to, known in before { longer.get(to) is some(now) and now.cost <= known.cost }
      invariant every done in 0..id { has_step(longer, town, costs, place, walk.cost, done) }

      next = place.after(town, id) else continue
      cost = walk.cost + costs[id]
      if longer.get(next) is some(known) and known.cost <= cost { continue }
      longer[next] = Walk { route: walk.route + [id], cost }
    }
  }

  longer
}

// It's none if the rider can't take that street next.
fn Place.after(self, town: Town, id: Int) -> Place? {
  require 0 <= id < town.streets.size
  claim if result is some(next) { is_step(town, self, id, next) }

  corner = try town.streets[id].exit(@corner)
  if @last == id { return none }
  Place { last: id, corner, parcels: @parcels.filter(street => street != id) }
}

fn Place.is_finish(self, finish: Int) -> Bool { @corner == finish and @parcels.is_empty() }
