// Why no legal way is missed, though only one walk to each place is kept.
part of finishing

spec fn cost_of(route: [Int], costs: [Int]) -> Int {
  require route.all(id => 0 <= id < costs.size)

  route.sum(id => costs[id])
}

// Whether a rider who follows the walk comes to that place, at that cost.
spec fn is_true_walk(walk: Walk, place: Place, town: Town, parcels: [Int], costs: [Int]) -> Bool {
  reaches(town, walk.route, place.corner)
    and place.last == walk.route.last()
    and parcels.all(street => walk.route.has(street) or place.parcels.has(street))
    and walk.route.all(id => 0 <= id < costs.size)
    and walk.cost == cost_of(walk.route, costs)
}

// Whether each is a true walk of `size` streets, which begins with `route`.
spec fn are_true_walks(
  walks: Map<Place, Walk>,
  town: Town,
  route: [Int],
  parcels: [Int],
  costs: [Int],
  size: Int,
) -> Bool {
  every place, walk in walks {
    is_true_walk(walk, place, town, parcels, costs)
      and walk.route.size == size
      and begins_with(walk.route, route)
  }
}

// Whether street `id` takes a rider from `place` to `next`.
spec fn is_step(town: Town, place: Place, id: Int, next: Place) -> Bool {
  0 <= id < town.streets.size
    and place.last != id
    and leads(town.streets[id], place.corner, next.corner)
    and next.last == id
    and next.parcels == place.parcels.filter(street => street != id)
}

// Whether `longer`, which comes to `next`, is one of the walks with one more street.
spec fn is_ridden_on(
  longer: Walk,
  next: Place,
  town: Town,
  walks: Map<Place, Walk>,
  costs: [Int],
) -> Bool {
  next.last is some(id) and 0 <= id < costs.size and any place, walk in walks {
    is_step(town, place, id, next)
      and longer.route == walk.route + [id]
      and longer.cost == walk.cost + costs[id]
  }
}

// Whether one of `longer` has gone on from the place by street `id`, if a rider may.
spec fn has_step(
  longer: Map<Place, Walk>,
  town: Town,
  costs: [Int],
  place: Place,
  cost: Int,
  id: Int,
) -> Bool {
  require 0 <= id < town.streets.size and costs.size == town.streets.size

  if place.last != id and town.streets[id].exit(place.corner) is not none {
    any next, walk in longer {
      is_step(town, place, id, next) and walk.cost <= cost + costs[id]
    }
  }
}

spec fn has_steps(
  longer: Map<Place, Walk>,
  town: Town,
  costs: [Int],
  place: Place,
  cost: Int,
) -> Bool {
  require costs.size == town.streets.size

  every id in 0..costs.size { has_step(longer, town, costs, place, cost, id) }
}

proof fn walks_stay_true(
  walks: Map<Place, Walk>,
  longer: Map<Place, Walk>,
  town: Town,
  route: [Int],
  parcels: [Int],
  costs: [Int],
  size: Int,
) {
  require are_true_walks(walks, town, route, parcels, costs, size)
  require every next, walk in longer { is_ridden_on(walk, next, town, walks, costs) }
  claim are_true_walks(longer, town, route, parcels, costs, size + 1)

  prove every next, further in longer {
    is_true_walk(further, next, town, parcels, costs)
      and further.route.size == size + 1
      and begins_with(further.route, route)
  } by {
    prove every place, walk in walks {
      if next.last is some(id) and is_step(town, place, id, next) {
        reaches(town, walk.route + [id], next.corner)
      }
    } by {
      if next.last is some(id) { goes_on(town, walk.route, place.corner, id, next.corner) }
    }
  }
}

// Whether one of the walks is as well placed as `way`, which ends at `corner`, and costs no more.
spec fn keeps_up(
  walks: Map<Place, Walk>,
  way: [Int],
  corner: Int,
  parcels: [Int],
  costs: [Int],
) -> Bool {
  way.all(id => 0 <= id < costs.size)
    and any place, walk in walks { is_as_good(walk, place, way, corner, parcels, costs) }
}

spec fn is_as_good(
  walk: Walk,
  place: Place,
  way: [Int],
  corner: Int,
  parcels: [Int],
  costs: [Int],
) -> Bool {
  require way.all(id => 0 <= id < costs.size)

  place.corner == corner
    and place.last == way.last()
    and place.parcels.all(street => parcels.has(street) and not way.has(street))
    and walk.cost <= cost_of(way, costs)
}

// Whether `other` is a legal way that begins with `route`, and passes these corners.
spec fn is_rival(
  other: [Int],
  corners: [Int],
  town: Town,
  route: [Int],
  parcels: [Int],
  finish: Int,
) -> Bool {
  passes(town, other, corners)
    and never_turns_back(other)
    and corners[other.size] == finish
    and 1 <= other.size <= 16
    and parcels.all(street => other.has(street))
    and begins_with(other, route)
}

// Whether `other` is no cheaper than `best`, or the search keeps up with its first `size` streets.
spec fn is_matched(
  other: [Int],
  corners: [Int],
  walks: Map<Place, Walk>,
  best: Walk?,
  parcels: [Int],
  costs: [Int],
  size: Int,
) -> Bool {
  other.all(id => 0 <= id < costs.size)
    and corners.size == other.size + 1
    and ((best is some(known) and known.cost <= cost_of(other, costs))
      or (0 <= size <= other.size
        and keeps_up(walks, other[..size], corners[size], parcels, costs)))
}

// A rival that's matched after `size` streets still is after one more.
proof fn stays_matched(
  other: [Int],
  corners: [Int],
  town: Town,
  route: [Int],
  parcels: [Int],
  finish: Int,
  costs: [Int],
  size: Int,
  walks: Map<Place, Walk>,
  longer: Map<Place, Walk>,
  best: Walk?,
) {
  require costs.size == town.streets.size and costs.all(cost => cost >= 0)
  require is_rival(other, corners, town, route, parcels, finish)
  require is_matched(other, corners, walks, best, parcels, costs, size)
  require every place, walk in walks {
    is_beaten(walk.cost, best)
      or ((size == 0 or not place.is_finish(finish))
        and has_steps(longer, town, costs, place, walk.cost))
  }

  claim is_matched(other, corners, longer, best, parcels, costs, size + 1)

  if best is some(known) and known.cost <= cost_of(other, costs) { return }
  prove cost_of(other[..size], costs) <= cost_of(other, costs)
  prove every place, walk in walks {
    if is_as_good(walk, place, other[..size], corners[size], parcels, costs) {
      size < other.size and keeps_up(longer, other[..size + 1], corners[size + 1], parcels, costs)
    }
  } by {
    // The walk isn't beaten, so it hasn't finished, and the rival must have another street.
    prove size < other.size
    prove has_step(longer, town, costs, place, walk.cost, other[size])
  }
}
