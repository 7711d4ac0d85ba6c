// Why the first walk to reach the goal is the cheapest.
part of wayfinding

// Whether a rider could follow the walk to its corner, at its cost. The cost leaves out `start`.
spec fn is_true_walk(walk: Walk, town: Town, costs: [Int], start: [Int]) -> Bool {
  require costs.size == town.streets.size

  reaches(town, walk.route, walk.corner)
    and (not start.is_empty() or walk.cost == walk.route.sum(id => costs[id]))
}

pub proof fn goes_on(town: Town, route: [Int], corner: Int, id: Int, next: Int) {
  require reaches(town, route, corner) and route.last() != id
  require 0 <= id < town.streets.size and leads(town.streets[id], corner, next)
  claim reaches(town, route + [id], next)

  prove every track: Track {
    if passes(town, route, track.corners) and track.corners[route.size] == corner {
      reaches(town, route + [id], next)
    }
  } by {
    follows(town, route + [id], Track { corners: track.corners + [next] })
  }
}

proof fn follows(town: Town, route: [Int], track: Track) {
  require passes(town, route, track.corners) and never_turns_back(route)
  claim reaches(town, route, track.corners[route.size])
}

// Whether one of the walks comes into `corner` by the street `last`, for no more than `cost`.
spec fn has_way(found: [Walk], last: Int?, corner: Int, cost: Int) -> Bool {
  any walk in found {
    walk.route.last() == last and walk.corner == corner and walk.cost <= cost
  }
}

// Whether such a walk has been carried on along street `id`, if a rider may take that next.
spec fn has_way_by(
  found: [Walk],
  town: Town,
  costs: [Int],
  last: Int?,
  corner: Int,
  cost: Int,
  id: Int,
) -> Bool {
  require 0 <= id < town.streets.size and costs.size == town.streets.size

  if last != id and town.streets[id].exit(corner) is some(next) {
    has_way(found, id, next, cost + costs[id])
  }
}

spec fn has_ways_on(
  found: [Walk],
  town: Town,
  costs: [Int],
  last: Int?,
  corner: Int,
  cost: Int,
) -> Bool {
  require costs.size == town.streets.size

  every id in 0..costs.size { has_way_by(found, town, costs, last, corner, cost, id) }
}

spec fn is_explored(walk: Walk, found: [Walk], town: Town, costs: [Int], goal: Int) -> Bool {
  require costs.size == town.streets.size

  walk.corner != goal and has_ways_on(found, town, costs, walk.route.last(), walk.corner, walk.cost)
}

proof fn ways_are_kept(before: [Walk], found: [Walk], town: Town, costs: [Int], goal: Int) {
  require costs.size == town.streets.size and before.all(walk => found.has(walk))
  claim every walk in before {
    if is_explored(walk, before, town, costs, goal) { is_explored(walk, found, town, costs, goal) }
  }
}

// Once each walk that costs less than `best` is explored, no way to the goal costs less.
proof fn nothing_is_cheaper(found: [Walk], town: Town, costs: [Int], goal: Int, best: Int) {
  require costs.size == town.streets.size and costs.all(cost => cost >= 0)
  require every walk in found {
    walk.cost >= best or is_explored(walk, found, town, costs, goal)
  }

  claim if has_way(found, none, depot, 0) {
    every other: List<Int> {
      if reaches(town, other, goal) { best <= other.sum(id => costs[id]) }
    }
  }

  if not has_way(found, none, depot, 0) { return }
  prove every other: List<Int> {
    every track: Track {
      if passes(town, other, track.corners)
          and never_turns_back(other)
          and track.corners[other.size] == goal {
        best <= other.sum(id => costs[id])
      }
    }
  } by {
    keeps_up(found, town, costs, goal, best, other, track.corners, other.size)
  }
}

// After any `n` streets of another route, it has either cost `best` already, or the search has got
// to the same place for no more.
proof fn keeps_up(
  found: [Walk],
  town: Town,
  costs: [Int],
  goal: Int,
  best: Int,
  other: [Int],
  corners: List<Int>,
  n: Int,
) {
  require costs.size == town.streets.size and costs.all(cost => cost >= 0)
  require every walk in found {
    walk.cost >= best or is_explored(walk, found, town, costs, goal)
  }

  require has_way(found, none, depot, 0)
  require passes(town, other, corners) and never_turns_back(other) and 0 <= n <= other.size

  spec spent = other[..n].sum(id => costs[id])
  claim best <= spent or has_way(found, other[..n].last(), corners[n], spent)

  if n > 0 {
    keeps_up(found, town, costs, goal, best, other, corners, n - 1)
  }
}
