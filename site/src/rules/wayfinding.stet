// Finding legal ways through a town, for the player's pen and for the old hand's.
import ./route { corners_of, max_streets }
import ./town { Town }

type Walk { route: List<Int>, corner: Int, cost: Int }

pub fn end_of(town: Town, route: [Int]) -> Int {
  corners = corners_of(town, route) else panic("only a legal route has an end")
  corners[route.size]
}

// Goes on from `route` to `goal` by the streets whose `costs` add up to the least. This is
// Dijkstra's search. A rider can't turn straight back, so each way into a corner is its own place.
pub fn cheapest(town: Town, route: [Int], goal: Int, costs: [Int]) -> List<Int>? {
  var walks = Heap<Walk>(), settled = Set<(Int?, Int)>()
  walks.push(Walk { route, corner: end_of(town, route), cost: 0 }, is_cheaper)
  loop {
    walk = try walks.pop(is_cheaper)
    if walk.corner == goal { return walk.route }
    last = walk.route.last()
    if settled.has((last, walk.corner)) { continue }
    settled.add((last, walk.corner))
    for id, street in town.streets {
      corner = street.exit(walk.corner) else continue
      if last == id { continue }
      walks.push(Walk { route: walk.route + [id], corner, cost: walk.cost + costs[id] }, is_cheaper)
    }
  }
}

fn is_cheaper(a: Walk, b: Walk) -> Bool { a.cost < b.cost }

// Goes on from `route` to `goal` by the fewest streets.
pub fn most_direct(town: Town, route: [Int], goal: Int) -> List<Int>? {
  cheapest(town, route, goal, town.streets.map(_ => 1))
}

// What picking a corner does to a route that's being drawn. The corner that the rider has just left
// takes that street back. It's none if the rider would have too few streets left to reach `finish`.
pub fn steer(town: Town, route: [Int], corner: Int, finish: Int) -> List<Int>? {
  if not route.is_empty() and end_of(town, route[..route.size - 1]) == corner {
    return route[..route.size - 1]
  }

  longer = try most_direct(town, route, corner)
  finished = try most_direct(town, longer, finish)
  if finished.size <= max_streets { longer } else { none }
}
