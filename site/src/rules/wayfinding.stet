// Finding legal ways through a town, for the player's pen and for the old hand's.
import ./route { Track, corners_of, leads, never_turns_back, passes, reaches }
import ./town { Town, depot }

part proofs/wayfinding

type Walk { route: List<Int>, corner: Int, cost: Int }

pub fn end_of(town: Town, route: [Int]) -> Int {
  corners = corners_of(town, route) else panic("only a legal route has an end")
  corners[route.size]
}

// Goes on from `route` to `goal` by the streets whose `costs` add up to the least. This is
// Dijkstra's search. A rider can't turn straight back, so each way into a corner is its own place.
pub fn cheapest(town: Town, route: [Int], goal: Int, costs: [Int]) -> List<Int>? {
  require costs.size == town.streets.size and costs.all(cost => cost >= 0)
  claim if result is some(way) { reaches(town, way, goal) }

  // From the depot, no other way to the goal costs less.
  claim if route.is_empty() and result is some(way) {
    every other: List<Int> {
      if reaches(town, other, goal) { way.sum(id => costs[id]) <= other.sum(id => costs[id]) }
    }
  }

  var walks = Heap<Walk>(), settled = Set<(Int?, Int)>()
  walks.push(Walk { route, corner: end_of(town, route), cost: 0 }, is_cheaper)

  // Every walk that has been queued, and the cost of the last that was taken from the queue.
  spec var found = walks.items()
  spec var floor = 0
  loop {
    invariant is_heap(walks.items(), is_cheaper)
    invariant every queued in walks.items() {
      queued.cost >= floor and is_true_walk(queued, town, costs, route)
    }

    invariant if route.is_empty() { has_way(found, none, depot, 0) }
    invariant every place in settled {
      place.1 != goal and has_ways_on(found, town, costs, place.0, place.1, floor)
    }

    invariant every known in found {
      walks.items().has(known) or is_explored(known, found, town, costs, goal)
    }

    spec queue = walks.items()
    walk = try walks.pop(is_cheaper)
    prove every queued in queue { queued.cost >= walk.cost }
    prove every queued in queue { queued == walk or walks.items().has(queued) }
    if walk.corner == goal {
      proof nothing_is_cheaper(found, town, costs, goal, walk.cost)
      return walk.route
    }

    spec floor = walk.cost
    last = walk.route.last()
    if settled.has((last, walk.corner)) { continue }
    settled.add((last, walk.corner))
    spec before = found
    spec waiting = walks.items()
    for id, street in town.streets {
      invariant is_heap(walks.items(), is_cheaper)
      invariant every queued in walks.items() {
        queued.cost >= floor and is_true_walk(queued, town, costs, route)
      }

      invariant every known in before { found.has(known) }
      invariant every queued in waiting { walks.items().has(queued) }
      invariant every known in found { before.has(known) or walks.items().has(known) }
      invariant every done in 0..id {
        has_way_by(found, town, costs, last, walk.corner, walk.cost, done)
      }

      corner = street.exit(walk.corner) else continue
      if last == id { continue }
      longer = Walk { route: walk.route + [id], corner, cost: walk.cost + costs[id] }
      proof goes_on(town, walk.route, walk.corner, id, corner)
      spec found = found + [longer]
      walks.push(longer, is_cheaper)
    }

    // This walk is now explored, and so is each that was before.
    prove is_explored(walk, found, town, costs, goal)
    proof ways_are_kept(before, found, town, costs, goal)
  }
}

fn is_cheaper(a: Walk, b: Walk) -> Bool { a.cost < b.cost }

// Goes on from `route` to `goal` by the fewest streets.
pub fn most_direct(town: Town, route: [Int], goal: Int) -> List<Int>? {
  cheapest(town, route, goal, town.streets.map(_ => 1))
}
