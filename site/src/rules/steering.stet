// What picking a corner does to a route that's being drawn. Every kind of route has the one rule.
import ./finishing { can_be_finished }
import ./route { is_trip_to }
import ./town { Town }
import ./wayfinding { end_of, most_direct }

// The corner that the rider has just left takes that street back, and any other is reached by the
// fewest streets. It's none if no way that short could drop the parcels and go on to `finish`.
pub fn steer(town: Town, route: [Int], corner: Int, parcels: [Int], finish: Int) -> List<Int>? {
  if has_just_left(town, route, corner) { return route[..route.size - 1] }
  usual = try most_direct(town, route, corner)
  if can_be_finished(town, usual, parcels, finish) { return usual }

  // Another way that's just as short may drop a parcel, or leave the rider facing the right way.
  ways_on(town, route, usual.size).first_where(way => {
    is_trip_to(town, way, corner) and can_be_finished(town, way, parcels, finish)
  })
}

fn has_just_left(town: Town, route: [Int], corner: Int) -> Bool {
  not route.is_empty() and end_of(town, route[..route.size - 1]) == corner
}

// Every way to go on from `route` until it has `size` streets.
fn ways_on(town: Town, route: [Int], size: Int) -> List<List<Int>> {
  if route.size >= size { return [route] }
  corner = end_of(town, route)
  var ways = List<List<Int>>()
  for id, street in town.streets {
    if street.exit(corner) is none or route.last() == id { continue }
    ways += ways_on(town, route + [id], size)
  }

  ways
}
