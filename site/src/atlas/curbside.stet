// Where the round's parcels stand on the map. The sizes are those on the smallest phone, where
// signs and corners take up the most of it.
import ../rules/town { depot }
import ./district { Plan }
import ./point { Point }

// How far each thing reaches from its center.
const parcel_reach = Point(18, 18)
const sign_reach = Point(34, 23)
const corner_reach = Point(30, 30)
const depot_reach = Point(36, 36)

const customer_offset = Point(42, -42)

data Obstacle { center: Point, reach: Point }

// A place beside each of the streets, which is clear of the signs, the corners and the others.
pub fn parcel_places(plan: Plan, streets: [Int], customer: Int) -> List<Point> {
  var obstacles = plan.corners.map(center => Obstacle { center, reach: corner_reach })
  obstacles[depot].reach = depot_reach
  obstacles.push(Obstacle {
    center: plan.corners[customer].plus(customer_offset),
    reach: corner_reach,
  })

  for street in 0..plan.town.streets.size {
    obstacles.push(Obstacle { center: plan.middle(street), reach: sign_reach })
  }

  var places = List<Point>()
  for street in streets {
    center = spots_beside(plan, street).min_by(spot => overlap(spot, obstacles))
      else panic("every street has a side that's on the map")
    obstacles.push(Obstacle { center, reach: parcel_reach })
    places.push(center)
  }

  places
}

// The best come first, which are near the sign, and across the street from its name.
fn spots_beside(plan: Plan, street: Int) -> List<Point> {
  ((from, to), (start, end)) = (plan.ends(street), plan.name_line(street))
  across = start.heading(end).turned_right()
  var spots = List<Point>()
  for side in [1.0, -1.0] {
    for distance in [42.0, 54.0] {
      for fraction in [0.5, 0.42, 0.58, 0.34, 0.66, 0.26, 0.74] {
        spots.push(from.toward(to, fraction).plus(across, side * distance))
      }
    }
  }

  far = plan.size.plus(parcel_reach, -1.0)
  spots.filter(spot => parcel_reach.x <= spot.x <= far.x and parcel_reach.y <= spot.y <= far.y)
}

// The furthest that a parcel there would reach into any of the obstacles.
fn overlap(spot: Point, obstacles: [Obstacle]) -> F64 {
  var deepest = 0.0
  for obstacle in obstacles {
    (needed, apart) = (obstacle.reach.plus(parcel_reach), spot.plus(obstacle.center, -1.0))
    deepest = max(deepest, min(needed.x - apart.x.abs(), needed.y - apart.y.abs()))
  }

  deepest
}
