// Where a route is drawn. It keeps to the right, so that the way out and the way back both show.
import ../rules/route { corners_of }
import ./district { Plan }
import ./point { Point }

const first_lane = 6.0
const lane_width = 7.0
const turning_room = 14.0

// Two points for each street of a legal route, where the rider enters and leaves it.
pub fn lane_points(plan: Plan, route: [Int]) -> List<Point> {
  corners = corners_of(plan.town, route) else panic("only a legal route is drawn")
  var points = List<Point>(), passes = Map<(Int, Int), Int>()
  for i in 0..route.size {
    (from, to) = (plan.corners[corners[i]], plan.corners[corners[i + 1]])
    heading = from.heading(to)
    edit earlier_passes = passes.get_or_insert((corners[i], corners[i + 1]), 0)
    offset = first_lane + lane_width * F64(earlier_passes)
    earlier_passes += 1
    points.push(from.plus(heading, turning_room).plus(heading.turned_right(), offset))
    points.push(to.plus(heading, -turning_room).plus(heading.turned_right(), offset))
  }

  points
}

// The place that's some fraction of the way along a line.
pub fn place_along(points: [Point], fraction: F64) -> Point {
  var length = 0.0
  for i in 1..points.size { length += points[i - 1].distance(points[i]) }
  var left = fraction * length
  for i in 1..points.size {
    leg = points[i - 1].distance(points[i])
    if left < leg { return points[i - 1].toward(points[i], left / leg) }
    left -= leg
  }

  points[points.size - 1]
}
