// Houses and trees are only decoration. They're scattered wherever a plan has room for them.
import random
import ./district { Plan }
import ./point { Point }

pub const roof_colors = 3

const street_clearance = 17.0
const name_clearance = 9.0
const river_clearance = 46.0
const park_radius = 92.0

pub data House { center: Point, front: Point, radius: F64, color: Int }
pub data Tree { center: Point, radius: F64 }
pub data Scenery { houses: List<House> = [], trees: List<Tree> = [] }

pub fn Scenery.new(plan: Plan) -> Scenery {
  var rng = random.new(7), scenery = Scenery {}
  for setback in [35.0, 68.0] {
    for street in 0..plan.town.streets.size {
      (from, to) = plan.ends(street)
      scenery.build_row(plan, from, to, setback, edit rng)
      scenery.build_row(plan, to, from, setback, edit rng)
    }
  }

  for _ in 0..1200 { scenery.plant_tree(plan, edit rng) }
  scenery
}

// Lines the right-hand side of a street with houses.
fn Scenery.build_row(
  edit self,
  plan: Plan,
  from: Point,
  to: Point,
  setback: F64,
  edit rng: random.Rng,
) {
  front = from.heading(to)
  var along = 20.0
  while along < from.distance(to) {
    radius = 11.0 + 5.0 * rng.float()
    center = from.plus(front, along).plus(front.turned_right(), setback)
    if not is_in_park(plan, center) and @has_room(plan, center, radius) {
      @houses.push(House { center, front, radius, color: rng.below(roof_colors) })
    }

    // The houses thin out away from the street.
    along += 6.0 + setback * setback / 40.0 * rng.float()
  }
}

fn Scenery.plant_tree(edit self, plan: Plan, edit rng: random.Rng) {
  // Some stand just off the map, for a frame that's a little larger than it.
  center = Point(plan.size.x * (1.2 * rng.float() - 0.1), plan.size.y * (1.2 * rng.float() - 0.1))
  radius = 6.0 + 6.0 * rng.float()
  is_wanted = is_in_park(plan, center) or rng.chance(0.3)
  if is_wanted and @has_room(plan, center, radius) { @trees.push(Tree { center, radius }) }
}

fn is_in_park(plan: Plan, point: Point) -> Bool {
  plan.parks.any(park => park.distance(point) < park_radius)
}

fn Scenery.has_room(self, plan: Plan, center: Point, radius: F64) -> Bool {
  for street in 0..plan.town.streets.size {
    if is_near(center, plan.ends(street), radius + street_clearance) { return false }
    if is_near(center, plan.name_line(street), radius + name_clearance) { return false }
  }

  for i in 1..plan.river.size {
    if is_near(center, (plan.river[i - 1], plan.river[i]), radius + river_clearance) {
      return false
    }
  }

  @houses.all(house => house.center.distance(center) > house.radius + radius)
}

fn is_near(point: Point, line: (Point, Point), limit: F64) -> Bool {
  point.distance_to_line(line.0, line.1) < limit
}
