import ../rules/town { Town }
import ./gridlock_heights
import ./little_wicket
import ./market_circus
import ./point { Point }
import ./port_snarl
import ./twin_bridges

// `corners` has the depot's place on the map, and then A's, B's and so on. The river runs through
// its points, and a park lies round each of its own.
pub data Plan {
  town: Town,
  corners: List<Point>,
  river: List<Point> = [],
  parks: List<Point> = [],
  // app.css sizes the map's room for this shape.
  size: Point = Point(1000, 680),
}

pub table District | title: Str         | jam_count: Int | customer: Str       | blurb: Str {
  wicket           | "Little Wicket"    | 2              | "Mrs. Pennywhistle" | "A village to learn the job in."
  circus           | "Market Circus"    | 2              | "Chef Okonkwo"      | "The inner ring only runs clockwise."
  bridges          | "Twin Bridges"     | 3              | "Dr. Lindqvist"     | "Whoever crosses has to cross back."
  heights          | "Gridlock Heights" | 3              | "Judge Amari"       | "A tidy grid, with untidy one-way streets."
  port             | "Port Snarl"       | 4              | "Captain Reyes"     | "The whole waterfront, at rush hour."
}

pub fn District.plan(self) -> read Plan {
  match self {
    :wicket => little_wicket.plan
    :circus => market_circus.plan
    :bridges => twin_bridges.plan
    :heights => gridlock_heights.plan
    :port => port_snarl.plan
  }
}

// The same plan after a quarter turn, which suits a phone. The depot ends up near the thumb.
pub fn Plan.upright(self) -> Plan {
  Plan {
    town: @town,
    corners: @turned(@corners),
    river: @turned(@river),
    parks: @turned(@parks),
    size: Point(@size.y, @size.x),
  }
}

fn Plan.turned(self, points: [Point]) -> List<Point> {
  points.map(point => Point(point.y, @size.x - point.x))
}

pub fn Plan.ends(self, street: Int) -> (Point, Point) {
  (@corners[@town.streets[street].from], @corners[@town.streets[street].to])
}

pub fn Plan.middle(self, street: Int) -> Point {
  (from, to) = @ends(street)
  from.toward(to, 0.5)
}

// The line that a street's name is written along, which is above the street and reads left to
// right.
pub fn Plan.name_line(self, street: Int) -> (Point, Point) {
  (from, to) = @ends(street)
  is_upright = (from.x - to.x).abs() < 40.0
  reads_forward = if is_upright { from.y > to.y } else { from.x < to.x }
  heading = if reads_forward { from.heading(to) } else { to.heading(from) }

  // A sign is wider than it's high, so a name beside one has to stand further off.
  center = @middle(street).plus(heading.turned_right(), -26.0 - 12.0 * heading.y.abs())
  half_length = 3.6 * F64(@town.streets[street].name.size)
  (center.plus(heading, -half_length), center.plus(heading, half_length))
}
