// A place on a map, or a step between two.
pub data Point { x: F64, y: F64 }

pub fn Point.new(x: F64, y: F64) -> Point { Point { x, y } }

pub fn Point.plus(self, step: Point, times: F64 = 1.0) -> Point {
  Point(@x + step.x * times, @y + step.y * times)
}

pub fn Point.distance(self, other: Point) -> F64 {
  step = other.plus(self, -1.0)
  (step.x * step.x + step.y * step.y).sqrt()
}

// A step of length 1 in the direction of `other`.
pub fn Point.heading(self, other: Point) -> Point {
  length = @distance(other)
  Point((other.x - @x) / length, (other.y - @y) / length)
}

pub fn Point.turned_right(self) -> Point { Point(-@y, @x) }

pub fn Point.degrees(self) -> F64 { @y.atan2(@x).to_degrees() }

pub fn Point.toward(self, other: Point, fraction: F64) -> Point {
  @plus(other.plus(self, -1.0), fraction)
}

pub fn Point.distance_to_line(self, from: Point, to: Point) -> F64 {
  heading = from.heading(to)
  along = (@x - from.x) * heading.x + (@y - from.y) * heading.y
  @distance(from.plus(heading, along.clamp(0.0, from.distance(to))))
}

pub fn Point.svg(self) -> Text { "{@x.to_fixed(1)} {@y.to_fixed(1)}" }
