import ./district { District }

test "a rider covers equal distances in equal times" {
  line = [Point(0, 0), Point(30, 0), Point(30, 10)]
  expect place_along(line, 0.25) == Point(10, 0)
  expect place_along(line, 0.875) == Point(30, 5)
  expect place_along(line, 1.0) == Point(30, 10)
}

test "a second lap is drawn beside the first" {
  points = lane_points(District.wicket.plan(), [0, 3, 1, 0, 3, 1])
  expect points[0].distance(points[6]).round() == 7.0
}
