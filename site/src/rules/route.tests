import ./sample { hamlet }

test "a route is followed from the depot, either way along a two-way street" {
  expect corners_of(hamlet, []) == [0]
  expect corners_of(hamlet, [0, 1, 3]) == [0, 1, 2, 0]
  expect corners_of(hamlet, [3, 1, 0]) == [0, 2, 1, 0]
}

test "a rider doesn't jump, turn straight back, or ride against a one-way street" {
  expect corners_of(hamlet, [0, 4]) is none
  expect corners_of(hamlet, [0, 0]) is none
  expect corners_of(hamlet, [2, 4, 3]) is none
  expect is_round_trip(hamlet, [3, 4, 2])
  expect corners_of(hamlet, [each(-1, 7)]) is none
}

test "a round trip goes somewhere, comes back, and has at most 16 streets" {
  expect not is_round_trip(hamlet, [])
  expect not is_round_trip(hamlet, [0, 1])
  four_laps = [0, 1, 4, 2, 0, 1, 4, 2, 0, 1, 4, 2, 0, 1, 4, 2]
  expect is_round_trip(hamlet, four_laps)
  expect not is_round_trip(hamlet, [0, 1, 3, 0, 1, 3, 0, 1, 3, 0, 1, 4, 2, 0, 1, 4, 2])
}

test "a street and its jam count every time that they're ridden" {
  delays = [0, 9, 0, 0, 0, 4, 0]
  expect usual_minutes(hamlet, [0, 1, 3]) == 7
  expect total_minutes(hamlet, delays, [0, 1, 3]) == 16
  expect total_minutes(hamlet, delays, [0, 1, 3, 0, 1, 4, 2]) == 36
}
