import ../rules/route { is_round_trip }
import ../rules/town { depot }
import ../rules/wayfinding { most_direct }

test "each street joins its own two corners, and has its own name" {
  plan = each(District.all).plan()
  streets = plan.town.streets
  expect plan.corners.size == plan.town.corner_count
  for street in streets {
    expect street.from != street.to and max(street.from, street.to) < plan.town.corner_count
  }

  ends = streets.map(street => (min(street.from, street.to), max(street.from, street.to)))
  expect Set.of(ends).size == streets.size
  expect Set.of(streets.map(street => street.name)).size == streets.size
}

test "a round trip can reach every corner" {
  town = each(District.all).plan().town
  for corner in 1..town.corner_count {
    out = most_direct(town, [], corner) else []
    expect is_round_trip(town, most_direct(town, out, depot) else [])
  }
}
