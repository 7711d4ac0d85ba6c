import random
import ../atlas/district { District }

fn names(town: Town, delays: [Int], day: Int) -> List<Text> {
  choose_parcels(town, delays, day).map(id => town.streets[id].name)
}

test "the clear parcel moves on by one street each day, and wraps around" {
  town = District.wicket.plan().town
  delays = [0, 0, 0, 0, 0, 0, 6, 5, 0, 0, 0, 0]
  expect names(town, delays, 1) == ["Bell Row", "Orchard Way", "The Green"]
  expect names(town, delays, 2) == ["Church Road", "Orchard Way", "The Green"]
  expect names(town, delays, 10) == ["Orchard Way", "The Green", "Well Yard"]
  expect names(town, delays, 11) == ["Bell Row", "Orchard Way", "The Green"]
}

// The delays are small, so that they often tie.
test "a street has a parcel exactly when its rank says so" (district: District, seed: u32) {
  town = district.plan().town
  streets = List.filled_by(town.streets.size, id => id)
  var rng = random.new(seed), delays = streets.map(_ => 0), expected = List<Text>()
  for id in rng.sample(streets, district.jam_count) { delays[id] = rng.between(1, 3) }
  day = rng.between(1, 99_999)
  for id, street in town.streets {
    worse = delays.count(delay => delay > delays[id])
    earlier = streets.count(other => {
      delays[other] == delays[id]
        and town.streets[other].name.lower_ascii() < street.name.lower_ascii()
    })

    turn = (day - 1) % (streets.size - district.jam_count)
    has_parcel = if delays[id] > 0 { worse + earlier < 2 } else { earlier == turn }
    if has_parcel { expected.push(street.name) }
  }

  expect names(town, delays, day) == expected.sorted_by(name => name.lower_ascii())
}

test "the stops go by their first rides, then as they're listed, and the customer's is last" {
  parcels = [3, 7, 6]
  expect order_stops([], parcels) == [0, 1, 2, 3]
  expect order_stops([1, 6], parcels) == [2, 0, 1, 3]
  expect order_stops([2, 7, 9, 6], parcels) == [1, 2, 0, 3]
  expect order_stops([1, 6, 8, 5, 3, 6, 9, 7], parcels) == [2, 0, 1, 3]
}
