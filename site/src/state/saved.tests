import codec
import sha256 { sha256 }
import ../rules/old_hand { repertoire }
import ../rules/parcels { choose_parcels }
import ../rules/round { quickest_round }
import ../rules/route { total_minutes }
import ../rules/shift { Shift, deal }

fn shift_on(district: District, day: Day) -> Shift {
  town = district.plan().town
  deal(town, district.jam_count, repertoire(town), Posting { district, day }.seed())
}

// Each district's jams, customer and old par.
fn dealt_on(day: Day) -> List<(Text, Int, Int)> {
  District.all.map(district => {
    shift = shift_on(district, day)
    (shift.puzzle.delays.map(delay => "{delay}").join(""), shift.customer, shift.puzzle.old_par)
  })
}

// Saved shifts and shared links name only a district and a day. If any of these three tests fails,
// they've been given different jams.
test "a district's first day has the jams, the customer and the old par that it always had" {
  expect dealt_on(1) == [
    ("000000650000", 7, 7), ("000000040000000900", 3, 7), ("000001000000800002", 7, 7),
    ("000000100000000000830000", 4, 8), ("04500080000000900000000000000", 4, 12),
  ]
}

test "a district's second and last days have the jams, customers and old pars that they had" {
  expect dealt_on(2) == [
    ("020000020000", 7, 6), ("000000000800700000", 3, 7), ("080000000000003004", 8, 7),
    ("050000000000600000000100", 3, 12), ("00000070000000002900000500000", 9, 11),
  ]
  expect dealt_on(99_999) == [
    ("000000410000", 7, 7),
    ("000000000010000800", 4, 8),
    ("000060001000000002", 7, 7),
    ("000000070000100000000003", 4, 10),
    ("00000200000000843000000000000", 13, 12),
  ]
}

test "a district's first 120 days have the jams, customers and old pars that they had" {
  set_time_limit(120s)
  (district, digest) = each(
    (District.wicket, "f7c005c253f953ca"),
    (District.circus, "64f59f9de8833c41"),
    (District.bridges, "c0e6c0c72cc75346"),
    (District.heights, "24cc485c2cffbee1"),
    (District.port, "84689e29ce1710bd"),
  )
  lines = List.filled_by(120, i => {
    shift = shift_on(district, i + 1)
    jams = shift.puzzle.delays.map(delay => "{delay}").join("")
    "{jams} {shift.customer} {shift.puzzle.old_par}"
  })

  expect codec.hex(sha256(lines.join("\n"))[..8]) == digest
}

// Little Wicket's day 17 happens to have the jams of its day 3. The rules allow that.
test "no two of a district's first 16 days have the same jams" {
  district = each(District.all)
  var seen = Set<List<Int>>()
  for day in 1..=16 { seen.add(shift_on(district, day).puzzle.delays) }
  expect seen.size == 16
}

fn parcels_on(district: District, day: Day) -> List<Text> {
  puzzle = shift_on(district, day).puzzle
  choose_parcels(puzzle.town, puzzle.delays, day).map(id => puzzle.town.streets[id].name)
}

test "a day's parcels are on its two worst jams, and on the clear street whose turn it is" {
  expect parcels_on(:wicket, 1) == ["Bell Row", "Orchard Way", "The Green"]
  expect parcels_on(:wicket, 3) == ["Duck Walk", "Orchard Way", "Plum Alley"]
  expect parcels_on(:wicket, 17) == ["Manor Drive", "Orchard Way", "Plum Alley"]
  expect parcels_on(:heights, 10) == ["Fir Ave", "Foundry Road", "Oak Ave"]
  expect parcels_on(:port, 99_999) == ["Crab Way", "Eel Way", "The Slip"]
  expect parcels_on(:circus, 2) == ["Cart Lane", "Hop Gate", "Wool Gate"]
}

test "a day's quickest round takes the minutes that were worked out for it" {
  (district, day, minutes) = each(
    (District.wicket, 1, 33),
    (District.heights, 10, 24),
    (District.port, 99_999, 29),
    (District.circus, 2, 27),
  )
  shift = shift_on(district, day)
  (town, delays) = (shift.puzzle.town, shift.puzzle.delays)
  way = quickest_round(town, delays, choose_parcels(town, delays, day), shift.customer)
  expect total_minutes(town, delays, way) == minutes
}
