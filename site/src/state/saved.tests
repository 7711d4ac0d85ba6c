import ../rules/old_hand { repertoire }
import ../rules/shift { deal }

// Saved shifts and shared links name only a district and a day. If this test fails, they've all
// been given different jams.
test "a district's first day has the jams, the customer and the par that it always had" {
  dealt = District.all.map(district => {
    town = district.plan().town
    shift = deal(town, district.jam_count, repertoire(town), Posting { district, day: 1 }.seed())
    (shift.puzzle.delays.map(delay => "{delay}").join(""), shift.customer, shift.puzzle.par())
  })

  expect dealt == [
    ("000000650000", 7, 7), ("000000040000000900", 3, 7), ("000001000000800002", 7, 7),
    ("000000100000000000830000", 4, 8), ("04500080000000900000000000000", 4, 12),
  ]
}
