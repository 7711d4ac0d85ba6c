import test_tabs { BrowserTab, css, open_tab }
import ./playing { deliver, draw, send }
import ./reading { drawn, itinerary, report, ways }
import ./saves { SavedDraft, laps, store_draft }

with test_tabs

test "a route is summed as it's drawn, and can be taken back or cleared" {
  tab = open_tab("/")
  expect tab.is_disabled("Undo") and tab.is_disabled("Head home")
  draw(tab, "ADE")
  expect report(tab) == ["Usually 9 min", "3 of at most 16 streets"]
  draw(tab, "D")
  expect report(tab) == ["Usually 7 min", "2 of at most 16 streets"]
  tab.click("Undo")
  expect report(tab) == ["Usually 3 min", "1 of at most 16 streets"]
  tab.click("Clear route")
  expect report(tab)[0] == "Draw a round trip."
}

test "a distant corner is reached by the fewest streets, and the way home doesn't turn back" {
  tab = open_tab("/")
  draw(tab, "E")
  expect report(tab) == ["Usually 5 min", "2 of at most 16 streets"]
  tab.click("Head home")
  expect report(tab)[1] == "5 of at most 16 streets" and tab.is_disabled("Head home")
}

test "the trail runs along the right-hand side of its street" {
  tab = open_tab("/")
  draw(tab, "B")

  // High Street runs from (100, 350) to (370, 345).
  expect drawn(tab) == "M114.1 355.7L356.1 351.3"
}

test "a corner that leaves no way home is refused" {
  tab = open_tab("/")
  draw(tab, "AB*".repeat(5) + "A")
  expect report(tab)[0] == "That's too far."
  tab.click("Undo")
  expect report(tab) == ["Usually 33 min", "14 of at most 16 streets"]
}

test "a drag draws through each corner, and stops when it's let go" {
  tab = open_tab("/")
  tab.point_at("Ride to the depot", 10, 10)
  tab.pointer_down()
  tab.point_at("Ride to corner A", 10, 10)
  tab.point_at("Ride to corner B", 10, 10)
  tab.pointer_up()
  tab.point_at("Ride to corner E", 10, 10)
  expect report(tab) == ["Usually 5 min", "2 of at most 16 streets"]
  draw(tab, "C")
  expect report(tab) == ["Usually 6 min", "3 of at most 16 streets"]
}

test "a one-way street's arrows and sign point the way that it can be ridden" {
  tab = open_tab("/?district=circus")

  // Fig Arc runs from G at (290, 345) to H at (430, 205), and is the first of five.
  expect tab.count(css(".one-way")) == 10
  expect tab.count(css(".one-way[transform='translate(326.4 308.6) rotate(-45)']")) == 1
  expect tab.is_visible("Fig Arc, one way from corner G to corner H: 1 min, unknown")
  draw(tab, "GH")
  expect report(tab) == ["Usually 3 min", "2 of at most 16 streets"]

  // From H, G is the whole way round the ring.
  tab.click("Clear route")
  draw(tab, "AHG")
  expect report(tab) == ["Usually 12 min", "6 of at most 16 streets"]
}

test "a refusal on a round trip isn't held against the delivery" {
  tab = open_tab("/")
  draw(tab, "AB*".repeat(5) + "A")
  tab.click("Delivery")
  expect report(tab) == ["Draw the delivery.", "It runs from the depot to corner G."]
}

test "a refusal shows only for as long as the route that it was about" {
  (tab, other) = (open_tab("/"), open_tab("/"))
  store_draft(tab, SavedDraft { trip: laps(5), delivery: [1] })
  draw(tab, "A")
  expect report(tab)[0] == "That's too far."
  (actor, button, heading) = each(
    (tab, "Delivery", "Usually 2 min"),
    (tab, "Clear route", "Draw a round trip."),
    (tab, "Ride to corner B", "Usually 33 min"),
    (other, "Undo", "Usually 33 min"),
  )
  actor.click(button)
  expect report(tab)[0] == heading
}

test "a corner is reached by another way that's as short, if only that one leaves a way home" {
  set_time_limit(120s)
  tab = open_tab("/?district=heights")
  draw(tab, "IJKGCBAC")
  expect report(tab)[1] == "11 of at most 16 streets"
  tab.click("Head home")
  expect report(tab)[1] == "16 of at most 16 streets"
  send(tab, "")
  expect report(tab)[0] == "Trip 1 took 44 min, 9 late"
  expect ways(tab)[0].starts_with("Depot › I › J › K › G › C › B › A › E › F › G › C ›")

  tab.visit("/?district=bridges")
  draw(tab, "CBFHJDCK")
  tab.click("Head home")
  expect report(tab)[1] == "16 of at most 16 streets"
  send(tab, "")
  way = ways(tab)[0]
  expect way.contains("D › C › B › F › G › I › K") or way.contains("D › C › B › F › H › I › K")
}

test "a delivery's corner is reached by another way that's as short, if only that can be finished" {
  set_time_limit(120s)
  tab = open_tab("/")
  tab.click("Delivery")
  draw(tab, "GEABCE")
  expect report(tab)[1] == "11 of at most 16 streets"
  draw(tab, "A")
  expect itinerary(tab)[11..] == ["The Green 3", "Bell Row 2"]
  tab.click("Head to the customer")
  expect report(tab)[1] == "15 of at most 16 streets"
  deliver(tab, "", 58)
  expect tab.is_visible("To the minute!")
}

test "a corner is too far if none of the shortest ways to it leaves a way home" {
  set_time_limit(120s)
  tab = open_tab("/")
  draw(tab, "ADGFEDABCFEDG")
  expect report(tab)[1] == "13 of at most 16 streets"
  route = drawn(tab)
  for corner in ["A", "B", "E"] {
    draw(tab, corner)
    expect report(tab)[0] == "That's too far." and drawn(tab) == route
  }

  draw(tab, "C")
  expect report(tab)[1] == "15 of at most 16 streets"
}

fn preview(tab: BrowserTab) -> Text? {
  line = css(".preview .line")
  if tab.count(line) == 0 { none } else { tab.attribute(line, "d") }
}

test "the pointer previews the very line that a click draws, and a corner that's too far has none" {
  set_time_limit(120s)
  tab = open_tab("/")
  tab.hover("Ride to corner G")
  previewed = preview(tab)
  expect previewed is not none and report(tab)[0] == "Draw a round trip."
  draw(tab, "G")
  expect drawn(tab) == previewed

  tab.click("Clear route")
  draw(tab, "ADGFEDABCFEDG")
  tab.hover("Ride to corner A")
  expect preview(tab) is none and report(tab)[0] == "Usually 40 min"
  tab.hover("Ride to corner C")
  expect preview(tab) is not none
}
