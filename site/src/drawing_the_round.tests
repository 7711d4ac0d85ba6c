import test_tabs { css, open_tab }
import ./playing { draw, take_round, type_times }
import ./reading { itinerary, missing, report }
import ./saves { SavedDraft, laps, store_draft }

with test_tabs

test "a round starts empty, whatever else was drawn" {
  tab = open_tab("/")
  draw(tab, "AB")
  tab.click("Delivery")
  draw(tab, "BE")
  take_round(tab)
  expect report(tab) == ["Draw the round.", "It drops 3 parcels, and ends at corner G."]
  expect missing(tab) == [
    "Bell Row, Orchard Way and The Green are missing from the way.",
    "The route has to end at corner G.",
    "Give a time for Bell Row, Orchard Way, The Green and the customer.",
  ]
}

test "the page says which street is missing, and refuses a corner that would leave no round" {
  set_time_limit(120s)
  tab = open_tab("/")
  take_round(tab)
  type_times(tab, [4, 29, 19, 33])
  draw(tab, "ABEFG")
  expect missing(tab) == ["Orchard Way is missing from the way."]
  expect tab.texts(css(".due")) == ["Parcel due", "Parcel due"]
  tab.click("Clear route")
  draw(tab, "AB*AB*AB*AB")
  expect report(tab)[0] == "That's too far." and tab.count(css(".itinerary li")) == 10
  draw(tab, "DEBCFG")
  expect report(tab)[1] == "16 of at most 16 streets" and missing(tab).is_empty()
}

test "heading to the customer works only once all three streets are on the way" {
  tab = open_tab("/")
  take_round(tab)
  draw(tab, "BADEBC")
  tab.press(".")
  expect tab.is_disabled("Head to the customer") and report(tab)[1] == "6 of at most 16 streets"
  draw(tab, "F")
  tab.click("Head to the customer")
  expect report(tab) == ["Usually 22 min", "8 of at most 16 streets"]
}

test "a parcel is due after the first ride along its street, and the customer at the way's end" {
  tab = open_tab("/")
  take_round(tab)
  draw(tab, "ABEDGFC*BEDG")
  expect itinerary(tab) == [
    "Mill Lane 3", "Bell Row 2 Parcel due", "The Green 3 Parcel due", "Kiln Row 2", "Manor Drive 5",
    "Hay Lane 4", "Orchard Way 4 Parcel due", "Duck Walk 3", "High Street 2", "The Green 3",
    "Kiln Row 2", "Manor Drive 5 Customer due",
  ]
}

test "the map goes on drawing the round while Trips or Notebook is open" {
  set_time_limit(120s)
  tab = open_tab("/")
  take_round(tab)
  draw(tab, "BA")
  for (section, corner) in [("Trips", "D"), ("Notebook", "E")] {
    tab.click(section)
    draw(tab, corner)
  }

  expect report(tab)[0] == "Usually 10 min"
  tab.click("Delivery")
  expect itinerary(tab) == ["High Street 2", "Bell Row 2 Parcel due", "Church Road 4", "Kiln Row 2"]
}

test "a saved round that no rider could finish is left out" {
  set_time_limit(120s)
  round: List<Int> = each([99], [0, 0], laps(3) + [0, 3], laps(6))
  tab = open_tab("/")
  take_round(tab)
  draw(tab, "B")
  store_draft(tab, SavedDraft { round })
  expect report(tab)[0] == "Draw the round."
}
