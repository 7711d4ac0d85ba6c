import test_tabs { css, open_tab, wait }
import ./playing { deliver, draw, fill_in_delivery, pencil, send, set_off, time_field }
import ./reading { answers, drawn, earned, itinerary, report, tally }
import ./saves { lap, store_trips }

with test_tabs

test "a perfect shift earns all four stamps" {
  set_time_limit(120s)
  tab = open_tab("/")
  for corners in ["ADEB*", "ADGFEDAB*"] { send(tab, corners) }
  expect tab.count(css(".nudge")) == 0
  pencil(tab, "Orchard Way", "+5")
  tab.click("That's 2 jams. Make the delivery")
  expect tab.is_visible("Mrs. Pennywhistle, at corner G")
  deliver(tab, "ADG", 12)
  expect tab.texts(css(".headline > *"))
    == ["To the minute!", "You promised 5:12 pm, and the bell rang at 5:12 pm."]
  expect tab.count(css(".stamps .earned")) == 4
  expect answers(tab)[0] == "The Green was +6 as you said"
}

test "par's stamp is earned after 7 trips, and not after 8" {
  (trip_count, stamp_count) = each((7, 4), (8, 3))
  tab = open_tab("/")
  store_trips(tab, List.filled(trip_count - 1, lap))
  send(tab, "BC*")
  pencil(tab, "The Green", "+6")
  pencil(tab, "Orchard Way", "+5")
  deliver(tab, "ADG", 12)
  expect tally(tab)[0] == "{trip_count} / par 7"
  expect tab.count(css(".stamps .earned")) == stamp_count
}

test "a broken promise shows the truth on the map, and leaves the notebook alone" {
  tab = open_tab("/")
  pencil(tab, "Mill Lane", "+2")
  deliver(tab, "BEFG", 11)
  tab.reload()
  expect tab.texts(css(".headline > *"))
    == ["6 minutes late.", "You promised 5:11 pm, and the bell rang at 5:17 pm."]
  expect answers(tab) == [
    "Mill Lane was clear you said +2", "The Green was +6 you missed it",
    "Orchard Way was +5 you missed it", "The quickest way took 12 min",
  ]
  expect tab.count(css(".stamps .earned")) == 0 and tally(tab)[1] == "1 / 2"
  expect tab.texts(css(".map .sign.jam")) == ["3+6", "4+5"]
  expect report(tab)[0] == "The delivery took 17 min." and tab.is_disabled("Ride to corner A")
  tab.click("Notebook")
  expect tab.texts(css(".ledger tbody tr")).has("The Green ?")
}

test "arriving early breaks a promise" {
  tab = open_tab("/")
  deliver(tab, "ADG", 13)
  expect tab.is_visible("1 minute early.")
  expect tab.texts(css(".earned small")) == ["Take a route that no other beats today."]
}

test "a promise needs a time, and a route that reaches the customer" {
  tab = open_tab("/")
  pencil(tab, "The Green", "+4")
  tab.click("Delivery")
  expect tab.texts(css(".caution b")) == ["You've labeled 1 jam, and there are 2."]
  draw(tab, "BE")
  expect itinerary(tab) == ["High Street 2", "The Green 3+4"]
  tab.type(time_field, "65")
  tab.press("enter")
  expect tab.is_disabled("Promise 6:05 pm") and tab.is_visible("The route has to end at corner G.")
  tab.click("Head to the customer")
  expect not tab.is_disabled("Promise 6:05 pm")
  for mistake in ["soon", "0", "12.5", ""] {
    tab.type(time_field, mistake)
    expect tab.is_disabled("Promise a time")
  }
}

test "a delivery's mistyped time is wiped as its way changes, 300 stays, and nothing is marked due" {
  set_time_limit(120s)
  tab = open_tab("/")
  fill_in_delivery(tab, "", 305)
  expect tab.value(time_field) == "305" and tab.is_disabled("Promise a time")
  draw(tab, "A")
  expect tab.value(time_field) == ""
  tab.type(time_field, "300")
  draw(tab, "DG")
  expect tab.value(time_field) == "300"
  expect itinerary(tab) == ["Mill Lane 3", "Church Road 4", "Manor Drive 5"]
  tab.click("Promise 10:00 pm")
  wait(5s)
  expect tab.is_visible("288 minutes early.") and earned(tab) == ["quickest way"]
}

test "a half-drawn trip and a half-drawn delivery are kept apart" {
  tab = open_tab("/")
  draw(tab, "AD")
  tab.click("Delivery")
  expect report(tab) == ["Draw the delivery.", "It runs from the depot to corner G."]
  draw(tab, "B")
  tab.click("Trips")
  expect report(tab)[0] == "Usually 7 min"
}

test "the truth waits for the rider, and a second promise meanwhile is ignored" {
  tab = open_tab("/")
  fill_in_delivery(tab, "CFG", 11)
  route = drawn(tab)
  tab.press("enter")
  tab.type(time_field, "16")
  tab.press("enter")
  expect tab.count(css(".headline, .cars")) == 0
  wait(5s)
  expect tab.is_visible("5 minutes late.") and tab.count(css(".headline, .cars")) == 3
  expect drawn(tab) == route
  tab.click("On to Market Circus")
  expect tab.is_visible("Market Circus · day 1") and report(tab)[0] == "Draw a round trip."
}

test "no promise is taken while a rider is out on a trip" {
  tab = open_tab("/")
  set_off(tab, "AB*")
  fill_in_delivery(tab, "ADG", 12)
  tab.press("enter")
  wait(5s)
  expect tab.count(css(".headline")) == 0 and not tab.is_disabled("Promise 5:12 pm")
}
