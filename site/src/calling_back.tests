import test_tabs { BrowserTab, css, open_tab, wait }
import ./playing {
  draw, fill_in_delivery, pencil, promise_delivery, promise_round, send, set_off, take_round,
  time_field,
}
import ./reading { copied_score, drawn, itinerary, report, signs, tally, ways }
import ./saves { lap, store_trips }

with test_tabs

test "a rider who's called back leaves at once, and their route can be mended and sent" {
  set_time_limit(120s)
  tab = open_tab("/")
  draw(tab, "ADEB*")
  route = drawn(tab)
  expect not tab.is_visible("Call back")
  set_off(tab, "")
  wait(1s)
  tab.click("Call back")
  expect report(tab)[0] == "Called back." and tally(tab)[0] == "0 / par 7"
  expect drawn(tab) == route and tab.count(css(".bicycle")) == 0
  tab.click("Undo")
  expect report(tab) == ["Usually 12 min", "4 of at most 16 streets"]
  send(tab, "C*")
  expect report(tab)[0] == "Trip 1 took 22 min, 6 late"
  expect ways(tab) == ["Depot › A › D › E › B › C › Depot"]
}

test "the route replaces what was drawn meanwhile, and earlier trips and pencil marks stay" {
  set_time_limit(120s)
  tab = open_tab("/")
  tab.set_frame_rate(4)
  draw(tab, "AB*")
  tab.double_click("Send rider")
  wait(5s)
  tab.press("escape")
  expect report(tab) == ["Trip 1 took 7 min, on time", "Inked: 3 clear streets."]
  expect not tab.is_visible("Call back")

  draw(tab, "BC*")
  route = drawn(tab)
  set_off(tab, "")
  draw(tab, "A")
  pencil(tab, "The Green", "+6")
  tab.click("Call back")
  expect drawn(tab) == route and ways(tab) == ["Depot › A › B › Depot"]
  expect signs(tab) == "3✓ 2✓ 3 2✓ 1 4 3+6 4 2 2 5 4"
}

test "a double click only sends, or only calls back, and the map keeps still" {
  set_time_limit(120s)
  tab = open_tab("/")
  tab.resize(each(960, 1100, 1120, 1366), 650)
  tab.set_frame_rate(4)
  draw(tab, "AB*")
  (route, map) = (drawn(tab), tab.bounding_box(css(".map")))
  tab.double_click("Send rider")
  expect report(tab)[0] == "The rider is out…" and tab.bounding_box(css(".map")) == map
  tab.double_click("Call back")
  expect report(tab)[0] == "Called back." and drawn(tab) == route
}

test "the 24th rider can be called back and sent again, and is then the last" {
  set_time_limit(120s)
  tab = open_tab("/")
  store_trips(tab, List.filled(23, lap))
  set_off(tab, "BC*")
  tab.click("Call back")
  expect report(tab)[0] == "Called back."
  send(tab, "")
  expect report(tab)[0] == "Trip 24 took 6 min, on time"
  draw(tab, "BC*")
  expect report(tab)[0] == "All 24 riders have been out." and tab.is_disabled("Send rider")
}

test "a rider who's sent again has the whole ride, even when nothing can be saved" {
  tab = open_tab("/")
  tab.set_storage_full(each(false, true))
  draw(tab, "AB*")
  for _ in 0..2 {
    set_off(tab, "")
    wait(2500ms)
    tab.click("Call back")
  }

  send(tab, "")
  expect ways(tab) == ["Depot › A › B › Depot"]
}

test "calling back from Delivery shows the round trip, and keeps the delivery's way and minutes" {
  tab = open_tab("/")
  draw(tab, "AB*")
  route = drawn(tab)
  set_off(tab, "")
  fill_in_delivery(tab, "C", 12)
  tab.click("Call back")
  expect report(tab)[0] == "Called back." and drawn(tab) == route and tab.is_enabled("Send rider")
  tab.click("Delivery")
  expect itinerary(tab) == ["Duck Walk 3"] and report(tab)[0] == "Usually 3 min"
  expect tab.value(time_field) == "12"
}

test "Escape calls back late in the ride, and leaves no trip, no ink and no day begun" {
  set_time_limit(120s)
  tab = open_tab("/")
  tab.set_frame_rate(10)
  for key in ["a", "b", ".", "shift+enter"] { tab.press(key) }
  wait(2500ms)
  tab.press("escape")
  wait(10s)
  expect report(tab)[0] == "Called back." and tab.count(css(".trip, .inked")) == 0
  tab.click("Little Wicket · day 1")
  expect tab.is_visible("Where to next?") and tab.count(css(".sent, .begun")) == 0
  tab.reload()
  expect report(tab) == ["Usually 7 min", "3 of at most 16 streets"] and ways(tab).is_empty()
}

const popup_openers: List<Text> = [
  "How to play",
  "Little Wicket · day 1",
  "The Green, corner B to corner E: 3 min, unknown",
]

test "an Escape that closes a dialog or a pencil pad does only that, even if it's held" {
  set_time_limit(120s)
  tab = open_tab("/")
  set_off(tab, "AB*")
  tab.click(each(popup_openers))
  expect tab.is_visible(css("dialog, .pad"))
  tab.key_down("escape")
  tab.key_repeat("escape")
  tab.key_up("escape")
  expect not tab.is_visible(css("dialog, .pad"))
  wait(5s)
  expect report(tab)[0] == "Trip 1 took 7 min, on time"
}

test "once an Escape has closed a dialog or a pencil pad, the next calls the rider back" {
  set_time_limit(120s)
  tab = open_tab("/")
  set_off(tab, "AB*")
  tab.click(each(popup_openers))
  for _ in 0..2 {
    tab.press("escape")
    wait(1s)
  }

  expect report(tab)[0] == "Called back."
}

test "a tooltip doesn't take the Escape that calls a rider back" {
  tab = open_tab("/")
  set_off(tab, "AB*")
  tab.hover("How to play")
  wait(1s)
  tab.press("escape")
  expect report(tab)[0] == "Called back."
  tab.hover("Undo")
  wait(1s)
  expect tab.is_visible("Take back a street")
}

test "Escape calls a rider back from the notebook, and from the delivery's time field" {
  (section, field) = each(("Notebook", "Street"), ("Delivery", time_field))
  tab = open_tab("/")
  set_off(tab, "AB*")
  tab.click(section)
  tab.press_in(field, "escape")
  expect report(tab)[0] == "Called back."
  tab.press("backspace")
  expect report(tab)[1] == "2 of at most 16 streets"
}

// Presses Escape during the ride that has just begun, and gives the number of stamps that it earns.
fn try_to_call_back(tab: BrowserTab) -> Int {
  expect not tab.is_visible("Call back")
  tab.press("escape")
  expect tab.count(css(".bicycle")) == 1
  wait(5s)
  tab.count(css(".earned"))
}

test "riders who were called back don't count toward par, and a delivery can't be called back" {
  set_time_limit(240s)
  tab = open_tab("/")

  // With no corners, it's the route that was called back that's sent.
  for corners in ["AB*", ""] {
    send(tab, corners)
    set_off(tab, "AB*")
    tab.click("Call back")
  }

  for corners in ["", "BC*", "ADGFEDA*", "ADEB*", "CFEDA*"] { send(tab, corners) }
  promise_delivery(tab, "ADG", 12)
  expect try_to_call_back(tab) == 4
  expect copied_score(tab) == "🟩🟩🟩🟩 in 7 trips (par 7)"
}

test "a full round can't be called back" {
  set_time_limit(120s)
  tab = open_tab("/")
  take_round(tab)
  promise_round(tab, "BADEBCFG", [4, 29, 19, 33])
  expect try_to_call_back(tab) == 3
}
