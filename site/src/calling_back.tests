import test_tabs { BrowserTab, css, open_tab, wait }
import ./playing { career_with, draw, pencil, report, send, set_off, signs, take_round }

with test_tabs

fn ways(tab: BrowserTab) -> List<Text> { tab.texts(css(".way")) }

fn drawn(tab: BrowserTab) -> Text? { tab.attribute(css(".draft .line"), "d") }

test "a rider who's called back leaves at once, and their route can be mended and sent" {
  set_time_limit(120s)
  tab = open_tab("/")
  draw(tab, "ADEB*")
  route = drawn(tab)
  expect not tab.is_visible("Call back")
  set_off(tab, "")
  wait(1s)
  tab.click("Call back")
  expect report(tab)[0] == "Called back." and tab.texts(css(".tally dd"))[0] == "0 / par 7"
  expect drawn(tab) == route and tab.count(css(".bicycle")) == 0
  tab.click("Undo")
  expect report(tab) == ["Usually 12 min", "4 of at most 16 streets"]
  send(tab, "C*")
  expect report(tab)[0] == "Trip 1 took 22 min, 6 late"
  expect ways(tab) == ["Depot › A › D › E › B › C › Depot"]
}

test "the route replaces what was drawn meanwhile, and earlier trips and pencil marks stay" {
  set_time_limit(120s)
  tab = open_tab("/")
  tab.set_frame_rate(4)
  draw(tab, "AB*")
  tab.double_click("Send rider")
  wait(5s)
  expect report(tab) == ["Trip 1 took 7 min, on time", "Inked: 3 clear streets."]
  expect not tab.is_visible("Call back")

  draw(tab, "BC*")
  route = drawn(tab)
  set_off(tab, "")
  draw(tab, "A")
  pencil(tab, "The Green", "+6")
  tab.click("Call back")
  expect drawn(tab) == route and ways(tab) == ["Depot › A › B › Depot"]
  expect signs(tab) == "3✓ 2✓ 3 2✓ 1 4 3+6 4 2 2 5 4"
}

test "a double click only sends, or only calls back, and the map keeps still" {
  set_time_limit(120s)
  tab = open_tab("/")
  tab.resize(each(960, 1100, 1120, 1366), 650)
  tab.set_frame_rate(4)
  draw(tab, "AB*")
  (route, map) = (drawn(tab), tab.bounding_box(css(".map")))
  tab.double_click("Send rider")
  expect report(tab)[0] == "The rider is out…" and tab.bounding_box(css(".map")) == map
  tab.double_click("Call back")
  expect report(tab)[0] == "Called back." and drawn(tab) == route
}

test "the 24th rider can be called back and sent again, and is then the last" {
  set_time_limit(120s)
  tab = open_tab("/")
  tab.store(:local, "career", career_with(List.filled(23, "[0,3,1]").join(",")))
  set_off(tab, "BC*")
  tab.click("Call back")
  expect report(tab)[0] == "Called back."
  send(tab, "")
  expect report(tab)[0] == "Trip 24 took 6 min, on time"
  draw(tab, "BC*")
  expect report(tab)[0] == "All 24 riders have been out." and tab.is_disabled("Send rider")
}

test "a rider who's sent again has the whole ride, even when nothing can be saved" {
  tab = open_tab("/")
  tab.set_storage_full(each(false, true))
  draw(tab, "AB*")
  for _ in 0..2 {
    set_off(tab, "")
    wait(2500ms)
    tab.click("Call back")
  }

  send(tab, "")
  expect ways(tab) == ["Depot › A › B › Depot"]
}

test "calling back from Delivery shows the round trip, and keeps the delivery's way and minutes" {
  tab = open_tab("/")
  draw(tab, "AB*")
  route = drawn(tab)
  set_off(tab, "")
  tab.click("Delivery")
  draw(tab, "C")
  tab.type("Minutes after 5:00 pm", "12")
  tab.click("Call back")
  expect report(tab)[0] == "Called back." and drawn(tab) == route and tab.is_enabled("Send rider")
  tab.click("Delivery")
  expect tab.texts(css(".itinerary li")) == ["Duck Walk 3"] and report(tab)[0] == "Usually 3 min"
  expect tab.value("Minutes after 5:00 pm") == "12"
}

test "each of two tabs calls back only its own rider, even along the same route" {
  set_time_limit(120s)
  (corners, way) = each(("BC*", "Depot › B › C › Depot"), ("AB*", "Depot › A › B › Depot"))
  (first, second) = (open_tab("/"), open_tab("/"))
  set_off(first, "AB*")
  expect not second.is_visible("Call back")
  set_off(second, corners)
  first.click("Call back")
  expect ways(first) == [way] and ways(second).is_empty()

  are_both_called_back = each(false, true)
  if are_both_called_back { second.click("Call back") }
  wait(5s)
  for tab in [first, second] {
    expect ways(tab).join("") == if are_both_called_back { "" } else { way }
  }
}

test "a trip counts once another tab has taken the round, or made the delivery" {
  set_time_limit(120s)
  (first, second) = (open_tab("/"), open_tab("/"))
  second.set_frame_rate(4)
  set_off(first, "AB*")
  if each(false, true) {
    take_round(second)
  } else {
    for target in ["Delivery", "Head to the customer"] { second.click(target) }
    second.type("Minutes after 5:00 pm", "12")
    second.press("enter")
  }

  expect first.count(css(".bicycle")) == 1 and not first.is_visible("Call back")
  wait(5s)
  expect ways(first) == ["Depot › A › B › Depot"]
}
