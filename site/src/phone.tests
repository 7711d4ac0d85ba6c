import test_tabs { css, open_blank_tab }
import ./playing { report }

with test_tabs

test "on a phone, the map stands upright and fits, and a finger draws on it" {
  tab = open_blank_tab()
  tab.add_touch_screen()
  tab.resize(390, 800)
  tab.visit("/")
  expect tab.attribute(css(".traffic"), "viewBox") == "0 0 680.0 1000.0"
  expect not tab.overflows_horizontally(css("html"))
  tab.finger_down("Ride to corner A", 10, 10)
  tab.finger_move("Ride to corner D", 10, 10)
  tab.finger_up()
  tab.tap("Ride to corner E")
  expect report(tab) == ["Usually 9 min", "3 of at most 16 streets"]

  // Turning the phone turns the map, and keeps the route.
  tab.resize(800, 390)
  expect tab.attribute(css(".traffic"), "viewBox") == "0 0 1000.0 680.0"
  expect report(tab)[0] == "Usually 9 min"
}
