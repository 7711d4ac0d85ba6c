import test_tabs { css, wait }
import ./playing { draw, open_phone, type_times }
import ./reading { answers, parcels, report }

with test_tabs

test "on a phone, the map stands upright and fits, and a finger draws on it" {
  tab = open_phone(390, 800)
  expect tab.attribute(css(".traffic"), "viewBox") == "0 0 680.0 1000.0"
  expect not tab.overflows_horizontally(css("html"))
  tab.finger_down("Ride to corner A", 10, 10)
  tab.finger_move("Ride to corner D", 10, 10)
  tab.finger_up()
  tab.tap("Ride to corner E")
  expect report(tab) == ["Usually 9 min", "3 of at most 16 streets"]

  // Turning the phone turns the map, and keeps the route.
  tab.resize(800, 390)
  expect tab.attribute(css(".traffic"), "viewBox") == "0 0 1000.0 680.0"
  expect report(tab)[0] == "Usually 9 min"
}

test "a round can be played by touch on the smallest phone, and all of it fits" {
  set_time_limit(120s)
  tab = open_phone(320, 568, "/?district=port&day=99999")
  tab.set_frame_rate(4)
  for target in ["Delivery", "Take the full round", "Hand in my labels"] { tab.tap(target) }
  expect parcels(tab) == ["Crab Way L to G only", "Eel Way F to K only", "The Slip L to O, or back"]
  for letter in "FKNOLGHM".chars {
    tab.tap("Ride to corner {letter}")
    wait(1s)
  }

  expect report(tab) == ["Usually 14 min", "8 of at most 16 streets"]
  type_times(tab, [300, 300, 300, 300])
  expect not tab.overflows_horizontally(css("html, .page"))
  tab.tap("Promise all four")
  wait(5s)
  expect answers(tab).last() == "The quickest way took 29 min"
  expect not tab.overflows_horizontally(css("html, .arrivals"))
}

test "a finger calls a rider back, and a second tap in the same place finds no other button" {
  set_time_limit(120s)
  (width, height) = each((320, 568), (390, 800), (480, 800), (800, 390), (1180, 820))
  tab = open_phone(width, height)
  tab.set_frame_rate(4)
  draw(tab, "AB*")
  for section in ["Trips", "Delivery"] {
    tab.focus("Send rider")
    pressed = tab.bounding_box("Send rider")
    tab.tap("Send rider")
    expect tab.bounding_box("Send rider") == pressed

    tab.tap(section)
    tab.focus("Call back")
    offered = tab.bounding_box("Call back")
    expect offered.height >= 44.0 and not tab.overflows_horizontally(css("html, .call-back"))
    tab.tap("Call back")
    expect report(tab)[0] == "Called back."
    expect not tab.bounding_boxes(css("button")).any(button => button.overlaps(offered))
  }
}
