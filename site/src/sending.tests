import test_tabs { css, open_tab, wait }
import ./playing { draw, fill_in_delivery, send }
import ./reading { report }

with test_tabs

test "only a route that's back at the depot can be sent" {
  tab = open_tab("/")
  draw(tab, "AB")
  expect tab.is_disabled("Send rider")
  send(tab, "*")
  expect report(tab) == ["Trip 1 took 7 min, on time", "Inked: 3 clear streets."]
  expect tab.attribute(css(".hand"), "transform") == "rotate(42)"
  expect tab.is_disabled("Send rider")
}

test "a jam counts each time that it's ridden" {
  tab = open_tab("/")
  send(tab, "BEDGFEB*")
  expect report(tab) == ["Trip 1 took 35 min, 12 late", "Nothing new is inked."]
  send(tab, "ADGFEDAB*")
  expect report(tab) == ["Trip 2 took 28 min, on time", "Inked: The Green +6, 8 clear streets."]
}

test "nothing is learned and nobody else is sent until the rider is back" {
  tab = open_tab("/")
  draw(tab, "AB*")
  tab.click("Send rider")
  draw(tab, "BC*")
  expect report(tab)[0] == "The rider is out…" and tab.is_disabled("Send rider")
  expect tab.attribute(css(".hand"), "transform") == "rotate(0)"
  expect tab.count(css(".bicycle")) == 1
  wait(5s)
  expect not tab.is_disabled("Send rider") and tab.count(css(".bicycle")) == 0
}

test "the shortest round trip is out for three seconds, and a delivery as short is back sooner" {
  tab = open_tab("/")
  tab.set_frame_rate(10)
  draw(tab, "AB*")
  tab.click("Send rider")
  wait(2900ms)
  expect tab.count(css(".bicycle")) == 1
  wait(400ms)
  expect tab.count(css(".bicycle")) == 0

  fill_in_delivery(tab, ">", 12)
  tab.set_frame_rate(10)
  tab.press("enter")
  wait(1600ms)
  expect tab.is_visible(css(".headline"))
}

test "a trip counts even if the page is reloaded while the rider is out" {
  tab = open_tab("/")
  draw(tab, "AB*")
  tab.click("Send rider")
  tab.reload()
  expect report(tab)[0] == "Trip 1 took 7 min, on time"
}

test "with reduced motion, the total comes at once" {
  tab = open_tab("/")
  tab.set_reduced_motion(true)
  draw(tab, "AB*")
  tab.click("Send rider")
  expect report(tab)[0] == "Trip 1 took 7 min, on time" and not tab.is_visible("Call back")
  tab.press("escape")
  expect report(tab)[0] == "Trip 1 took 7 min, on time"
}
