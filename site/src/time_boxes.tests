import test_tabs { BrowserTab, css, open_tab, wait }
import ./playing { draw, take_round }
import ./reading { arrivals, parcels }

with test_tabs

fn boxes(tab: BrowserTab) -> List<Text> {
  tab.texts(css("fieldset label")).map(name => "{name}: {tab.value(name)}")
}

test "the boxes follow the way, on the screen and by Tab, and each keeps its own minutes" {
  set_time_limit(120s)
  tab = open_tab("/")
  tab.set_frame_rate(4)
  take_round(tab)
  listed = parcels(tab)
  expect boxes(tab) == ["Bell Row: ", "Orchard Way: ", "The Green: ", "Customer: "]

  draw(tab, "BADEBCFG")
  tab.focus("Bell Row")
  for key in ["4", "tab", "1", "9", "tab", "2", "9", "tab", "3", "3"] { tab.press(key) }
  expect boxes(tab) == ["Bell Row: 4", "The Green: 19", "Orchard Way: 29", "Customer: 33"]
  [a, b, c, d] = tab.bounding_boxes(css("fieldset input")) else panic("there are four boxes")
  expect a.y == b.y and a.x < b.x and b.y < c.y and c.y == d.y and c.x < d.x

  tab.click("Clear route")
  draw(tab, "BE")
  expect boxes(tab) == ["The Green: 19", "Bell Row: 4", "Orchard Way: 29", "Customer: 33"]
  expect parcels(tab) == listed

  draw(tab, "DABCFG")
  tab.click("Promise all four")
  wait(5s)
  expect arrivals(tab) == [
    "The Green 5:19 pm 5:11 pm 8 minutes early",
    "Bell Row 5:04 pm 5:19 pm 15 minutes late",
    "Orchard Way 5:29 pm 5:29 pm on time",
    "Customer 5:33 pm 5:33 pm on time",
  ]
}

test "a box that another tab moves keeps its text and the focus, and its minutes after a reload" {
  set_time_limit(120s)
  (first, second) = (open_tab("/"), open_tab("/"))
  take_round(first)
  first.type("Orchard Way", "soon")
  first.type("The Green", "1")
  draw(second, "BE")
  first.press("9")
  expect boxes(first) == ["The Green: 19", "Bell Row: ", "Orchard Way: soon", "Customer: "]
  first.reload()
  expect boxes(first) == ["The Green: 19", "Bell Row: ", "Orchard Way: ", "Customer: "]
}

test "a round's mistyped time is wiped as its way changes, and one from 1 to 300 stays" {
  set_time_limit(120s)
  tab = open_tab("/")
  take_round(tab)
  draw(tab, "BA")
  tab.type("Customer", "300")
  tab.type("Bell Row", each("5:29", "305"))
  tab.click("Undo")
  expect boxes(tab) == ["Bell Row: ", "Orchard Way: ", "The Green: ", "Customer: 300"]
}
