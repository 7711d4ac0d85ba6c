import test_tabs { BrowserTab, css, open_tab }
import ./playing { pencil, send }

with test_tabs

fn pick(tab: BrowserTab, number: Int) { tab.click(css(".trip strong", text: "Trip {number}")) }

test "each trip lists its times, its corners and what's still unexplained, newest first" {
  tab = open_tab("/")
  send(tab, "BEFCB*")
  expect tab.texts(css(".trip .equation"))
    == ["2 × High Street + Well Yard + The Green + Orchard Way + Plum Alley = 11"]
  send(tab, "BC*")
  expect tab.texts(css(".times")) == ["6 min − 6 usual = on time", "25 min − 14 usual = 11 late"]
  expect tab.texts(css(".way")) == ["Depot › B › C › Depot", "Depot › B › E › F › C › B › Depot"]
  expect tab.texts(css(".trip .equation")) == ["The Green + Orchard Way + Plum Alley = 11"]
  expect tab.texts(css(".tally dd")) == ["2 / par 7", "0 / 2"]
}

test "the second trip that's picked is subtracted from the first" {
  tab = open_tab("/")
  send(tab, "BEFC*")
  send(tab, "ADEFC*")
  pick(tab, 2)
  expect tab.attribute(css(".trail.added .line"), "d")?.split('L').list().size == 12
  pick(tab, 1)
  expect tab.attribute(css(".trail.subtracted .line"), "d")?.split('L').list().size == 10
  expect tab.texts(css(".subtraction > *"))
    == ["Trip 2 − trip 1", "Mill Lane + Church Road + Kiln Row − High Street − The Green = −6"]
  pick(tab, 2)
  expect tab.is_visible("Now pick a trip to subtract from it.")
    and tab.count(css(".trail.subtracted")) == 0
}

test "pencil marks are checked against each trip, counting repeats" {
  tab = open_tab("/")
  send(tab, "BEDGFEB*")
  pencil(tab, "The Green", "+5")
  expect tab.texts(css(".fit")) == ["Your labels leave 2 min unexplained."]
  pencil(tab, "Kiln Row", "+3")
  expect tab.texts(css(".fit")) == ["Your labels add 1 min too many."]
  pencil(tab, "Kiln Row", "+2")
  expect tab.texts(css(".fit")) == ["Your labels fit this trip."]
  expect tab.texts(css(".tally dd"))[1] == "2 / 2"
}
