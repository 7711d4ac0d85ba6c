import test_tabs { BrowserTab, css, open_tab }
import ./atlas/district { District }
import ./playing { deliver, send }
import ./reading { answers, report }

with test_tabs

// Ends the shift with nothing labeled, so that the page lists every jam.
fn reveal_jams(tab: BrowserTab) -> List<Text> {
  deliver(tab, ">", 1)
  answers(tab).filter_map(line => line.strip_suffix(" you missed it"))
}

// state/saved.tests pins these in native code, and the page deals them again in JavaScript.
test "a link to a day opens that day's jams, in every district" {
  set_time_limit(120s)
  (district, delays) = each(
    (District.wicket, "020000020000"),
    (District.circus, "000000000800700000"),
    (District.bridges, "080000000000003004"),
    (District.heights, "050000000000600000000100"),
    (District.port, "00000070000000002900000500000"),
  )
  var jams = List<Text>()
  for id, street in district.plan().town.streets {
    if delays[id] != '0' { jams.push("{street.name} was +{Char(delays[id])}") }
  }

  expect reveal_jams(open_tab("/?district={district.name}&day=2")) == jams
}

test "the next day starts afresh with other jams, and its link gives a friend the same ones" {
  tab = open_tab("/")
  send(tab, "AB*")
  expect reveal_jams(tab) == ["The Green was +6", "Orchard Way was +5"]
  tab.click("Another day here")
  expect report(tab)[0] == "Draw a round trip."
  expect reveal_jams(tab) == ["High Street was +2", "Orchard Way was +2"]
  tab.click("Copy result")
  (_, query) = (tab.copied() else "").cut('?')
  friend = open_tab("/?{query else ""}", browser: "friend")
  expect reveal_jams(friend) == ["High Street was +2", "Orchard Way was +2"]
}

test "a district's best is the most stamps of any day there" {
  tab = open_tab("/")
  deliver(tab, "ADG", 13)
  for minutes in [12, 1] {
    tab.click("Another day here")
    deliver(tab, "ADG", minutes)
  }

  tab.click("Little Wicket · day 3")
  expect tab.texts(css(".district strong"))[..2] == ["Little Wicket, day 4", "Market Circus, day 1"]
  expect tab.texts(css(".district small"))[0] == "12 streets · 2 jams · best 2 of 5 stamps"
}

test "a day can repeat an earlier day's jams, and the list of districts says so" {
  tab = open_tab("/?district=wicket&day=3")
  jams = reveal_jams(tab)
  tab.visit("/?district=wicket&day=17")
  expect jams.size == 2 and reveal_jams(tab) == jams
  tab.click("Little Wicket · day 17")
  expect tab.texts(css("dialog > p"))
    == ["Each day's jams are dealt afresh, so now and then an old set comes up again."]
}
