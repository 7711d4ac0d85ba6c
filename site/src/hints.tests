import test_tabs { BrowserTab, css, open_tab }
import ./playing { deliver, pencil, send }
import ./reading { report, tally, ways }
import ./saves { store_trips }

with test_tabs

// The trips by which the old hand set day 1's par.
const par_trips: List<Text> = [
  "Depot › A › D › G › F › C › Depot",
  "Depot › C › F › E › B › A › Depot",
  "Depot › A › D › E › F › C › Depot",
  "Depot › C › B › E › D › A › Depot",
  "Depot › B › E › F › G › D › E › B › Depot",
  "Depot › A › D › G › F › E › D › A › Depot",
  "Depot › C › B › A › Depot",
]

fn follow_hints(tab: BrowserTab) {
  for trip in 1..=7 {
    tab.click("Hint")
    if trip == 1 { tab.click("Draw me a trip") }
    send(tab, "")
  }
}

test "following the old hand finds both jams in par, but not par's stamp" {
  set_time_limit(120s)
  tab = open_tab("/")
  follow_hints(tab)
  expect ways(tab).reversed() == par_trips
  expect tally(tab) == ["7 / par 7", "2 / 2"]
  expect tab.texts(css(".map .inked.jam")) == ["3+6", "4+5"]
  tab.click("Hint")
  expect tab.has_text(css(".toast"), "no more trips") and tab.is_disabled("Send rider")
  deliver(tab, "ADG", 12)
  expect tab.texts(css(".stamps li:not(.earned) small"))
    == ["Label every jam within par, with no hints."]
}

test "the old hand subtracts even when the player's notebook doesn't" {
  set_time_limit(120s)
  tab = open_tab("/")
  for target in ["Notebook", "Do the subtraction for me", "Trips"] { tab.click(target) }
  follow_hints(tab)
  expect ways(tab).reversed() == par_trips

  // The player's notebook has inked no jam, but the old hand has both.
  expect tally(tab) == ["7 / par 7", "0 / 2"]
  tab.click("Hint")
  expect tab.has_text(css(".toast"), "no more trips") and tab.is_disabled("Send rider")
}

test "in a district with three jams, the hints go on until the third is inked" {
  set_time_limit(120s)
  tab = open_tab("/?district=bridges")
  follow_hints(tab)
  expect tally(tab) == ["7 / par 7", "3 / 3"]
}

test "a hint costs par's stamp even if it's never sent, and the page is reloaded" {
  tab = open_tab("/")
  tab.click("Hint")
  tab.click("Draw me a trip")
  tab.reload()
  pencil(tab, "The Green", "+6")
  pencil(tab, "Orchard Way", "+5")
  deliver(tab, "ADG", 12)
  expect tab.texts(css(".stamps li:not(.earned) small"))
    == ["Label every jam within par, with no hints."]
}

test "a hint that's declined draws nothing and costs nothing" {
  tab = open_tab("/")
  tab.click("Hint")
  tab.click("Cancel")
  expect report(tab)[0] == "Draw a round trip."
  pencil(tab, "The Green", "+6")
  pencil(tab, "Orchard Way", "+5")
  deliver(tab, "ADG", 12)
  expect tab.count(css(".earned")) == 4
}

// Trip 1 leaves Tanner Row + Wool Gate = 8, trip 2 Tanner Row + Hop Gate = 7, and trip 5 Fish Gate
// + Hop Gate = 7. So Fish Gate + Wool Gate is 8, and no rider need go and see.
test "a hint isn't a trip whose total follows from three earlier ones" {
  routes: List<List<Int>> = [
    [6, 5, 4, 3, 9, 15, 16, 17, 7],
    [0, 1, 2, 3, 4, 5, 12, 17, 7],
    [7, 13, 14, 15, 10, 3, 2, 1, 0],
    [6, 5, 11, 16, 17, 7],
    [6, 12, 17, 13, 8, 0],
  ]
  tab = open_tab("/?district=circus&day=2")
  store_trips(tab, routes, key: "circus-2")
  tab.click("Hint")
  tab.click("Draw me a trip")
  send(tab, "")
  expect tab.count(css(".trip")) == 6
  expect not tab.texts(css(".trip .equation")).has("Fish Gate + Wool Gate = 8")
}
