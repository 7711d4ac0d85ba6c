import test_tabs { BrowserTab, css, open_tab, wait }
import ./playing { deliver, draw, fill_in_delivery, ride_round, take_round }
import ./reading { answers, copied_score, drawn, report }
import ./saves { SavedOutcome, SavedPromise, SavedShift, SavedVerdict, store_shift }

with test_tabs

// The line that these corners make on the map.
fn line_of(tab: BrowserTab, corners: Str) -> Text {
  draw(tab, corners)
  line = drawn(tab) else panic("it's drawn")
  tab.click("Clear route")
  line
}

// By way of B, E and F, with just the fields that the page saved before there were rounds.
const old_delivery = SavedShift {
  routes: [],
  marks: [],
  had_hint: false,
  outcome: SavedOutcome {
    promise: SavedPromise { route: [1, 6, 9, 11], minutes: 17, labels: List.filled(12, 0) },
    verdict: SavedVerdict { minutes: 17, best_minutes: 12, stamps: ["kept"] },
  },
  keeps_old_par: false,
}

test "a slow plain delivery, old or new, has four stamps and is shown the quickest way" {
  set_time_limit(120s)
  tab = open_tab("/")
  line = line_of(tab, "ADG")
  if each(true, false) {
    deliver(tab, "BEFG", 17)
  } else {
    store_shift(tab, old_delivery)
    tab.reload()
  }

  expect tab.count(css(".stamps li")) == 4 and tab.count(css(".arrivals, .parcel, .offer")) == 0
  expect tab.texts(css(".earned small")) == ["Arrive at the very minute that you promised."]
  expect answers(tab).last() == "The quickest way took 12 min"
  expect tab.texts(css(".missed-way b")) == ["Depot › A › D › G"]
  expect tab.attribute(css(".quickest .line"), "d") == line
  expect report(tab)[1].ends_with("The quickest way is in pink.")
  expect copied_score(tab) == "🟩⬜⬜⬜ in 0 trips (par 7)"
  tab.click("Little Wicket · day 1")
  expect tab.texts(css(".district small"))[0] == "12 streets · 2 jams · best 1 of 5 stamps"
}

test "a slow round is shown one of the two quickest" {
  set_time_limit(120s)
  tab = open_tab("/")
  take_round(tab)
  ties: List<(Text, Text?)> = [
    ("Depot › B › A › D › E › B › C › F › G", line_of(tab, "BADEBCFG")),
    ("Depot › B › E › D › A › B › C › F › G", line_of(tab, "BEDABCFG")),
  ]
  expect tab.count(css(".missed-way, .quickest")) == 0
  ride_round(tab, "ABEDGFC*BEDG", [5, 34, 14, 55])
  expect ties.has((tab.texts(css(".missed-way b"))[0], tab.attribute(css(".quickest .line"), "d")))
}

test "either of the quickest rounds earns the stamp, and is shown no other" {
  set_time_limit(120s)
  tab = open_tab("/")
  take_round(tab)
  ride_round(tab, each("BADEBCFG", "BEDABCFG"), [1, 1, 1, 1])
  expect tab.texts(css(".earned small")) == ["Take a route that no other beats today."]
  expect tab.count(css(".missed-way, .quickest")) == 0
}

test "the quickest way waits for the rider, and only shows if it was missed" {
  (corners, count) = each(("CFG", 2), ("ADG", 0))
  tab = open_tab("/")
  fill_in_delivery(tab, corners, 12)
  tab.press("enter")
  expect tab.count(css(".missed-way, .quickest")) == 0
  wait(5s)
  expect tab.count(css(".missed-way, .quickest")) == count
}
