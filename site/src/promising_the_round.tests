import test_tabs { BrowserTab, css, open_tab, wait }
import ./playing { draw, pencil, ride_round, send, take_round, time_field, type_times }
import ./reading { answers, arrivals, copied_score, earned, itinerary, missing, report, tally }
import ./saves { SavedDrop, SavedOutcome, SavedPromise, SavedShift, SavedVerdict, store_shift }

with test_tabs

fn take_with_both_jams() -> BrowserTab {
  tab = open_tab("/")
  pencil(tab, "The Green", "+6")
  pencil(tab, "Orchard Way", "+5")
  take_round(tab)
  tab
}

test "a perfect round earns five stamps, which are copied and are the district's best" {
  set_time_limit(120s)
  tab = take_with_both_jams()
  expect tab.texts(css("fieldset label")) == ["Bell Row", "Orchard Way", "The Green", "Customer"]
  ride_round(tab, "BADEBCFG", [4, 29, 19, 33])
  tab.reload()
  expect earned(tab) == ["on the dot", "every jam", "quickest way", "made par", "full round"]
  expect report(tab)[0] == "The round took 33 min."
  tab.click("Copy result")
  [title, score, link] = (tab.copied() else "").lines() else panic("three lines are copied")
  expect title == "Only the Total Time: Little Wicket, day 1"
  expect score == "🟩🟩🟩🟩🟩 in 0 trips (par 7)" and link.ends_with("/?district=wicket&day=1")
  tab.click("Little Wicket · day 1")
  expect tab.texts(css(".district small"))[0] == "12 streets · 2 jams · best 5 of 5 stamps"
}

test "a parcel that's a minute early loses only the fifth stamp" {
  set_time_limit(120s)
  tab = take_with_both_jams()
  ride_round(tab, "BADEBCFG", [4, 29, 20, 33])
  expect arrivals(tab)[1] == "The Green 5:20 pm 5:19 pm 1 minute early"
  expect earned(tab) == ["on the dot", "every jam", "quickest way", "made par"]
  expect copied_score(tab) == "🟩🟩🟩🟩⬜ in 0 trips (par 7)"
}

test "the usual times are late from the first jam on" {
  set_time_limit(120s)
  tab = open_tab("/")
  take_round(tab)
  ride_round(tab, "BADEBCFG", [4, 18, 13, 22])
  expect arrivals(tab) == [
    "Bell Row 5:04 pm 5:04 pm on time",
    "The Green 5:13 pm 5:19 pm 6 minutes late",
    "Orchard Way 5:18 pm 5:29 pm 11 minutes late",
    "Customer 5:22 pm 5:33 pm 11 minutes late",
  ]
  expect earned(tab) == ["quickest way"]
}

test "a long round counts a jam each time, and serves the customer only at its end" {
  set_time_limit(120s)
  tab = take_with_both_jams()
  ride_round(tab, "ABEDGFC*BEDG", [5, 34, 14, 55])
  expect earned(tab) == ["on the dot", "every jam", "made par", "full round"]
  expect answers(tab).last() == "The quickest way took 33 min"
}

test "ink that comes after the round is taken isn't handed in" {
  set_time_limit(240s)
  tab = open_tab("/")
  for target in ["Notebook", "Do the subtraction for me", "Trips"] { tab.click(target) }
  for corners in ["AB*", "BC*", "ADGFEDA*", "ADEB*", "CFEDA*"] { send(tab, corners) }
  expect tab.texts(css(".times b")) == ["5 late", "6 late", "on time", "on time", "on time"]
  take_round(tab)
  for target in ["Notebook", "Do the subtraction for me", "Delivery"] { tab.click(target) }
  expect tab.texts(css(".map .inked.jam")) == ["3+6", "4+5"]
  expect tally(tab) == ["5 / par 7", "0 / 2"]
  ride_round(tab, "BADEBCFG", [4, 29, 19, 33])
  expect earned(tab) == ["on the dot", "quickest way", "full round"]
  expect answers(tab)[..2] == ["The Green was +6 you missed it", "Orchard Way was +5 you missed it"]
}

test "the customer comes last, even when a parcel arrives in the same minute" {
  set_time_limit(120s)
  tab = open_tab("/?district=circus&day=2")
  take_round(tab)
  draw(tab, "FKGHIC")
  expect itinerary(tab).last() == "Wool Gate 3 Parcel and customer due"
  ride_round(tab, "", [3, 12, 27, 27])
  expect arrivals(tab) == [
    "Cart Lane 5:03 pm 5:03 pm on time",
    "Hop Gate 5:12 pm 5:12 pm on time",
    "Wool Gate 5:27 pm 5:27 pm on time",
    "Customer 5:27 pm 5:27 pm on time",
  ]
  expect earned(tab) == ["on the dot", "quickest way", "full round"]
}

test "the promises need every street and four times from 1 to 300, and say what's missing" {
  set_time_limit(120s)
  tab = open_tab("/")
  take_round(tab)
  draw(tab, "ABEFG")
  expect missing(tab).last() == "Give a time for Bell Row, Orchard Way, The Green and the customer."
  type_times(tab, [1, 300, 14, 20])
  tab.press("enter")
  expect missing(tab) == ["Orchard Way is missing from the way."]
  expect tab.is_disabled("Promise all four")
  draw(tab, "DA*CFG")
  expect not tab.is_disabled("Promise all four")
  (field, name) = each(("Orchard Way", "Orchard Way"), ("Customer", "the customer"))
  for mistake in ["soon", "0", "301", "12.5", ""] {
    tab.type(field, mistake)
    tab.press("enter")
    expect tab.value(field) == mistake and tab.is_disabled("Promise all four")
    expect missing(tab) == ["Give a time for {name}."]
  }
}

test "the result waits for the rider, and more promises meanwhile are ignored" {
  set_time_limit(120s)
  tab = open_tab("/")
  tab.set_frame_rate(4)
  take_round(tab)
  draw(tab, "BADEBCFG")
  for minutes in [30, 33] {
    type_times(tab, [4, 29, 19, minutes])
    tab.press("enter")
  }

  expect tab.count(css(".arrivals, .cars")) == 0
  wait(5s)
  expect arrivals(tab).last() == "Customer 5:30 pm 5:33 pm 3 minutes late"
}

test "a half-drawn round and its minutes are shared between tabs, and last through a reload" {
  set_time_limit(120s)
  (first, second) = (open_tab("/"), open_tab("/"))
  second.click("Delivery")
  second.type(time_field, "12")
  take_round(first)
  draw(first, "BA")
  first.type("Bell Row", "4")
  second.type("The Green", "19")
  expect second.value("Bell Row") == "4" and first.value("The Green") == "19"
  first.type("The Green", "")
  expect second.value("The Green") == ""
  for tab in [first, second] {
    tab.reload()
    expect itinerary(tab) == ["High Street 2", "Bell Row 2 Parcel due"]
    expect ["Bell Row", "Orchard Way", "The Green", "Customer"].map(field => tab.value(field))
      == ["4", "", "", ""]
  }
}

test "a saved round is shown without a street that's off the map, but not with an impossible time" {
  set_time_limit(120s)
  (street, minutes, row_count) = each((3, 4, 2), (99, 4, 1), (3, Int.min_value(), 0), (3, 301, 0))
  outcome = SavedOutcome {
    promise: SavedPromise { route: [99], minutes: 33 },
    verdict: SavedVerdict { minutes: 33, best_minutes: 33 },
    drops: [SavedDrop { street, promised: 4, minutes }],
  }

  tab = open_tab("/")
  store_shift(tab, SavedShift { handed_in: [], outcome })
  tab.click("Delivery")
  expect arrivals(tab).size == row_count
}
