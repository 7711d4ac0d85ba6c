import test_tabs { BrowserTab, css, open_tab }
import ./playing { deliver, pencil, report, send }

with test_tabs

fn tally(tab: BrowserTab) -> Text { tab.texts(css(".tally dd"))[0] }

// Ends Market Circus's day 2 with both jams labeled, by the quickest way and on the dot.
fn finish(tab: BrowserTab) {
  pencil(tab, "Wool Gate", "+8")
  pencil(tab, "Hop Gate", "+7")
  deliver(tab, "ABC", 11)
}

fn copied_score(tab: BrowserTab) -> Text {
  tab.click("Copy result")
  (tab.copied() else "").lines()[1]
}

test "par is the trips that the hints take, where that's fewer than it was" {
  (query, par) = each(("port&day=6", 17), ("port&day=7", 13), ("circus&day=5", 10), ("wicket", 7))
  tab = open_tab("/?district={query}")
  expect tally(tab) == "0 / par {par}"
}

test "par stays at 13 on Gridlock Heights's day 15, though its hints take 16 trips" {
  expect tally(open_tab("/?district=heights&day=15")) == "0 / par 13"
}

test "on Market Circus's day 2, par's stamp is earned after 6 trips, and not after 7" {
  set_time_limit(120s)
  (trip_count, stamp_count, marks) = each((6, 4, "🟩🟩🟩🟩"), (7, 3, "🟩🟩🟩⬜"))
  tab = open_tab("/?district=circus&day=2")
  for trip in 1..=trip_count {
    send(tab, "GHA*")
    expect report(tab)[0] == "Trip {trip} took 9 min, on time"
  }

  tab.reload()
  finish(tab)
  tab.reload()
  expect tally(tab) == "{trip_count} / par 6" and tab.count(css(".earned")) == stamp_count
  expect copied_score(tab) == "{marks} in {trip_count} trips (par 6)"
}
