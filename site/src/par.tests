import json
import test_tabs { BrowserTab, css, open_blank_tab, open_tab }
import ./playing { deliver, pencil, send }
import ./reading { copied_score, report, tally }
import ./saves { SavedMark, SavedOutcome, SavedPromise, SavedShift, SavedVerdict, store_shift }

with test_tabs

// Ends Market Circus's day 2 with both jams labeled, by the quickest way and on the dot.
fn finish(tab: BrowserTab) {
  pencil(tab, "Wool Gate", "+8")
  pencil(tab, "Hop Gate", "+7")
  deliver(tab, "ABC", 11)
}

test "par is the trips that the hints take, where that's fewer than it was" {
  (query, par) = each(("port&day=6", 17), ("port&day=7", 13), ("circus&day=5", 10), ("wicket", 7))
  tab = open_tab("/?district={query}")
  expect tally(tab)[0] == "0 / par {par}"
}

test "par stays at 13 on Gridlock Heights's day 15, though its hints take 16 trips" {
  expect tally(open_tab("/?district=heights&day=15"))[0] == "0 / par 13"
}

test "on Market Circus's day 2, par's stamp is earned after 6 trips, and not after 7" {
  set_time_limit(120s)
  (trip_count, stamp_count, marks) = each((6, 4, "🟩🟩🟩🟩"), (7, 3, "🟩🟩🟩⬜"))
  tab = open_tab("/?district=circus&day=2")
  for trip in 1..=trip_count {
    send(tab, "GHA*")
    expect report(tab)[0] == "Trip {trip} took 9 min, on time"
  }

  tab.reload()
  finish(tab)
  tab.reload()
  expect tally(tab)[0] == "{trip_count} / par 6" and tab.count(css(".earned")) == stamp_count
  expect copied_score(tab) == "{marks} in {trip_count} trips (par 6)"
}

// Market Circus's day 2, with just the fields that the page saved before the hints set par.
const old_shift = SavedShift { routes: [], marks: [], had_hint: false }
const old_trip = SavedShift { ..old_shift, routes: [[7, 13, 8, 0]] }
const old_mark = SavedShift { ..old_shift, marks: [SavedMark { street: 9, delay: 8 }] }
const old_hint = SavedShift { ..old_shift, had_hint: true }

fn old_result(trip_count: Size) -> SavedShift {
  labels: List<Int> = [0, 0, 0, 0, 0, 0, 0, 0, 0, 8, 0, 0, 7, 0, 0, 0, 0, 0]
  stamps: List<Text> = ["kept", "jams", "quickest", "par"]
  SavedShift {
    ..old_shift,
    routes: List.filled(trip_count, [7, 13, 8, 0]),
    marks: [SavedMark { street: 9, delay: 8 }, SavedMark { street: 12, delay: 7 }],
    outcome: SavedOutcome {
      promise: SavedPromise { route: [0, 1, 2], minutes: 11, labels },
      verdict: SavedVerdict { minutes: 11, best_minutes: 11, stamps },
    },
  }
}

fn open_saved(shift: SavedShift) -> BrowserTab {
  tab = open_blank_tab()
  store_shift(tab, shift, key: "circus-2")
  tab.visit("/?district=circus&day=2")
  tab
}

test "an old shift with a trip keeps its par through more trips and a reload, and is judged by it" {
  set_time_limit(120s)
  tab = open_saved(old_trip)
  expect tally(tab)[0] == "1 / par 7"
  for _ in 0..6 { send(tab, "GHA*") }
  tab.reload()
  finish(tab)
  expect tally(tab)[0] == "7 / par 7" and tab.count(css(".earned")) == 4
  expect copied_score(tab) == "🟩🟩🟩🟩 in 7 trips (par 7)"
}

test "an old shift that was finished keeps its par and its stamps, even with no trips" {
  trip_count: Size = each(7, 0)
  tab = open_saved(old_result(trip_count))
  expect tally(tab)[0] == "{trip_count} / par 7" and tab.count(css(".earned")) == 4
  expect copied_score(tab) == "🟩🟩🟩🟩 in {trip_count} trips (par 7)"
}

test "an old shift with only a mark or a hint has the new par, before its first trip and after" {
  (shift, mark_count) = each((old_mark, 1), (old_hint, 0))
  tab = open_saved(shift)
  other = open_tab("/?district=circus&day=2")
  expect tally(tab)[0] == "0 / par 6" and tab.count(css(".map .penciled")) == mark_count
  send(tab, "GHA*")
  tab.reload()
  expect tally(tab)[0] == "1 / par 6" and tab.count(css(".map .penciled")) == mark_count
  expect tally(other)[0] == "1 / par 6"
}

test "an old shift's par outlasts damage to the save, and a move in another shift" {
  (shift, expected) = each((old_trip, "1 / par 7"), (old_mark, "0 / par 6"))
  tab = open_blank_tab()
  tab.store(:local, "career", json.fill(`{"shifts":{"circus-2":?,"port-1":"damaged"}}`, shift))
  tab.visit("/?district=circus&day=2")
  tab.visit("/?district=circus&day=5")
  send(tab, "GHA*")
  expect tally(tab)[0] == "1 / par 10"
  tab.visit("/?district=circus&day=2")
  expect tally(tab)[0] == expected
}
